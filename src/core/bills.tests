import sim
import tasks
import ./samples { declared, made, one_part, one_subassembly }

fn bill_whose_first_assembly_lists(line: Line) -> Bill {
  Bill {
    parts: [declared("JP", 1)],
    assemblies: [made("JP", 0, [line]), made("JP", 0, [one_subassembly(0)])],
  }
}

test "no bill has an assembly that lists itself, a later one or a part that's missing" {
  expect bill_whose_first_assembly_lists(one_part(0)).assemblies.size == 2
  line = each(one_subassembly(0), one_subassembly(1), one_part(1))
  sim.allow_panics(1)
  expect tasks.isolated(() => bill_whose_first_assembly_lists(line)) fails tasks.StopReport { .. }
}
