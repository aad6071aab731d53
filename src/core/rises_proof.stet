// Why no rise is missed between one change of verdict and the next.
part of rises

// Each stage of `growth` adds up the growth below it, and carries it by the verdict in `stages`.
spec fn is_growth(
  agreement: Agreement,
  assemblies: [Assembly],
  parts: [Value],
  stages: [Stage],
  growth: [Growth],
) -> Bool {
  growth.size == assemblies.size
    and growth.size <= stages.size
    and every at, assembly in assemblies {
      grows(agreement, assembly, parts, growth[..at], stages[at], growth[at])
    }
}

spec fn grows(
  agreement: Agreement,
  assembly: Assembly,
  parts: [Value],
  below: [Growth],
  stage: Stage,
  growth: Growth,
) -> Bool {
  total = total_growth(assembly.lines, parts, below)
  local = local_growth(assembly.lines, parts, below)
  undeclared = undeclared_growth(assembly.lines, parts, below)
  carried = if stage.verdict is :made_outside
      or (stage.verdict is :below_threshold and agreement.rolls_down) {
    0
  } else if stage.verdict is :qualifies and agreement.rolls_up {
    total - undeclared
  } else {
    local
  }

  growth.value.total.units == total
    and growth.value.local.units == local
    and growth.value.undeclared.units == undeclared
    and growth.carried.total.units == total
    and growth.carried.local.units == carried
    and growth.carried.undeclared.units == undeclared
}

spec fn is_sum_of_growth(sum: Value, lines: [Line], parts: [Value], below: [Growth]) -> Bool {
  sum.total.units == total_growth(lines, parts, below)
    and sum.local.units == local_growth(lines, parts, below)
    and sum.undeclared.units == undeclared_growth(lines, parts, below)
}

spec fn total_growth(lines: [Line], parts: [Value], below: [Growth]) -> Int {
  lines.sum(line => line.quantity * growth_of(line.component, parts, below).total.units)
}

spec fn local_growth(lines: [Line], parts: [Value], below: [Growth]) -> Int {
  lines.sum(line => line.quantity * growth_of(line.component, parts, below).local.units)
}

spec fn undeclared_growth(lines: [Line], parts: [Value], below: [Growth]) -> Int {
  lines.sum(line => line.quantity * growth_of(line.component, parts, below).undeclared.units)
}

// Like the rules, it counts a component that isn't there as 0.
spec fn growth_of(component: Component, parts: [Value], below: [Growth]) -> Value {
  nothing = Value.wholly(0, is_local: false)
  match component {
    :part(at) => if at < parts.size { parts[at] } else { nothing }
    :subassembly(at) => if at < below.size { below[at].carried } else { nothing }
  }
}

spec fn exact_margin(value: Value, stage: Stage) -> Int {
  value.local.units * 10_000 - value.total.units * stage.threshold.units
}

// Whether the stage's own test would still give its verdict, after this much growth.
spec fn holds_after(stage: Stage, growth: Growth, rise: Int) -> Bool {
  stage.verdict is :made_outside
    or (stage.verdict is :qualifies)
      == (exact_margin(stage.value, stage) + rise * exact_margin(growth.value, stage) >= 0)
}

spec fn fits_margin(stage: Stage) -> Bool {
  stage.verdict is :made_outside
    or (stage.verdict is :qualifies) == (exact_margin(stage.value, stage) >= 0)
}

spec fn lasts_until(stage: Stage, growth: Growth, end: Int) -> Bool {
  every rise in 0..end { holds_after(stage, growth, rise) }
}

spec fn has_grown(before: Value, growth: Value, rise: Int, after: Value) -> Bool {
  after.total.units == before.total.units + rise * growth.total.units
    and after.local.units == before.local.units + rise * growth.local.units
    and after.undeclared.units == before.undeclared.units + rise * growth.undeclared.units
}

proof fn status_lasts(
  agreement: Agreement,
  assemblies: [Assembly],
  values: [Value],
  part: Int,
  rise: Int,
  later: Int,
  raised: [Value],
  stages: [Stage],
  part_growth: [Value],
  growth: [Growth],
) {
  require is_raised(values, part, rise, raised),
    rules.are_judged(agreement, assemblies, raised, stages)
  require stages.size > 0, stages[stages.size - 1].verdict is :qualifies
  require part_growth.size == values.size
  require every at, value in values {
    part_growth[at].total.units == (if at == part { 1 } else { 0 })
      and part_growth[at].local.units == (if at == part and value.foreign == 0 { 1 } else { 0 })
      and part_growth[at].undeclared.units
        == (if at == part and value.undeclared > 0 { 1 } else { 0 })
  }

  require is_growth(agreement, assemblies, part_growth, stages, growth)
  require every at, stage in stages { holds_after(stage, growth[at], later - rise) }
  claim keeps_status(agreement, assemblies, values, part, later)

  prove every dearer: List<Value> {
    every after: List<Stage> {
      if is_raised(values, part, later, dearer)
          and rules.are_judged(agreement, assemblies, dearer, after) {
        after[after.size - 1].verdict is :qualifies
      }
    }
  } by {
    if is_raised(values, part, later, dearer)
        and rules.are_judged(agreement, assemblies, dearer, after) {
      verdicts_last(
        agreement,
        assemblies,
        later - rise,
        raised,
        stages,
        part_growth,
        growth,
        dearer,
        after,
        stages.size - 1,
      )
    }
  }
}

// While each stage's own test holds, every stage grows in proportion and keeps its verdict.
proof fn verdicts_last(
  agreement: Agreement,
  assemblies: [Assembly],
  rise: Int,
  parts: [Value],
  stages: [Stage],
  part_growth: [Value],
  growth: [Growth],
  dearer: [Value],
  after: [Stage],
  at: Int,
) {
  require rules.are_judged(agreement, assemblies, parts, stages), 0 <= at < stages.size
  require rules.are_judged(agreement, assemblies, dearer, after)
  require is_growth(agreement, assemblies, part_growth, stages, growth)
  require part_growth.size == parts.size, dearer.size == parts.size
  require every k, value in parts { has_grown(value, part_growth[k], rise, dearer[k]) }
  require every k, stage in stages { holds_after(stage, growth[k], rise) }
  claim after[at].verdict == stages[at].verdict
  claim has_grown(stages[at].carried, growth[at].carried, rise, after[at].carried)
  decreases at

  prove every k in 0..at {
    has_grown(stages[k].carried, growth[k].carried, rise, after[k].carried)
  } by {
    verdicts_last(agreement, assemblies, rise, parts, stages, part_growth, growth, dearer, after, k)
  }

  lines_grow(
    assemblies[at].lines,
    rise,
    parts,
    stages[..at],
    part_growth,
    growth[..at],
    dearer,
    after[..at],
  )

  // So the margin grows in proportion too, which is what `holds_after` tests.
  prove exact_margin(after[at].value, stages[at])
    == exact_margin(stages[at].value, stages[at])
      + rise * exact_margin(growth[at].value, stages[at])
}

proof fn lines_grow(
  lines: [Line],
  rise: Int,
  parts: [Value],
  stages: [Stage],
  part_growth: [Value],
  growth: [Growth],
  dearer: [Value],
  after: [Stage],
) {
  require part_growth.size == parts.size, dearer.size == parts.size
  require growth.size == stages.size, after.size == stages.size
  require every k, value in parts { has_grown(value, part_growth[k], rise, dearer[k]) }
  require every k, stage in stages {
    has_grown(stage.carried, growth[k].carried, rise, after[k].carried)
  }

  claim rules.total_in(lines, dearer, after)
    == rules.total_in(lines, parts, stages) + rise * total_growth(lines, part_growth, growth)
  claim rules.local_in(lines, dearer, after)
    == rules.local_in(lines, parts, stages) + rise * local_growth(lines, part_growth, growth)
  claim rules.undeclared_in(lines, dearer, after)
    == rules.undeclared_in(lines, parts, stages)
      + rise * undeclared_growth(lines, part_growth, growth)
  decreases lines.size

  if lines.last() is some(line) {
    lines_grow(lines[..lines.size - 1], rise, parts, stages, part_growth, growth, dearer, after)
    prove rules.total_of(line.component, dearer, after)
      == rules.total_of(line.component, parts, stages)
        + rise * growth_of(line.component, part_growth, growth).total.units
    prove rules.local_of(line.component, dearer, after)
      == rules.local_of(line.component, parts, stages)
        + rise * growth_of(line.component, part_growth, growth).local.units
    prove rules.undeclared_of(line.component, dearer, after)
      == rules.undeclared_of(line.component, parts, stages)
        + rise * growth_of(line.component, part_growth, growth).undeclared.units
  }
}
