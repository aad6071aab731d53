// What a user of a verdict can rely on. rules.stet says how a verdict is reached, and could share a
// mistake with the code. So each public proof here starts from any judgment that follows those
// rules, and shows that it avoids some harm, which is stated without them. None of this runs.
import /src/values { Code }
import ./amounts { Value }
import ./bills { Assembly, Bill, Component, Line, Part, SupplierId }
import ./origin { Judgment, Stage }
import ./rises
import ./rules { are_judged, are_valued, declaration_of, local_of, total_of }
import ./sheets { Worksheet }
import ./shown
import ./terms { Agreement }

// ## Value adds up

// What one piece costs, when it's simply added up. Only the first `made` assemblies can be in it,
// and a Bill's order means that no line of one is ever counted as 0.
pub spec fn cost(bill: Bill, component: Component, made: Int) -> Int {
  decreases max(made, 0)

  match component {
    :part(at) => if at < bill.parts.size { price(bill.parts[at]) } else { 0 }
    :subassembly(at) => if at < made and at < bill.assemblies.size {
      assembly = bill.assemblies[at]
      assembly.own_value.units
        + assembly.lines.sum(line => line.quantity * cost(bill, line.component, at))
    } else {
      0
    }
  }
}

pub spec fn price(part: Part) -> Int {
  if declaration_of(part) is some(declared) {
    declared.cost.units
  } else {
    rules.undeclared_worth(part)
  }
}

// No verdict makes value appear or vanish: a stage's total is what it costs, under any agreement.
pub proof fn total_is_cost(
  agreement: Agreement,
  bill: Bill,
  parts: [Value],
  stages: [Stage],
  at: Size,
) {
  require are_valued(agreement, bill.parts, parts)
  require are_judged(agreement, bill.assemblies, parts, stages), at < stages.size
  claim stages[at].value.total.units == cost(bill, :subassembly(at), stages.size)
  decreases at

  lines = bill.assemblies[at].lines
  prove every k in 0..at {
    stages[k].value.total.units == cost(bill, :subassembly(k), stages.size)
  } by {
    total_is_cost(agreement, bill, parts, stages, k)
  }

  prove every line in lines {
    total_of(line.component, parts, stages[..at]) == cost(bill, line.component, at)
  }
}

// An auditor who adds up a stage's lines and its own value gets the value that it was judged on.
pub proof fn lines_add_up(
  agreement: Agreement,
  bill: Bill,
  judgment: Judgment,
  sheet: Worksheet,
  at: Size,
) {
  require are_judged(agreement, bill.assemblies, judgment.parts, judgment.stages)
  require shown.has_stages(sheet, agreement, bill, judgment), at < sheet.stages.size

  spec entry = sheet.stages[at]
  claim entry.own_value.total.units + entry.lines.sum(line => line.value.total.units)
    == entry.value.total.units
  claim entry.own_value.local.units + entry.lines.sum(line => line.value.local.units)
    == entry.value.local.units

  lines = bill.assemblies[at].lines
  below = judgment.stages[..at]
  prove every k, line in lines {
    entry.lines[k].value.total.units
        == line.quantity * total_of(line.component, judgment.parts, below)
      and entry.lines[k].value.local.units
        == line.quantity * local_of(line.component, judgment.parts, below)
  }
}

// ## Foreign value isn't passed off as local

// How much of one piece's cost was added in the agreement's countries, or was declared for a part
// that comes from them or that it lists as indirect.
pub spec fn really_local(agreement: Agreement, bill: Bill, component: Component, made: Int) -> Int {
  decreases max(made, 0)

  match component {
    :part(at) => if at < bill.parts.size and is_declared_local(agreement, bill.parts[at]) {
      price(bill.parts[at])
    } else {
      0
    }
    :subassembly(at) => if at < made and at < bill.assemblies.size {
      assembly = bill.assemblies[at]
      (if agreement.countries.has(assembly.made_in) { assembly.own_value.units } else { 0 })
        + assembly.lines.sum(
          line => line.quantity * really_local(agreement, bill, line.component, at)
        )
    } else {
      0
    }
  }
}

pub spec fn is_declared_local(agreement: Agreement, part: Part) -> Bool {
  declaration_of(part) is some(declared)
    and (agreement.countries.has(declared.origin) or agreement.indirect_parts.has(part.code))
}

// An agreement that doesn't roll up never has foreign value passed off as local.
pub proof fn local_is_real(
  agreement: Agreement,
  bill: Bill,
  parts: [Value],
  stages: [Stage],
  at: Size,
) {
  require not agreement.rolls_up, are_valued(agreement, bill.parts, parts)
  require are_judged(agreement, bill.assemblies, parts, stages), at < stages.size
  claim stages[at].value.local.units <= really_local(agreement, bill, :subassembly(at), stages.size)
  decreases at

  lines = bill.assemblies[at].lines
  prove every k in 0..at {
    stages[k].value.local.units <= really_local(agreement, bill, :subassembly(k), stages.size)
  } by {
    local_is_real(agreement, bill, parts, stages, k)
  }

  prove every line in lines {
    local_of(line.component, parts, stages[..at])
      <= really_local(agreement, bill, line.component, at)
  }
}

// How much of one piece's cost is that of parts which aren't declared, however deep they are.
pub spec fn really_undeclared(bill: Bill, component: Component, made: Int) -> Int {
  decreases max(made, 0)

  match component {
    :part(at) => if at < bill.parts.size and declaration_of(bill.parts[at]) is none {
      price(bill.parts[at])
    } else {
      0
    }
    :subassembly(at) => if at < made and at < bill.assemblies.size {
      bill.assemblies[at].lines.sum(
        line => line.quantity * really_undeclared(bill, line.component, at)
      )
    } else {
      0
    }
  }
}

// No agreement has an undeclared part's value passed off as local, at any stage above it.
pub proof fn undeclared_stays_foreign(
  agreement: Agreement,
  bill: Bill,
  parts: [Value],
  stages: [Stage],
  at: Size,
) {
  require are_valued(agreement, bill.parts, parts)
  require are_judged(agreement, bill.assemblies, parts, stages), at < stages.size

  spec undeclared = really_undeclared(bill, :subassembly(at), stages.size)
  claim stages[at].value.foreign.units >= undeclared
  claim stages[at].carried.foreign.units >= undeclared
  claim stages[at].value.undeclared.units == undeclared

  decreases at

  lines = bill.assemblies[at].lines
  prove every k in 0..at {
    stages[k].value.undeclared.units == really_undeclared(bill, :subassembly(k), stages.size)
  } by {
    undeclared_stays_foreign(agreement, bill, parts, stages, k)
  }

  prove every line in lines {
    rules.undeclared_of(line.component, parts, stages[..at])
      == really_undeclared(bill, line.component, at)
  }
}

// An agreement that rolls down gives nothing for a stage that fails.
pub proof fn failed_stage_carries_nothing_local(
  agreement: Agreement,
  assemblies: [Assembly],
  parts: [Value],
  stages: [Stage],
) {
  require agreement.rolls_down, are_judged(agreement, assemblies, parts, stages)
  claim every stage in stages {
    stage.verdict is :qualifies or stage.carried.foreign == stage.value.total
  }
}

// ## Withdrawing a declaration gains nothing

// A supplier's silence gains nothing. Whichever declarations are withdrawn, no stage qualifies that
// didn't before.
pub proof fn withdrawing_never_helps(
  agreement: Agreement,
  bill: Bill,
  before: Judgment,
  withdrawn: [Part],
  after: Judgment,
  at: Size,
) {
  require are_valued(agreement, bill.parts, before.parts), at < before.stages.size
  require are_judged(agreement, bill.assemblies, before.parts, before.stages)
  require withdrawn.size == bill.parts.size
  require every k, part in bill.parts { only_has_withdrawals(part, withdrawn[k]) }
  require are_valued(agreement, withdrawn, after.parts)
  require are_judged(agreement, bill.assemblies, after.parts, after.stages)
  claim if after.stages[at].verdict is :qualifies { before.stages[at].verdict is :qualifies }

  // The kept cost is what stops a part from getting cheaper.
  prove every k, value in before.parts { is_no_better(after.parts[k], value) }

  worse_parts_never_help(
    agreement, bill.assemblies, before.parts, before.stages, after.parts, after.stages, at,
  )
}

// Each supplier has either done nothing, or withdrawn its declaration, whose cost has been kept.
pub spec fn only_has_withdrawals(before: Part, after: Part) -> Bool {
  after.code == before.code
    and after.estimated_cost == before.estimated_cost
    and after.supplier == before.supplier
    and every supplier: SupplierId {
      declared = before.declarations.get(supplier)
      kept = after.withdrawn_costs.get(supplier)
      if after.declarations.get(supplier) == declared {
        kept == before.withdrawn_costs.get(supplier)
      } else {
        not after.declarations.has(supplier) and kept == declared?.cost
      }
    }
}

// ## A list of indirect parts does no more than it says

// With no indirect parts, nothing but its declared origin can make a part local.
pub proof fn empty_list_goes_by_origin(agreement: Agreement, part: Part, value: Value) {
  require agreement.indirect_parts.is_empty(), rules.is_valued(agreement, part, value)

  spec is_member =
    declaration_of(part) is some(declared) and agreement.countries.has(declared.origin)
  claim value.total.units == price(part)
  claim value.local.units == if is_member { price(part) } else { 0 }
}

// A code that's no declared part of the bill changes nothing, even if it's an assembly's. So
// `codes` can be any other list that has the same of those parts.
pub proof fn other_codes_change_nothing(
  agreement: Agreement,
  bill: Bill,
  before: Judgment,
  codes: Set<Code>,
  after: Judgment,
) {
  spec other = Agreement { ..agreement, indirect_parts: codes }

  require are_valued(agreement, bill.parts, before.parts)
  require are_judged(agreement, bill.assemblies, before.parts, before.stages)
  require every part in bill.parts {
    declaration_of(part) is none or codes.has(part.code) == agreement.indirect_parts.has(part.code)
  }

  require are_valued(other, bill.parts, after.parts)
  require are_judged(other, bill.assemblies, after.parts, after.stages)

  claim after == before

  prove after.parts == before.parts
  rules.stages_agree(
    agreement, bill.assemblies, before.parts, before.stages, after.stages, before.stages.size,
  )
}

// Listing more parts as indirect never costs a stage its status.
pub proof fn listing_never_hurts(
  agreement: Agreement,
  bill: Bill,
  before: Judgment,
  codes: Set<Code>,
  after: Judgment,
  at: Size,
) {
  spec longer = Agreement { ..agreement, indirect_parts: codes }

  require are_valued(agreement, bill.parts, before.parts), at < before.stages.size
  require are_judged(agreement, bill.assemblies, before.parts, before.stages)
  require every code in agreement.indirect_parts { codes.has(code) }
  require are_valued(longer, bill.parts, after.parts)
  require are_judged(longer, bill.assemblies, after.parts, after.stages)

  claim if before.stages[at].verdict is :qualifies { after.stages[at].verdict is :qualifies }

  // The list only reaches the stages through the parts, and none is better under the shorter one.
  prove every k, value in after.parts { is_no_better(before.parts[k], value) }

  worse_parts_never_help(
    agreement, bill.assemblies, after.parts, after.stages, before.parts, before.stages, at,
  )
}

// ## The advice on prices comes true

// The advice on a price comes true. If one part then really costs that much more, and nothing else
// has changed, the new verdict is the one that was foretold.
pub proof fn rise_comes_true(
  agreement: Agreement,
  bill: Bill,
  judgment: Judgment,
  dearer: [Part],
  after: Judgment,
  at: Size,
  rise: Int,
) {
  require are_valued(agreement, bill.parts, judgment.parts), dearer.size == bill.parts.size
  require every k, part in bill.parts {
    price(dearer[k]) == price(part) + (if k == at { rise } else { 0 })
      and is_declared_local(agreement, dearer[k]) == is_declared_local(agreement, part)
      and (declaration_of(dearer[k]) is none) == (declaration_of(part) is none)
  }

  require are_valued(agreement, dearer, after.parts)
  require are_judged(agreement, bill.assemblies, after.parts, after.stages)
  claim rules.last_qualifies(after.stages)
    == rises.keeps_status(agreement, bill.assemblies, judgment.parts, at, rise)

  prove every raised: List<Value> {
    every stages: List<Stage> {
      if rises.is_raised(judgment.parts, at, rise, raised)
          and are_judged(agreement, bill.assemblies, raised, stages) {
        rules.last_qualifies(stages) == rules.last_qualifies(after.stages)
      }
    }
  } by {
    if rises.is_raised(judgment.parts, at, rise, raised)
        and are_judged(agreement, bill.assemblies, raised, stages) {
      prove raised == after.parts
      rules.stages_agree(agreement, bill.assemblies, after.parts, after.stages, stages, stages.size)
    }
  }
}

// ## Worse parts never help

// The proofs about withdrawals and about longer lists both rest on this section.

// If no part is cheaper than before, or has more local or declared value, then no stage qualifies
// that didn't before.
pub proof fn worse_parts_never_help(
  agreement: Agreement,
  assemblies: [Assembly],
  parts: [Value],
  stages: [Stage],
  new_parts: [Value],
  new_stages: [Stage],
  at: Size,
) {
  require are_judged(agreement, assemblies, parts, stages), at < stages.size
  require are_judged(agreement, assemblies, new_parts, new_stages)
  require new_parts.size == parts.size
  require every k, part in parts { is_no_better(new_parts[k], part) }
  claim is_no_better(new_stages[at].carried, stages[at].carried)
  claim if new_stages[at].verdict is :qualifies { stages[at].verdict is :qualifies }
  decreases at

  lines = assemblies[at].lines
  prove every k in 0..at { is_no_better(new_stages[k].carried, stages[k].carried) } by {
    worse_parts_never_help(agreement, assemblies, parts, stages, new_parts, new_stages, k)
  }

  lines_are_no_better(lines, parts, stages[..at], new_parts, new_stages[..at])
}

proof fn lines_are_no_better(
  lines: [Line],
  parts: [Value],
  below: [Stage],
  new_parts: [Value],
  new_below: [Stage],
) {
  require new_parts.size == parts.size, new_below.size == below.size
  require every k, part in parts { is_no_better(new_parts[k], part) }
  require every k, stage in below { is_no_better(new_below[k].carried, stage.carried) }
  claim rules.total_in(lines, new_parts, new_below) >= rules.total_in(lines, parts, below)
  claim rules.local_in(lines, new_parts, new_below) <= rules.local_in(lines, parts, below)
  claim rules.total_in(lines, new_parts, new_below)
      - rules.undeclared_in(lines, new_parts, new_below)
    <= rules.total_in(lines, parts, below) - rules.undeclared_in(lines, parts, below)
  decreases lines.size

  if lines.size > 0 {
    lines_are_no_better(lines[..lines.size - 1], parts, below, new_parts, new_below)
  }
}

// Declared value matters even if it's foreign, since roll-up can make it local.
pub spec fn is_no_better(a: Value, b: Value) -> Bool {
  a.total >= b.total
    and a.local <= b.local
    and a.total.units - a.undeclared.units <= b.total.units - b.undeclared.units
}
