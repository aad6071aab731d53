// Judges a bill under one agreement, from the deepest assemblies up to the product.
import /src/values { Threshold }
import ./amounts { Value }
import ./bills { Assembly, Bill, Component, Line, Part }
import ./rules
import ./terms { Agreement }

pub type Verdict = qualifies | below_threshold | made_outside

pub data Stage {
  value: Value,
  threshold: Threshold,
  verdict: Verdict,
  carried: Value,  // What one piece counts as in the stage above.
}

// What each of a bill's parts counts as, and how each of its assemblies fared, in the bill's order.
pub data Judgment { parts: List<Value>, stages: List<Stage> }

pub fn judge(agreement: Agreement, bill: Bill) -> Judgment uses nothing {
  claim rules.are_valued(agreement, bill.parts, result.parts)
  claim rules.are_judged(agreement, bill.assemblies, result.parts, result.stages)

  parts = bill.parts.map(part => part_value(agreement, part))
  stages = judge_stages(agreement, bill.assemblies, parts)
  Judgment { parts, stages }
}

pub fn part_value(agreement: Agreement, part: Part) -> Value {
  claim rules.is_valued(agreement, part, result)

  if part.declaration() is some(declared) {
    is_local = agreement.countries.has(declared.origin) or agreement.indirect_parts.has(part.code)
    Value.wholly(declared.cost, is_local)
  } else if part.withdrawn_cost() is some(withdrawn) {
    Value.wholly_undeclared(max(withdrawn, part.estimated_cost))
  } else {
    Value.wholly_undeclared(part.estimated_cost)
  }
}

pub fn judge_stages(agreement: Agreement, assemblies: [Assembly], parts: [Value]) -> List<Stage> {
  claim rules.are_judged(agreement, assemblies, parts, result)

  var stages = List<Stage>()
  for assembly in assemblies { stages.push(judge_stage(agreement, assembly, parts, stages)) }

  stages
}

fn judge_stage(agreement: Agreement, assembly: Assembly, parts: [Value], below: [Stage]) -> Stage {
  claim rules.is_judged(agreement, assembly, parts, below, result)

  value = own_value(agreement, assembly).plus(add_up(assembly.lines, parts, below))
  threshold = agreement.threshold_for(assembly.tariff_code)
  verdict: Verdict = if not agreement.countries.has(assembly.made_in) {
    :made_outside
  } else if margin(value, threshold) >= 0 {
    :qualifies
  } else {
    :below_threshold
  }

  Stage { value, threshold, verdict, carried: carry(agreement, verdict, value) }
}

pub fn own_value(agreement: Agreement, assembly: Assembly) -> Value {
  Value.wholly(assembly.own_value, is_local: agreement.countries.has(assembly.made_in))
}

fn add_up(lines: [Line], parts: [Value], below: [Stage]) -> Value {
  claim rules.are_known(lines, parts, below)
  claim result.total.units == rules.total_in(lines, parts, below)
  claim result.local.units == rules.local_in(lines, parts, below)
  claim result.undeclared.units == rules.undeclared_in(lines, parts, below)

  var sum = Value.wholly(0, is_local: false)
  for at, line in lines {
    invariant sum.total.units == rules.total_in(lines[..at], parts, below)
    invariant sum.local.units == rules.local_in(lines[..at], parts, below)
    invariant sum.undeclared.units == rules.undeclared_in(lines[..at], parts, below)

    sum = sum.plus(value_of(line.component, parts, below).times(line.quantity))
  }

  sum
}

// What one piece of a component counts as in an assembly that lists it.
pub fn value_of(component: Component, parts: [Value], stages: [Stage]) -> Value {
  match component {
    :part(at) => parts[at]
    :subassembly(at) => stages[at].carried
  }
}

// This is negative if the local share is under the threshold. It has no division, so nothing is
// rounded. A threshold's units are hundredths of a percent.
pub fn margin(value: Value, threshold: Threshold) -> i128 {
  i128(value.local.units) * 10_000 - i128(value.total.units) * threshold.units
}

pub fn carry(agreement: Agreement, verdict: Verdict, value: Value) -> Value {
  match verdict {
    :qualifies if agreement.rolls_up => value.rolled_up()
    :below_threshold if agreement.rolls_down => value.as_foreign()
    :qualifies | :below_threshold => value
    :made_outside => value.as_foreign()
  }
}

pub fn product_qualifies(stages: [Stage]) -> Bool { stages[stages.size - 1].verdict is :qualifies }
