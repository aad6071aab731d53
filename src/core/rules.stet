// The rules of origin, as the claims state them. None of this runs, and its amounts are exact
// numbers of a Yen's units.
import ./amounts { Value }
import ./bills { Assembly, Component, Declaration, Line, Part }
import ./origin { Stage }
import ./terms { Agreement }

// ## Parts

pub spec fn are_valued(agreement: Agreement, parts: [Part], values: [Value]) -> Bool {
  values.size == parts.size and every at, part in parts { is_valued(agreement, part, values[at]) }
}

pub spec fn is_valued(agreement: Agreement, part: Part, value: Value) -> Bool {
  // A part that its current supplier hasn't declared is all foreign, even if it's indirect.
  declared = declaration_of(part)
    else return value.total.units == undeclared_worth(part)
      and value.foreign == value.total
      and value.undeclared == value.total

  value.total == declared.cost
    and value.undeclared == 0
    and if agreement.indirect_parts.has(part.code) or agreement.countries.has(declared.origin) {
      value.foreign == 0
    } else {
      value.local == 0
    }
}

pub spec fn declaration_of(part: Part) -> Declaration? {
  supplier = part.supplier else return none
  part.declarations.get(supplier)
}

// It's the estimate, or a higher cost that the current supplier has withdrawn.
pub spec fn undeclared_worth(part: Part) -> Int {
  estimate = part.estimated_cost.units
  supplier = part.supplier else return estimate
  withdrawn = part.withdrawn_costs.get(supplier) else return estimate
  max(estimate, withdrawn.units)
}

// ## Assemblies

// Each stage follows from the parts, and from the stages before it under the same agreement.
pub spec fn are_judged(
  agreement: Agreement,
  assemblies: [Assembly],
  parts: [Value],
  stages: [Stage],
) -> Bool {
  stages.size == assemblies.size and every at, assembly in assemblies {
    is_judged(agreement, assembly, parts, stages[..at], stages[at])
  }
}

pub spec fn is_judged(
  agreement: Agreement,
  assembly: Assembly,
  parts: [Value],
  below: [Stage],
  stage: Stage,
) -> Bool {
  is_inside = agreement.countries.has(assembly.made_in)
  own = assembly.own_value.units
  total = own + total_in(assembly.lines, parts, below)
  local = (if is_inside { own } else { 0 }) + local_in(assembly.lines, parts, below)
  undeclared = undeclared_in(assembly.lines, parts, below)

  // local / total >= threshold / 100, where the threshold has two decimal places.
  qualifies = is_inside and local * 100 * 100 >= total * stage.threshold.units
  carried = if qualifies and agreement.rolls_up {
    total - undeclared
  } else if qualifies or (is_inside and not agreement.rolls_down) {
    local
  } else {
    0
  }

  are_known(assembly.lines, parts, below)
    and stage.threshold == agreement.threshold_for(assembly.tariff_code)
    and stage.value.total.units == total
    and stage.value.local.units == local
    and stage.value.undeclared.units == undeclared
    and (stage.verdict is :qualifies) == qualifies
    and (stage.verdict is :made_outside) == not is_inside
    and stage.carried.total.units == total
    and stage.carried.local.units == carried
    and stage.carried.undeclared.units == undeclared
}

// No stage is judged before all that goes into it has been.
pub spec fn are_known(lines: [Line], parts: [Value], below: [Stage]) -> Bool {
  every line in lines {
    match line.component {
      :part(at) => at < parts.size
      :subassembly(at) => at < below.size
    }
  }
}

pub spec fn total_in(lines: [Line], parts: [Value], below: [Stage]) -> Int {
  lines.sum(line => line.quantity * total_of(line.component, parts, below))
}

pub spec fn local_in(lines: [Line], parts: [Value], below: [Stage]) -> Int {
  lines.sum(line => line.quantity * local_of(line.component, parts, below))
}

pub spec fn undeclared_in(lines: [Line], parts: [Value], below: [Stage]) -> Int {
  lines.sum(line => line.quantity * undeclared_of(line.component, parts, below))
}

// A spec function needs a value for every input, but `are_known` keeps these zeros out of a stage.
pub spec fn total_of(component: Component, parts: [Value], below: [Stage]) -> Int {
  match component {
    :part(at) => if at < parts.size { parts[at].total.units } else { 0 }
    :subassembly(at) => if at < below.size { below[at].carried.total.units } else { 0 }
  }
}

pub spec fn local_of(component: Component, parts: [Value], below: [Stage]) -> Int {
  match component {
    :part(at) => if at < parts.size { parts[at].local.units } else { 0 }
    :subassembly(at) => if at < below.size { below[at].carried.local.units } else { 0 }
  }
}

pub spec fn undeclared_of(component: Component, parts: [Value], below: [Stage]) -> Int {
  match component {
    :part(at) => if at < parts.size { parts[at].undeclared.units } else { 0 }
    :subassembly(at) => if at < below.size { below[at].carried.undeclared.units } else { 0 }
  }
}

// ## Products

// Whether the rules have the last of these assemblies qualify, if it's made from these parts.
pub spec fn would_qualify(agreement: Agreement, parts: [Part], assemblies: [Assembly]) -> Bool {
  any values: List<Value> {
    any stages: List<Stage> {
      are_valued(agreement, parts, values)
        and are_judged(agreement, assemblies, values, stages)
        and last_qualifies(stages)
    }
  }
}

pub spec fn last_qualifies(stages: [Stage]) -> Bool {
  stages.size > 0 and stages[stages.size - 1].verdict is :qualifies
}

// The rules leave no choice, so any judgment that follows them settles whether a product qualifies.
pub proof fn judgment_settles(
  agreement: Agreement,
  parts: [Part],
  assemblies: [Assembly],
  values: List<Value>,
  stages: List<Stage>,
) {
  require are_valued(agreement, parts, values), are_judged(agreement, assemblies, values, stages)
  claim would_qualify(agreement, parts, assemblies) == last_qualifies(stages)

  prove every other_values: List<Value> {
    every other: List<Stage> {
      if are_valued(agreement, parts, other_values)
          and are_judged(agreement, assemblies, other_values, other) {
        last_qualifies(other) == last_qualifies(stages)
      }
    }
  } by {
    if are_valued(agreement, parts, other_values)
        and are_judged(agreement, assemblies, other_values, other) {
      prove other_values == values
      stages_agree(agreement, assemblies, values, stages, other, stages.size)
    }
  }
}

// Two judgments of the same values are the same, stage by stage.
pub proof fn stages_agree(
  agreement: Agreement,
  assemblies: [Assembly],
  values: [Value],
  stages: [Stage],
  other: [Stage],
  count: Int,
) {
  require are_judged(agreement, assemblies, values, stages), 0 <= count <= stages.size
  require are_judged(agreement, assemblies, values, other)
  claim other[..count] == stages[..count]
  decreases count

  if count > 0 {
    stages_agree(agreement, assemblies, values, stages, other, count - 1)
  }
}
