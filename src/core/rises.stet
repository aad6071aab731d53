// The least rise in one part's cost that would lose a product its status.
//
// A search by halving would be wrong here. A dearer part can lose the status, and then regain it by
// lifting a subassembly over its threshold. But until some verdict changes, every amount grows in
// proportion to the rise. So this goes from each change of verdict straight to the next.
part rises_proof

import /src/values { Yen, max_cost }
import ./amounts { Value }
import ./bills { Assembly, Component, Line }
import ./origin { Stage }
import ./rules
import ./terms { Agreement }

// Whether the rules have the product qualify once one part's cost has risen by so many units.
pub spec fn keeps_status(
  agreement: Agreement,
  assemblies: [Assembly],
  values: [Value],
  part: Int,
  rise: Int,
) -> Bool {
  every raised: List<Value> {
    every stages: List<Stage> {
      if is_raised(values, part, rise, raised)
          and rules.are_judged(agreement, assemblies, raised, stages) {
        stages.size > 0 and stages[stages.size - 1].verdict is :qualifies
      }
    }
  }
}

// A part's origin doesn't change with its cost, and nor does whether it's declared.
pub spec fn is_raised(values: [Value], part: Int, rise: Int, raised: [Value]) -> Bool {
  raised.size == values.size and every at, value in values {
    raised[at].total.units == value.total.units + (if at == part { rise } else { 0 })
      and raised[at].local.units
        == value.local.units + (if at == part and value.foreign == 0 { rise } else { 0 })
      and raised[at].undeclared.units
        == value.undeclared.units + (if at == part and value.undeclared > 0 { rise } else { 0 })
  }
}

// `values` are what the bill's parts count as today. It's none if the product would keep its status
// at every higher cost that can be declared.
pub fn least_that_loses(
  agreement: Agreement,
  assemblies: [Assembly],
  values: [Value],
  part: Size,
) -> Yen? {
  require part < values.size, values[part].total <= max_cost
  require values[part].local == 0 or values[part].foreign == 0
  require values[part].undeclared == 0 or values[part].undeclared == values[part].total
  claim if result is some(least) {
    least >= 0
      and not keeps_status(agreement, assemblies, values, part, least.units)
      and every less in 0..least.units { keeps_status(agreement, assemblies, values, part, less) }
      and values[part].total + least <= max_cost
  } else {
    every any_rise in 0..=(max_cost - values[part].total).units {
      keeps_status(agreement, assemblies, values, part, any_rise)
    }
  }

  most = (max_cost - values[part].total).units

  var part_growth = List.filled(values.size, Value.wholly(0, is_local: false))
  part_growth[part] = at_cost(values[part], Yen.units(1))

  var rise = 0
  loop {
    // No smaller rise has been skipped.
    invariant every less in 0..rise { keeps_status(agreement, assemblies, values, part, less) }

    var raised = copy values
    raised[part] = at_cost(values[part], values[part].total + Yen.units(rise))
    stages = origin.judge_stages(agreement, assemblies, raised)
    if not origin.product_qualifies(stages) { return Yen.units(rise) }

    growth = stage_growth(agreement, assemblies, part_growth, stages)
    step = next_change(stages, growth, most - rise)
    spec end = rise + (step else most - rise + 1)
    prove every later in rise..end { keeps_status(agreement, assemblies, values, part, later) } by {
      status_lasts(
        agreement, assemblies, values, part, rise, later, raised, stages, part_growth, growth,
      )
    }

    rise += try step
  }
}

// What the same part would count as at another cost.
fn at_cost(part: Value, cost: Yen) -> Value {
  if part.undeclared > 0 {
    Value.wholly_undeclared(cost)
  } else {
    Value.wholly(cost, is_local: part.foreign == 0)
  }
}

// How much a stage's value, and what it carries up, grow for each unit of the rise.
data Growth { value: Value, carried: Value }

// This holds for as long as no verdict changes. `part_growth` is the same rate for each part.
fn stage_growth(
  agreement: Agreement,
  assemblies: [Assembly],
  part_growth: [Value],
  stages: [Stage],
) -> List<Growth> {
  claim is_growth(agreement, assemblies, part_growth, stages, result)

  var growth = List<Growth>()
  for at, assembly in assemblies {
    value = add_up_growth(assembly.lines, part_growth, growth)
    growth.push(Growth { value, carried: origin.carry(agreement, stages[at].verdict, value) })
  }

  growth
}

// An assembly's own value doesn't grow, so only its lines count.
fn add_up_growth(lines: [Line], part_growth: [Value], below: [Growth]) -> Value {
  claim is_sum_of_growth(result, lines, part_growth, below)

  var sum = Value.wholly(0, is_local: false)
  for line in lines {
    one_piece = match line.component {
      :part(k) => part_growth[k]
      :subassembly(k) => below[k].carried
    }

    sum = sum.plus(one_piece.times(line.quantity))
  }

  sum
}

// The least further rise that changes any stage's verdict, if that's at most `most`.
fn next_change(stages: [Stage], growth: [Growth], most: Int) -> Int? {
  require most >= 0, stages.size == growth.size
  proved require every stage in stages { fits_margin(stage) }
  claim if result is some(step) { 1 <= step <= most }
  claim every at, stage in stages { lasts_until(stage, growth[at], result else most + 1) }

  var least = i128(most) + 1
  for at, stage in stages {
    if rise_that_changes(stage, growth[at]) is some(rise) { least = min(least, rise) }
  }

  if least <= most { Int(least) } else { none }
}

// This is more than any Int, so a verdict that lasts until it outlasts every rise.
const past_any_rise: i128 = 1 << 64

// The least rise that changes this stage's verdict, if the verdicts below it stay as they are.
fn rise_that_changes(stage: Stage, growth: Growth) -> i128? {
  proved require fits_margin(stage)
  claim if result is some(rise) {
    rise >= 1 and lasts_until(stage, growth, rise)
  } else {
    lasts_until(stage, growth, past_any_rise)
  }

  margin = origin.margin(stage.value, stage.threshold)
  slope = origin.margin(growth.value, stage.threshold)

  // After a rise, the margin is `margin + rise * slope`, and exactly 0 still qualifies. So a stage
  // that qualifies has to get past 0, which takes the quotient rounded down, and one more. One
  // that's short only has to reach 0, which takes the quotient rounded up.
  match stage.verdict {
    :qualifies => if slope < 0 { margin / -slope + 1 } else { none }
    :below_threshold => if slope > 0 { (-margin - 1) / slope + 1 } else { none }
    :made_outside => none
  }
}
