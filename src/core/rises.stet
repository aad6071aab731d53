// The least rise in one part's cost that would lose a product its status.
//
// A search by halving would be wrong here. A dearer part can lose the status, and then regain it by
// lifting a subassembly over its threshold. But until some verdict changes, every amount grows in
// proportion to the rise. So this goes from each change of verdict straight to the next.
import /src/values { Yen, max_cost }
import ./amounts { Value }
import ./bills { Assembly }
import ./origin { Stage }
import ./terms { Agreement }

// `values` are what the bill's parts count as today. It's none if the product would keep its status
// at every cost that can be declared.
pub fn least_that_loses(
  agreement: Agreement,
  assemblies: [Assembly],
  values: [Value],
  part: Size,
) -> Yen? {
  is_local = values[part].foreign == 0
  most = (max_cost - values[part].total).units

  var part_growth = List.filled(values.size, Value.wholly(0, is_local))
  part_growth[part] = Value.wholly(Yen.units(1), is_local)

  var rise = 0
  loop {
    var raised = copy values
    raised[part] = Value.wholly(values[part].total + Yen.units(rise), is_local)
    stages = origin.judge_stages(agreement, assemblies, raised)
    if not origin.product_qualifies(stages) { return Yen.units(rise) }

    growth = stage_growth(agreement, assemblies, part_growth, stages)
    rise += try next_change(stages, growth, most - rise)
  }
}

// How much each stage's amounts grow for each unit of the rise, as long as no verdict changes.
fn stage_growth(
  agreement: Agreement,
  assemblies: [Assembly],
  parts: [Value],
  stages: [Stage],
) -> List<Stage> {
  var growth = List<Stage>()
  for at, assembly in assemblies {
    Stage { threshold, verdict, .. } = stages[at]
    value = origin.add_up(assembly.lines, parts, growth)
    growth.push(Stage {
      value,
      threshold,
      verdict,
      carried: origin.carry(agreement, verdict, value),
    })
  }

  growth
}

// The least further rise that changes any stage's verdict, if that's at most `most`.
fn next_change(stages: [Stage], growth: [Stage], most: Int) -> Int? {
  var least = i128(most) + 1
  for at, stage in stages {
    if rise_that_changes(stage, growth[at]) is some(rise) { least = min(least, rise) }
  }

  if least <= most { Int(least) } else { none }
}

fn rise_that_changes(stage: Stage, growth: Stage) -> i128? {
  margin = origin.margin(stage.value, stage.threshold)
  slope = origin.margin(growth.value, stage.threshold)
  match stage.verdict {
    :qualifies => if slope < 0 { margin / -slope + 1 } else { none }
    :below_threshold => if slope > 0 { (-margin - 1) / slope + 1 } else { none }
    :made_outside => none
  }
}
