import /src/values { Yen }
import ./bills { Line }
import ./samples { card, declared, made, one_part, pact }

fn Judgment.product(self) -> Stage { @stages[@stages.size - 1] }

fn split(value: Value) -> (Yen, Yen) { (value.local, value.foreign) }

test "a qualifying subassembly is wholly local only if the agreement rolls up" {
  bill = card(die: 40, controller: 60, shell: 100)

  rolled = judge(pact(40, rolls_up: true), bill)
  expect rolled.stages.map(stage => split(stage.value)) == [(40, 60), (100, 100)]
  expect rolled.product().verdict == :qualifies

  traced = judge(pact(40, rolls_up: false), bill)
  expect traced.stages[0].verdict == :qualifies
  expect split(traced.product().value) == (40, 160)
  expect traced.product().verdict == :below_threshold
}

test "a subassembly that's short by the least amount passes up its own split" {
  judgment = judge(pact(40, rolls_up: true), card(die: 40, controller: 60.0001, shell: 100))
  expect judgment.stages[0].verdict == :below_threshold
  expect split(judgment.product().value) == (40, 160.0001)
}

test "roll-down takes all from a subassembly that's just short, and nothing from one at its threshold" {
  agreement = pact(40, rolls_up: false, rolls_down: true)
  short = judge(agreement, card(die: 40, controller: 60.0001, shell: 100))
  expect short.stages.map(stage => split(stage.value)) == [(40, 60.0001), (0, 200.0001)]

  enough = judge(agreement, card(die: 40, controller: 60, shell: 100))
  expect enough.stages.map(stage => split(stage.value)) == [(40, 60), (40, 160)]
}

test "a subassembly that's made outside is wholly foreign, whatever is in it" {
  var bill = card(die: 99, controller: 1, shell: 1)
  bill.assemblies[0].made_in = "CN"
  bill.assemblies[0].own_value = 5

  judgment = judge(pact(40, rolls_up: each(true, false)), bill)
  expect split(judgment.stages[0].value) == (99, 6)
  expect judgment.stages[0].verdict == :made_outside
  expect split(judgment.product().value) == (0, 106)
}

test "a part is foreign at its estimate until its own supplier declares it" {
  part = Part { ..declared("JP", 30), estimated_cost: 25 }
  agreement = pact(40, rolls_up: true)
  expect split(part_value(agreement, part)) == (30, 0)
  expect split(part_value(agreement, Part { ..part, supplier: 2 })) == (0, 25)
  expect split(part_value(agreement, Part { ..part, supplier: none })) == (0, 25)
}

fn Part.withdraw(edit self) {
  @withdrawn_costs[1] = @declarations[1].cost
  @declarations.clear()
}

test "a withdrawn part is worth the higher of its cost and its estimate, while its supplier is current" {
  var part = Part { ..declared("JP", 30), estimated_cost: 25 }
  part.withdraw()
  agreement = pact(40, rolls_up: true)
  expect part_value(agreement, part) == Value.wholly_undeclared(30)
  expect part_value(agreement, Part { ..part, estimated_cost: 30 }) == Value.wholly_undeclared(30)
  expect part_value(agreement, Part { ..part, estimated_cost: 35 }) == Value.wholly_undeclared(35)
  expect part_value(agreement, Part { ..part, supplier: 2 }) == Value.wholly_undeclared(25)
  expect part_value(agreement, Part { ..part, supplier: none }) == Value.wholly_undeclared(25)
}

test "withdrawing a foreign declaration doesn't gain the status if the estimate is lower" {
  var bill = card(die: 693, controller: 522, shell: 210)
  bill.parts[2].estimated_cost = 45
  agreement = pact(50, rolls_up: false)
  expect split(judge(agreement, bill).product().value) == (693, 732)  // 48.63%
  expect judge(agreement, bill).product().verdict == :below_threshold

  bill.parts[2].withdraw()
  expect split(judge(agreement, bill).product().value) == (693, 732)
  expect judge(agreement, bill).product().verdict == :below_threshold
}

test "under roll-up, withdrawing one doesn't gain the status if the estimate is higher" {
  var bill = card(die: 60, controller: 10, shell: 100)
  bill.parts[1].estimated_cost = 40
  agreement = pact(50, rolls_up: true)
  expect judge(agreement, bill).product().verdict == :below_threshold

  // The package still qualifies, but carries the estimate up as foreign.
  bill.parts[1].withdraw()
  expect judge(agreement, bill).stages[0].verdict == :qualifies
  expect split(judge(agreement, bill).product().value) == (60, 140)
  expect judge(agreement, bill).product().verdict == :below_threshold
}

test "an undeclared part stays foreign when one that's made outside is rolled up" {
  var bill = card(die: 10, controller: 20, shell: 30)
  bill.parts[1].withdraw()
  bill.assemblies[0].made_in = "CN"
  bill.assemblies[1].own_value = 40
  expect split(judge(pact(40, rolls_up: true), bill).product().carried) == (80, 20)
}

test "an indirect part is local from any country, but only while its own supplier declares it" {
  agreement = Agreement { ..pact(40, rolls_up: true), indirect_parts: Set.of(["tape"]) }
  var tape = Part { ..declared(each("TW", "JP"), 30), code: "tape", estimated_cost: 25 }
  expect split(part_value(agreement, tape)) == (30, 0)
  expect part_value(agreement, Part { ..tape, supplier: 2 }) == Value.wholly_undeclared(25)
  expect part_value(agreement, Part { ..tape, supplier: none }) == Value.wholly_undeclared(25)

  tape.withdraw()
  expect part_value(agreement, tape) == Value.wholly_undeclared(30)
}

test "a listed code only stands for the part that's spelled that way, and never for an assembly" {
  var bill = card(die: 30, controller: 70, shell: 100)
  bill.assemblies[0].made_in = each("JP", "CN")
  plain = pact(40, rolls_up: true)
  listing = Agreement { ..plain, indirect_parts: Set.of(["assembly", "Part", "par", "parts"]) }
  expect judge(listing, bill) == judge(plain, bill)
}

test "an indirect part is lost with a subassembly that's rolled down or made outside" {
  var bill = card(die: 10, controller: 20, shell: 30)
  bill.parts[1].code = "tape"
  bill.assemblies[0].lines.push(one_part(2))
  traced = Agreement { ..pact(60, rolls_up: false), indirect_parts: Set.of(["tape"]) }
  expect split(judge(traced, bill).stages[0].carried) == (30, 30)
  expect split(judge(Agreement { ..traced, rolls_down: true }, bill).stages[0].carried) == (0, 60)

  bill.assemblies[0].made_in = "CN"
  expect split(judge(traced, bill).stages[0].value) == (30, 30)
  expect split(judge(traced, bill).stages[0].carried) == (0, 60)
}

test "the largest amounts are still tested exactly" {
  bill = Bill {
    parts: [declared("JP", 100_000_000), declared("CN", 0.0001)],
    assemblies: [made("JP", 0, [Line { component: :part(0), quantity: 999_998 }, one_part(1)])],
  }

  expect judge(pact(100, rolls_up: true), bill).product().verdict == :below_threshold
  expect judge(pact(99.99, rolls_up: true), bill).product().verdict == :qualifies
}
