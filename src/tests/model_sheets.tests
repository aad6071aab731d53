// Compares every field of a worksheet, as it was sent, with what the model says.
import json { Json }
import ./model { Sum, World, names }

pub type Tiny = Decimal(4)
type Hundredths = Decimal(2)

data Shares is Json { total: Tiny, local: Tiny, foreign: Tiny }
data Part is Json { part: Text, supplier: Int?, declared_origin: Text?, value: Shares }
data Line is Json { kind: Text, code: Text, quantity: Int, value: Shares }

data Stage is Json {
  assembly: Text,
  made_in: Text,
  tariff_code: Text,
  lines: List<Line>,
  own_value: Shares,
  value: Shares,
  undeclared: Tiny,
  local_percent: Hundredths,
  threshold: Hundredths,
  verdict: Text,
  carried: Shares,
}

data Rise is Json { part: Text, cost: Tiny, rise: Tiny }
data Change is Json { part: Text, supplier: Int, origin: Text, cost: Tiny }

data Sheet is Json {
  qualifies: Bool,
  origin: Text?,
  parts: List<Part>,
  stages: List<Stage>,
  price_rises: List<Rise>,
  supplier_changes: List<Change>,
}

// `ids` has the id of the supplier in each of the model's places.
pub fn expect_sheet(world: World, ids: [Int], body: Str) {
  // It's strict, so that a field that's added to the worksheet has to be compared too.
  seen = json.decode_strict<Sheet>(body)
  expect seen.qualifies == world.qualifies(0)
  expect seen.origin == if seen.qualifies { some(world.assemblies[0].made_in) } else { none }
  expect seen.parts.sorted_by(entry => entry.part) == parts(world, ids)
  expect_stages(world, seen.stages)
  expect_rises(world, seen.price_rises)
  expect seen.supplier_changes.sorted_by(change => (change.part[..], change.supplier))
    == changes(world, ids)
}

data Findings is Json { parts: List<Part>, stages: List<Stage> }

// Whether the worksheet or the statement has this world's parts and stages.
pub fn is_sheet_of(world: World, ids: [Int], body: Str) -> Bool {
  seen = json.decode<Findings>(body)
  seen_stages = seen.stages.map(entry => Stage { ..entry, lines: in_order(entry.lines) })
  stages = used_assemblies(world).map(at => stage(world, at))
  seen.parts.sorted_by(entry => entry.part) == parts(world, ids)
    and seen_stages.sorted_by(entry => entry.assembly) == stages.sorted_by(entry => entry.assembly)
}

// Both worksheets are of one product, and no stage fares better in the second.
pub fn expect_no_gain(before: Str, after: Str) {
  earlier = json.decode<Sheet>(before).stages
  later = json.decode<Sheet>(after).stages
  expect later.map(entry => entry.assembly) == earlier.map(entry => entry.assembly)
  for at, entry in later {
    expect entry.verdict != "qualifies" or earlier[at].verdict == "qualifies"
    expect entry.local_percent <= earlier[at].local_percent
  }
}

fn shares(sum: Sum, quantity: Int = 1) -> Shares {
  Shares {
    total: Tiny.units((sum.local + sum.foreign) * quantity),
    local: Tiny.units(sum.local * quantity),
    foreign: Tiny.units(sum.foreign * quantity),
  }
}

// The positions of the product and of the assemblies that go into it.
fn used_assemblies(world: World) -> List<Int> {
  List.filled_by(model.size, at => Int(at)).filter(at => world.is_in(at, 0))
}

fn parts(world: World, ids: [Int]) -> List<Part> {
  var found = List<Part>()
  for at, part in world.parts {
    if used_assemblies(world).any(user => world.assemblies[user].parts[at] > 0) {
      found.push(Part {
        part: names[at],
        supplier: part.supplier.map(place => ids[place]),
        declared_origin: part.declared()?.origin,
        value: shares(world.bought(at)),
      })
    }
  }

  found.sorted_by(entry => entry.part)
}

fn expect_stages(world: World, seen: [Stage]) {
  used = used_assemblies(world)
  expect seen.map(entry => entry.assembly).sorted() == used.map(at => names[at]).sorted()

  order = seen.map(entry => names.find(entry.assembly) else panic("it's one of those used"))
  for place, entry in seen {
    at = order[place]
    expect Stage { ..entry, lines: in_order(entry.lines) } == stage(world, at)
    expect not order[place + 1..].any(later => world.is_in(later, at))
  }
}

fn stage(world: World, at: Int) -> Stage {
  made = world.assemblies[at]
  sum = world.sum(at)
  Stage {
    assembly: names[at],
    made_in: made.made_in,
    tariff_code: made.tariff_code,
    lines: lines(world, at),
    own_value: shares(world.from(made.made_in, made.own)),
    value: shares(sum),
    undeclared: Tiny.units(world.undeclared(at)),
    local_percent: Hundredths.units(sum.local * 10_000 / (sum.local + sum.foreign)),
    threshold: Hundredths.units(world.percent_needed(at) * 100),
    verdict: if world.qualifies(at) {
      "qualifies"
    } else if world.is_member(made.made_in) {
      "below_threshold"
    } else {
      "made_outside"
    },
    carried: shares(world.passed_up(at)),
  }
}

fn lines(world: World, assembly: Int) -> List<Line> {
  var found = List<Line>()
  for at, quantity in world.assemblies[assembly].parts {
    value = shares(world.bought(at), quantity)
    found.push(Line { kind: "part", code: names[at], quantity, value })
  }

  for at, quantity in world.assemblies[assembly].inner {
    value = shares(world.passed_up(at), quantity)
    found.push(Line { kind: "subassembly", code: names[at], quantity, value })
  }

  in_order(found.filter(line => line.quantity > 0))
}

fn in_order(listed: [Line]) -> List<Line> {
  listed.sorted_by(line => (line.kind[..], line.code[..]))
}

const highest_cost: Tiny = 100_000_000

fn expect_rises(world: World, seen: [Rise]) {
  expect seen.map(entry => entry.rise).is_sorted()
  expect seen.all(entry => names.has(entry.part))
  if not world.qualifies(0) {
    expect seen.is_empty()
    return
  }

  for at, name in names {
    cost = shares(world.bought(at)).total
    shown = seen.filter(entry => entry.part == name)
    expect shown.size <= 1

    // The model tries every rise up to 100, and past that just the ones that the answer hangs on.
    rise = shown.first().map(entry => entry.rise.units)
    expect world.rise_that_loses(at, 100) == if (rise else 101) <= 100 { rise } else { none }
    if shown.first() is some(entry) {
      expect entry.cost == cost
      expect world.outlasts(at, entry.rise.units - 1) and not world.outlasts(at, entry.rise.units)
    } else {
      expect world.outlasts(at, (highest_cost - cost).units)
    }
  }
}

fn changes(world: World, ids: [Int]) -> List<Change> {
  var found = List<Change>()
  for at, part in world.parts {
    for place, supplier in ids {
      if part.offers[place] is some(offer) and world.would_gain(at, place) {
        cost = Tiny.units(offer.cost)
        found.push(Change { part: names[at], supplier, origin: offer.origin, cost })
      }
    }
  }

  found.sorted_by(change => (change.part[..], change.supplier))
}
