// A plain model of statements for the product. `then` is the world that one was issued in.
import json { Json }
import ./model { World, names }
import ./model_sheets

pub fn standing(then: World, now: World) -> Text {
  is_same_origin = now.assemblies[0].made_in == then.assemblies[0].made_in
  if now.qualifies(0) and is_same_origin { "holds" } else { "lost" }
}

// The reply to a check.
pub fn checked(then: World, now: World) -> Text {
  var parts = List<Text>(), assemblies = List<Text>()
  for at, name in names {
    if purchase(then, at) != purchase(now, at) { parts.push(name) }
    if recipe(then, at) != recipe(now, at) { assemblies.push(name) }
  }

  // No two of the model's lists of members, or of codes, are the same but for order or repeats.
  changes = json.object()
    .put("terms", then.pact != now.pact)
    .put("parts", parts.sorted())
    .put("assemblies", assemblies.sorted())
  json.object().text("standing", standing(then, now)).object("changes", changes).finish()
}

// These two are none for what isn't in the bill.

fn purchase(world: World, at: Int) -> (Int?, Text?, Int)? {
  for user, made in world.assemblies {
    if world.is_in(user, 0) and made.parts[at] > 0 {
      (part, worth) = (world.parts[at], world.bought(at))
      return (part.supplier, part.declared()?.origin, worth.local + worth.foreign)
    }
  }

  none
}

fn recipe(world: World, at: Int) -> model.Made? {
  if world.is_in(at, 0) { world.assemblies[at] } else { none }
}

type Percent = Decimal(2)

data Terms is Json {
  countries: List<Text>,
  threshold: Percent,
  tariff_thresholds: Map<Text, Percent>,
  rolls_up: Bool,
  rolls_down: Bool,
  indirect_parts: List<Text>,
}

data Statement is Json { terms: Terms, origin: Text }

// Whether a statement keeps this world, and its product qualifies there.
pub fn is_issued_in(world: World, ids: [Int], body: Str) -> Bool {
  seen = json.decode<Statement>(body)
  pact = world.pact
  terms = Terms {
    countries: pact.members,
    threshold: Percent.units(pact.threshold * 100),
    tariff_thresholds: Map.of_pairs([("8542", Percent.units(pact.chip_threshold * 100))]),
    rolls_up: pact.rolls_up,
    rolls_down: pact.rolls_down,
    indirect_parts: pact.indirect,
  }

  world.qualifies(0)
    and seen.origin == world.assemblies[0].made_in
    and seen.terms == terms
    and model_sheets.is_sheet_of(world, ids, body)
}
