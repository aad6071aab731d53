// Generated bills and agreements are sent to the server, and its answers are compared with the
// model's, or with each other.
import concurrency_check { Timing }
import json
import random { Rng }
import tasks
import server/scenarios
import ./helpers {
  NewAgreement, NewAssembly, Percent, Supplier, Yen, add_supplier, admin, check_of, checked, issue,
  pages, put_agreement, put_assembly, put_part, statement, with_server, wording, worksheet,
}
import ./model { Bought, Made, Offer, Pact, World }
import ./model_sheets { Tiny }
import ./model_statements

with scenarios

// ## Worksheets

fn by_name(quantities: [Int]) -> List<(Text, Int)> {
  var lines = List<(Text, Int)>()
  for at, quantity in quantities {
    if quantity > 0 { lines.push((model.names[at], quantity)) }
  }

  lines
}

fn enter_pact(code: Str, pact: Pact) {
  put_agreement(code, NewAgreement {
    name: "Drawn",
    countries: pact.members,
    threshold: Percent.units(pact.threshold * 100),
    tariff_thresholds: Map.of_pairs([("8542", Percent.units(pact.chip_threshold * 100))]),
    rolls_up: pact.rolls_up,
    rolls_down: pact.rolls_down,
    indirect_parts: pact.indirect,
  })
}

fn enter_part(at: Int, part: Bought, suppliers: [Supplier]) {
  body = json.object()
    .text("name", model.names[at])
    .put("estimated_cost", Tiny.units(part.estimate))
    .put("supplier", part.supplier.map(place => suppliers[place].id))
    .put("approved_suppliers", suppliers.map(supplier => supplier.id))
  expect admin().put("/parts/{model.names[at]}", body.finish()).status() == 204
}

fn enter_offer(at: Int, offer: Offer?, supplier: Supplier) {
  if offer is some(made) {
    supplier.declare(model.names[at], made.origin, Tiny.units(made.cost).text())
  } else {
    supplier.withdraw(model.names[at])
  }
}

fn enter_assembly(at: Int, made: Made) {
  put_assembly(model.names[at], NewAssembly {
    name: model.names[at],
    made_in: made.made_in,
    tariff_code: made.tariff_code,
    own_value: Yen.units(made.own),
    parts: by_name(made.parts),
    subassemblies: by_name(made.inner),
  })
}

// This replaces the last world, whose parts and assemblies had the same codes.
fn enter_world(world: World, suppliers: [Supplier]) {
  enter_pact("drawn", world.pact)
  for at, part in world.parts {
    put_part(model.names[at], 1, [])  // This ends the costs that were withdrawn in the last world.
    enter_part(at, part, suppliers)
    for place, supplier in suppliers {
      if part.withdrawn[place] is some(cost) {
        enter_offer(at, Offer { origin: "JP", cost }, supplier)
      }

      enter_offer(at, part.offers[place], supplier)
    }
  }

  for at, made in reverse world.assemblies { enter_assembly(at, made) }
}

test "worksheets agree with the model, under each of two agreements" (seed: u64) {
  set_time_limit(120s)
  with_server(() => {
    suppliers = List.filled_by(model.supplier_count, at => add_supplier("supplier {at}"))
    ids = suppliers.map(supplier => supplier.id)
    var rng = random.new(seed)
    for _ in 0..8 {
      world = model.draw(edit rng)
      other = World { ..world, pact: model.draw_pact(edit rng) }
      enter_world(world, suppliers)
      enter_pact("other", other.pact)
      model_sheets.expect_sheet(world, ids, worksheet("drawn").body)
      model_sheets.expect_sheet(other, ids, worksheet("other").body)
    }
  })
}

// It only compares the server's answers with each other, so it shares no mistake with the model.
test "no withdrawal makes a stage qualify, or raises its local share" (seed: u64) {
  set_time_limit(120s)
  with_server(() => {
    suppliers = List.filled_by(model.supplier_count, at => add_supplier("supplier {at}"))
    var rng = random.new(seed)
    for _ in 0..3 {
      enter_world(model.draw(edit rng), suppliers)

      // Every supplier withdraws every part twice, in any order.
      var turns = List.filled_by(2 * model.size * suppliers.size, turn => Int(turn))
      rng.shuffle(edit turns)
      var before = worksheet("drawn").body
      for turn in turns {
        suppliers[turn / model.size % suppliers.size].withdraw(model.names[turn % model.size])
        after = worksheet("drawn").body
        model_sheets.expect_no_gain(before, after)
        before = after
      }
    }
  })
}

// ## Reading while others write

// Each Int is a position in one of the world's lists.
type Step =
  | read
  | set_pact(Pact)
  | set_part(Int, Bought)
  | set_offer(Int, Int, Offer?)
  | set_assembly(Int, Made)

// Returns the worksheet, if the step reads one.
fn take_step(step: Step, suppliers: [Supplier]) -> Text {
  match step {
    :read => return worksheet("drawn").body
    :set_pact(pact) => enter_pact("drawn", pact)
    :set_part(at, part) => enter_part(at, part, suppliers)
    :set_offer(at, place, offer) => enter_offer(at, offer, suppliers[place])
    :set_assembly(at, made) => enter_assembly(at, made)
  }

  ""
}

fn apply_step(edit world: World, step: Step) {
  match step {
    :read => {}
    :set_pact(pact) => world.pact = pact
    :set_part(at, part) => world.parts[at] = Bought {
      ..world.parts[at],
      estimate: part.estimate,
      supplier: part.supplier,
    }
    :set_offer(at, place, offer) => world.parts[at].set_offer(place, offer)
    :set_assembly(at, made) => world.assemblies[at] = made
  }
}

// One change of each kind, in any order. The product always lists the first part.
fn draw_changes(edit rng: Rng) -> List<Step> {
  next = model.draw(edit rng)
  assembly = rng.below(2)
  var steps: List<Step> = [
    :set_pact(next.pact),
    :set_part(0, next.parts[0]),
    :set_offer(0, 0, next.parts[0].offers[0]),
    :set_offer(0, 1, next.parts[0].offers[1]),
    :set_assembly(assembly, next.assemblies[assembly]),
  ]

  rng.shuffle(edit steps)
  steps
}

test "a worksheet that's read during changes is that of one moment" (seed: u64) {
  set_time_limit(120s)
  with_server(() => {
    suppliers = List.filled_by(model.supplier_count, at => add_supplier("supplier {at}"))
    ids = suppliers.map(supplier => supplier.id)
    var rng = random.new(seed)
    first = model.draw(edit rng)
    enter_world(first, suppliers)

    reads = List.filled(5, Step.read)
    callers = [draw_changes(edit rng), draw_changes(edit rng), reads, reads]
    calls = concurrency_check.merge(simulate(only: [], () => tasks.map(callers, steps => {
      steps.map(step => concurrency_check.call(step, Timing {}, it => take_step(it, suppliers)))
    })))

    // Some order of the calls explains every worksheet, and none misses a change that was answered.
    expect calls.all(call => call.result is not none)
    unexplained = concurrency_check.find_violation(first, calls, (edit world, call) => {
      apply_step(edit world, call.request)
      call.request is not :read or model_sheets.is_sheet_of(world, ids, call.result else "")
    })

    expect unexplained is none
  })
}

// ## Statements against the model

// Returns the statement as it's then shown, or none if the product doesn't qualify.
fn try_to_issue(agreement: Str) -> Text? {
  reply = admin().post("/statements", wording(agreement))
  if reply.status() == 409 and reply.text_at("code") == "not_qualifying" { return none }
  statement(reply.int_at("number")).body
}

fn draw_qualifying(edit rng: Rng) -> World {
  loop {
    world = model.draw(edit rng)
    if world.qualifies(0) { return world }
  }
}

data Kept { agreement: Text, then: World, body: Text }

test "statements agree with the model as the world changes, each under its own agreement" (
  seed: u64,
) {
  set_time_limit(120s)
  with_server(() => {
    suppliers = List.filled_by(model.supplier_count, at => add_supplier("supplier {at}"))
    ids = suppliers.map(supplier => supplier.id)
    var rng = random.new(seed)
    var world = draw_qualifying(edit rng), issued = List<Kept>()
    other = model.draw_pact(edit rng)
    enter_world(world, suppliers)
    enter_pact("other", other)

    for step in draw_changes(edit rng) {
      for (agreement, pact) in [("drawn", world.pact), ("other", other)] {
        then = World { ..world, pact }
        if try_to_issue(agreement) is some(body) {
          expect model_statements.is_issued_in(then, ids, body)
          issued.push(Kept { agreement, then, body })
        } else {
          expect not then.qualifies(0)
        }
      }

      _ = take_step(step, suppliers)
      apply_step(edit world, step)

      listed = admin().get("/statements")
      var lost = List<Int>()
      for at, kept in issued {
        now = World { ..world, pact: if kept.agreement == "other" { other } else { world.pact } }
        standing = model_statements.standing(kept.then, now)
        expect check_of(at + 1) == model_statements.checked(kept.then, now)
        expect listed.text_at("items.{at}.standing") == standing
        if standing == "lost" { lost.push(at + 1) }

        // Nothing is lost without a change that says where to look.
        expect model_statements.checked(kept.then, now) != checked("lost")
      }

      expect pages("standing=lost") == [lost]
    }

    for at, kept in issued { expect statement(at + 1).body == kept.body }
  })
}

// The last three ask about statement 1.
type Errand = change(Step) | issue | check | list | list_lost

fn run_errand(errand: Errand, suppliers: [Supplier]) -> Text {
  match errand {
    :change(step) => take_step(step, suppliers)
    :issue => try_to_issue("drawn") else ""
    :check => check_of(1)
    :list => admin().get("/statements").text_at("items.0.standing")
    :list_lost => {
      page = admin().get("/statements?standing=lost&limit=1")
      is_listed = page.int_at("items.size") > 0 and page.int_at("items.0.number") == 1
      if is_listed { page.text_at("items.0.standing") } else { "left out" }
    }
  }
}

test "a statement that's issued, checked or listed during changes is that of one moment" (
  seed: u64,
) {
  set_time_limit(120s)
  with_server(() => {
    suppliers = List.filled_by(model.supplier_count, at => add_supplier("supplier {at}"))
    ids = suppliers.map(supplier => supplier.id)
    var rng = random.new(seed)
    first = draw_qualifying(edit rng)
    enter_world(first, suppliers)
    expect issue(wording("drawn")) == 1

    callers: List<List<Errand>> = [
      draw_changes(edit rng).map(step => Errand.change(step)),
      List.filled(2, Errand.issue),
      List.filled(4, Errand.check),
      [:list, :list_lost, :list, :list_lost],
    ]

    calls = concurrency_check.merge(simulate(only: [], () => tasks.map(callers, errands => {
      errands.map(
        errand => concurrency_check.call(errand, Timing {}, it => run_errand(it, suppliers))
      )
    })))

    // Some order of the calls explains every reply, and none misses a change that was answered.
    expect calls.all(call => call.result is not none)
    unexplained = concurrency_check.find_violation(first, calls, (edit world, call) => {
      reply = call.result else ""
      standing = model_statements.standing(first, world)
      match call.request {
        :change(step) => {
          apply_step(edit world, step)
          true
        }
        :issue if reply.is_empty() => not world.qualifies(0)
        :issue => model_statements.is_issued_in(world, ids, reply)
        :check => reply == model_statements.checked(first, world)
        :list => reply == standing
        :list_lost => reply == if standing == "lost" { "lost" } else { "left out" }
      }
    })

    expect unexplained is none
  })
}
