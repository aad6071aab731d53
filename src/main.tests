// These tests run the real server beside an empty database, on a simulated network and clock.
import concurrency_check { Timing }
import json
import random { Rng }
import sql
import tasks
import server/db { Schema }
import server/scenarios { anonymous, becomes_true, kill, start }
import server/test_db
import ./tests/helpers {
  Supplier, add_supplier, addressed_to, admin, check_of, checked, enter_taped_example,
  indirect_parts, is_saved, issue, listing, pages, put_agreement, put_assembly, put_part, rcep,
  revoked, split, statement, with_database, with_new_token, with_server, with_token, wording,
  worksheet,
}
import ./model { Bought, Made, Offer, Pact, World }
import ./model_sheets { Tiny }
import ./model_statements

with scenarios

// ## Checking a statement

// Customs can ask years later. If a change to the worksheet's types breaks this, don't edit the
// row.
test "a statement as it was first stored is still shown and checked" {
  terms = `{"name":"Japan","countries":["JP"],"threshold":40.00,"tariff_thresholds":{"85":45.00},`
    + `"rolls_up":true,"rolls_down":false}`
  parts = `[{"part":"shell","supplier":null,"declared_origin":null,"value":`
    + split(0, 5)
    + `,"name":"Shell","supplier_name":null}]`
  stages = `[{"assembly":"card","made_in":"JP","tariff_code":"852351",`
    + `"lines":[{"kind":"part","code":"shell","quantity":1,"value":`
    + split(0, 5)
    + "}],"
    + "\"own_value\":{split(5, 0)},\"value\":{split(5, 5)},\"undeclared\":5.0000,"
    + `"local_percent":50.00,"threshold":45.00,"verdict":"qualifies","carried":`
    + split(5, 5)
    + `,"name":"Card"}]`

  with_server(() => {
    expect is_saved("""
      insert into statement values (
        1, 'japan', 'card', 'Busan Media', '2027-04-01', '2028-03-31', '2027-01-09 05:00Z', 1,
        {terms}, 'JP', {parts}, {stages})
      """)
    expect statement(1).body
      == `{"number":1,"agreement":"japan","product":"card","importer":"Busan Media",`
        + `"from":"2027-04-01","until":"2028-03-31","issued_at":"2027-01-09T05:00:00.000Z",`
        + `"issued_by":1,"revoked":null,`
        + "\"terms\":{terms},\"origin\":\"JP\",\"parts\":{parts},\"stages\":{stages}}"

    put_agreement("japan", terms)
    put_part("shell", 5, [])
    expect put_assembly("card", 5, `{"shell":1}`, `{}`) == 204
    expect check_of(1) == checked("holds")
  })
}

// ## Rows from an earlier release

test "an agreement that was already stored doesn't roll down, and an old withdrawal has no cost" {
  old_rows: Sql = """
    insert into account (name, role) values ('kofu', 'supplier'), ('hsinchu', 'supplier');
    insert into agreement values ('japan', 'Japan', array['JP'], 55, true);
    insert into part values ('controller', 'Controller', 45);
    insert into source values ('controller', 2, true, null, null), ('controller', 3, false, 'TW', 210)
    """

  // These are the steps up to admin_has_no_stored_token. The server runs the rest.
  with_database(database.Migrations.steps[..10], inserts: [old_rows], () => {
    expect admin().get("/agreements/japan").json_at("rolls_down") == "false"
    for id in [2, 3] {
      Supplier { id, client: with_new_token("supplier {id}", id) }.withdraw("controller")
    }

    part = admin().get("/parts/controller")
    expect part.json_at("sources.0.withdrawn_cost") == "null"
    expect part.json_at("sources.1.withdrawn_cost") == "210.0000"
  })
}

// README.md's example and its card's evidence, as the release before `indirect_parts` stored them.
const old_terms: Str = `{"name":"RCEP","countries":["JP","KR","CN"],"threshold":40.00,`
  + `"tariff_thresholds":{},"rolls_up":true,"rolls_down":false}`

const old_parts: Str = `[{"part":"controller","supplier":2,"declared_origin":"TW",`
  + `"value":{"total":50.0000,"local":0.0000,"foreign":50.0000},`
  + `"name":"Controller","supplier_name":"Kofu Silicon"},`
  + `{"part":"die","supplier":2,"declared_origin":"JP",`
  + `"value":{"total":20.0000,"local":20.0000,"foreign":0.0000},`
  + `"name":"NAND die","supplier_name":"Kofu Silicon"},`
  + `{"part":"shell","supplier":null,"declared_origin":null,`
  + `"value":{"total":95.0000,"local":0.0000,"foreign":95.0000},`
  + `"name":"Shell","supplier_name":null}]`

const old_stages: Str = `[{"assembly":"package","made_in":"JP","tariff_code":"854232",`
  + `"lines":[{"kind":"part","code":"controller","quantity":1,`
  + `"value":{"total":50.0000,"local":0.0000,"foreign":50.0000}},`
  + `{"kind":"part","code":"die","quantity":2,`
  + `"value":{"total":40.0000,"local":40.0000,"foreign":0.0000}}],`
  + `"own_value":{"total":10.0000,"local":10.0000,"foreign":0.0000},`
  + `"value":{"total":100.0000,"local":50.0000,"foreign":50.0000},`
  + `"undeclared":0.0000,"local_percent":50.00,"threshold":40.00,"verdict":"qualifies",`
  + `"carried":{"total":100.0000,"local":100.0000,"foreign":0.0000},"name":"Flash package"},`
  + `{"assembly":"card","made_in":"JP","tariff_code":"852351",`
  + `"lines":[{"kind":"subassembly","code":"package","quantity":1,`
  + `"value":{"total":100.0000,"local":100.0000,"foreign":0.0000}},`
  + `{"kind":"part","code":"shell","quantity":1,`
  + `"value":{"total":95.0000,"local":0.0000,"foreign":95.0000}}],`
  + `"own_value":{"total":5.0000,"local":5.0000,"foreign":0.0000},`
  + `"value":{"total":200.0000,"local":105.0000,"foreign":95.0000},`
  + `"undeclared":95.0000,"local_percent":52.50,"threshold":40.00,"verdict":"qualifies",`
  + `"carried":{"total":200.0000,"local":105.0000,"foreign":95.0000},"name":"Memory card"}]`

const old_example: Sql = """
  insert into account (name, role) values ('Kofu Silicon', 'supplier');
  insert into agreement values ('rcep', 'RCEP', array['JP', 'KR', 'CN'], 40, true, false);
  insert into part values
    ('die', 'NAND die', 20), ('controller', 'Controller', 50), ('shell', 'Shell', 95);
  insert into source values ('die', 2, true, 'JP', 20), ('controller', 2, true, 'TW', 50);
  insert into assembly values
    ('package', 'Flash package', 'JP', '854232', 10), ('card', 'Memory card', 'JP', '852351', 5);
  insert into part_line values
    ('package', 'die', 2), ('package', 'controller', 1), ('card', 'shell', 1);
  insert into subassembly_line values ('card', 'package', 1)
  """

test "a statement from before indirect parts reads as it did, and is checked as if it listed none" {
  shown = `{"number":1,"agreement":"rcep","product":"card","importer":"Busan Media",`
    + `"from":"2027-04-01","until":"2028-03-31","issued_at":"2027-01-09T06:14:22.906029Z",`
    + `"issued_by":1,"revoked":null,`
    + "\"terms\":{old_terms},\"origin\":\"JP\",\"parts\":{old_parts},\"stages\":{old_stages}}"

  // These are the steps up to revocation_is_never_deleted.
  with_database(database.Migrations.steps[..18], inserts: [old_example], () => {
    expect is_saved("""
      insert into statement values (
        1, 'rcep', 'card', 'Busan Media', '2027-04-01', '2028-03-31', '2027-01-09 06:14:22.906029Z',
        1, {old_terms}, 'JP', {old_parts}, {old_stages})
      """)
    expect indirect_parts("rcep") == "[]"
    expect statement(1).body == shown and check_of(1) == checked("holds")

    put_agreement("rcep", listing(`["controller"]`))
    expect statement(1).body == shown and check_of(1) == checked("holds", terms: true)
  })
}

test "blank statements and revocations from an earlier release read as they did, and tokens last" {
  old_tokens: Sql = """
    update account set token_hash = sha256(repeat('2', 64)::bytea) where id = 2;
    insert into account (name, role, token_hash)
    values ('Desk A', 'staff', sha256(repeat('3', 64)::bytea))
    """

  // These are the steps up to add_agreement_indirect_parts.
  with_database(database.Migrations.steps[..19], inserts: [old_example, old_tokens], () => {
    expect is_saved("""
      insert into statement
      select number, 'rcep', 'card', ' ', '2027-04-01', '2028-03-31', '2027-01-09 06:00Z', 1,
        {old_terms}, 'JP', {old_parts}, {old_stages}
      from generate_series(1, 2) number
      """)
    expect is_saved("insert into revocation values (1, '2027-01-09 07:00Z', 1, ' ')")

    for number, revocation in [`{"at":"2027-01-09T07:00:00.000Z","by":1,"reason":" "}`, "null"] {
      expect statement(number + 1).body
        == "\{\"number\":{number + 1},"
          + addressed_to(" ").trim_chars(ascii_set(`{}`))
          + `,"issued_at":"2027-01-09T06:00:00.000Z","issued_by":1,`
          + "\"revoked\":{revocation},\"terms\":{old_terms},\"origin\":\"JP\","
          + "\"parts\":{old_parts},\"stages\":{old_stages}}"
    }

    expect check_of(1) == revoked and check_of(2) == checked("holds")
    expect pages("standing=revoked") == [[1]] and pages("standing=holds") == [[2]]
    expect with_token("kofu", "2".repeat(64)).get("/declarations").status() == 200
    desk = with_token("Desk A", "3".repeat(64))
    expect desk.post("/statements/2/revocation", `{"reason":"No importer"}`).status() == 204
  })
}

// ## Going back to an earlier release

// This release's steps end with revocation_is_never_deleted.
type BeforeIndirectParts {}
BeforeIndirectParts is Schema { steps = copy database.Migrations.steps[..18] }

// A release migrates the database before it serves.
fn can_start<Release: Schema>() -> Bool {
  with db.Pool = db.new_pool() {
    var opened = test_db.of_scene()
    opened.migrate<Release>() catch _ { return false }
  }

  true
}

test "the release from before indirect parts can't start where this one has" {
  with_server(() => {
    _ = enter_taped_example()
    put_agreement("rcep", listing(`["tape"]`))
    before = statement(issue(wording())).body
    kill()
    expect not can_start<BeforeIndirectParts>()
    expect can_start<database.Migrations>()

    start([])
    expect statement(1).body == before and check_of(1) == checked("holds")
  })
}

// The columns of the agreements, and of every table that refers to them.
const stored_terms: Sql = """
  select attrelid::regclass::text, attname::text from pg_attribute
  where attnum > 0 and (attrelid = to_regclass('agreement') or attrelid in (
    select conrelid from pg_constraint where confrelid = to_regclass('agreement')))
  order by 1, 2
  """

// Each release has the steps up to some point. The library won't start one that lacks a step which
// blocks rollbacks, and its own database needn't have said that any do.
test "an upgrade shuts out every release that doesn't know all of an agreement's terms" {
  earlier = database.Migrations.steps[..each(1..=database.Migrations.steps.size)]
  unmarked: Sql = "update st_step set blocks_rollback = false"
  with_database(earlier, inserts: [unmarked], autostart: false, () => {
    known_terms = test_db.rows(stored_terms)
    known_steps = test_db.rows("select name from st_step")
    start([])
    expect becomes_true(1m, () => anonymous().get("/healthz").end is :status(200))

    blocking = test_db.rows("select name from st_step where blocks_rollback")
    if known_terms != test_db.rows(stored_terms) {
      expect blocking.any(step => not known_steps.has(step))
    }
  })
}

// ## Against the model

fn by_name(quantities: [Int]) -> Map<Text, Int> {
  var lines = Map<Text, Int>()
  for at, quantity in quantities {
    if quantity > 0 { lines[model.names[at]] = quantity }
  }

  lines
}

fn enter_pact(code: Str, pact: Pact) {
  body = json.object()
    .text("name", "Drawn")
    .put("countries", pact.members)
    .int("threshold", pact.threshold)
    .object("tariff_thresholds", json.object().int("8542", pact.chip_threshold))
    .put("rolls_up", pact.rolls_up)
    .put("rolls_down", pact.rolls_down)
    .put("indirect_parts", pact.indirect)
  expect admin().put("/agreements/{code}", body.finish()).status() == 204
}

fn enter_part(at: Int, part: Bought, suppliers: [Supplier]) {
  body = json.object()
    .text("name", model.names[at])
    .put("estimated_cost", Tiny.units(part.estimate))
    .put("supplier", part.supplier.map(place => suppliers[place].id))
    .put("approved_suppliers", suppliers.map(supplier => supplier.id))
  expect admin().put("/parts/{model.names[at]}", body.finish()).status() == 204
}

fn enter_offer(at: Int, offer: Offer?, supplier: Supplier) {
  if offer is some(made) {
    supplier.declare(model.names[at], made.origin, Tiny.units(made.cost).text())
  } else {
    supplier.withdraw(model.names[at])
  }
}

fn enter_assembly(at: Int, made: Made) {
  body = json.object()
    .text("name", model.names[at])
    .text("made_in", made.made_in)
    .text("tariff_code", made.tariff_code)
    .put("own_value", Tiny.units(made.own))
    .put("parts", by_name(made.parts))
    .put("subassemblies", by_name(made.inner))
  expect admin().put("/assemblies/{model.names[at]}", body.finish()).status() == 204
}

// This replaces the last world, whose parts and assemblies had the same codes.
fn enter_world(world: World, suppliers: [Supplier]) {
  enter_pact("drawn", world.pact)
  for at, part in world.parts {
    put_part(model.names[at], 1, [])  // This ends the costs that were withdrawn in the last world.
    enter_part(at, part, suppliers)
    for place, supplier in suppliers {
      if part.withdrawn[place] is some(cost) {
        enter_offer(at, Offer { origin: "JP", cost }, supplier)
      }

      enter_offer(at, part.offers[place], supplier)
    }
  }

  for at, made in reverse world.assemblies { enter_assembly(at, made) }
}

test "worksheets agree with the model, under each of two agreements" (seed: u64) {
  set_time_limit(120s)
  with_server(() => {
    suppliers = List.filled_by(model.supplier_count, at => add_supplier("supplier {at}"))
    ids = suppliers.map(supplier => supplier.id)
    var rng = random.new(seed)
    for _ in 0..8 {
      world = model.draw(edit rng)
      other = World { ..world, pact: model.draw_pact(edit rng) }
      enter_world(world, suppliers)
      enter_pact("other", other.pact)
      model_sheets.expect_sheet(world, ids, worksheet("drawn").body)
      model_sheets.expect_sheet(other, ids, worksheet("other").body)
    }
  })
}

// It only compares the server's answers with each other, so it shares no mistake with the model.
test "no withdrawal makes a stage qualify, or raises its local share" (seed: u64) {
  set_time_limit(120s)
  with_server(() => {
    suppliers = List.filled_by(model.supplier_count, at => add_supplier("supplier {at}"))
    var rng = random.new(seed)
    for _ in 0..3 {
      enter_world(model.draw(edit rng), suppliers)

      // Every supplier withdraws every part twice, in any order.
      var turns = List.filled_by(2 * model.size * suppliers.size, turn => Int(turn))
      rng.shuffle(edit turns)
      var before = worksheet("drawn").body
      for turn in turns {
        suppliers[turn / model.size % suppliers.size].withdraw(model.names[turn % model.size])
        after = worksheet("drawn").body
        model_sheets.expect_no_gain(before, after)
        before = after
      }
    }
  })
}

// ## Reading while others write

// Each Int is a position in one of the world's lists.
type Step =
  | read
  | set_pact(Pact)
  | set_part(Int, Bought)
  | set_offer(Int, Int, Offer?)
  | set_assembly(Int, Made)

// Returns the worksheet, if the step reads one.
fn take_step(step: Step, suppliers: [Supplier]) -> Text {
  match step {
    :read => return worksheet("drawn").body
    :set_pact(pact) => enter_pact("drawn", pact)
    :set_part(at, part) => enter_part(at, part, suppliers)
    :set_offer(at, place, offer) => enter_offer(at, offer, suppliers[place])
    :set_assembly(at, made) => enter_assembly(at, made)
  }

  ""
}

fn apply_step(edit world: World, step: Step) {
  match step {
    :read => {}
    :set_pact(pact) => world.pact = pact
    :set_part(at, part) => world.parts[at] = Bought {
      ..world.parts[at],
      estimate: part.estimate,
      supplier: part.supplier,
    }
    :set_offer(at, place, offer) => world.parts[at].set_offer(place, offer)
    :set_assembly(at, made) => world.assemblies[at] = made
  }
}

// One change of each kind, in any order. The product always lists the first part.
fn draw_changes(edit rng: Rng) -> List<Step> {
  next = model.draw(edit rng)
  assembly = rng.below(2)
  var steps: List<Step> = [
    :set_pact(next.pact),
    :set_part(0, next.parts[0]),
    :set_offer(0, 0, next.parts[0].offers[0]),
    :set_offer(0, 1, next.parts[0].offers[1]),
    :set_assembly(assembly, next.assemblies[assembly]),
  ]

  rng.shuffle(edit steps)
  steps
}

test "a worksheet that's read during changes is that of one moment" (seed: u64) {
  set_time_limit(120s)
  with_server(() => {
    suppliers = List.filled_by(model.supplier_count, at => add_supplier("supplier {at}"))
    ids = suppliers.map(supplier => supplier.id)
    var rng = random.new(seed)
    first = model.draw(edit rng)
    enter_world(first, suppliers)

    reads = List.filled(5, Step.read)
    callers = [draw_changes(edit rng), draw_changes(edit rng), reads, reads]
    calls = concurrency_check.merge(simulate(only: [], () => tasks.map(callers, steps => {
      steps.map(step => concurrency_check.call(step, Timing {}, it => take_step(it, suppliers)))
    })))

    // Some order of the calls explains every worksheet, and none misses a change that was answered.
    expect calls.all(call => call.result is not none)
    unexplained = concurrency_check.find_violation(first, calls, (edit world, call) => {
      apply_step(edit world, call.request)
      call.request is not :read or model_sheets.is_sheet_of(world, ids, call.result else "")
    })

    expect unexplained is none
  })
}

// ## Statements against the model

// Returns the statement as it's then shown, or none if the product doesn't qualify.
fn try_to_issue(agreement: Str) -> Text? {
  reply = admin().post("/statements", wording(agreement))
  if reply.status() == 409 and reply.text_at("code") == "not_qualifying" { return none }
  statement(reply.int_at("number")).body
}

fn draw_qualifying(edit rng: Rng) -> World {
  loop {
    world = model.draw(edit rng)
    if world.qualifies(0) { return world }
  }
}

data Kept { agreement: Text, then: World, body: Text }

test "statements agree with the model as the world changes, each under its own agreement" (
  seed: u64,
) {
  set_time_limit(120s)
  with_server(() => {
    suppliers = List.filled_by(model.supplier_count, at => add_supplier("supplier {at}"))
    ids = suppliers.map(supplier => supplier.id)
    var rng = random.new(seed)
    var world = draw_qualifying(edit rng), issued = List<Kept>()
    other = model.draw_pact(edit rng)
    enter_world(world, suppliers)
    enter_pact("other", other)

    for step in draw_changes(edit rng) {
      for (agreement, pact) in [("drawn", world.pact), ("other", other)] {
        then = World { ..world, pact }
        if try_to_issue(agreement) is some(body) {
          expect model_statements.is_issued_in(then, ids, body)
          issued.push(Kept { agreement, then, body })
        } else {
          expect not then.qualifies(0)
        }
      }

      _ = take_step(step, suppliers)
      apply_step(edit world, step)

      listed = admin().get("/statements")
      var lost = List<Int>()
      for at, kept in issued {
        now = World { ..world, pact: if kept.agreement == "other" { other } else { world.pact } }
        standing = model_statements.standing(kept.then, now)
        expect check_of(at + 1) == model_statements.checked(kept.then, now)
        expect listed.text_at("items.{at}.standing") == standing
        if standing == "lost" { lost.push(at + 1) }

        // Nothing is lost without a change that says where to look.
        expect model_statements.checked(kept.then, now) != checked("lost")
      }

      expect pages("standing=lost") == [lost]
    }

    for at, kept in issued { expect statement(at + 1).body == kept.body }
  })
}

// The last three ask about statement 1.
type Errand = change(Step) | issue | check | list | list_lost

fn run_errand(errand: Errand, suppliers: [Supplier]) -> Text {
  match errand {
    :change(step) => take_step(step, suppliers)
    :issue => try_to_issue("drawn") else ""
    :check => check_of(1)
    :list => admin().get("/statements").text_at("items.0.standing")
    :list_lost => {
      page = admin().get("/statements?standing=lost&limit=1")
      is_listed = page.int_at("items.size") > 0 and page.int_at("items.0.number") == 1
      if is_listed { page.text_at("items.0.standing") } else { "left out" }
    }
  }
}

test "a statement that's issued, checked or listed during changes is that of one moment" (
  seed: u64,
) {
  set_time_limit(120s)
  with_server(() => {
    suppliers = List.filled_by(model.supplier_count, at => add_supplier("supplier {at}"))
    ids = suppliers.map(supplier => supplier.id)
    var rng = random.new(seed)
    first = draw_qualifying(edit rng)
    enter_world(first, suppliers)
    expect issue(wording("drawn")) == 1

    callers: List<List<Errand>> = [
      draw_changes(edit rng).map(step => Errand.change(step)),
      List.filled(2, Errand.issue),
      List.filled(4, Errand.check),
      [:list, :list_lost, :list, :list_lost],
    ]

    calls = concurrency_check.merge(simulate(only: [], () => tasks.map(callers, errands => {
      errands.map(
        errand => concurrency_check.call(errand, Timing {}, it => run_errand(it, suppliers))
      )
    })))

    // Some order of the calls explains every reply, and none misses a change that was answered.
    expect calls.all(call => call.result is not none)
    unexplained = concurrency_check.find_violation(first, calls, (edit world, call) => {
      reply = call.result else ""
      standing = model_statements.standing(first, world)
      match call.request {
        :change(step) => {
          apply_step(edit world, step)
          true
        }
        :issue if reply.is_empty() => not world.qualifies(0)
        :issue => model_statements.is_issued_in(world, ids, reply)
        :check => reply == model_statements.checked(first, world)
        :list => reply == standing
        :list_lost => reply == if standing == "lost" { "lost" } else { "left out" }
      }
    })

    expect unexplained is none
  })
}
