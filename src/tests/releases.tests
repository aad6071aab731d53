// Reading what an earlier release stored, and going back to one.
import json
import sql
import server/db { Schema }
import server/scenarios { kill, start }
import server/test_db
import /src/database { Migrations }
import ./helpers {
  NewAgreement, NewAssembly, Supplier, admin, check_of, checked, enter_taped_example,
  indirect_parts, is_saved, issue, japan, listing, pages, put_agreement, put_assembly, put_part,
  rcep, revoked, split, statement, wait_until_up, with_database, with_new_token, with_server,
  with_token, wording,
}

with scenarios

// ## The migrations that each earlier release had

const before_withdrawn_costs = copy Migrations.steps[..step_that_adds("withdrawn_cost")]
const before_indirect_parts = copy Migrations.steps[..step_that_adds("indirect_parts")]
const with_indirect_parts = copy Migrations.steps[..step_that_adds("indirect_parts") + 1]

// The library doesn't tell a step's name, so this goes by its SQL.
fn step_that_adds(column: Str) -> Size {
  Migrations.steps.find_where(step => {
    step.statement().text_if_constant() is some(text) and text.contains("add column {column} ")
  }) else panic("no step adds that column")
}

// ## Rows from an earlier release

// Customs can ask years later. If a change to the worksheet's types breaks this, don't edit the
// row.
test "a statement as it was first stored is still shown and checked" {
  terms = `{"name":"Japan","countries":["JP"],"threshold":40.00,"tariff_thresholds":{"85":45.00},`
    + `"rolls_up":true,"rolls_down":false}`
  parts = `[{"part":"shell","supplier":null,"declared_origin":null,"value":`
    + split(0, 5)
    + `,"name":"Shell","supplier_name":null}]`
  stages = `[{"assembly":"card","made_in":"JP","tariff_code":"852351",`
    + `"lines":[{"kind":"part","code":"shell","quantity":1,"value":`
    + split(0, 5)
    + "}],"
    + "\"own_value\":{split(5, 0)},\"value\":{split(5, 5)},\"undeclared\":5.0000,"
    + `"local_percent":50.00,"threshold":45.00,"verdict":"qualifies","carried":`
    + split(5, 5)
    + `,"name":"Card"}]`

  with_server(() => {
    expect is_saved("""
      insert into statement values (
        1, 'japan', 'card', 'Busan Media', '2027-04-01', '2028-03-31', '2027-01-09 05:00Z', 1,
        {terms}, 'JP', {parts}, {stages})
      """)
    expect statement(1).body
      == `{"number":1,"agreement":"japan","product":"card","importer":"Busan Media",`
        + `"from":"2027-04-01","until":"2028-03-31","issued_at":"2027-01-09T05:00:00.000Z",`
        + `"issued_by":1,"revoked":null,`
        + "\"terms\":{terms},\"origin\":\"JP\",\"parts\":{parts},\"stages\":{stages}}"

    put_agreement("japan", json.decode<NewAgreement>(terms))
    put_part("shell", 5, [])
    put_assembly("card", NewAssembly { own_value: 5, parts: [("shell", 1)] })
    expect check_of(1) == checked("holds")
  })
}

test "an agreement that was already stored doesn't roll down, and an old withdrawal has no cost" {
  old_rows: Sql = """
    insert into account (name, role) values ('kofu', 'supplier'), ('hsinchu', 'supplier');
    insert into agreement values ('japan', 'Japan', array['JP'], 55, true);
    insert into part values ('controller', 'Controller', 45);
    insert into source values ('controller', 2, true, null, null), ('controller', 3, false, 'TW', 210)
    """

  with_database(before_withdrawn_costs, inserts: [old_rows], () => {
    expect admin().get("/agreements/japan").json_at("rolls_down") == "false"
    for id in [2, 3] {
      Supplier { id, client: with_new_token("supplier {id}", id) }.withdraw("controller")
    }

    part = admin().get("/parts/controller")
    expect part.json_at("sources.0.withdrawn_cost") == "null"
    expect part.json_at("sources.1.withdrawn_cost") == "210.0000"
  })
}

// README.md's example and its card's evidence, as the release before `indirect_parts` stored them.
const old_terms: Str = `{"name":"RCEP","countries":["JP","KR","CN"],"threshold":40.00,`
  + `"tariff_thresholds":{},"rolls_up":true,"rolls_down":false}`

const old_parts: Str = `[{"part":"controller","supplier":2,"declared_origin":"TW",`
  + `"value":{"total":50.0000,"local":0.0000,"foreign":50.0000},`
  + `"name":"Controller","supplier_name":"Kofu Silicon"},`
  + `{"part":"die","supplier":2,"declared_origin":"JP",`
  + `"value":{"total":20.0000,"local":20.0000,"foreign":0.0000},`
  + `"name":"NAND die","supplier_name":"Kofu Silicon"},`
  + `{"part":"shell","supplier":null,"declared_origin":null,`
  + `"value":{"total":95.0000,"local":0.0000,"foreign":95.0000},`
  + `"name":"Shell","supplier_name":null}]`

const old_stages: Str = `[{"assembly":"package","made_in":"JP","tariff_code":"854232",`
  + `"lines":[{"kind":"part","code":"controller","quantity":1,`
  + `"value":{"total":50.0000,"local":0.0000,"foreign":50.0000}},`
  + `{"kind":"part","code":"die","quantity":2,`
  + `"value":{"total":40.0000,"local":40.0000,"foreign":0.0000}}],`
  + `"own_value":{"total":10.0000,"local":10.0000,"foreign":0.0000},`
  + `"value":{"total":100.0000,"local":50.0000,"foreign":50.0000},`
  + `"undeclared":0.0000,"local_percent":50.00,"threshold":40.00,"verdict":"qualifies",`
  + `"carried":{"total":100.0000,"local":100.0000,"foreign":0.0000},"name":"Flash package"},`
  + `{"assembly":"card","made_in":"JP","tariff_code":"852351",`
  + `"lines":[{"kind":"subassembly","code":"package","quantity":1,`
  + `"value":{"total":100.0000,"local":100.0000,"foreign":0.0000}},`
  + `{"kind":"part","code":"shell","quantity":1,`
  + `"value":{"total":95.0000,"local":0.0000,"foreign":95.0000}}],`
  + `"own_value":{"total":5.0000,"local":5.0000,"foreign":0.0000},`
  + `"value":{"total":200.0000,"local":105.0000,"foreign":95.0000},`
  + `"undeclared":95.0000,"local_percent":52.50,"threshold":40.00,"verdict":"qualifies",`
  + `"carried":{"total":200.0000,"local":105.0000,"foreign":95.0000},"name":"Memory card"}]`

const old_example: Sql = """
  insert into account (name, role) values ('Kofu Silicon', 'supplier');
  insert into agreement values ('rcep', 'RCEP', array['JP', 'KR', 'CN'], 40, true, false);
  insert into part values
    ('die', 'NAND die', 20), ('controller', 'Controller', 50), ('shell', 'Shell', 95);
  insert into source values ('die', 2, true, 'JP', 20), ('controller', 2, true, 'TW', 50);
  insert into assembly values
    ('package', 'Flash package', 'JP', '854232', 10), ('card', 'Memory card', 'JP', '852351', 5);
  insert into part_line values
    ('package', 'die', 2), ('package', 'controller', 1), ('card', 'shell', 1);
  insert into subassembly_line values ('card', 'package', 1)
  """

test "a statement from before indirect parts reads as it did, and is checked as if it listed none" {
  shown = `{"number":1,"agreement":"rcep","product":"card","importer":"Busan Media",`
    + `"from":"2027-04-01","until":"2028-03-31","issued_at":"2027-01-09T06:14:22.906029Z",`
    + `"issued_by":1,"revoked":null,`
    + "\"terms\":{old_terms},\"origin\":\"JP\",\"parts\":{old_parts},\"stages\":{old_stages}}"

  with_database(before_indirect_parts, inserts: [old_example], () => {
    expect is_saved("""
      insert into statement values (
        1, 'rcep', 'card', 'Busan Media', '2027-04-01', '2028-03-31', '2027-01-09 06:14:22.906029Z',
        1, {old_terms}, 'JP', {old_parts}, {old_stages})
      """)
    expect indirect_parts("rcep") == "[]"
    expect statement(1).body == shown and check_of(1) == checked("holds")

    put_agreement("rcep", listing(["controller"]))
    expect statement(1).body == shown and check_of(1) == checked("holds", terms: true)
  })
}

test "blank statements and revocations from an earlier release read as they did, and tokens last" {
  old_tokens: Sql = """
    update account set token_hash = sha256(repeat('2', 64)::bytea) where id = 2;
    insert into account (name, role, token_hash)
    values ('Desk A', 'staff', sha256(repeat('3', 64)::bytea))
    """

  with_database(with_indirect_parts, inserts: [old_example, old_tokens], () => {
    expect is_saved("""
      insert into statement
      select number, 'rcep', 'card', ' ', '2027-04-01', '2028-03-31', '2027-01-09 06:00Z', 1,
        {old_terms}, 'JP', {old_parts}, {old_stages}
      from generate_series(1, 2) number
      """)
    expect is_saved("insert into revocation values (1, '2027-01-09 07:00Z', 1, ' ')")

    for number, revocation in [`{"at":"2027-01-09T07:00:00.000Z","by":1,"reason":" "}`, "null"] {
      expect statement(number + 1).body
        == "\{\"number\":{number + 1},"
          + wording(importer: " ").trim_chars(ascii_set(`{}`))
          + `,"issued_at":"2027-01-09T06:00:00.000Z","issued_by":1,`
          + "\"revoked\":{revocation},\"terms\":{old_terms},\"origin\":\"JP\","
          + "\"parts\":{old_parts},\"stages\":{old_stages}}"
    }

    expect check_of(1) == revoked and check_of(2) == checked("holds")
    expect pages("standing=revoked") == [[1]] and pages("standing=holds") == [[2]]
    expect with_token("kofu", "2".repeat(64)).get("/declarations").status() == 200
    desk = with_token("Desk A", "3".repeat(64))
    expect desk.post("/statements/2/revocation", `{"reason":"No importer"}`).status() == 204
  })
}

// ## Going back to an earlier release

type BeforeIndirectParts {}
BeforeIndirectParts is Schema { steps = before_indirect_parts }

// A release migrates the database before it serves.
fn can_start<Release: Schema>() -> Bool {
  with db.Pool = db.new_pool() {
    var opened = test_db.of_scene()
    opened.migrate<Release>() catch _ { return false }
  }

  true
}

test "the release from before indirect parts can't start where this one has" {
  with_server(() => {
    _ = enter_taped_example()
    put_agreement("rcep", listing(["tape"]))
    before = statement(issue(wording())).body
    kill()
    expect not can_start<BeforeIndirectParts>()
    expect can_start<Migrations>()

    start([])
    expect statement(1).body == before and check_of(1) == checked("holds")
  })
}

// The columns of the agreements, and of every table that refers to them.
const stored_terms: Sql = """
  select attrelid::regclass::text, attname::text from pg_attribute
  where attnum > 0 and (attrelid = to_regclass('agreement') or attrelid in (
    select conrelid from pg_constraint where confrelid = to_regclass('agreement')))
  order by 1, 2
  """

// Each release has the steps up to some point. The library won't start one that lacks a step which
// blocks rollbacks, and its own database needn't have said that any do.
test "an upgrade shuts out every release that doesn't know all of an agreement's terms" {
  earlier = Migrations.steps[..each(1..=Migrations.steps.size)]
  unmarked: Sql = "update st_step set blocks_rollback = false"
  with_database(earlier, inserts: [unmarked], autostart: false, () => {
    known_terms = test_db.rows(stored_terms)
    known_steps = test_db.rows("select name from st_step")
    start([])
    wait_until_up()

    blocking = test_db.rows("select name from st_step where blocks_rollback")
    if known_terms != test_db.rows(stored_terms) {
      expect blocking.any(step => not known_steps.has(step))
    }
  })
}
