// What this folder's tests share. They run the real server beside an empty database, on a simulated
// network and clock.
import json { Json }
import sql
import server/db
import server/scenarios { TestClient, anonymous, as_user, becomes_true }
import server/test_db
import /src/database
import /src/main

// ## The server

pub const admin_token: Str = "the admin's token for tests"

// The database starts with these steps and rows, and the server runs the rest of its migrations.
pub fn with_database(steps: [db.Step], inserts: [Sql], autostart: Bool = true, scene: fn()) {
  test_db.run(main.main, steps, autostart, ["ADMIN_TOKEN={admin_token}"], inserts: inserts, scene)
}

pub fn with_server(scene: fn()) { with_database(database.Migrations.steps, [], scene) }

pub fn wait_until_up() {
  expect becomes_true(1m, () => anonymous().get("/healthz").end is :status(200))
}

// Sends SQL straight to the database, as a route that forgot its check would.
pub fn is_saved(write: sql.Statement) -> Bool {
  with db.Pool = db.new_pool(), db.Db = test_db.of_scene() {
    db.transaction(tx => tx.execute(write)) catch _ { return false }
  }

  true
}

// ## Accounts

pub fn with_token(name: Str, token: Str) -> TestClient {
  as_user(name).with_header("authorization", "Bearer {token}")
}

pub fn admin() -> TestClient { with_token("admin", admin_token) }

pub data Supplier { id: Int, client: TestClient }

pub fn add_account(name: Str, role: Str) -> Int {
  admin()
    .post("/accounts", json.object().text("name", name).text("role", role).finish())
    .int_at("id")
}

pub fn with_new_token(name: Str, id: Int) -> TestClient {
  with_token(name, admin().post("/accounts/{id}/token", "").text_at("token"))
}

pub fn add_supplier(name: Str) -> Supplier {
  id = add_account(name, "supplier")
  Supplier { id, client: with_new_token(name, id) }
}

// ## Agreements

pub type Percent = Decimal(2)

// A term that's none is left out of the request.
pub data NewAgreement {
  name: Text,
  countries: List<Text>,
  threshold: Percent,
  tariff_thresholds: Map<Text, Percent>? = none,
  rolls_up: Bool = true,
  rolls_down: Bool? = none,
  indirect_parts: List<Text>? = none,
}

pub NewAgreement is Json

pub const rcep = NewAgreement { name: "RCEP", countries: ["JP", "KR", "CN"], threshold: 40 }
pub const japan = NewAgreement { name: "Japan", countries: ["JP"], threshold: 40 }
pub const no_roll_up = NewAgreement { ..rcep, rolls_up: false }

// RCEP, with these as its indirect parts.
pub fn listing(take codes: List<Text>) -> NewAgreement {
  NewAgreement { ..rcep, indirect_parts: codes }
}

pub fn put_agreement(code: Str, agreement: NewAgreement) {
  expect admin().put("/agreements/{code}", json.encode(agreement)).status() == 204
}

pub fn indirect_parts(agreement: Str) -> Text {
  admin().get("/agreements/{agreement}").json_at("indirect_parts")
}

// ## Parts and declarations

// The first of the suppliers is the current one.
pub fn part_json(estimated_cost: Int, suppliers: [Int], name: Str = "A part") -> Text {
  json.object()
    .text("name", name)
    .int("estimated_cost", estimated_cost)
    .put("supplier", suppliers.first())
    .put("approved_suppliers", copy suppliers)
    .finish()
}

pub fn put_part(code: Str, estimated_cost: Int, suppliers: [Int], name: Str = "A part") {
  expect admin().put("/parts/{code}", part_json(estimated_cost, suppliers, name)).status() == 204
}

pub fn Supplier.declare(self, part: Str, origin: Str, cost: Str) {
  body = "\{\"origin\":\"{origin}\",\"cost\":{cost}}"
  expect @client.put("/declarations/{part}", body).status() == 204
}

pub fn Supplier.withdraw(self, part: Str) {
  expect @client.delete("/declarations/{part}").status() == 204
}

pub const supplier_writes: List<(Str, Str, Str)> = [
  ("PUT", "/declarations/die", `{"origin":"KR","cost":1}`),
  ("DELETE", "/declarations/die", `{}`),
]

// ## Assemblies

pub type Yen = Decimal(4)

// Each line is a component's code and its quantity.
pub data NewAssembly {
  name: Text = "An assembly",
  made_in: Text = "JP",
  tariff_code: Text = "852351",
  own_value: Yen = 0,
  parts: List<(Text, Int)> = [],
  subassemblies: List<(Text, Int)> = [],
}

// A kind of line that it has none of is left out.
pub fn NewAssembly.json(self) -> Text {
  var body = json.object()
    .text("name", @name)
    .text("made_in", @made_in)
    .text("tariff_code", @tariff_code)
    .put("own_value", @own_value)
  if not @parts.is_empty() { body = body.put("parts", Map.of_pairs(@parts)) }
  if not @subassemblies.is_empty() {
    body = body.put("subassemblies", Map.of_pairs(@subassemblies))
  }

  body.finish()
}

pub fn put_assembly(code: Str, assembly: NewAssembly) {
  expect admin().put("/assemblies/{code}", assembly.json()).status() == 204
}

pub const flash_package = NewAssembly {
  name: "Flash package",
  tariff_code: "854232",
  own_value: 10,
  parts: [("die", 2), ("controller", 1)],
}

pub const memory_card = NewAssembly {
  name: "Memory card",
  own_value: 5,
  parts: [("shell", 1)],
  subassemblies: [("package", 1)],
}

// A package is 4 pieces and the card itself is another, so this is just over the limit of a
// million.
pub const oversized_card = NewAssembly { subassemblies: [("package", 250_000)] }

// ## Whole cards

// README.md's example, whose card qualifies at 52.5%.
pub fn enter_example() -> Supplier {
  kofu = add_supplier("Kofu Silicon")
  put_agreement("rcep", rcep)
  put_part("die", 20, [kofu.id], name: "NAND die")
  put_part("controller", 50, [kofu.id], name: "Controller")
  put_part("shell", 95, [], name: "Shell")
  kofu.declare("die", "JP", "20")
  kofu.declare("controller", "TW", "50")
  put_assembly("package", flash_package)
  put_assembly("card", memory_card)
  kofu
}

// The same, but Hsinchu supplies the controller, and nobody has declared it. Kofu is approved for
// it too. Returns Kofu and Hsinchu.
pub fn enter_example_with_undeclared_controller() -> (Supplier, Supplier) {
  (kofu, hsinchu) = (enter_example(), add_supplier("hsinchu"))
  put_part("controller", 50, [])  // This ends Kofu's declaration.
  put_part("controller", 50, [hsinchu.id, kofu.id])
  (kofu, hsinchu)
}

pub fn replace_shell_with_cover() {
  put_part("cover", 90, [], name: "Cover")
  put_assembly("card", NewAssembly { ..memory_card, parts: [("cover", 1)] })
  expect admin().delete("/parts/shell").status() == 204
}

pub const taped_package = NewAssembly {
  ..flash_package,
  parts: flash_package.parts + [("tape", 1)],
}

// README.md's example, with Taiwanese tape in its package. No agreement lists that yet.
pub fn enter_taped_example() -> Supplier {
  kofu = enter_example()
  put_part("tape", 30, [kofu.id])
  kofu.declare("tape", "TW", "30")
  put_assembly("package", taped_package)
  kofu
}

// ## Worksheets

pub fn worksheet(agreement: Str) -> scenarios.Reply {
  admin().get("/agreements/{agreement}/worksheets/card")
}

pub fn split(local: Int, foreign: Int) -> Text {
  "\{\"total\":{local + foreign}.0000,\"local\":{local}.0000,\"foreign\":{foreign}.0000}"
}

// The last stage's verdict and local percentage.
pub fn outcome(sheet: scenarios.Reply) -> (Text, Text) {
  product = "stages.{sheet.int_at("stages.size") - 1}"
  (sheet.text_at("{product}.verdict"), sheet.json_at("{product}.local_percent"))
}

// ## Statements of origin

pub fn wording(
  agreement: Str = "rcep",
  product: Str = "card",
  from: Str = "2027-04-01",
  until: Str = "2028-03-31",
  importer: Str = "Busan Media",
) -> Text {
  json.object()
    .text("agreement", agreement)
    .text("product", product)
    .text("importer", importer)
    .text("from", from)
    .text("until", until)
    .finish()
}

// Returns the statement's number.
pub fn issue(body: Str) -> Int {
  reply = admin().post("/statements", body)
  expect reply.status() == 201
  reply.int_at("number")
}

pub fn statement(number: Int) -> scenarios.Reply { admin().get("/statements/{number}") }

pub fn revoke(number: Int, reason: Str) -> scenarios.Reply {
  admin().post("/statements/{number}/revocation", json.object().text("reason", reason).finish())
}

// Number 1 is for the card under rcep, and number 2 for the package under no-roll-up.
pub fn issue_two() -> Supplier {
  kofu = enter_example()
  put_agreement("no-roll-up", no_roll_up)
  expect issue(wording()) == 1
  expect issue(wording("no-roll-up", "package", "2028-02-29", "2029-02-28")) == 2
  kofu
}

pub fn check_of(number: Int) -> Text { admin().get("/statements/{number}/check").body }

pub fn checked(
  standing: Str,
  terms: Bool = false,
  parts: [Text] = [],
  assemblies: [Text] = [],
) -> Text {
  changes =
    json.object().put("terms", terms).put("parts", copy parts).put("assemblies", copy assemblies)
  json.object().text("standing", standing).object("changes", changes).finish()
}

pub const unknown: Str = `{"standing":"unknown","changes":null}`
pub const revoked: Str = `{"standing":"revoked","changes":null}`

pub fn numbers_on(page: scenarios.Reply) -> List<Int> {
  List.filled_by(page.int_at("items.size"), at => page.int_at("items.{at}.number"))
}

// The numbers on each page of the list.
pub fn pages(query: Str) -> List<List<Int>> {
  var found = List<List<Int>>(), after = ""
  loop {
    page = admin().get("/statements?{query}&after={after}")
    found.push(numbers_on(page))
    if not page.body.contains(`"next":"`) { return found }
    after = page.text_at("next")
  }
}
