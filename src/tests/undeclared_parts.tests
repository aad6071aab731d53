// An undeclared part stays foreign, and a withdrawal keeps its cost.
import server/scenarios
import ./helpers {
  NewAgreement, NewAssembly, Supplier, add_supplier, admin,
  enter_example_with_undeclared_controller, japan, memory_card, outcome, put_agreement,
  put_assembly, put_part, split, with_server, worksheet,
}

with scenarios

// ## Undeclared parts

// Only the dies are declared. Returns their supplier, which isn't the controller's current one.
fn enter_undeclared_card() -> Supplier {
  put_agreement("japan", japan)
  enter_example_with_undeclared_controller().0
}

test "an undeclared part stays foreign above a subassembly that qualifies" {
  with_server(() => {
    _ = enter_undeclared_card()
    sheet = worksheet("japan")
    expect sheet.text_at("stages.0.verdict") == "qualifies"
    expect sheet.json_at("stages.0.local_percent") == "50.00"
    expect sheet.json_at("stages.0.undeclared") == "50.0000"
    expect sheet.json_at("stages.0.carried") == split(50, 50)
    expect sheet.json_at("stages.1.value") == split(55, 145)
    expect sheet.json_at("stages.1.undeclared") == "145.0000"
    expect outcome(sheet) == ("below_threshold", "27.50")
    expect sheet.json_at("qualifies") == "false" and sheet.json_at("origin") == "null"
  })
}

test "a part that's declared foreign is rolled up, so that change can gain the status" {
  with_server(() => {
    kofu = enter_undeclared_card()
    kofu.declare("controller", "TW", "50")
    expect worksheet("japan").json_at("supplier_changes")
      == `[{"part":"controller","supplier":2,"origin":"TW","cost":50.0000}]`

    put_part("controller", 50, [kofu.id])
    sheet = worksheet("japan")
    expect sheet.json_at("stages.0.undeclared") == "0.0000"
    expect sheet.json_at("stages.0.carried") == split(100, 0)
    expect outcome(sheet) == ("qualifies", "52.50")
    expect sheet.json_at("price_rises")
      == `[{"part":"controller","cost":50.0000,"rise":25.0001},`
        + `{"part":"shell","cost":95.0000,"rise":62.5001}]`
  })
}

test "an undeclared part stays foreign two stages up, and so does a rise in its cost" {
  with_server(() => {
    _ = enter_undeclared_card()
    put_assembly("card", NewAssembly { ..memory_card, own_value: 105 })
    put_assembly("pack", NewAssembly { own_value: 40, subassemblies: [("card", 2)] })
    expect outcome(worksheet("japan")) == ("qualifies", "51.66")

    sheet = admin().get("/agreements/japan/worksheets/pack")
    expect sheet.json_at("stages.1.carried") == split(155, 145)
    expect outcome(sheet) == ("qualifies", "54.68")
    expect sheet.json_at("stages.2.value") == split(350, 290)
    expect sheet.json_at("stages.2.undeclared") == "290.0000"
    expect sheet.json_at("price_rises")
      == `[{"part":"controller","cost":50.0000,"rise":117.5001},`
        + `{"part":"shell","cost":95.0000,"rise":117.5001}]`
  })
}

test "a high estimate isn't carried up as local when a declaration is withdrawn" {
  with_server(() => {
    kofu = add_supplier("kofu")
    put_agreement("japan", NewAgreement { ..japan, threshold: 50 })
    for part in ["die", "controller", "shell"] { put_part(part, 50, [kofu.id]) }
    kofu.declare("die", "JP", "60")
    kofu.declare("controller", "TW", "20")
    kofu.declare("shell", "TW", "100")
    put_assembly("package", NewAssembly { parts: [("die", 1), ("controller", 1)] })
    put_assembly("card", NewAssembly { parts: [("shell", 1)], subassemblies: [("package", 1)] })
    expect outcome(worksheet("japan")) == ("below_threshold", "44.44")

    kofu.withdraw("controller")
    sheet = worksheet("japan")
    expect outcome(sheet) == ("below_threshold", "28.57")
    expect sheet.text_at("stages.0.verdict") == "qualifies"
    expect sheet.json_at("stages.0.local_percent") == "54.54"
    expect sheet.json_at("stages.0.carried") == split(60, 50)
  })
}

// ## Withdrawals

// The controller's declared cost is far above its estimate. Returns its supplier.
fn enter_card_with_low_estimate() -> Supplier {
  (kofu, hsinchu) = (add_supplier("kofu"), add_supplier("hsinchu"))
  put_agreement("japan", NewAgreement { ..japan, threshold: 55 })
  put_part("die", 200, [kofu.id])
  put_part("controller", 45, [hsinchu.id])
  kofu.declare("die", "JP", "200")
  hsinchu.declare("controller", "TW", "210")
  put_assembly("card", NewAssembly { parts: [("die", 1), ("controller", 1)] })
  hsinchu
}

fn withdrawn_cost() -> Text {
  admin().get("/parts/controller").json_at("sources.0.withdrawn_cost")
}

test "a supplier that withdraws a dear foreign part doesn't gain the card its status" {
  with_server(() => {
    hsinchu = enter_card_with_low_estimate()
    expect outcome(worksheet("japan")) == ("below_threshold", "48.78")

    for _ in 0..2 { hsinchu.withdraw("controller") }
    put_part("controller", 45, [hsinchu.id])
    sheet = worksheet("japan")
    expect outcome(sheet) == ("below_threshold", "48.78")
    expect sheet.json_at("parts.0")
      == `{"part":"controller","supplier":3,"declared_origin":null,"value":` + split(0, 210) + "}"
    expect withdrawn_cost() == "210.0000"
    expect hsinchu.client.get("/declarations").json_at("items")
      == `[{"part":"controller","name":"A part","origin":null,"cost":null}]`
  })
}

test "a withdrawn cost lasts until there's a new declaration, or its supplier is dropped" {
  with_server(() => {
    hsinchu = enter_card_with_low_estimate()
    hsinchu.withdraw("controller")
    hsinchu.declare("controller", "TW", "100")
    expect withdrawn_cost() == "null"
    expect outcome(worksheet("japan")) == ("qualifies", "66.66")

    hsinchu.withdraw("controller")
    expect withdrawn_cost() == "100.0000"
    expect outcome(worksheet("japan")) == ("qualifies", "66.66")
    expect worksheet("japan").json_at("price_rises")
      == `[{"part":"controller","cost":100.0000,"rise":63.6364}]`

    put_part("controller", 45, [])
    put_part("controller", 45, [hsinchu.id])
    expect withdrawn_cost() == "null"
    expect outcome(worksheet("japan")) == ("qualifies", "81.63")
  })
}

test "a withdrawn cost only counts while its supplier is current, and is never offered as a change" {
  with_server(() => {
    hsinchu = enter_card_with_low_estimate()
    osaka = add_supplier("osaka")
    put_part("controller", 45, [hsinchu.id, osaka.id])
    osaka.declare("controller", "JP", "100")
    expect worksheet("japan").int_at("supplier_changes.size") == 1
    for supplier in [osaka, hsinchu] { supplier.withdraw("controller") }
    expect worksheet("japan").json_at("supplier_changes") == "[]"

    put_part("controller", 45, [osaka.id, hsinchu.id])
    expect outcome(worksheet("japan")) == ("qualifies", "66.66")
    put_part("controller", 45, [hsinchu.id, osaka.id])
    expect outcome(worksheet("japan")) == ("below_threshold", "48.78")
  })
}
