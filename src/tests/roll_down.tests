// Agreements under which a stage that fails is wholly foreign.
import server/scenarios
import ./helpers {
  add_supplier, admin, outcome, put_assembly, put_japan, put_part, split, with_server, worksheet,
}

with scenarios

// Its package is 30% local, and fails a threshold of 40.
fn enter_card_with_failing_package(own_value: Int) {
  kofu = add_supplier("kofu")
  for part in ["die", "controller"] { put_part(part, 1, [kofu.id]) }
  kofu.declare("die", "JP", "30")
  kofu.declare("controller", "TW", "70")
  expect put_assembly("package", 0, `{"die":1,"controller":1}`, `{}`) == 204
  expect put_assembly("card", own_value, `{}`, `{"package":1}`) == 204
}

test "a subassembly that fails is wholly foreign only if the agreement rolls down" {
  with_server(() => {
    enter_card_with_failing_package(own_value: 50)
    put_japan("japan", 40)
    expect admin().get("/agreements/japan").json_at("rolls_down") == "false"
    expect outcome(worksheet("japan")) == ("qualifies", "53.33")

    for rolls_up in [true, false] {
      put_japan("strict", 40, "\"rolls_up\":{rolls_up},\"rolls_down\":true")
      expect admin().get("/agreements/strict").json_at("rolls_down") == "true"
      sheet = worksheet("strict")
      expect sheet.json_at("stages.0.value") == split(30, 70)
      expect sheet.json_at("stages.0.local_percent") == "30.00"
      expect sheet.json_at("stages.0.carried") == split(0, 100)
      expect outcome(sheet) == ("below_threshold", "33.33")
    }

    // A PUT replaces the whole agreement, so leaving the term out ends it.
    put_japan("strict", 40)
    expect outcome(worksheet("strict")) == ("qualifies", "53.33")
  })
}

test "under roll-down, a dearer local part can lose the status" {
  with_server(() => {
    enter_card_with_failing_package(own_value: 70)
    put_japan("strict", 40, `"rolls_up":true,"rolls_down":true`)
    expect outcome(worksheet("strict")) == ("qualifies", "41.17")
    expect worksheet("strict").json_at("price_rises")
      == `[{"part":"controller","cost":70.0000,"rise":5.0001},`
        + `{"part":"die","cost":30.0000,"rise":5.0001}]`
  })
}
