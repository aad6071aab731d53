// Agreements under which a stage that fails is wholly foreign.
import server/scenarios
import ./helpers {
  NewAgreement, NewAssembly, Yen, add_supplier, admin, japan, outcome, put_agreement, put_assembly,
  put_part, split, with_server, worksheet,
}

with scenarios

// Its package is 30% local, and fails a threshold of 40.
fn enter_card_with_failing_package(own_value: Yen) {
  kofu = add_supplier("kofu")
  for part in ["die", "controller"] { put_part(part, 1, [kofu.id]) }
  kofu.declare("die", "JP", "30")
  kofu.declare("controller", "TW", "70")
  put_assembly("package", NewAssembly { parts: [("die", 1), ("controller", 1)] })
  put_assembly("card", NewAssembly { own_value, subassemblies: [("package", 1)] })
}

test "a subassembly that fails is wholly foreign only if the agreement rolls down" {
  with_server(() => {
    enter_card_with_failing_package(own_value: 50)
    put_agreement("japan", japan)
    expect admin().get("/agreements/japan").json_at("rolls_down") == "false"
    expect outcome(worksheet("japan")) == ("qualifies", "53.33")

    for rolls_up in [true, false] {
      put_agreement("roll-down", NewAgreement { ..japan, rolls_up, rolls_down: true })
      expect admin().get("/agreements/roll-down").json_at("rolls_down") == "true"
      sheet = worksheet("roll-down")
      expect sheet.json_at("stages.0.value") == split(30, 70)
      expect sheet.json_at("stages.0.local_percent") == "30.00"
      expect sheet.json_at("stages.0.carried") == split(0, 100)
      expect outcome(sheet) == ("below_threshold", "33.33")
    }

    // A PUT replaces the whole agreement, so leaving the term out ends it.
    put_agreement("roll-down", japan)
    expect outcome(worksheet("roll-down")) == ("qualifies", "53.33")
  })
}

test "under roll-down, a dearer local part can lose the status" {
  with_server(() => {
    enter_card_with_failing_package(own_value: 70)
    put_agreement("roll-down", NewAgreement { ..japan, rolls_down: true })
    expect outcome(worksheet("roll-down")) == ("qualifies", "41.17")
    expect worksheet("roll-down").json_at("price_rises")
      == `[{"part":"controller","cost":70.0000,"rise":5.0001},`
        + `{"part":"die","cost":30.0000,"rise":5.0001}]`
  })
}
