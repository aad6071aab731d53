// A worksheet's stages and its advice.
import tasks
import server/scenarios
import ./helpers {
  NewAgreement, Supplier, admin, enter_example_with_undeclared_controller, no_roll_up,
  oversized_card, put_agreement, put_assembly, put_part, rcep, split, with_server, worksheet,
}

with scenarios

// The package is exactly 40% local. Neither of its parts costs what was estimated, and the shell
// has a supplier but no declaration.
fn enter_card_at_threshold() -> (Supplier, Supplier) {
  (kofu, hsinchu) = enter_example_with_undeclared_controller()
  put_part("die", 10, [kofu.id])
  put_part("shell", 95, [hsinchu.id])
  kofu.declare("die", "JP", "15")
  hsinchu.declare("controller", "TW", "60")
  put_agreement("no-roll-up", no_roll_up)
  (kofu, hsinchu)
}

test "a worksheet shows each stage, with the deepest first" {
  with_server(() => {
    _ = enter_card_at_threshold()
    sheet = worksheet("rcep")
    expect sheet.json_at("qualifies") == "true" and sheet.text_at("origin") == "JP"
    expect sheet.json_at("parts.2")
      == `{"part":"shell","supplier":3,"declared_origin":null,"value":` + split(0, 95) + "}"

    expect sheet.text_at("stages.0.assembly") == "package"
    expect sheet.json_at("stages.0.lines.1")
      == `{"kind":"part","code":"die","quantity":2,"value":` + split(30, 0) + "}"
    expect sheet.json_at("stages.0.own_value") == split(10, 0)
    expect sheet.json_at("stages.0.value") == split(40, 60)
    expect sheet.text_at("stages.0.verdict") == "qualifies"
    expect sheet.json_at("stages.0.carried") == split(100, 0)

    expect sheet.json_at("stages.1.lines.0.value") == split(100, 0)
    expect sheet.json_at("stages.1.value") == split(105, 95)
    expect sheet.json_at("stages.1.local_percent") == "52.50"
  })
}

test "a share that's just short is neither judged nor shown as enough" {
  with_server(() => {
    (_, hsinchu) = enter_card_at_threshold()
    hsinchu.declare("controller", "TW", "60.0001")
    sheet = worksheet("rcep")
    expect sheet.json_at("stages.0.local_percent") == "39.99"
    expect sheet.text_at("stages.0.verdict") == "below_threshold"
    expect sheet.json_at("qualifies") == "false" and sheet.json_at("origin") == "null"
  })
}

test "a verdict is never reused, under another agreement or after a change" {
  with_server(() => {
    (kofu, _) = enter_card_at_threshold()
    higher = NewAgreement { ..rcep, tariff_thresholds: Map.of_pairs([("8542", 40.01)]) }
    put_agreement("higher", higher)

    asked = ["rcep", "higher", "no-roll-up", "rcep", "no-roll-up", "higher"]
    answers = tasks.map_index(asked.size, at => worksheet(asked[at]).json_at("qualifies"))
    expect answers == ["true", "false", "false", "true", "false", "false"]

    put_agreement("higher", rcep)
    expect worksheet("higher").json_at("qualifies") == "true"
    expect kofu.client.delete("/declarations/die").status() == 204
    expect worksheet("higher").json_at("stages.0.value") == split(10, 90)
  })
}

test "a verdict is never reused under an agreement that differs only in its countries" {
  with_server(() => {
    _ = enter_card_at_threshold()
    with_taiwan = NewAgreement { ..rcep, countries: ["JP", "KR", "TW"] }
    put_agreement("with-tw", with_taiwan)
    put_agreement("without-jp", NewAgreement { ..rcep, countries: ["TW", "KR", "CN"] })

    // The die and the work are Japanese, and the controller is Taiwanese.
    packages = [
      ("rcep", split(40, 60), "qualifies"),
      ("with-tw", split(100, 0), "qualifies"),
      ("without-jp", split(60, 40), "made_outside"),
    ]

    _ = tasks.map_index(2 * packages.size, at => {
      (agreement, value, verdict) = packages[at % packages.size]
      sheet = worksheet(agreement)
      expect sheet.json_at("stages.0.value") == value
      expect sheet.text_at("stages.0.verdict") == verdict
      expect sheet.json_at("origin") == if verdict == "qualifies" { `"JP"` } else { "null" }
    })

    put_agreement("rcep", with_taiwan)
    expect worksheet("rcep").json_at("stages.0.value") == split(100, 0)
  })
}

test "a worksheet is for staff, and needs an agreement and a product that can be added up" {
  with_server(() => {
    (kofu, _) = enter_card_at_threshold()
    expect kofu.client.get("/agreements/rcep/worksheets/card").status() == 403
    expect worksheet("cptpp").status() == 404
    expect admin().get("/agreements/rcep/worksheets/die").status() == 404

    put_assembly("card", oversized_card)
    expect worksheet("rcep").text_at("code") == "bill_too_large"
  })
}

test "a product that falls short is shown the supplier changes that would gain its status" {
  with_server(() => {
    (kofu, hsinchu) = enter_card_at_threshold()
    expect worksheet("no-roll-up").json_at("supplier_changes") == "[]"

    kofu.declare("controller", "KR", "70")
    expect worksheet("rcep").json_at("supplier_changes") == "[]"
    expect worksheet("no-roll-up").json_at("supplier_changes")
      == `[{"part":"controller","supplier":2,"origin":"KR","cost":70.0000}]`

    put_part("controller", 50, [kofu.id, hsinchu.id])
    expect worksheet("no-roll-up").json_at("qualifies") == "true"
  })
}

test "a product that qualifies is shown the price rises that would lose its status" {
  with_server(() => {
    (_, hsinchu) = enter_card_at_threshold()
    expect worksheet("no-roll-up").json_at("price_rises") == "[]"
    expect worksheet("rcep").json_at("price_rises")
      == `[{"part":"controller","cost":60.0000,"rise":0.0001},`
        + `{"part":"shell","cost":95.0000,"rise":62.5001}]`

    hsinchu.declare("shell", "TW", "157.5")
    expect worksheet("rcep").json_at("qualifies") == "true"
    hsinchu.declare("shell", "TW", "157.5001")
    expect worksheet("rcep").json_at("qualifies") == "false"
  })
}
