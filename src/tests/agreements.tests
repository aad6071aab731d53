// Entering an agreement, and reading it back.
import server/scenarios { anonymous }
import ./helpers { NewAgreement, add_supplier, admin, put_agreement, rcep, with_server }

with scenarios

test "only staff enter an agreement, and its terms have to make sense" {
  with_server(() => {
    body = `{"name":"RCEP","countries":["JP","KR","CN"],"threshold":40,"rolls_up":true}`
    expect anonymous().put("/agreements/rcep", body).status() == 401
    expect add_supplier("kofu").client.put("/agreements/rcep", body).status() == 403
    expect admin().put("/agreements/rcep", body).status() == 204

    for (good, bad) in [
      (`"threshold":40`, `"threshold":0`),
      (`"threshold":40`, `"threshold":100.01`),
      (`"threshold":40`, `"threshold":39.999`),
      (`"KR"`, `"kr"`),
      (`"JP","KR","CN"`, ""),
      (`,"rolls_up":true`, ""),
      ("}", `,"rolls_down":"yes"}`),
      ("}", `,"rolls_down":null}`),
      ("}", `,"tariff_thresholds":{"852":50}}`),
      ("}", `,"tariff_thresholds":{"8523":0}}`),
      ("}", `,"tariff_thresholds":{"8523":50,"8523":30}}`),
    ] {
      expect admin().put("/agreements/rcep", body.replace(good, bad)).status() == 400
    }
  })
}

test "an agreement is read back, replaced whole and deleted" {
  with_server(() => {
    by_tariff = NewAgreement {
      ..rcep,
      tariff_thresholds: Map.of_pairs([("8542", 55.5), ("85", 45)]),
    }

    put_agreement("rcep", by_tariff)
    put_agreement("other", by_tariff)
    expect admin().get("/agreements/rcep").body
      == `{"name":"RCEP","countries":["JP","KR","CN"],"threshold":40.00,`
        + `"tariff_thresholds":{"85":45.00,"8542":55.50},"rolls_up":true,"rolls_down":false,`
        + `"indirect_parts":[]}`

    put_agreement("rcep", rcep)
    expect admin().get("/agreements/rcep").json_at("tariff_thresholds") == `{}`
    expect admin().get("/agreements/other").json_at("tariff_thresholds.85") == "45.00"

    first = admin().get("/agreements?limit=1")
    expect first.json_at("items") == `[{"code":"other","name":"RCEP"}]`
    expect admin().get("/agreements?after={first.text_at("next")}").text_at("items.0.code")
      == "rcep"

    expect admin().delete("/agreements/other").status() == 204
    expect admin().delete("/agreements/other").status() == 404
    expect admin().get("/agreements/other").status() == 404
  })
}
