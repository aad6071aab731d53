// Entering an agreement, and reading it back.
import server/scenarios { anonymous }
import ./helpers { add_supplier, admin, rcep, with_server }

with scenarios

test "only staff enter an agreement, and its terms have to make sense" {
  with_server(() => {
    expect anonymous().put("/agreements/rcep", rcep).status() == 401
    expect add_supplier("kofu").client.put("/agreements/rcep", rcep).status() == 403
    expect admin().put("/agreements/rcep", rcep).status() == 204

    for (good, bad) in [
      ("40", "0"),
      ("40", "100.01"),
      ("40", "39.999"),
      (`"KR"`, `"kr"`),
      (`"JP","KR","CN"`, ""),
      (`,"rolls_up":true`, ""),
      ("true", `true,"rolls_down":"yes"`),
      ("true", `true,"rolls_down":null`),
      ("40", `40,"tariff_thresholds":{"852":50}`),
      ("40", `40,"tariff_thresholds":{"8523":0}`),
      ("40", `40,"tariff_thresholds":{"8523":50,"8523":30}`),
    ] {
      expect admin().put("/agreements/rcep", rcep.replace(good, bad)).status() == 400
    }
  })
}

test "an agreement is read back, replaced whole and deleted" {
  with_server(() => {
    by_tariff = rcep.replace("40", `40,"tariff_thresholds":{"8542":55.5,"85":45}`)
    expect admin().put("/agreements/rcep", by_tariff).status() == 204
    expect admin().put("/agreements/other", by_tariff).status() == 204
    expect admin().get("/agreements/rcep").body
      == `{"name":"RCEP","countries":["JP","KR","CN"],"threshold":40.00,`
        + `"tariff_thresholds":{"85":45.00,"8542":55.50},"rolls_up":true,"rolls_down":false,`
        + `"indirect_parts":[]}`

    expect admin().put("/agreements/rcep", rcep).status() == 204
    expect admin().get("/agreements/rcep").json_at("tariff_thresholds") == `{}`
    expect admin().get("/agreements/other").json_at("tariff_thresholds.85") == "45.00"

    first = admin().get("/agreements?limit=1")
    expect first.json_at("items") == `[{"code":"other","name":"RCEP"}]`
    expect admin().get("/agreements?after={first.text_at("next")}").text_at("items.0.code")
      == "rcep"

    expect admin().delete("/agreements/other").status() == 204
    expect admin().delete("/agreements/other").status() == 404
    expect admin().get("/agreements/other").status() == 404
  })
}
