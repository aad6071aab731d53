// These tests run the real server beside an empty database, on a simulated network and clock.
import json
import keys { FakeKeys }
import server/db { Schema }
import server/scenarios { TestClient, anonymous, as_user }
import server/test_db

with scenarios

const admin_token: Str = "the admin's token for tests"

// The test database accepts any client, so its password is empty.
with Keys, KeyChecks =
  FakeKeys.with_keys([("DATABASE_URL", "".bytes), ("ADMIN_TOKEN", admin_token.bytes)])

fn with_server(scene: fn()) { test_db.run(main, database.Migrations.steps, scene) }

fn with_token(name: Str, token: Str) -> TestClient {
  as_user(name).with_header("authorization", "Bearer {token}")
}

fn admin() -> TestClient { with_token("admin", admin_token) }

data Supplier { id: Int, client: TestClient }

fn add_supplier(name: Str) -> Supplier {
  body = json.object().text("name", name).text("role", "supplier").finish()
  id = admin().post("/accounts", body).int_at("id")
  token = admin().post("/accounts/{id}/token", "").text_at("token")
  Supplier { id, client: with_token(name, token) }
}

const rcep: Str = `{"name":"RCEP","countries":["JP","KR","CN"],"threshold":40,"rolls_up":true}`

test "only staff hand out tokens, and a new token ends the last one" {
  with_server(() => {
    kofu = add_supplier("kofu")
    expect kofu.client.post("/accounts/{kofu.id}/token", "").status() == 403
    expect admin().post("/accounts/{kofu.id}/token", "").status() == 201
    expect kofu.client.post("/accounts/{kofu.id}/token", "").status() == 401
  })
}

test "only staff enter an agreement, and its terms have to make sense" {
  with_server(() => {
    expect anonymous().put("/agreements/rcep", rcep).status() == 401
    expect add_supplier("kofu").client.put("/agreements/rcep", rcep).status() == 403
    expect admin().put("/agreements/rcep", rcep).status() == 204

    for (good, bad) in [
      ("40", "0"),
      ("40", "100.01"),
      ("40", "39.999"),
      (`"KR"`, `"kr"`),
      (`"JP","KR","CN"`, ""),
      (`,"rolls_up":true`, ""),
      ("40", `40,"tariff_thresholds":{"852":50}`),
      ("40", `40,"tariff_thresholds":{"8523":0}`),
      ("40", `40,"tariff_thresholds":{"8523":50,"8523":30}`),
    ] {
      expect admin().put("/agreements/rcep", rcep.replace(good, bad)).status() == 400
    }
  })
}

test "an agreement is read back, replaced whole and deleted" {
  with_server(() => {
    by_tariff = rcep.replace("40", `40,"tariff_thresholds":{"8542":55.5,"85":45}`)
    expect admin().put("/agreements/rcep", by_tariff).status() == 204
    expect admin().put("/agreements/other", by_tariff).status() == 204
    expect admin().get("/agreements/rcep").body
      == `{"name":"RCEP","countries":["JP","KR","CN"],"threshold":40.00,`
        + `"tariff_thresholds":{"85":45.00,"8542":55.50},"rolls_up":true}`

    expect admin().put("/agreements/rcep", rcep).status() == 204
    expect admin().get("/agreements/rcep").json_at("tariff_thresholds") == `{}`
    expect admin().get("/agreements/other").json_at("tariff_thresholds.85") == "45.00"

    first = admin().get("/agreements?limit=1")
    expect first.json_at("items") == `[{"code":"other","name":"RCEP"}]`
    expect admin().get("/agreements?after={first.text_at("next")}").text_at("items.0.code")
      == "rcep"

    expect admin().delete("/agreements/other").status() == 204
    expect admin().delete("/agreements/other").status() == 404
    expect admin().get("/agreements/other").status() == 404
  })
}
