// Who adds accounts, who hands out their tokens, and when a token ends.
import json
import random
import tasks
import server/scenarios { TestClient, kill, run_command, start, wait }
import server/test_db
import /src/database { Migrations }
import /src/main
import ./helpers {
  NewAgreement, NewAssembly, add_account, add_supplier, admin, admin_token, enter_example, is_saved,
  japan, no_roll_up, put_agreement, put_part, rcep, statement, supplier_writes, wait_until_up,
  with_new_token, with_server, with_token, wording,
}

with scenarios

// ## Who adds accounts, and hands out their tokens

test "only staff hand out tokens, and a new token ends the last one" {
  with_server(() => {
    kofu = add_supplier("kofu")
    expect kofu.client.post("/accounts/{kofu.id}/token", "").status() == 403
    expect admin().post("/accounts/{kofu.id}/token", "").status() == 201
    expect kofu.client.post("/accounts/{kofu.id}/token", "").status() == 401
  })
}

test "the admin isn't given a second token, which wouldn't end the first" {
  with_server(() => {
    refusal = admin().post("/accounts/1/token", "")
    expect refusal.status() == 409 and refusal.text_at("code") == "admin_token"
  })
}

test "the admin can add staff, and a supplier can't" {
  with_server(() => {
    body = `{"name":"aiko","role":"staff"}`
    expect add_supplier("kofu").client.post("/accounts", body).status() == 403
    id = admin().post("/accounts", body).int_at("id")
    aiko = with_token("aiko", admin().post("/accounts/{id}/token", "").text_at("token"))
    expect aiko.put("/agreements/rcep", json.encode(rcep)).status() == 204
  })
}

test "the database itself refuses a token for the admin" {
  with_server(() => {
    expect add_account("aiko", "staff") == 2
    expect not is_saved("update account set token_hash = sha256('a') where id = 1")
    expect is_saved("update account set token_hash = sha256('a') where id = 2")
  })
}

test "staff can't get each other's tokens or add staff, and still look after suppliers" {
  with_server(() => {
    kofu = enter_example()
    expect add_account("Desk A", "staff") == 3 and add_account("Desk B", "staff") == 4
    (desk_a, desk_b) = (with_new_token("Desk A", 3), with_new_token("Desk B", 4))
    expect desk_a.post("/accounts/4/token", "").status() == 403
    expect desk_a.post("/accounts", `{"name":"Desk C","role":"staff"}`).status() == 403
    expect desk_b.get("/accounts").int_at("items.size") == 4
    expect desk_a.post("/accounts/1/token", "").status() == 409
    expect desk_a.post("/accounts/99/token", "").status() == 404

    added = desk_a.post("/accounts", `{"name":"Hsinchu Logic","role":"supplier"}`)
    expect added.status() == 201 and added.int_at("id") == 5
    expect desk_a.post("/accounts/{kofu.id}/token", "").status() == 201

    renewed = with_token("renewed", desk_a.post("/accounts/3/token", "").text_at("token"))
    expect desk_a.get("/accounts").status() == 401
    expect renewed.post("/statements", wording()).int_at("number") == 1
    expect statement(1).int_at("issued_by") == 3
    expect admin().post("/accounts/3/token", "").status() == 201
    expect renewed.get("/accounts").status() == 401
  })
}

// Whoever holds an account's latest token.
data Holder { role: Text, client: TestClient }

test "whatever staff ask for, they only come by suppliers' tokens and their own" (seed: u64) {
  set_time_limit(120s)
  with_server(() => {
    var holders = Map.of_pairs([(1, Holder { role: "staff", client: admin() })])
    for role in ["staff", "staff", "supplier"] {
      id = add_account(role, role)
      holders[id] = Holder { role, client: with_new_token("holder {id}", id) }
    }

    var rng = random.new(seed)
    for _ in 0..12 {
      staff = holders.keys().filter(id => holders[id].role == "staff")
      caller = staff[rng.below(staff.size)]
      client = copy holders[caller].client

      // The id after the last is that of an account which the caller first tries to add.
      id = 2 + rng.below(holders.size)
      role = copy holders.get(id)?.role else ["staff", "supplier"][rng.below(2)]
      is_allowed = caller == 1 or caller == id or role == "supplier"
      if not holders.has(id) {
        added = client.post("/accounts", "\{\"name\":\"New\",\"role\":\"{role}\"}")
        expect if is_allowed { added.int_at("id") == id } else { added.status() == 403 }
      }

      reply = client.post("/accounts/{id}/token", "")
      if is_allowed {
        holders[id] = Holder { role, client: with_token("holder {id}", reply.text_at("token")) }
      } else {
        expect reply.status() == if holders.has(id) { 403 } else { 404 }
      }
    }

    // No refusal ended a token, or added an account.
    for _, holder in holders { expect holder.client.get("/declarations").status() == 200 }
    expect admin().get("/accounts").int_at("items.size") == holders.size
  })
}

// ## Tokens that end

// Replaces an account's token while a request is still sending its body. Returns that request's
// status, and a client with the new token.
fn end_token_during(id: Int, client: TestClient, request: (Str, Str, Str)) -> (Int, TestClient) {
  (method, path, body) = request
  (successor, status) = tasks.all(
    () => {
      wait(200ms)
      with_new_token("successor", id)
    },
    () => client.with_slow_body(1s).call(method, path, body).status(),
  )

  (status, successor)
}

test "a token that has just been ended can't get itself a new one" {
  with_server(() => {
    id = add_account("aiko", "staff")
    stolen = with_new_token("thief", id)
    (status, aiko) = end_token_during(id, stolen, ("POST", "/accounts/{id}/token", `{}`))
    expect status == 401
    expect aiko.get("/accounts").status() == 200
  })
}

test "a thief who races to renew a token never ends up with the one that works" {
  with_server(() => {
    id = add_account("aiko", "staff")
    stolen = with_new_token("thief", id)
    (aiko, renewal) = simulate(only: [], () => {
      tasks.all(() => with_new_token("aiko", id), () => stolen.post("/accounts/{id}/token", ""))
    })

    expect aiko.get("/accounts").status() == 200
    if renewal.status() != 401 {
      expect with_token("thief", renewal.text_at("token")).get("/accounts").status() == 401
    }
  })
}

// One request that works for each route that writes, once there's a card, a spare part and a spare
// agreement.
const staff_writes: List<(Str, Str, Str)> = [
  ("POST", "/accounts", `{"name":"mole","role":"supplier"}`),
  ("POST", "/accounts/2/token", `{}`),
  ("POST", "/statements", wording("lenient")),
  ("POST", "/statements/1/revocation", `{"reason":"Wrong importer"}`),
  ("PUT", "/agreements/spare", json.encode(rcep)),
  ("DELETE", "/agreements/spare", `{}`),
  ("PUT", "/parts/die", `{"name":"A part","estimated_cost":1,"approved_suppliers":[]}`),
  ("DELETE", "/parts/spare", `{}`),
  ("PUT", "/assemblies/card", NewAssembly { own_value: 1, parts: [("die", 1)] }.json()),
  ("DELETE", "/assemblies/card", `{}`),
]

test "no route serves a request whose token ended while it was being sent" {
  with_server(() => {
    kofu = enter_example()
    put_agreement("spare", no_roll_up)
    put_part("spare", 1, [])

    // The card meets this even once its die is withdrawn.
    put_agreement("lenient", NewAgreement { ..japan, threshold: 5 })
    for (id, requests) in [
      (kofu.id, supplier_writes + [("GET", "/declarations", `{}`)]),
      (
        add_account("aiko", "staff"),
        [("GET", "/agreements/rcep/worksheets/card", `{}`)] + staff_writes,
      ),
    ] {
      for (method, path, body) in requests {
        (status, successor) = end_token_during(id, with_new_token("old", id), (method, path, body))
        expect status == 401

        // A token that's still good isn't refused for being slow.
        expect successor.with_slow_body(1s).call(method, path, body).status() is 200 | 201 | 204
      }
    }
  })
}

test "a repeated idempotency key gets a new token, which ends the first" {
  with_server(() => {
    kofu = enter_example()
    retrying = admin().with_header("idempotency-key", "k2")
    tokens = List.filled_by(2, _ => retrying.post("/accounts/{kofu.id}/token", "").text_at("token"))
    expect tokens.map(token => with_token("kofu", token).get("/declarations").status())
      == [401, 200]
  })
}

// ## The admin's token

test "the service needs an ADMIN_TOKEN of 16 bytes, and a new one ends only the admin's last" {
  // Unlike `with_server`, this leaves the setting unset until a start gives it.
  test_db.run(main.main, Migrations.steps, autostart: false, () => {
    expect_no_start("")
    start_with_admin_token(admin_token)
    kofu = enter_example()
    kill()

    expect_no_start("ADMIN_TOKEN={"x".repeat(15)}")
    start_with_admin_token("x".repeat(16))
    expect with_token("new admin", "x".repeat(16)).get("/accounts").status() == 200
    expect admin().get("/accounts").status() == 401
    expect kofu.client.get("/declarations").status() == 200
  })
}

fn expect_no_start(setting: Str) {
  ended = run_command(setting)
  expect ended.exit_code != 0 and ended.stderr.contains("ADMIN_TOKEN")
}

fn start_with_admin_token(token: Str) {
  start(["ADMIN_TOKEN={token}"])
  wait_until_up()
}
