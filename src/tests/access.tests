// What a caller can't reach or find out, whichever route it tries.
import json
import server/access_test { Customer }
import server/request_search
import server/scenarios { anonymous }
import server/test_db
import server/two_worlds
import ./helpers {
  NewAgreement, NewAssembly, add_account, add_supplier, admin, issue, issue_two, listing, part_json,
  put_agreement, put_assembly, put_part, rcep, statement, with_new_token, with_server, wording,
}

with scenarios

// ## Every route, as every caller

test "each route keeps suppliers apart, and out of what's for staff" {
  set_time_limit(5m)
  access_test.run(with_server, set_up_supplier, read_rows: test_db.rows)
}

// Each seed takes 10 s. For a longer search, take a `request_search.Seed` as the test's parameter.
test "no request panics, or breaks a rule of the database" {
  set_time_limit(5m)
  request_search.run(with_server, each(0, 1), set_up_with_staff, requests: 100)
}

// The search only sends requests as a customer's own people.
fn set_up_with_staff(name: Str) -> Customer {
  Customer { people: [admin()] + set_up_supplier(name).people }
}

fn set_up_supplier(name: Str) -> Customer {
  supplier = add_supplier(name)
  for part in ["{name}-die", "{name}-shell"] {
    put_part(part, 300, [supplier.id])
    supplier.declare(part, "JP", "305")
    supplier.withdraw(part)
    supplier.declare(part, "JP", "310")
  }

  next = supplier.client.get("/declarations?limit=1").text_at("next")
  expect supplier.client.get("/declarations?after={next}").status() == 200

  half = NewAssembly { own_value: 5, parts: [("{name}-die", 1), ("{name}-shell", 1)] }
  for code in ["{name}-top", "{name}-base"] { put_assembly(code, half) }
  put_assembly("{name}-card", NewAssembly {
    ..half,
    subassemblies: [("{name}-top", 1), ("{name}-base", 1)],
  })

  put_part("{name}-spare", 1, [])
  expect admin().delete("/parts/{name}-spare").status() == 204

  by_tariff = NewAgreement { ..rcep, tariff_thresholds: Map.of_pairs([("85", 45), ("8542", 50)]) }
  put_agreement("rcep", by_tariff)
  expect admin().get("/agreements/rcep/worksheets/{name}-card").status() == 200
  expect statement(issue(wording(product: "{name}-card"))).status() == 200

  desk_id = add_account("desk", "staff")
  desk = with_new_token("desk {desk_id}", desk_id)
  Customer {
    people: [supplier.client],
    staff: [admin(), desk],
    staff_only: ["/accounts/*", "/agreements/*", "/assemblies/*", "/parts/*", "/statements/*"],
    never_changes: [
      ([supplier.client], "select * from source where supplier <> {supplier.id}"),
      ([supplier.client], "select part, supplier, is_current from source"),
      ([desk], "select account::text from account where role = 'staff' and id <> {desk_id}"),
    ],
    never_sees: [([supplier.client], "select estimated_cost::text from part")],
  }
}

test "a supplier is refused by every route for statements" {
  with_server(() => {
    kofu = issue_two()
    for (method, path, body) in [
      ("POST", "/statements", wording()),
      ("GET", "/statements", ""),
      ("GET", "/statements/1", ""),
      ("GET", "/statements/1/check", ""),
      ("POST", "/statements/1/revocation", `{"reason":"Wrong importer"}`),
    ] {
      expect kofu.client.call(method, path, body).status() == 403
      expect anonymous().call(method, path, body).status() == 401
    }
  })
}

// ## What a supplier can't find out

type Secret =
  | rival_declaration
  | rival_withdrawal
  | estimate
  | indirect_part
  | current_supplier
  | rival_approved
  | rival_part

test "no reply to a supplier depends on a rival, an estimate, an agreement or who is current" {
  set_time_limit(5m)
  secret = each(Secret.all)
  two_worlds.run(with_server, worlds => {
    (kofu, rival) = (add_supplier("kofu"), add_supplier("hsinchu"))
    put_part("die", 300, [kofu.id, rival.id])
    kofu.declare("die", "JP", "310")
    if secret is :rival_withdrawal { rival.declare("die", "TW", "280") }

    _ = worlds.secretly(owner: admin(), outsiders: [kofu.client, anonymous()], () => match secret {
      :rival_declaration => rival.client.put("/declarations/die", `{"origin":"TW","cost":280}`)
      :rival_withdrawal => rival.client.delete("/declarations/die")
      :estimate => admin().put("/parts/die", part_json(200, [kofu.id, rival.id]))
      :indirect_part => admin().put("/agreements/rcep", json.encode(listing(["die"])))
      :current_supplier => admin().put("/parts/die", part_json(300, [rival.id, kofu.id]))
      :rival_approved => admin().put("/parts/die", part_json(300, [kofu.id]))
      :rival_part => admin().put("/parts/shell", part_json(5, [rival.id]))
    })

    // These costs are on each side of the rival's, and of each estimate.
    for part in ["die", "shell"] {
      for cost in [1, 250, 280, 290, 400] {
        _ = kofu.client.put("/declarations/{part}", "\{\"origin\":\"TW\",\"cost\":{cost}}")
      }
    }

    for client in [kofu.client, anonymous()] {
      _ = client.put(
        "/assemblies/card",
        NewAssembly { own_value: 5, parts: [("die", 1), ("shell", 1)] }.json(),
      )
      _ = client.post("/statements", wording())
    }

    worlds.also_get(["/declarations?limit=1"])
  })
}
