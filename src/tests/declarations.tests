// What a supplier declares, and how long that lasts.
import server/scenarios
import server/test_db
import ./helpers {
  NewAssembly, add_supplier, admin, check_of, checked, enter_example, flash_package, issue, outcome,
  put_assembly, put_part, statement, supplier_writes, with_server, wording, worksheet,
}

with scenarios

test "a supplier sees and changes only its own declarations" {
  with_server(() => {
    kofu = add_supplier("kofu")
    hsinchu = add_supplier("hsinchu")
    put_part("die", 300, [kofu.id, hsinchu.id])
    put_part("shell", 5, [hsinchu.id])

    kofu.declare("die", "JP", "310.5")
    hsinchu.declare("die", "TW", "280")
    expect hsinchu.client.delete("/declarations/die").status() == 204
    expect kofu.client.put("/declarations/shell", `{"origin":"JP","cost":4}`).status() == 404
    expect kofu.client.delete("/declarations/shell").status() == 404
    expect kofu.client.get("/parts/die").status() == 403
    expect admin().put("/declarations/die", `{"origin":"CN","cost":4}`).status() == 404
    expect admin().delete("/declarations/die").status() == 404

    expect kofu.client.get("/declarations").json_at("items")
      == `[{"part":"die","name":"A part","origin":"JP","cost":310.5000}]`
    expect hsinchu.client.get("/declarations").json_at("items")
      == `[{"part":"die","name":"A part","origin":null,"cost":null},`
        + `{"part":"shell","name":"A part","origin":null,"cost":null}]`
  })
}

test "a declaration has a country and an exact cost" {
  with_server(() => {
    kofu = add_supplier("kofu")
    put_part("die", 300, [kofu.id])
    for body in [
      `{"origin":"JP"}`,
      `{"cost":1}`,
      `{"origin":"Japan","cost":1}`,
      `{"origin":"JP","cost":0}`,
      `{"origin":"JP","cost":1.00001}`,
    ] {
      expect kofu.client.put("/declarations/die", body).status() == 400
    }
  })
}

test "a declaration lasts as long as its supplier is approved" {
  with_server(() => {
    kofu = add_supplier("kofu")
    put_part("die", 300, [kofu.id])
    kofu.declare("die", "JP", "310")

    put_part("die", 250, [kofu.id])
    expect admin().get("/parts/die").text_at("sources.0.origin") == "JP"
    put_part("die", 250, [])
    put_part("die", 250, [kofu.id])
    expect admin().get("/parts/die").json_at("sources.0.origin") == "null"
  })
}

test "a declaration outlasts a change to its part, but not the part's deletion" {
  with_server(() => {
    kofu = enter_example()
    put_part("die", 20, [kofu.id], name: "NAND die, 1 Tb")
    kept = statement(issue(wording()))
    expect kept.text_at("parts.1.name") == "NAND die, 1 Tb"
    expect kept.text_at("parts.1.declared_origin") == "JP"

    put_assembly("package", NewAssembly { ..flash_package, parts: [("controller", 1)] })
    expect admin().delete("/parts/die").status() == 204
    put_part("die", 20, [kofu.id], name: "NAND die, 1 Tb")
    put_assembly("package", flash_package)
    expect admin().get("/parts/die").json_at("sources")
      == `[{"supplier":2,"is_current":true,"origin":null,"cost":null,"withdrawn_cost":null}]`
    expect outcome(worksheet("rcep")) == ("below_threshold", "7.50")
    expect check_of(1) == checked("lost", parts: ["die"])
  })
}

test "a supplier can't fill the database with idempotency keys" {
  with_server(() => {
    kofu = add_supplier("kofu")
    put_part("die", 300, [kofu.id])
    for at, (method, path, body) in supplier_writes {
      client = kofu.client.with_header("idempotency-key", "key {at}")
      expect client.call(method, path, body).status() == 204
    }

    // That's the library's table of keys. Staff's are kept, so that a retry adds no second account.
    expect test_db.rows("select count(*)::text from acted_once") == [["0"]]
    retrying = admin().with_header("idempotency-key", "key")
    for _ in 0..2 {
      expect retrying.post("/accounts", `{"name":"hsinchu","role":"supplier"}`).int_at("id") == 3
    }
  })
}
