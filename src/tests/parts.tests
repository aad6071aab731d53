// Entering a part and its approved suppliers.
import server/scenarios
import ./helpers { add_supplier, admin, part_json, put_part, with_server }

with scenarios

test "a part is read back, replaced and deleted" {
  with_server(() => {
    kofu = add_supplier("kofu")
    hsinchu = add_supplier("hsinchu")
    expect admin().get("/accounts").json_at("items.1") == `{"id":2,"name":"kofu","role":"supplier"}`

    put_part("die", 300, [kofu.id, hsinchu.id])
    put_part("die", 300, [hsinchu.id, kofu.id])
    expect admin().get("/parts/die").json_at("sources.0.is_current") == "false"
    expect admin().get("/parts/die").json_at("sources.1.is_current") == "true"
    put_part("die", 250, [hsinchu.id])
    expect admin().get("/parts/die").body
      == `{"name":"A part","estimated_cost":250.0000,`
        + `"sources":[{"supplier":3,"is_current":true,"origin":null,"cost":null,`
        + `"withdrawn_cost":null}]}`

    put_part("shell", 5, [])
    expect admin().get("/parts/shell").json_at("sources") == "[]"
    expect hsinchu.client.delete("/parts/die").status() == 403
    expect admin().delete("/parts/die").status() == 204
    expect admin().get("/parts/die").status() == 404
    expect admin().get("/parts").json_at("items") == `[{"code":"shell","name":"A part"}]`
  })
}

test "a part costs something, and is bought from an approved supplier" {
  with_server(() => {
    kofu = add_supplier("kofu")
    expect kofu.client.put("/parts/die", part_json(300, [kofu.id])).status() == 403
    for cost in [0, -1, 100_000_001] {
      expect admin().put("/parts/die", part_json(cost, [kofu.id])).status() == 400
    }

    for (body, code) in [
      (part_json(300, [kofu.id, 99]), "unknown_supplier"),
      (part_json(300, [1]), "unknown_supplier"),  // That's the admin.
      (part_json(300, [kofu.id]).replace("[2]", "[]"), "not_approved"),
    ] {
      refusal = admin().put("/parts/die", body)
      expect refusal.status() == 422 and refusal.contains(code)
    }

    expect admin().get("/parts/die").status() == 404
  })
}

test "a part has at most 20 approved suppliers" {
  with_server(() => {
    ids = List.filled_by(21, at => add_supplier("supplier {at}").id)
    put_part("die", 300, ids[..20])
    expect admin().put("/parts/die", part_json(300, ids)).status() == 400
  })
}
