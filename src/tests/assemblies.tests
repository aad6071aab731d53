// Entering an assembly, which never goes into itself.
import json
import tasks
import server/scenarios
import ./helpers { admin, assembly_json, is_saved, put_assembly, put_part, with_server }

with scenarios

test "an assembly is read back and replaced, and nothing in use is deleted" {
  with_server(() => {
    put_part("die", 300, [])
    put_part("shell", 5, [])
    expect put_assembly("package", 20, `{"die":2}`, `{}`) == 204
    expect put_assembly("card", 30, `{"die":1}`, `{}`) == 204
    expect put_assembly("card", 40, `{"shell":1}`, `{"package":3}`) == 204
    expect admin().get("/assemblies/card").body
      == `{"name":"An assembly","made_in":"JP","tariff_code":"852351","own_value":40.0000,`
        + `"parts":{"shell":1},"subassemblies":{"package":3}}`
    expect admin().get("/assemblies").int_at("items.size") == 2

    expect admin().delete("/parts/die").status() == 409
    expect admin().delete("/assemblies/package").status() == 409
    for path in ["/assemblies/card", "/assemblies/package", "/parts/die"] {
      expect admin().delete(path).status() == 204
      expect admin().get(path).status() == 404
    }
  })
}

test "an assembly is made of things that exist" {
  with_server(() => {
    put_part("die", 300, [])
    expect put_assembly("card", 20, `{}`, `{}`) == 422
    misspelled = admin().put("/assemblies/card", assembly_json(20, `{"dye":1}`, `{}`))
    expect misspelled.status() == 422 and misspelled.text_at("field") == "parts.dye"
    expect put_assembly("card", 20, `{"die":1}`, `{"die":1}`) == 422
    expect put_assembly("card", 20, `{"die":0}`, `{}`) == 400
    expect put_assembly("card", 20, `{"die":1,"die":2}`, `{}`) == 400
    expect put_assembly("card", -1, `{"die":1}`, `{}`) == 400
    expect admin().get("/assemblies/card").status() == 404
  })
}

test "an assembly never goes into itself" {
  with_server(() => {
    put_part("die", 300, [])
    expect put_assembly("stack", 0, `{"die":1}`, `{}`) == 204
    expect put_assembly("package", 0, `{}`, `{"stack":1}`) == 204
    expect put_assembly("card", 0, `{}`, `{"package":1,"stack":1}`) == 204

    expect put_assembly("stack", 0, `{}`, `{"stack":1}`) == 409
    expect put_assembly("stack", 0, `{}`, `{"card":1}`) == 409
    expect admin().get("/assemblies/stack").json_at("parts") == `{"die":1}`
  })
}

test "staff who act at the same time can't close a circle between them" {
  with_server(() => {
    put_part("die", 300, [])
    for at in 0..3 { expect put_assembly("a{at}", 0, `{"die":1}`, `{}`) == 204 }

    statuses = tasks.map_index(3, at => {
      put_assembly("a{at}", 0, `{}`, json.object().int("a{(at + 1) % 3}", 1).finish())
    })

    expect statuses.sorted() == [204, 204, 409]
  })
}

test "the database itself refuses a circle" {
  with_server(() => {
    put_part("die", 300, [])
    expect put_assembly("stack", 0, `{"die":1}`, `{}`) == 204
    expect put_assembly("package", 0, `{}`, `{"stack":1}`) == 204
    expect put_assembly("card", 0, `{}`, `{"package":1}`) == 204

    expect not is_saved("insert into subassembly_line values ('stack', 'stack', 1)")
    expect not is_saved("insert into subassembly_line values ('stack', 'card', 1)")
    expect not is_saved("update subassembly_line set component = 'card' where component = 'stack'")
    expect is_saved("insert into subassembly_line values ('card', 'stack', 1)")
  })
}
