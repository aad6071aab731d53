// Entering an assembly, which never goes into itself.
import tasks
import server/scenarios
import ./helpers { NewAssembly, admin, is_saved, put_assembly, put_part, with_server }

with scenarios

fn status_of_put(code: Str, assembly: NewAssembly) -> Int {
  admin().put("/assemblies/{code}", assembly.json()).status()
}

test "an assembly is read back and replaced, and nothing in use is deleted" {
  with_server(() => {
    put_part("die", 300, [])
    put_part("shell", 5, [])
    put_assembly("package", NewAssembly { own_value: 20, parts: [("die", 2)] })
    put_assembly("card", NewAssembly { own_value: 30, parts: [("die", 1)] })
    put_assembly("card", NewAssembly {
      own_value: 40,
      parts: [("shell", 1)],
      subassemblies: [("package", 3)],
    })

    expect admin().get("/assemblies/card").body
      == `{"name":"An assembly","made_in":"JP","tariff_code":"852351","own_value":40.0000,`
        + `"parts":{"shell":1},"subassemblies":{"package":3}}`
    expect admin().get("/assemblies").int_at("items.size") == 2

    expect admin().delete("/parts/die").status() == 409
    expect admin().delete("/assemblies/package").status() == 409
    for path in ["/assemblies/card", "/assemblies/package", "/parts/die"] {
      expect admin().delete(path).status() == 204
      expect admin().get(path).status() == 404
    }
  })
}

test "an assembly is made of things that exist" {
  with_server(() => {
    put_part("die", 300, [])
    expect status_of_put("card", NewAssembly { own_value: 20 }) == 422
    misspelled =
      admin().put("/assemblies/card", NewAssembly { own_value: 20, parts: [("dye", 1)] }.json())
    expect misspelled.status() == 422 and misspelled.text_at("field") == "parts.dye"
    expect status_of_put("card", NewAssembly {
      own_value: 20,
      parts: [("die", 1)],
      subassemblies: [("die", 1)],
    }) == 422

    expect status_of_put("card", NewAssembly { own_value: 20, parts: [("die", 0)] }) == 400
    expect status_of_put("card", NewAssembly { own_value: -1, parts: [("die", 1)] }) == 400

    body = NewAssembly { parts: [("die", 1)] }.json()
    for (lines, status) in [(`{"die":1,"die":2}`, 400), (`{},"subassemblies":{}`, 422)] {
      expect admin().put("/assemblies/card", body.replace(`{"die":1}`, lines)).status() == status
    }

    expect admin().get("/assemblies/card").status() == 404
  })
}

test "an assembly never goes into itself" {
  with_server(() => {
    put_part("die", 300, [])
    put_assembly("stack", NewAssembly { parts: [("die", 1)] })
    put_assembly("package", NewAssembly { subassemblies: [("stack", 1)] })
    put_assembly("card", NewAssembly { subassemblies: [("package", 1), ("stack", 1)] })

    expect status_of_put("stack", NewAssembly { subassemblies: [("stack", 1)] }) == 409
    expect status_of_put("stack", NewAssembly { subassemblies: [("card", 1)] }) == 409
    expect admin().get("/assemblies/stack").json_at("parts") == `{"die":1}`
  })
}

test "staff who act at the same time can't close a circle between them" {
  with_server(() => {
    put_part("die", 300, [])
    for at in 0..3 { put_assembly("a{at}", NewAssembly { parts: [("die", 1)] }) }

    statuses = tasks.map_index(3, at => {
      status_of_put("a{at}", NewAssembly { subassemblies: [("a{(at + 1) % 3}", 1)] })
    })

    expect statuses.sorted() == [204, 204, 409]
  })
}

test "the database itself refuses a circle" {
  with_server(() => {
    put_part("die", 300, [])
    put_assembly("stack", NewAssembly { parts: [("die", 1)] })
    put_assembly("package", NewAssembly { subassemblies: [("stack", 1)] })
    put_assembly("card", NewAssembly { subassemblies: [("package", 1)] })

    expect not is_saved("insert into subassembly_line values ('stack', 'stack', 1)")
    expect not is_saved("insert into subassembly_line values ('stack', 'card', 1)")
    expect not is_saved("update subassembly_line set component = 'card' where component = 'stack'")
    expect is_saved("insert into subassembly_line values ('card', 'stack', 1)")
  })
}
