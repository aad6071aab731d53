// One statement's standing today, and what has changed since its issue.
import server/scenarios { kill, start }
import ./helpers {
  NewAgreement, NewAssembly, admin, check_of, checked, enter_example, issue, issue_two, memory_card,
  no_roll_up, outcome, oversized_card, pages, put_agreement, put_assembly, put_part, rcep,
  replace_shell_with_cover, revoke, revoked, split, statement, unknown, with_server, wording,
  worksheet,
}

with scenarios

test "a declaration can lose statements their standing, and undoing it leaves no change" {
  with_server(() => {
    kofu = issue_two()
    before = statement(1).body
    expect check_of(1)
      == `{"standing":"holds","changes":{"terms":false,"parts":[],"assemblies":[]}}`

    for (cost, expected) in [
      ("75", checked("holds", parts: ["controller"])),
      ("75.0001", checked("lost", parts: ["controller"])),
      ("50", checked("holds")),
    ] {
      kofu.declare("controller", "TW", cost)
      expect check_of(1) == expected and check_of(2) == expected
      expect statement(1).body == before
    }

    expect admin().get("/statements/3/check").status() == 404
  })
}

test "a fall in a local price can lose a statement, though no price rise warned of it" {
  with_server(() => {
    kofu = enter_example()
    expect issue(wording()) == 1
    expect worksheet("rcep").json_at("price_rises")
      == `[{"part":"controller","cost":50.0000,"rise":25.0001},`
        + `{"part":"shell","cost":95.0000,"rise":62.5001}]`

    kofu.declare("die", "JP", "11.6667")
    expect outcome(worksheet("rcep")) == ("qualifies", "48.18")
    expect check_of(1) == checked("holds", parts: ["die"])

    kofu.declare("die", "JP", "11.6666")
    expect outcome(worksheet("rcep")) == ("below_threshold", "20.90")
    expect check_of(1) == checked("lost", parts: ["die"])
  })
}

test "names are no change, but another origin or a higher threshold loses a statement" {
  with_server(() => {
    kofu = issue_two()
    put_part("die", 21, [kofu.id], name: "Renamed die")
    put_agreement("rcep", NewAgreement { ..rcep, name: "R", countries: ["CN", "JP", "KR", "JP"] })
    put_assembly("card", NewAssembly { ..memory_card, name: "Renamed card" })
    expect check_of(1) == checked("holds") and check_of(2) == checked("holds")

    put_assembly("card", NewAssembly { ..memory_card, made_in: "KR" })
    expect worksheet("rcep").text_at("origin") == "KR"
    expect check_of(1) == checked("lost", assemblies: ["card"]) and check_of(2) == checked("holds")

    put_assembly("card", memory_card)
    put_agreement("rcep", NewAgreement { ..rcep, threshold: 55 })
    expect check_of(1) == checked("lost", terms: true) and check_of(2) == checked("holds")
    put_agreement("rcep", rcep)
    expect check_of(1) == checked("holds")
  })
}

test "each term is a change by itself, and none is a change in a part or an assembly" {
  with_server(() => {
    _ = issue_two()
    for (terms, standing) in [
      (NewAgreement { ..rcep, countries: ["JP", "KR", "CN", "TW"] }, "holds"),
      (NewAgreement { ..rcep, countries: ["KR", "CN"] }, "lost"),
      (NewAgreement { ..rcep, threshold: 40.01 }, "holds"),
      (NewAgreement { ..rcep, tariff_thresholds: Map.of_pairs([("39", 40)]) }, "holds"),
      (NewAgreement { ..rcep, rolls_up: false }, "lost"),
      (NewAgreement { ..rcep, rolls_down: true }, "holds"),
    ] {
      put_agreement("rcep", terms)
      expect check_of(1) == checked(standing, terms: true)
    }
  })
}

test "each fact of a part or an assembly is a change by itself" {
  with_server(() => {
    kofu = issue_two()
    for changed in [
      NewAssembly { ..memory_card, tariff_code: "852352" },
      NewAssembly { ..memory_card, own_value: 5.0001 },
      NewAssembly { ..memory_card, subassemblies: [("package", 2)] },
    ] {
      put_assembly("card", changed)
      expect check_of(1) == checked("holds", assemblies: ["card"])
    }

    put_assembly("card", memory_card)
    kofu.declare("controller", "US", "50")
    put_part("shell", 95, [kofu.id])
    expect check_of(1) == checked("holds", parts: ["controller", "shell"])
    put_part("shell", 94, [])
    kofu.withdraw("controller")
    expect check_of(1) == checked("lost", parts: ["controller", "shell"])
  })
}

test "a part isn't taken for a subassembly that has its code" {
  with_server(() => {
    _ = enter_example()
    put_assembly("die", NewAssembly { parts: [("die", 1)] })
    put_assembly("stack", NewAssembly { subassemblies: [("die", 1)] })
    put_assembly("card", NewAssembly { parts: [("die", 1)], subassemblies: [("stack", 1)] })
    number = issue(wording())
    put_assembly("card", NewAssembly { subassemblies: [("die", 1), ("stack", 1)] })
    expect check_of(number) == checked("holds", assemblies: ["card"])
  })
}

test "a statement outlives what it names, and a restart" {
  with_server(() => {
    _ = issue_two()
    before = [statement(1).body, statement(2).body]
    replace_shell_with_cover()
    expect outcome(worksheet("rcep")) == ("qualifies", "53.84")
    expect check_of(1) == checked("holds", parts: ["cover", "shell"], assemblies: ["card"])
    expect statement(1).text_at("parts.2.name") == "Shell"
    expect statement(1).json_at("parts.2.value") == split(0, 95)

    expect admin().delete("/agreements/no-roll-up").status() == 204
    expect check_of(2) == unknown
    kill()
    start([])
    expect check_of(2) == unknown and [statement(1).body, statement(2).body] == before
    put_agreement("no-roll-up", no_roll_up)
    expect check_of(2) == checked("holds")
  })
}

test "a statement is unknown if its product is too large or gone, unless it's revoked" {
  with_server(() => {
    _ = issue_two()
    put_assembly("card", oversized_card)
    expect check_of(1) == unknown and check_of(2) == checked("holds")
    expect admin().delete("/assemblies/card").status() == 204
    expect check_of(1) == unknown

    expect revoke(1, "Wrong importer").status() == 204
    expect check_of(1) == revoked and check_of(2) == checked("holds")
    put_assembly("card", memory_card)
    expect check_of(1) == revoked
  })
}

test "a statement whose product is gone isn't lost, and is checked against the next with its code" {
  with_server(() => {
    _ = enter_example()
    expect issue(wording()) == 1
    expect admin().delete("/assemblies/card").status() == 204
    expect pages("standing=lost") == [[]] and pages("standing=unknown") == [[1]]

    put_assembly("card", NewAssembly { ..memory_card, parts: [("die", 1)], subassemblies: [] })
    expect check_of(1)
      == checked("holds", parts: ["controller", "shell"], assemblies: ["card", "package"])
  })
}

test "a statement whose period is over is still checked, listed and revoked" {
  with_server(() => {
    _ = enter_example()
    expect issue(wording(from: "2020-01-01", until: "2020-12-31")) == 1
    expect check_of(1) == checked("holds")
    expect pages("on=2020-12-31") == [[1]] and pages("on=2021-01-01") == [[]]
    expect revoke(1, "Wrong importer").status() == 204
    expect check_of(1) == revoked
  })
}
