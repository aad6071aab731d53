// The parts that an agreement lists as local from any country.
import json
import tasks
import server/scenarios
import ./helpers {
  NewAgreement, NewAssembly, add_supplier, admin, check_of, checked, enter_taped_example,
  indirect_parts, issue, listing, no_roll_up, outcome, pages, put_agreement, put_assembly, put_part,
  rcep, split, statement, taped_package, with_server, wording, worksheet,
}

with scenarios

test "a listed part is local, and keeps its cost and its declared origin" {
  with_server(() => {
    kofu = enter_taped_example()
    supplied = kofu.client.get("/declarations").body
    expect indirect_parts("rcep") == "[]"
    expect worksheet("rcep").json_at("stages.0.local_percent") == "38.46"
    expect outcome(worksheet("rcep")) == ("below_threshold", "23.91")

    put_agreement("rcep", listing(["tape"]))
    sheet = worksheet("rcep")
    expect sheet.json_at("parts.3")
      == `{"part":"tape","supplier":2,"declared_origin":"TW","value":` + split(30, 0) + "}"
    expect sheet.text_at("stages.0.verdict") == "qualifies"
    expect sheet.json_at("stages.0.local_percent") == "61.53"
    expect sheet.json_at("stages.0.carried") == split(130, 0)
    expect outcome(sheet) == ("qualifies", "58.69") and sheet.text_at("origin") == "JP"
    expect sheet.json_at("price_rises")
      == `[{"part":"controller","cost":50.0000,"rise":70.0001},`
        + `{"part":"shell","cost":95.0000,"rise":107.5001}]`
    expect kofu.client.get("/declarations").body == supplied
  })
}

test "a list only counts under its own agreement, and only for parts" {
  with_server(() => {
    _ = enter_taped_example()
    unlisted = worksheet("rcep").body
    put_agreement("rcep", listing(["tape"]))
    put_agreement("plain", listing(["package", "flux"]))
    _ = tasks.map_index(3, _ => {
      expect worksheet("plain").body == unlisted
      expect outcome(worksheet("plain")) == ("below_threshold", "23.91")
      expect outcome(worksheet("rcep")) == ("qualifies", "58.69")
    })

    // A code can be listed before its part is added, and after that's deleted.
    put_part("flux", 1, [])
    expect admin().delete("/parts/flux").status() == 204
    expect indirect_parts("plain") == `["package","flux"]`

    // Nothing of a deleted agreement's list is left for the next one with its code.
    expect admin().delete("/agreements/rcep").status() == 204
    put_agreement("rcep", rcep)
    expect worksheet("rcep").body == unlisted
  })
}

test "another supplier's listed part is local too, so a dearer one can gain the status" {
  with_server(() => {
    kofu = enter_taped_example()
    put_agreement("plain", listing(["package", "flux"]))
    put_agreement("no-roll-up", NewAgreement { ..no_roll_up, indirect_parts: ["tape"] })
    expect outcome(worksheet("no-roll-up")) == ("below_threshold", "36.95")

    austin = add_supplier("austin")
    put_part("tape", 30, [kofu.id, austin.id])
    austin.declare("tape", "US", "45")
    expect worksheet("no-roll-up").json_at("supplier_changes")
      == `[{"part":"tape","supplier":3,"origin":"US","cost":45.0000}]`
    expect worksheet("plain").json_at("supplier_changes") == "[]"

    put_part("tape", 30, [austin.id, kofu.id])
    expect outcome(worksheet("no-roll-up")) == ("qualifies", "40.81")
  })
}

test "a subassembly that's made outside carries up nothing of a listed part" {
  with_server(() => {
    _ = enter_taped_example()
    put_agreement("rcep", listing(["tape"]))
    put_assembly("package", NewAssembly { ..taped_package, made_in: "VN" })
    sheet = worksheet("rcep")
    expect sheet.text_at("stages.0.verdict") == "made_outside"
    expect sheet.json_at("stages.0.carried") == split(0, 130)
    expect outcome(sheet) == ("below_threshold", "2.17")

    put_assembly("package", taped_package)
    expect outcome(worksheet("rcep")) == ("qualifies", "58.69")
  })
}

test "a listed part that's undeclared or withdrawn stays foreign" {
  with_server(() => {
    kofu = enter_taped_example()
    put_agreement("rcep", listing(["tape", "shell"]))
    expect worksheet("rcep").json_at("parts.2.value") == split(0, 95)
    expect outcome(worksheet("rcep")) == ("qualifies", "58.69")

    put_part("tape", 1000, [kofu.id])
    kofu.withdraw("tape")
    put_agreement("plain", rcep)
    expect worksheet("rcep").json_at("parts.3.value") == split(0, 1000)
    expect worksheet("rcep").body == worksheet("plain").body
  })
}

test "a list has up to 200 codes, and is shown as it was sent" {
  with_server(() => {
    codes = List.filled_by(201, at => "{200 - at}".pad_start(64, 'p'))
    lists: List<List<Text>> = [
      copy codes[..200],
      [],
      ["tape", "NULL", "Tape", "null", "tape", "1.0"],
    ]
    for sent in lists {
      put_agreement("rcep", listing(sent))
      expect indirect_parts("rcep") == json.encode(sent)
    }

    other_terms = json.encode(NewAgreement { ..rcep, threshold: 50 }).trim_suffix("}")
    before = admin().get("/agreements/rcep").body
    for bad in [
      `"tape"`,
      `["a b"]`,
      json.encode(codes),
      json.encode(List.filled_by(201, _ => "tape")),
      json.encode(["p".repeat(65)]),
      `[""]`,
      "[1]",
      "[null]",
      "null",
    ] {
      body = "{other_terms},\"indirect_parts\":{bad}}"
      expect admin().put("/agreements/rcep", body).status() == 400
      expect admin().get("/agreements/rcep").body == before
    }

    put_agreement("rcep", rcep)
    expect indirect_parts("rcep") == "[]"
  })
}

test "a statement keeps the list, and another set of codes is a change of terms" {
  with_server(() => {
    _ = enter_taped_example()
    put_agreement("rcep", listing(["tape"]))
    kept = statement(issue(wording()))
    expect kept.json_at("terms.indirect_parts") == `["tape"]`

    for (terms, expected) in [
      (listing(["tape", "tape"]), checked("holds")),
      (listing(["tape", "flux"]), checked("holds", terms: true)),
      (rcep, `{"standing":"lost","changes":{"terms":true,"parts":[],"assemblies":[]}}`),
    ] {
      put_agreement("rcep", terms)
      expect check_of(1) == expected and statement(1).body == kept.body
    }

    expect pages("standing=lost") == [[1]]

    // Number 2 is for the same product, under an agreement that still lists the tape.
    put_agreement("other", listing(["tape", "flux", "tape"]))
    expect statement(issue(wording("other"))).json_at("terms.indirect_parts")
      == `["tape","flux","tape"]`
    put_agreement("other", listing(["flux", "tape"]))
    expect check_of(2) == checked("holds")
    expect pages("standing=lost") == [[1]] and pages("standing=holds") == [[2]]
  })
}
