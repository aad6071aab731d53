// These tests run the real server beside an empty database, on a simulated network and clock.
import concurrency_check { Timing }
import json
import random { Rng }
import sql
import tasks
import server/db { Schema }
import server/scenarios { anonymous, becomes_true, kill, start, wait }
import server/test_db
import ./tests/helpers {
  Supplier, add_account, add_supplier, addressed_to, admin, check_of, checked, enter_example,
  enter_taped_example, indirect_parts, is_saved, issue, issue_two, listing, memory_card, numbers_on,
  outcome, pages, put_agreement, put_assembly, put_card, put_named_part, put_part, put_strict, rcep,
  replace_shell_with_cover, revoke, revoked, split, statement, unknown, with_database,
  with_new_token, with_server, with_token, wording, worksheet,
}
import ./model { Bought, Made, Offer, Pact, World }
import ./model_sheets { Tiny }
import ./model_statements

with scenarios

// ## Statements of origin

fn refusal_of(body: Str) -> (Int, Text) {
  reply = admin().post("/statements", body)
  (reply.status(), reply.text_at("code"))
}

test "a statement keeps the terms and the worksheet, with names and without advice" {
  with_server(() => {
    kofu = enter_example()
    rival = add_supplier("Hsinchu Logic")
    put_named_part("controller", "Controller", 50, [kofu.id, rival.id])
    rival.declare("controller", "KR", "77")
    expect admin().post("/statements", wording()).body == `{"number":1}`

    kept = statement(1)
    expect kept.body.starts_with(`{"number":1,` + wording().trim_chars(ascii_set(`{}`)))
    expect kept.text_at("issued_at").starts_with("2027-03-01T09:")
    expect kept.text_at("issued_at").ends_with("Z")
    expect kept.int_at("issued_by") == 1 and kept.text_at("origin") == "JP"
    expect kept.json_at("terms") == admin().get("/agreements/rcep").body
    expect kept.json_at("stages.1.local_percent") == "52.50"

    sheet = worksheet("rcep")
    expect kept.int_at("parts.size") == 3 and kept.int_at("stages.size") == 2
    for (path, names) in [
      ("parts.0", `,"name":"Controller","supplier_name":"Kofu Silicon"}`),
      ("parts.1", `,"name":"NAND die","supplier_name":"Kofu Silicon"}`),
      ("parts.2", `,"name":"Shell","supplier_name":null}`),
      ("stages.0", `,"name":"Flash package"}`),
      ("stages.1", `,"name":"Memory card"}`),
    ] {
      expect kept.json_at(path) == sheet.json_at(path).trim_suffix("}") + names
    }

    for absent in ["price_rises", "supplier_changes", "Hsinchu", "77.0000"] {
      expect not kept.body.contains(absent)
    }

    id = add_account("aiko", "staff")
    expect with_new_token("aiko", id).post("/statements", wording()).int_at("number") == 2
    expect statement(2).int_at("issued_by") == id
    for number in ["0", "-1", "3", "one", "99999999999999999999"] {
      expect admin().get("/statements/{number}").status() == 404
    }
  })
}

test "a statement is refused for the first reason that applies, and takes no number" {
  with_server(() => {
    _ = enter_example()
    put_strict()
    expect put_assembly("crate", 0, `{}`, `{"package":250000}`) == 204

    // Each of these also has the faults that come after its own.
    hopeless = wording("none", "die", until: "2028-04-01")
    for (good, bad) in [
      ("2028-04-01", "2027-02-30"),
      ("2027-04-01", "2027-4-1"),
      ("2027-04-01", "2027-04-01T00:00:00Z"),
      (`"2027-04-01"`, "20270401"),
      ("Busan Media", ""),
      ("Busan Media", "é".repeat(201)),
      ("Busan Media", `Busan\u0000`),
      (`"importer":"Busan Media",`, ""),
      ("none", "no such"),
    ] {
      expect admin().post("/statements", hopeless.replace(good, bad)).status() == 400
    }

    expect refusal_of(hopeless) == (422, "bad_period")
    expect refusal_of(wording(until: "2027-03-31")) == (422, "bad_period")
    expect refusal_of(wording("none", "die")) == (422, "unknown_agreement")
    expect refusal_of(wording("none", "crate")) == (422, "unknown_agreement")
    expect refusal_of(wording("strict", "die")) == (422, "unknown_product")
    expect refusal_of(wording("strict", "crate")) == (422, "bill_too_large")
    expect refusal_of(wording("strict")) == (409, "not_qualifying")

    retrying = admin().with_header("idempotency-key", "key")
    leap = wording("strict", "package", "2028-02-29", "2029-02-28")
    for _ in 0..2 {
      expect retrying.post("/statements", leap).int_at("number") == 1
    }

    for day in ["0000-01-01", "9999-12-31"] {
      expect statement(issue(wording(from: day, until: day))).text_at("until") == day
    }

    expect statement(3).status() == 200 and statement(4).status() == 404
  })
}

test "a statement is revoked once, and nothing else of it changes" {
  with_server(() => {
    _ = enter_example()
    before = statement(issue(wording()))
    expect before.json_at("revoked") == "null"
    for reason in ["", "é".repeat(201)] { expect revoke(1, reason).status() == 400 }
    expect revoke(99, "Wrong importer").status() == 404

    wait(1h)
    expect revoke(1, "Wrong importer").status() == 204
    again = revoke(1, "Another reason")
    expect again.status() == 409 and again.text_at("code") == "already_revoked"

    after = statement(1)
    expect after.body.replace(after.json_at("revoked"), "null") == before.body
    expect after.text_at("revoked.at").starts_with("2027-03-01T10:")
    expect after.int_at("revoked.by") == 1 and after.text_at("revoked.reason") == "Wrong importer"
    expect statement(issue(wording())).json_at("revoked") == "null"
    expect revoke(2, "é".repeat(200)).status() == 204
  })
}

test "a statement isn't issued to nobody, or revoked for no reason" {
  with_server(() => {
    _ = enter_example()
    _ = issue(wording())
    for blank in [" ", "\t\n", "\u{3000} "] {
      for agreement in ["rcep", "none"] {
        expect admin().post("/statements", addressed_to(blank, agreement)).status() == 400
      }

      expect revoke(1, blank).status() == 400
    }

    expect statement(1).json_at("revoked") == "null"
    expect issue(addressed_to(" Busan Media ")) == 2
    expect statement(2).text_at("importer") == " Busan Media "

    // Other names may still be blank.
    expect add_account(" ", "supplier") == 3
    put_named_part("shell", " ", 95, [])
  })
}

// Unicode's white space, and then the spaces that have no width.
const spaces: Str = "\t\n\u{b}\u{c}\r \u{85}\u{a0}\u{1680}\u{2000}\u{2001}\u{2002}\u{2003}\u{2004}"
  + "\u{2005}\u{2006}\u{2007}\u{2008}\u{2009}\u{200a}\u{2028}\u{2029}\u{202f}\u{205f}\u{3000}"
  + "\u{200b}\u{200c}\u{200d}\u{2060}\u{feff}"

test "no kind of space is an importer or a reason, and none is trimmed from one" {
  with_server(() => {
    _ = enter_example()
    for at, space in spaces.char_list() {
      (number, padded) = (at + 1, "{space}釜{space}")
      expect issue(addressed_to(padded)) == number
      for blank in ["{space}", "{space}{spaces}"] {
        expect admin().post("/statements", addressed_to(blank)).status() == 400
        expect revoke(number, blank).status() == 400
      }

      expect revoke(number, padded).status() == 204
      kept = statement(number)
      expect kept.text_at("importer") == padded and kept.text_at("revoked.reason") == padded
    }
  })
}

test "of staff who revoke a statement at the same time, just one does" {
  with_server(() => {
    _ = enter_example()
    _ = issue(wording())
    ids = List.filled_by(3, at => add_account("staff {at}", "staff"))
    clients = ids.map(id => with_new_token("staff {id}", id))
    statuses = simulate(only: [], () => tasks.map_index(3, at => {
      clients[at].post("/statements/1/revocation", "\{\"reason\":\"{at}\"}").status()
    }))

    expect statuses.sorted() == [204, 409, 409]
    winner = statement(1).text_at("revoked.reason").to_int() else panic("it's a position")
    expect statuses[winner] == 204 and statement(1).int_at("revoked.by") == ids[winner]
  })
}

test "the database itself refuses to change or delete a statement, or its revocation" {
  with_server(() => {
    _ = enter_example()
    _ = issue(wording())
    expect not is_saved("update statement set importer = 'Another'")
    expect not is_saved("delete from statement")

    expect revoke(1, "Wrong importer").status() == 204
    before = statement(1).body
    expect before.contains("Busan Media")
    expect not is_saved("insert into revocation values (1, now(), 1, 'Again')")
    expect not is_saved("update revocation set reason = 'Another'")
    expect not is_saved("delete from revocation")
    for method in ["PUT", "PATCH", "DELETE"] {
      expect admin().call(method, "/statements/1", wording()).status() == 405
    }

    expect statement(1).body == before
  })
}

// ## Checking a statement

test "a declaration can lose statements their standing, and undoing it leaves no change" {
  with_server(() => {
    kofu = issue_two()
    before = statement(1).body
    expect check_of(1)
      == `{"standing":"holds","changes":{"terms":false,"parts":[],"assemblies":[]}}`

    for (cost, expected) in [
      ("75", checked("holds", parts: ["controller"])),
      ("75.0001", checked("lost", parts: ["controller"])),
      ("50", checked("holds")),
    ] {
      kofu.declare("controller", "TW", cost)
      expect check_of(1) == expected and check_of(2) == expected
      expect statement(1).body == before
    }

    expect admin().get("/statements/3/check").status() == 404
  })
}

test "names are no change, but another origin or a higher threshold loses a statement" {
  with_server(() => {
    kofu = issue_two()
    put_named_part("die", "Renamed die", 21, [kofu.id])
    put_agreement(
      "rcep",
      rcep.replace(`"JP","KR","CN"`, `"CN","JP","KR","JP"`).replace("RCEP", "R"),
    )
    put_card(memory_card.replace("Memory card", "Renamed card"))
    expect check_of(1) == checked("holds") and check_of(2) == checked("holds")

    put_card(memory_card.replace("JP", "KR"))
    expect worksheet("rcep").text_at("origin") == "KR"
    expect check_of(1) == checked("lost", assemblies: ["card"]) and check_of(2) == checked("holds")

    put_card(memory_card)
    put_agreement("rcep", rcep.replace("40", "55"))
    expect check_of(1) == checked("lost", terms: true) and check_of(2) == checked("holds")
    put_agreement("rcep", rcep)
    expect check_of(1) == checked("holds")
  })
}

test "each term is a change by itself, and none is a change in a part or an assembly" {
  with_server(() => {
    _ = issue_two()
    for (was, now, standing) in [
      (`"CN"`, `"CN","TW"`, "holds"),
      (`"JP",`, "", "lost"),
      ("40", "40.01", "holds"),
      ("40", `40,"tariff_thresholds":{"39":40}`, "holds"),
      ("true", "false", "lost"),
      ("true", `true,"rolls_down":true`, "holds"),
    ] {
      put_agreement("rcep", rcep.replace(was, now))
      expect check_of(1) == checked(standing, terms: true)
    }
  })
}

test "each fact of a part or an assembly is a change by itself" {
  with_server(() => {
    kofu = issue_two()
    for (was, now) in [("852351", "852352"), (":5,", ":5.0001,"), (`"package":1`, `"package":2`)] {
      put_card(memory_card.replace(was, now))
      expect check_of(1) == checked("holds", assemblies: ["card"])
    }

    put_card(memory_card)
    kofu.declare("controller", "US", "50")
    put_part("shell", 95, [kofu.id])
    expect check_of(1) == checked("holds", parts: ["controller", "shell"])
    put_part("shell", 94, [])
    kofu.withdraw("controller")
    expect check_of(1) == checked("lost", parts: ["controller", "shell"])
  })
}

test "a part isn't taken for a subassembly that has its code" {
  with_server(() => {
    _ = enter_example()
    expect put_assembly("die", 0, `{"die":1}`, `{}`) == 204
    expect put_assembly("stack", 0, `{}`, `{"die":1}`) == 204
    expect put_assembly("card", 0, `{"die":1}`, `{"stack":1}`) == 204
    number = issue(wording())
    expect put_assembly("card", 0, `{}`, `{"die":1,"stack":1}`) == 204
    expect check_of(number) == checked("holds", assemblies: ["card"])
  })
}

test "a statement outlives what it names, and a restart" {
  with_server(() => {
    _ = issue_two()
    before = [statement(1).body, statement(2).body]
    replace_shell_with_cover()
    expect outcome(worksheet("rcep")) == ("qualifies", "53.84")
    expect check_of(1) == checked("holds", parts: ["cover", "shell"], assemblies: ["card"])
    expect statement(1).text_at("parts.2.name") == "Shell"
    expect statement(1).json_at("parts.2.value") == split(0, 95)

    expect admin().delete("/agreements/strict").status() == 204
    expect check_of(2) == unknown
    kill()
    start([])
    expect check_of(2) == unknown and [statement(1).body, statement(2).body] == before
    put_strict()
    expect check_of(2) == checked("holds")
  })
}

test "a statement is unknown if its product is too large or gone, unless it's revoked" {
  with_server(() => {
    _ = issue_two()
    put_card(memory_card.replace(`"package":1`, `"package":250000`))
    expect check_of(1) == unknown and check_of(2) == checked("holds")
    expect admin().delete("/assemblies/card").status() == 204
    expect check_of(1) == unknown

    expect revoke(1, "Wrong importer").status() == 204
    expect check_of(1) == revoked and check_of(2) == checked("holds")
    put_card(memory_card)
    expect check_of(1) == revoked
  })
}

// Customs can ask years later. If a change to the worksheet's types breaks this, don't edit the
// row.
test "a statement as it was first stored is still shown and checked" {
  terms = `{"name":"Japan","countries":["JP"],"threshold":40.00,"tariff_thresholds":{"85":45.00},`
    + `"rolls_up":true,"rolls_down":false}`
  parts = `[{"part":"shell","supplier":null,"declared_origin":null,"value":`
    + split(0, 5)
    + `,"name":"Shell","supplier_name":null}]`
  stages = `[{"assembly":"card","made_in":"JP","tariff_code":"852351",`
    + `"lines":[{"kind":"part","code":"shell","quantity":1,"value":`
    + split(0, 5)
    + "}],"
    + "\"own_value\":{split(5, 0)},\"value\":{split(5, 5)},\"undeclared\":5.0000,"
    + `"local_percent":50.00,"threshold":45.00,"verdict":"qualifies","carried":`
    + split(5, 5)
    + `,"name":"Card"}]`

  with_server(() => {
    expect is_saved("""
      insert into statement values (
        1, 'japan', 'card', 'Busan Media', '2027-04-01', '2028-03-31', '2027-01-09 05:00Z', 1,
        {terms}, 'JP', {parts}, {stages})
      """)
    expect statement(1).body
      == `{"number":1,"agreement":"japan","product":"card","importer":"Busan Media",`
        + `"from":"2027-04-01","until":"2028-03-31","issued_at":"2027-01-09T05:00:00.000Z",`
        + `"issued_by":1,"revoked":null,`
        + "\"terms\":{terms},\"origin\":\"JP\",\"parts\":{parts},\"stages\":{stages}}"

    put_agreement("japan", terms)
    put_part("shell", 5, [])
    expect put_assembly("card", 5, `{"shell":1}`, `{}`) == 204
    expect check_of(1) == checked("holds")
  })
}

// ## Listing statements

test "the list shows each statement's standing as it is now" {
  with_server(() => {
    kofu = issue_two()
    expect admin().get("/statements?limit=1").json_at("items")
      == `[{"number":1,`
        + wording().trim_chars(ascii_set(`{}`))
        + `,"origin":"JP","standing":"holds"}]`

    kofu.declare("controller", "TW", "75.0001")
    expect pages("standing=lost") == [[1, 2]] and pages("standing=holds") == [[]]
    kofu.declare("controller", "TW", "50")
    expect pages("standing=lost") == [[]] and pages("standing=holds") == [[1, 2]]

    // These are for the same agreement and product as number 1, and the first has another origin.
    put_card(memory_card.replace("JP", "KR"))
    expect issue(wording()) == 3
    put_card(memory_card)
    expect issue(wording()) == 4
    expect revoke(4, "Sent twice").status() == 204
    expect admin().delete("/agreements/strict").status() == 204
    for at, standing in ["holds", "unknown", "lost", "revoked"] {
      expect admin().get("/statements").text_at("items.{at}.standing") == standing
      expect pages("standing={standing}") == [[at + 1]]
    }

    put_card(memory_card.replace(`"package":1`, `"package":250000`))
    expect pages("standing=unknown") == [[1, 2, 3]]
    expect admin().delete("/assemblies/card").status() == 204
    expect pages("standing=unknown") == [[1, 2, 3]]
  })
}

test "the list's filters can be combined, and have to be well formed" {
  with_server(() => {
    _ = issue_two()
    replace_shell_with_cover()
    expect issue(wording(from: "2027-01-01", until: "2027-04-01")) == 3
    expect pages("on=2027-04-01") == [[1, 3]] and pages("on=2027-04-02") == [[1]]
    expect pages("on=2028-03-01") == [[1, 2]] and pages("on=2028-03-01&product=package") == [[2]]
    expect pages("agreement=rcep&limit=1") == [[1], [3]]
    expect pages("on=0000-01-01") == [[]]

    expect revoke(1, "Wrong importer").status() == 204
    expect pages("standing=holds") == [[2, 3]]
    expect pages("standing=holds&agreement=rcep&product=card&on=2027-04-01") == [[3]]

    for query in [
      "standing=gone",
      "standing=",
      "standing=lost&standing=holds",
      "on=2027-02-30",
      "agreement=no%20such",
      "product=%00",
      "limit=0",
      "limit=101",
      "after=1",
    ] {
      expect admin().get("/statements?{query}").status() == 400
    }
  })
}

fn list_refusal(query: Str) -> (Int, Text) {
  reply = admin().get("/statements?{query}")
  (reply.status(), if reply.status() == 422 { reply.text_at("code") } else { "" })
}

test "a slip in a filter is refused, and doesn't look like an answer" {
  with_server(() => {
    kofu = enter_example()
    _ = issue(wording())
    kofu.declare("controller", "TW", "80")
    expect pages("standing=lost&agreement=rcep&limit=1") == [[1]]
    expect pages("standing=lost&product=package") == [[]]

    for query in ["standing=lost&agreement=RCEP", "agreement=RCEP&product=Card", "agreement=none"] {
      expect list_refusal(query) == (422, "unknown_agreement")
    }

    for query in ["product=Card", "product=die"] {
      expect list_refusal(query) == (422, "unknown_product")
    }

    for query in ["importer=x", "importer=", "Standing=lost", "agreement=RCEP&importer=x"] {
      expect list_refusal(query) == (400, "")
    }

    expect admin().get("/parts?name=x").int_at("items.size") == 3
  })
}

test "a filter can name what has no statements yet, or only has statements" {
  with_server(() => {
    _ = enter_example()
    _ = issue(wording())
    put_strict()
    expect pages("agreement=strict") == [[]]

    expect admin().put("/assemblies/tray", admin().get("/assemblies/package").body).status() == 204
    expect issue(wording("strict", "tray")) == 2
    for path in ["/agreements/strict", "/assemblies/tray"] {
      expect admin().delete(path).status() == 204
    }

    for query in ["agreement=strict", "product=tray"] {
      expect pages(query) == [[2]]
      expect admin().get("/statements?{query}").text_at("items.0.standing") == "unknown"
    }

    expect pages("agreement=strict&standing=lost") == [[]]
    expect pages("agreement=rcep&product=tray") == [[]]

    expect revoke(2, "No longer made").status() == 204
    expect pages("agreement=strict&product=tray") == [[2]]
    expect admin().get("/statements?agreement=strict&product=tray").text_at("items.0.standing")
      == "revoked"
  })
}

// One part of a query, and the statements that it leaves, or else why it's refused.
type Effect = leaves(List<Int>) | malformed | unknown_agreement | unknown_product

// Each query has at most one from each group. They're for the statements of the test below.
const query_parts: List<List<(Str, Effect)>> = [
  [
    ("agreement=rcep", :leaves([1, 3])),
    ("%61greement=strict", :leaves([2])),
    ("agreement=unused", :leaves([])),
    ("agreement=RCEP", :unknown_agreement),
    ("agreement=card", :unknown_agreement),
    ("agreement", :malformed),
  ],
  [
    ("product=card", :leaves([1])),
    ("product=package", :leaves([2, 3])),
    ("product=crate", :leaves([])),
    ("product=die", :unknown_product),
    ("product=rcep", :unknown_product),
    ("product=a+b", :malformed),
  ],
  [
    ("standing=unknown", :leaves([1, 2])),
    ("standing=holds", :leaves([3])),
    ("standing=", :malformed),
  ],
  [("on=2027-04-01", :leaves([1, 3])), ("on=2029-01-01", :leaves([2])), ("on=2029", :malformed)],
  [("limit=3", :leaves([1, 2, 3])), ("limit=0", :malformed)],
  [("after=", :leaves([1, 2, 3])), ("after=1", :malformed)],
  [
    ("", :leaves([1, 2, 3])),
    ("importer=x", :malformed),
    ("Product=card", :malformed),
    ("product[]=card", :malformed),
    ("?product=card", :malformed),
    ("on+=2029-01-01", :malformed),
    ("lost", :malformed),
    ("=lost", :malformed),
    ("%zz%ff=1", :malformed),
  ],
]

test "a list obeys every part of its query, or is refused for the first reason that applies" (
  seed: u64,
) {
  set_time_limit(120s)
  with_server(() => {
    // Only statements name the card and strict. None names the crate, which is too large to judge.
    _ = issue_two()
    expect issue(wording(product: "package")) == 3
    put_agreement("unused", rcep)
    expect put_assembly("crate", 0, `{}`, `{"package":250000}`) == 204
    for path in ["/agreements/strict", "/assemblies/card"] {
      expect admin().delete(path).status() == 204
    }

    var rng = random.new(seed)
    for _ in 0..30 {
      var parts = List<(Str, Effect)>()
      for group in query_parts {
        if rng.below(3) == 0 { parts.push(group[rng.below(group.size)]) }
      }

      rng.shuffle(edit parts)
      query = parts.map(part => part.0).join("&")
      effects = parts.map(part => part.1)
      if effects.has(:malformed) {
        expect list_refusal(query) == (400, "")
      } else if effects.has(:unknown_agreement) {
        expect list_refusal(query) == (422, "unknown_agreement")
      } else if effects.has(:unknown_product) {
        expect list_refusal(query) == (422, "unknown_product")
      } else {
        expect numbers_on(admin().get("/statements?{query}")) == [1, 2, 3].filter(number => {
          effects.all(effect => effect is :leaves(left) and left.has(number))
        })
      }
    }
  })
}

test "only the last page is short, however far apart the statements that match are" {
  with_server(() => {
    _ = enter_example()
    for number in 1..=12 {
      expect issue(wording(product: if number % 3 == 0 { "card" } else { "package" })) == number
    }

    put_agreement("rcep", rcep.replace("true", "false"))
    expect pages("standing=lost&limit=3") == [[3, 6, 9], [12]]
    expect pages("standing=holds&limit=4") == [[1, 2, 4, 5], [7, 8, 10, 11]]
  })
}

// ## Rows from an earlier release

test "an agreement that was already stored doesn't roll down, and an old withdrawal has no cost" {
  old_rows: Sql = """
    insert into account (name, role) values ('kofu', 'supplier'), ('hsinchu', 'supplier');
    insert into agreement values ('japan', 'Japan', array['JP'], 55, true);
    insert into part values ('controller', 'Controller', 45);
    insert into source values ('controller', 2, true, null, null), ('controller', 3, false, 'TW', 210)
    """

  // These are the steps up to admin_has_no_stored_token. The server runs the rest.
  with_database(database.Migrations.steps[..10], inserts: [old_rows], () => {
    expect admin().get("/agreements/japan").json_at("rolls_down") == "false"
    for id in [2, 3] {
      Supplier { id, client: with_new_token("supplier {id}", id) }.withdraw("controller")
    }

    part = admin().get("/parts/controller")
    expect part.json_at("sources.0.withdrawn_cost") == "null"
    expect part.json_at("sources.1.withdrawn_cost") == "210.0000"
  })
}

// README.md's example and its card's evidence, as the release before `indirect_parts` stored them.
const old_terms: Str = `{"name":"RCEP","countries":["JP","KR","CN"],"threshold":40.00,`
  + `"tariff_thresholds":{},"rolls_up":true,"rolls_down":false}`

const old_parts: Str = `[{"part":"controller","supplier":2,"declared_origin":"TW",`
  + `"value":{"total":50.0000,"local":0.0000,"foreign":50.0000},`
  + `"name":"Controller","supplier_name":"Kofu Silicon"},`
  + `{"part":"die","supplier":2,"declared_origin":"JP",`
  + `"value":{"total":20.0000,"local":20.0000,"foreign":0.0000},`
  + `"name":"NAND die","supplier_name":"Kofu Silicon"},`
  + `{"part":"shell","supplier":null,"declared_origin":null,`
  + `"value":{"total":95.0000,"local":0.0000,"foreign":95.0000},`
  + `"name":"Shell","supplier_name":null}]`

const old_stages: Str = `[{"assembly":"package","made_in":"JP","tariff_code":"854232",`
  + `"lines":[{"kind":"part","code":"controller","quantity":1,`
  + `"value":{"total":50.0000,"local":0.0000,"foreign":50.0000}},`
  + `{"kind":"part","code":"die","quantity":2,`
  + `"value":{"total":40.0000,"local":40.0000,"foreign":0.0000}}],`
  + `"own_value":{"total":10.0000,"local":10.0000,"foreign":0.0000},`
  + `"value":{"total":100.0000,"local":50.0000,"foreign":50.0000},`
  + `"undeclared":0.0000,"local_percent":50.00,"threshold":40.00,"verdict":"qualifies",`
  + `"carried":{"total":100.0000,"local":100.0000,"foreign":0.0000},"name":"Flash package"},`
  + `{"assembly":"card","made_in":"JP","tariff_code":"852351",`
  + `"lines":[{"kind":"subassembly","code":"package","quantity":1,`
  + `"value":{"total":100.0000,"local":100.0000,"foreign":0.0000}},`
  + `{"kind":"part","code":"shell","quantity":1,`
  + `"value":{"total":95.0000,"local":0.0000,"foreign":95.0000}}],`
  + `"own_value":{"total":5.0000,"local":5.0000,"foreign":0.0000},`
  + `"value":{"total":200.0000,"local":105.0000,"foreign":95.0000},`
  + `"undeclared":95.0000,"local_percent":52.50,"threshold":40.00,"verdict":"qualifies",`
  + `"carried":{"total":200.0000,"local":105.0000,"foreign":95.0000},"name":"Memory card"}]`

const old_example: Sql = """
  insert into account (name, role) values ('Kofu Silicon', 'supplier');
  insert into agreement values ('rcep', 'RCEP', array['JP', 'KR', 'CN'], 40, true, false);
  insert into part values
    ('die', 'NAND die', 20), ('controller', 'Controller', 50), ('shell', 'Shell', 95);
  insert into source values ('die', 2, true, 'JP', 20), ('controller', 2, true, 'TW', 50);
  insert into assembly values
    ('package', 'Flash package', 'JP', '854232', 10), ('card', 'Memory card', 'JP', '852351', 5);
  insert into part_line values
    ('package', 'die', 2), ('package', 'controller', 1), ('card', 'shell', 1);
  insert into subassembly_line values ('card', 'package', 1)
  """

test "a statement from before indirect parts reads as it did, and is checked as if it listed none" {
  shown = `{"number":1,"agreement":"rcep","product":"card","importer":"Busan Media",`
    + `"from":"2027-04-01","until":"2028-03-31","issued_at":"2027-01-09T06:14:22.906029Z",`
    + `"issued_by":1,"revoked":null,`
    + "\"terms\":{old_terms},\"origin\":\"JP\",\"parts\":{old_parts},\"stages\":{old_stages}}"

  // These are the steps up to revocation_is_never_deleted.
  with_database(database.Migrations.steps[..18], inserts: [old_example], () => {
    expect is_saved("""
      insert into statement values (
        1, 'rcep', 'card', 'Busan Media', '2027-04-01', '2028-03-31', '2027-01-09 06:14:22.906029Z',
        1, {old_terms}, 'JP', {old_parts}, {old_stages})
      """)
    expect indirect_parts("rcep") == "[]"
    expect statement(1).body == shown and check_of(1) == checked("holds")

    put_agreement("rcep", listing(`["controller"]`))
    expect statement(1).body == shown and check_of(1) == checked("holds", terms: true)
  })
}

test "blank statements and revocations from an earlier release read as they did, and tokens last" {
  old_tokens: Sql = """
    update account set token_hash = sha256(repeat('2', 64)::bytea) where id = 2;
    insert into account (name, role, token_hash)
    values ('Desk A', 'staff', sha256(repeat('3', 64)::bytea))
    """

  // These are the steps up to add_agreement_indirect_parts.
  with_database(database.Migrations.steps[..19], inserts: [old_example, old_tokens], () => {
    expect is_saved("""
      insert into statement
      select number, 'rcep', 'card', ' ', '2027-04-01', '2028-03-31', '2027-01-09 06:00Z', 1,
        {old_terms}, 'JP', {old_parts}, {old_stages}
      from generate_series(1, 2) number
      """)
    expect is_saved("insert into revocation values (1, '2027-01-09 07:00Z', 1, ' ')")

    for number, revocation in [`{"at":"2027-01-09T07:00:00.000Z","by":1,"reason":" "}`, "null"] {
      expect statement(number + 1).body
        == "\{\"number\":{number + 1},"
          + addressed_to(" ").trim_chars(ascii_set(`{}`))
          + `,"issued_at":"2027-01-09T06:00:00.000Z","issued_by":1,`
          + "\"revoked\":{revocation},\"terms\":{old_terms},\"origin\":\"JP\","
          + "\"parts\":{old_parts},\"stages\":{old_stages}}"
    }

    expect check_of(1) == revoked and check_of(2) == checked("holds")
    expect pages("standing=revoked") == [[1]] and pages("standing=holds") == [[2]]
    expect with_token("kofu", "2".repeat(64)).get("/declarations").status() == 200
    desk = with_token("Desk A", "3".repeat(64))
    expect desk.post("/statements/2/revocation", `{"reason":"No importer"}`).status() == 204
  })
}

// ## Going back to an earlier release

// This release's steps end with revocation_is_never_deleted.
type BeforeIndirectParts {}
BeforeIndirectParts is Schema { steps = copy database.Migrations.steps[..18] }

// A release migrates the database before it serves.
fn can_start<Release: Schema>() -> Bool {
  with db.Pool = db.new_pool() {
    var opened = test_db.of_scene()
    opened.migrate<Release>() catch _ { return false }
  }

  true
}

test "the release from before indirect parts can't start where this one has" {
  with_server(() => {
    _ = enter_taped_example()
    put_agreement("rcep", listing(`["tape"]`))
    before = statement(issue(wording())).body
    kill()
    expect not can_start<BeforeIndirectParts>()
    expect can_start<database.Migrations>()

    start([])
    expect statement(1).body == before and check_of(1) == checked("holds")
  })
}

// The columns of the agreements, and of every table that refers to them.
const stored_terms: Sql = """
  select attrelid::regclass::text, attname::text from pg_attribute
  where attnum > 0 and (attrelid = to_regclass('agreement') or attrelid in (
    select conrelid from pg_constraint where confrelid = to_regclass('agreement')))
  order by 1, 2
  """

// Each release has the steps up to some point. The library won't start one that lacks a step which
// blocks rollbacks, and its own database needn't have said that any do.
test "an upgrade shuts out every release that doesn't know all of an agreement's terms" {
  earlier = database.Migrations.steps[..each(1..=database.Migrations.steps.size)]
  unmarked: Sql = "update st_step set blocks_rollback = false"
  with_database(earlier, inserts: [unmarked], autostart: false, () => {
    known_terms = test_db.rows(stored_terms)
    known_steps = test_db.rows("select name from st_step")
    start([])
    expect becomes_true(1m, () => anonymous().get("/healthz").end is :status(200))

    blocking = test_db.rows("select name from st_step where blocks_rollback")
    if known_terms != test_db.rows(stored_terms) {
      expect blocking.any(step => not known_steps.has(step))
    }
  })
}

// ## Against the model

fn by_name(quantities: [Int]) -> Map<Text, Int> {
  var lines = Map<Text, Int>()
  for at, quantity in quantities {
    if quantity > 0 { lines[model.names[at]] = quantity }
  }

  lines
}

fn enter_pact(code: Str, pact: Pact) {
  body = json.object()
    .text("name", "Drawn")
    .put("countries", pact.members)
    .int("threshold", pact.threshold)
    .object("tariff_thresholds", json.object().int("8542", pact.chip_threshold))
    .put("rolls_up", pact.rolls_up)
    .put("rolls_down", pact.rolls_down)
    .put("indirect_parts", pact.indirect)
  expect admin().put("/agreements/{code}", body.finish()).status() == 204
}

fn enter_part(at: Int, part: Bought, suppliers: [Supplier]) {
  body = json.object()
    .text("name", model.names[at])
    .put("estimated_cost", Tiny.units(part.estimate))
    .put("supplier", part.supplier.map(place => suppliers[place].id))
    .put("approved_suppliers", suppliers.map(supplier => supplier.id))
  expect admin().put("/parts/{model.names[at]}", body.finish()).status() == 204
}

fn enter_offer(at: Int, offer: Offer?, supplier: Supplier) {
  if offer is some(made) {
    supplier.declare(model.names[at], made.origin, Tiny.units(made.cost).text())
  } else {
    supplier.withdraw(model.names[at])
  }
}

fn enter_assembly(at: Int, made: Made) {
  body = json.object()
    .text("name", model.names[at])
    .text("made_in", made.made_in)
    .text("tariff_code", made.tariff_code)
    .put("own_value", Tiny.units(made.own))
    .put("parts", by_name(made.parts))
    .put("subassemblies", by_name(made.inner))
  expect admin().put("/assemblies/{model.names[at]}", body.finish()).status() == 204
}

// This replaces the last world, whose parts and assemblies had the same codes.
fn enter_world(world: World, suppliers: [Supplier]) {
  enter_pact("drawn", world.pact)
  for at, part in world.parts {
    put_part(model.names[at], 1, [])  // This ends the costs that were withdrawn in the last world.
    enter_part(at, part, suppliers)
    for place, supplier in suppliers {
      if part.withdrawn[place] is some(cost) {
        enter_offer(at, Offer { origin: "JP", cost }, supplier)
      }

      enter_offer(at, part.offers[place], supplier)
    }
  }

  for at, made in reverse world.assemblies { enter_assembly(at, made) }
}

test "worksheets agree with the model, under each of two agreements" (seed: u64) {
  set_time_limit(120s)
  with_server(() => {
    suppliers = List.filled_by(model.supplier_count, at => add_supplier("supplier {at}"))
    ids = suppliers.map(supplier => supplier.id)
    var rng = random.new(seed)
    for _ in 0..8 {
      world = model.draw(edit rng)
      other = World { ..world, pact: model.draw_pact(edit rng) }
      enter_world(world, suppliers)
      enter_pact("other", other.pact)
      model_sheets.expect_sheet(world, ids, worksheet("drawn").body)
      model_sheets.expect_sheet(other, ids, worksheet("other").body)
    }
  })
}

// It only compares the server's answers with each other, so it shares no mistake with the model.
test "no withdrawal makes a stage qualify, or raises its local share" (seed: u64) {
  set_time_limit(120s)
  with_server(() => {
    suppliers = List.filled_by(model.supplier_count, at => add_supplier("supplier {at}"))
    var rng = random.new(seed)
    for _ in 0..3 {
      enter_world(model.draw(edit rng), suppliers)

      // Every supplier withdraws every part twice, in any order.
      var turns = List.filled_by(2 * model.size * suppliers.size, turn => Int(turn))
      rng.shuffle(edit turns)
      var before = worksheet("drawn").body
      for turn in turns {
        suppliers[turn / model.size % suppliers.size].withdraw(model.names[turn % model.size])
        after = worksheet("drawn").body
        model_sheets.expect_no_gain(before, after)
        before = after
      }
    }
  })
}

// ## Reading while others write

// Each Int is a position in one of the world's lists.
type Step =
  | read
  | set_pact(Pact)
  | set_part(Int, Bought)
  | set_offer(Int, Int, Offer?)
  | set_assembly(Int, Made)

// Returns the worksheet, if the step reads one.
fn take_step(step: Step, suppliers: [Supplier]) -> Text {
  match step {
    :read => return worksheet("drawn").body
    :set_pact(pact) => enter_pact("drawn", pact)
    :set_part(at, part) => enter_part(at, part, suppliers)
    :set_offer(at, place, offer) => enter_offer(at, offer, suppliers[place])
    :set_assembly(at, made) => enter_assembly(at, made)
  }

  ""
}

fn apply_step(edit world: World, step: Step) {
  match step {
    :read => {}
    :set_pact(pact) => world.pact = pact
    :set_part(at, part) => world.parts[at] = Bought {
      ..world.parts[at],
      estimate: part.estimate,
      supplier: part.supplier,
    }
    :set_offer(at, place, offer) => world.parts[at].set_offer(place, offer)
    :set_assembly(at, made) => world.assemblies[at] = made
  }
}

// One change of each kind, in any order. The product always lists the first part.
fn draw_changes(edit rng: Rng) -> List<Step> {
  next = model.draw(edit rng)
  assembly = rng.below(2)
  var steps: List<Step> = [
    :set_pact(next.pact),
    :set_part(0, next.parts[0]),
    :set_offer(0, 0, next.parts[0].offers[0]),
    :set_offer(0, 1, next.parts[0].offers[1]),
    :set_assembly(assembly, next.assemblies[assembly]),
  ]

  rng.shuffle(edit steps)
  steps
}

test "a worksheet that's read during changes is that of one moment" (seed: u64) {
  set_time_limit(120s)
  with_server(() => {
    suppliers = List.filled_by(model.supplier_count, at => add_supplier("supplier {at}"))
    ids = suppliers.map(supplier => supplier.id)
    var rng = random.new(seed)
    first = model.draw(edit rng)
    enter_world(first, suppliers)

    reads = List.filled(5, Step.read)
    callers = [draw_changes(edit rng), draw_changes(edit rng), reads, reads]
    calls = concurrency_check.merge(simulate(only: [], () => tasks.map(callers, steps => {
      steps.map(step => concurrency_check.call(step, Timing {}, it => take_step(it, suppliers)))
    })))

    // Some order of the calls explains every worksheet, and none misses a change that was answered.
    expect calls.all(call => call.result is not none)
    unexplained = concurrency_check.find_violation(first, calls, (edit world, call) => {
      apply_step(edit world, call.request)
      call.request is not :read or model_sheets.is_sheet_of(world, ids, call.result else "")
    })

    expect unexplained is none
  })
}

// ## Statements against the model

// Returns the statement as it's then shown, or none if the product doesn't qualify.
fn try_to_issue(agreement: Str) -> Text? {
  reply = admin().post("/statements", wording(agreement))
  if reply.status() == 409 and reply.text_at("code") == "not_qualifying" { return none }
  statement(reply.int_at("number")).body
}

fn draw_qualifying(edit rng: Rng) -> World {
  loop {
    world = model.draw(edit rng)
    if world.qualifies(0) { return world }
  }
}

data Kept { agreement: Text, then: World, body: Text }

test "statements agree with the model as the world changes, each under its own agreement" (
  seed: u64,
) {
  set_time_limit(120s)
  with_server(() => {
    suppliers = List.filled_by(model.supplier_count, at => add_supplier("supplier {at}"))
    ids = suppliers.map(supplier => supplier.id)
    var rng = random.new(seed)
    var world = draw_qualifying(edit rng), issued = List<Kept>()
    other = model.draw_pact(edit rng)
    enter_world(world, suppliers)
    enter_pact("other", other)

    for step in draw_changes(edit rng) {
      for (agreement, pact) in [("drawn", world.pact), ("other", other)] {
        then = World { ..world, pact }
        if try_to_issue(agreement) is some(body) {
          expect model_statements.is_issued_in(then, ids, body)
          issued.push(Kept { agreement, then, body })
        } else {
          expect not then.qualifies(0)
        }
      }

      _ = take_step(step, suppliers)
      apply_step(edit world, step)

      listed = admin().get("/statements")
      var lost = List<Int>()
      for at, kept in issued {
        now = World { ..world, pact: if kept.agreement == "other" { other } else { world.pact } }
        standing = model_statements.standing(kept.then, now)
        expect check_of(at + 1) == model_statements.checked(kept.then, now)
        expect listed.text_at("items.{at}.standing") == standing
        if standing == "lost" { lost.push(at + 1) }

        // Nothing is lost without a change that says where to look.
        expect model_statements.checked(kept.then, now) != checked("lost")
      }

      expect pages("standing=lost") == [lost]
    }

    for at, kept in issued { expect statement(at + 1).body == kept.body }
  })
}

// The last three ask about statement 1.
type Errand = change(Step) | issue | check | list | list_lost

fn run_errand(errand: Errand, suppliers: [Supplier]) -> Text {
  match errand {
    :change(step) => take_step(step, suppliers)
    :issue => try_to_issue("drawn") else ""
    :check => check_of(1)
    :list => admin().get("/statements").text_at("items.0.standing")
    :list_lost => {
      page = admin().get("/statements?standing=lost&limit=1")
      is_listed = page.int_at("items.size") > 0 and page.int_at("items.0.number") == 1
      if is_listed { page.text_at("items.0.standing") } else { "left out" }
    }
  }
}

test "a statement that's issued, checked or listed during changes is that of one moment" (
  seed: u64,
) {
  set_time_limit(120s)
  with_server(() => {
    suppliers = List.filled_by(model.supplier_count, at => add_supplier("supplier {at}"))
    ids = suppliers.map(supplier => supplier.id)
    var rng = random.new(seed)
    first = draw_qualifying(edit rng)
    enter_world(first, suppliers)
    expect issue(wording("drawn")) == 1

    callers: List<List<Errand>> = [
      draw_changes(edit rng).map(step => Errand.change(step)),
      List.filled(2, Errand.issue),
      List.filled(4, Errand.check),
      [:list, :list_lost, :list, :list_lost],
    ]

    calls = concurrency_check.merge(simulate(only: [], () => tasks.map(callers, errands => {
      errands.map(
        errand => concurrency_check.call(errand, Timing {}, it => run_errand(it, suppliers))
      )
    })))

    // Some order of the calls explains every reply, and none misses a change that was answered.
    expect calls.all(call => call.result is not none)
    unexplained = concurrency_check.find_violation(first, calls, (edit world, call) => {
      reply = call.result else ""
      standing = model_statements.standing(first, world)
      match call.request {
        :change(step) => {
          apply_step(edit world, step)
          true
        }
        :issue if reply.is_empty() => not world.qualifies(0)
        :issue => model_statements.is_issued_in(world, ids, reply)
        :check => reply == model_statements.checked(first, world)
        :list => reply == standing
        :list_lost => reply == if standing == "lost" { "lost" } else { "left out" }
      }
    })

    expect unexplained is none
  })
}

test "statements that are issued at once leave no gap, and keep only what qualified" {
  set_time_limit(120s)
  with_server(() => {
    kofu = issue_two()
    replace_shell_with_cover()
    expect issue(wording()) == 3
    kofu.declare("controller", "TW", "80")
    expect outcome(worksheet("rcep")) == ("below_threshold", "24.44")
    kofu.declare("controller", "TW", "50")

    (replies, _) = tasks.all(
      () => tasks.map_index(20, _ => admin().post("/statements", wording())),
      () => for turn in 0..20 { kofu.declare("controller", "TW", ["80", "50"][turn % 2]) },
    )

    expect replies.all(reply => reply.status() == 201 or reply.text_at("code") == "not_qualifying")
    numbers = replies.filter(reply => reply.status() == 201).map(reply => reply.int_at("number"))
    expect numbers.size > 0 and numbers.sorted() == List.filled_by(numbers.size, at => 4 + at)
    expect statement(4 + numbers.size).status() == 404
    for number in numbers {
      expect statement(number).json_at("parts.0.value") == split(0, 50)
      expect outcome(statement(number)) == ("qualifies", "53.84")
    }
  })
}
