// Issuing a statement of origin, and revoking it.
import tasks
import server/scenarios { wait }
import ./helpers {
  add_account, add_supplier, admin, enter_example, is_saved, issue, issue_two, no_roll_up, outcome,
  oversized_card, pages, put_agreement, put_assembly, put_part, replace_shell_with_cover, revoke,
  split, statement, with_new_token, with_server, wording, worksheet,
}

with scenarios

// ## Issuing

fn refusal_of(body: Str) -> (Int, Text) {
  reply = admin().post("/statements", body)
  (reply.status(), reply.text_at("code"))
}

test "a statement keeps the terms and the worksheet, with names and without advice" {
  with_server(() => {
    kofu = enter_example()
    rival = add_supplier("Hsinchu Logic")
    put_part("controller", 50, [kofu.id, rival.id], name: "Controller")
    rival.declare("controller", "KR", "77")
    expect admin().post("/statements", wording()).body == `{"number":1}`

    kept = statement(1)
    expect kept.body.starts_with(`{"number":1,` + wording().trim_chars(ascii_set(`{}`)))
    expect kept.text_at("issued_at").starts_with("2027-03-01T09:")
    expect kept.text_at("issued_at").ends_with("Z")
    expect kept.int_at("issued_by") == 1 and kept.text_at("origin") == "JP"
    expect kept.json_at("terms") == admin().get("/agreements/rcep").body
    expect kept.json_at("stages.1.local_percent") == "52.50"

    sheet = worksheet("rcep")
    expect kept.int_at("parts.size") == 3 and kept.int_at("stages.size") == 2
    for (path, names) in [
      ("parts.0", `,"name":"Controller","supplier_name":"Kofu Silicon"}`),
      ("parts.1", `,"name":"NAND die","supplier_name":"Kofu Silicon"}`),
      ("parts.2", `,"name":"Shell","supplier_name":null}`),
      ("stages.0", `,"name":"Flash package"}`),
      ("stages.1", `,"name":"Memory card"}`),
    ] {
      expect kept.json_at(path) == sheet.json_at(path).trim_suffix("}") + names
    }

    for absent in ["price_rises", "supplier_changes", "Hsinchu", "77.0000"] {
      expect not kept.body.contains(absent)
    }

    id = add_account("aiko", "staff")
    expect with_new_token("aiko", id).post("/statements", wording()).int_at("number") == 2
    expect statement(2).int_at("issued_by") == id
    for number in ["0", "-1", "3", "one", "99999999999999999999"] {
      expect admin().get("/statements/{number}").status() == 404
    }
  })
}

test "a statement is refused for the first reason that applies, and takes no number" {
  with_server(() => {
    _ = enter_example()
    put_agreement("no-roll-up", no_roll_up)
    put_assembly("crate", oversized_card)

    // Each of these also has the faults that come after its own.
    hopeless = wording("none", "die", until: "2028-04-01")
    for (good, bad) in [
      ("2028-04-01", "2027-02-30"),
      ("2027-04-01", "2027-4-1"),
      ("2027-04-01", "2027-04-01T00:00:00Z"),
      (`"2027-04-01"`, "20270401"),
      ("Busan Media", ""),
      ("Busan Media", "é".repeat(201)),
      ("Busan Media", `Busan\u0000`),
      (`"importer":"Busan Media",`, ""),
      ("none", "no such"),
    ] {
      expect admin().post("/statements", hopeless.replace(good, bad)).status() == 400
    }

    expect refusal_of(hopeless) == (422, "bad_period")
    expect refusal_of(wording(until: "2027-03-31")) == (422, "bad_period")
    expect refusal_of(wording("none", "die")) == (422, "unknown_agreement")
    expect refusal_of(wording("none", "crate")) == (422, "unknown_agreement")
    expect refusal_of(wording("no-roll-up", "die")) == (422, "unknown_product")
    expect refusal_of(wording("no-roll-up", "crate")) == (422, "bill_too_large")
    expect refusal_of(wording("no-roll-up")) == (409, "not_qualifying")

    retrying = admin().with_header("idempotency-key", "key")
    leap = wording("no-roll-up", "package", "2028-02-29", "2029-02-28")
    for _ in 0..2 {
      expect retrying.post("/statements", leap).int_at("number") == 1
    }

    for day in ["0000-01-01", "9999-12-31"] {
      expect statement(issue(wording(from: day, until: day))).text_at("until") == day
    }

    expect statement(3).status() == 200 and statement(4).status() == 404
  })
}

test "a request is run again under its idempotency key only if it was refused" {
  with_server(() => {
    kofu = enter_example()
    retrying = admin().with_header("idempotency-key", "k1")
    kofu.declare("controller", "TW", "80")
    refusal = retrying.post("/statements", wording())
    expect refusal.status() == 409 and refusal.text_at("code") == "not_qualifying"

    for cost in ["50", "80"] {
      kofu.declare("controller", "TW", cost)
      reply = retrying.post("/statements", wording())
      expect reply.status() == 201 and reply.int_at("number") == 1
    }

    expect pages("") == [[1]]
    expect admin().get("/statements").text_at("items.0.standing") == "lost"
  })
}

test "statements that are issued at once leave no gap, and keep only what qualified" {
  set_time_limit(120s)
  with_server(() => {
    kofu = issue_two()
    replace_shell_with_cover()
    expect issue(wording()) == 3
    kofu.declare("controller", "TW", "80")
    expect outcome(worksheet("rcep")) == ("below_threshold", "24.44")
    kofu.declare("controller", "TW", "50")

    (replies, _) = tasks.all(
      () => tasks.map_index(20, _ => admin().post("/statements", wording())),
      () => for turn in 0..20 { kofu.declare("controller", "TW", ["80", "50"][turn % 2]) },
    )

    expect replies.all(reply => reply.status() == 201 or reply.text_at("code") == "not_qualifying")
    numbers = replies.filter(reply => reply.status() == 201).map(reply => reply.int_at("number"))
    expect numbers.size > 0 and numbers.sorted() == List.filled_by(numbers.size, at => 4 + at)
    expect statement(4 + numbers.size).status() == 404
    for number in numbers {
      expect statement(number).json_at("parts.0.value") == split(0, 50)
      expect outcome(statement(number)) == ("qualifies", "53.84")
    }
  })
}

// ## Revoking

test "a statement is revoked once, and nothing else of it changes" {
  with_server(() => {
    _ = enter_example()
    before = statement(issue(wording()))
    expect before.json_at("revoked") == "null"
    for reason in ["", "é".repeat(201)] { expect revoke(1, reason).status() == 400 }
    expect revoke(99, "Wrong importer").status() == 404

    wait(1h)
    expect revoke(1, "Wrong importer").status() == 204
    again = revoke(1, "Another reason")
    expect again.status() == 409 and again.text_at("code") == "already_revoked"

    after = statement(1)
    expect after.body.replace(after.json_at("revoked"), "null") == before.body
    expect after.text_at("revoked.at").starts_with("2027-03-01T10:")
    expect after.int_at("revoked.by") == 1 and after.text_at("revoked.reason") == "Wrong importer"
    expect statement(issue(wording())).json_at("revoked") == "null"
    expect revoke(2, "é".repeat(200)).status() == 204
  })
}

test "of staff who revoke a statement at the same time, just one does" {
  with_server(() => {
    _ = enter_example()
    _ = issue(wording())
    ids = List.filled_by(3, at => add_account("staff {at}", "staff"))
    clients = ids.map(id => with_new_token("staff {id}", id))
    statuses = simulate(only: [], () => tasks.map_index(3, at => {
      clients[at].post("/statements/1/revocation", "\{\"reason\":\"{at}\"}").status()
    }))

    expect statuses.sorted() == [204, 409, 409]
    winner = statement(1).text_at("revoked.reason").to_int() else panic("it's a position")
    expect statuses[winner] == 204 and statement(1).int_at("revoked.by") == ids[winner]
  })
}

test "the database itself refuses to change or delete a statement, or its revocation" {
  with_server(() => {
    _ = enter_example()
    _ = issue(wording())
    expect not is_saved("update statement set importer = 'Another'")
    expect not is_saved("delete from statement")

    expect revoke(1, "Wrong importer").status() == 204
    before = statement(1).body
    expect before.contains("Busan Media")
    expect not is_saved("insert into revocation values (1, now(), 1, 'Again')")
    expect not is_saved("update revocation set reason = 'Another'")
    expect not is_saved("delete from revocation")
    for method in ["PUT", "PATCH", "DELETE"] {
      expect admin().call(method, "/statements/1", wording()).status() == 405
    }

    expect statement(1).body == before
  })
}

// ## Blank importers and reasons

test "a statement isn't issued to nobody, or revoked for no reason" {
  with_server(() => {
    _ = enter_example()
    _ = issue(wording())
    for blank in [" ", "\t\n", "\u{3000} "] {
      for agreement in ["rcep", "none"] {
        expect admin().post("/statements", wording(agreement, importer: blank)).status() == 400
      }

      expect revoke(1, blank).status() == 400
    }

    expect statement(1).json_at("revoked") == "null"
    expect issue(wording(importer: " Busan Media ")) == 2
    expect statement(2).text_at("importer") == " Busan Media "

    // Other names may still be blank.
    expect add_account(" ", "supplier") == 3
    put_part("shell", 95, [], name: " ")
  })
}

// Unicode's white space, and then the spaces that have no width.
const spaces: Str = "\t\n\u{b}\u{c}\r \u{85}\u{a0}\u{1680}\u{2000}\u{2001}\u{2002}\u{2003}\u{2004}"
  + "\u{2005}\u{2006}\u{2007}\u{2008}\u{2009}\u{200a}\u{2028}\u{2029}\u{202f}\u{205f}\u{3000}"
  + "\u{200b}\u{200c}\u{200d}\u{2060}\u{feff}"

test "no kind of space is an importer or a reason, and none is trimmed from one" {
  with_server(() => {
    _ = enter_example()
    for at, space in spaces.char_list() {
      (number, padded) = (at + 1, "{space}釜{space}")
      expect issue(wording(importer: padded)) == number
      for blank in ["{space}", "{space}{spaces}"] {
        expect admin().post("/statements", wording(importer: blank)).status() == 400
        expect revoke(number, blank).status() == 400
      }

      expect revoke(number, padded).status() == 204
      kept = statement(number)
      expect kept.text_at("importer") == padded and kept.text_at("revoked.reason") == padded
    }
  })
}
