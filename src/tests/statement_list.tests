// The list of statements: its standings, its filters and its pages.
import random
import server/scenarios
import ./helpers {
  NewAssembly, admin, enter_example, issue, issue_two, memory_card, no_roll_up, numbers_on,
  oversized_card, pages, put_agreement, put_assembly, rcep, replace_shell_with_cover, revoke,
  with_server, wording,
}

with scenarios

test "the list shows each statement's standing as it is now" {
  with_server(() => {
    kofu = issue_two()
    expect admin().get("/statements?limit=1").json_at("items")
      == `[{"number":1,`
        + wording().trim_chars(ascii_set(`{}`))
        + `,"origin":"JP","standing":"holds"}]`

    kofu.declare("controller", "TW", "75.0001")
    expect pages("standing=lost") == [[1, 2]] and pages("standing=holds") == [[]]
    kofu.declare("controller", "TW", "50")
    expect pages("standing=lost") == [[]] and pages("standing=holds") == [[1, 2]]

    // These are for the same agreement and product as number 1, and the first has another origin.
    put_assembly("card", NewAssembly { ..memory_card, made_in: "KR" })
    expect issue(wording()) == 3
    put_assembly("card", memory_card)
    expect issue(wording()) == 4
    expect revoke(4, "Sent twice").status() == 204
    expect admin().delete("/agreements/no-roll-up").status() == 204
    for at, standing in ["holds", "unknown", "lost", "revoked"] {
      expect admin().get("/statements").text_at("items.{at}.standing") == standing
      expect pages("standing={standing}") == [[at + 1]]
    }

    put_assembly("card", oversized_card)
    expect pages("standing=unknown") == [[1, 2, 3]]
    expect admin().delete("/assemblies/card").status() == 204
    expect pages("standing=unknown") == [[1, 2, 3]]
  })
}

test "the list's filters can be combined, and have to be well formed" {
  with_server(() => {
    _ = issue_two()
    replace_shell_with_cover()
    expect issue(wording(from: "2027-01-01", until: "2027-04-01")) == 3
    expect pages("on=2027-04-01") == [[1, 3]] and pages("on=2027-04-02") == [[1]]
    expect pages("on=2028-03-01") == [[1, 2]] and pages("on=2028-03-01&product=package") == [[2]]
    expect pages("agreement=rcep&limit=1") == [[1], [3]]
    expect pages("on=0000-01-01") == [[]]

    expect revoke(1, "Wrong importer").status() == 204
    expect pages("standing=holds") == [[2, 3]]
    expect pages("standing=holds&agreement=rcep&product=card&on=2027-04-01") == [[3]]

    for query in [
      "standing=gone",
      "standing=",
      "standing=lost&standing=holds",
      "on=2027-02-30",
      "agreement=no%20such",
      "product=%00",
      "limit=0",
      "limit=101",
      "after=1",
    ] {
      expect admin().get("/statements?{query}").status() == 400
    }
  })
}

fn list_refusal(query: Str) -> (Int, Text) {
  reply = admin().get("/statements?{query}")
  (reply.status(), if reply.status() == 422 { reply.text_at("code") } else { "" })
}

test "a slip in a filter is refused, and doesn't look like an answer" {
  with_server(() => {
    kofu = enter_example()
    _ = issue(wording())
    kofu.declare("controller", "TW", "80")
    expect pages("standing=lost&agreement=rcep&limit=1") == [[1]]
    expect pages("standing=lost&product=package") == [[]]

    for query in ["standing=lost&agreement=RCEP", "agreement=RCEP&product=Card", "agreement=none"] {
      expect list_refusal(query) == (422, "unknown_agreement")
    }

    for query in ["product=Card", "product=die"] {
      expect list_refusal(query) == (422, "unknown_product")
    }

    for query in ["importer=x", "importer=", "Standing=lost", "agreement=RCEP&importer=x"] {
      expect list_refusal(query) == (400, "")
    }

    expect admin().get("/parts?name=x").int_at("items.size") == 3
  })
}

test "a filter can name what has no statements yet, or only has statements" {
  with_server(() => {
    _ = enter_example()
    _ = issue(wording())
    put_agreement("no-roll-up", no_roll_up)
    expect pages("agreement=no-roll-up") == [[]]

    expect admin().put("/assemblies/tray", admin().get("/assemblies/package").body).status() == 204
    expect issue(wording("no-roll-up", "tray")) == 2
    for path in ["/agreements/no-roll-up", "/assemblies/tray"] {
      expect admin().delete(path).status() == 204
    }

    for query in ["agreement=no-roll-up", "product=tray"] {
      expect pages(query) == [[2]]
      expect admin().get("/statements?{query}").text_at("items.0.standing") == "unknown"
    }

    expect pages("agreement=no-roll-up&standing=lost") == [[]]
    expect pages("agreement=rcep&product=tray") == [[]]

    expect revoke(2, "No longer made").status() == 204
    expect pages("agreement=no-roll-up&product=tray") == [[2]]
    expect admin().get("/statements?agreement=no-roll-up&product=tray").text_at("items.0.standing")
      == "revoked"
  })
}

// One part of a query, and the statements that it leaves, or else why it's refused.
type Effect = leaves(List<Int>) | malformed | unknown_agreement | unknown_product

// Each query has at most one from each group. They're for the statements of the test below.
const query_parts: List<List<(Str, Effect)>> = [
  [
    ("agreement=rcep", :leaves([1, 3])),
    ("%61greement=no-roll-up", :leaves([2])),
    ("agreement=unused", :leaves([])),
    ("agreement=RCEP", :unknown_agreement),
    ("agreement=card", :unknown_agreement),
    ("agreement", :malformed),
  ],
  [
    ("product=card", :leaves([1])),
    ("product=package", :leaves([2, 3])),
    ("product=crate", :leaves([])),
    ("product=die", :unknown_product),
    ("product=rcep", :unknown_product),
    ("product=a+b", :malformed),
  ],
  [
    ("standing=unknown", :leaves([1, 2])),
    ("standing=holds", :leaves([3])),
    ("standing=", :malformed),
  ],
  [("on=2027-04-01", :leaves([1, 3])), ("on=2029-01-01", :leaves([2])), ("on=2029", :malformed)],
  [("limit=3", :leaves([1, 2, 3])), ("limit=0", :malformed)],
  [("after=", :leaves([1, 2, 3])), ("after=1", :malformed)],
  [
    ("", :leaves([1, 2, 3])),
    ("importer=x", :malformed),
    ("Product=card", :malformed),
    ("product[]=card", :malformed),
    ("?product=card", :malformed),
    ("on+=2029-01-01", :malformed),
    ("lost", :malformed),
    ("=lost", :malformed),
    ("%zz%ff=1", :malformed),
  ],
]

test "a list obeys every part of its query, or is refused for the first reason that applies" (
  seed: u64,
) {
  set_time_limit(120s)
  with_server(() => {
    // Only statements name the card and no-roll-up. None names the crate, which is too large to
    // judge.
    _ = issue_two()
    expect issue(wording(product: "package")) == 3
    put_agreement("unused", rcep)
    put_assembly("crate", oversized_card)
    for path in ["/agreements/no-roll-up", "/assemblies/card"] {
      expect admin().delete(path).status() == 204
    }

    var rng = random.new(seed)
    for _ in 0..30 {
      var parts = List<(Str, Effect)>()
      for group in query_parts {
        if rng.below(3) == 0 { parts.push(group[rng.below(group.size)]) }
      }

      rng.shuffle(edit parts)
      query = parts.map(part => part.0).join("&")
      effects = parts.map(part => part.1)
      if effects.has(:malformed) {
        expect list_refusal(query) == (400, "")
      } else if effects.has(:unknown_agreement) {
        expect list_refusal(query) == (422, "unknown_agreement")
      } else if effects.has(:unknown_product) {
        expect list_refusal(query) == (422, "unknown_product")
      } else {
        expect numbers_on(admin().get("/statements?{query}")) == [1, 2, 3].filter(number => {
          effects.all(effect => effect is :leaves(left) and left.has(number))
        })
      }
    }
  })
}

test "only the last page is short, however far apart the statements that match are" {
  with_server(() => {
    _ = enter_example()
    for number in 1..=12 {
      expect issue(wording(product: if number % 3 == 0 { "card" } else { "package" })) == number
    }

    put_agreement("rcep", no_roll_up)
    expect pages("standing=lost&limit=3") == [[3, 6, 9], [12]]
    expect pages("standing=holds&limit=4") == [[1, 2, 4, 5], [7, 8, 10, 11]]
  })
}
