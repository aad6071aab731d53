import ./samples { declared }

fn draft(take parts: List<(Code, Quantity)>, take subassemblies: List<(Code, Quantity)>) -> Draft {
  Draft { made_in: "JP", tariff_code: "852351", own_value: 0, parts, subassemblies }
}

fn lay_out_card(drafts: [(Code, Draft)]) -> Bill {
  lay_out("card", Map.of_pairs(drafts), [Part { ..declared("JP", 1), code: "die" }])
}

test "the deepest assembly is first, even if the product also uses it directly" {
  bill = lay_out_card([
    ("card", draft([], [("stack", 1), ("package", 2), ("shell", 1)])),
    ("package", draft([], [("stack", 3)])),
    ("shell", draft([("die", 1)], [])),
    ("stack", draft([("die", 4)], [])),
  ])

  expect bill.assemblies.map(assembly => assembly.code) == ["stack", "shell", "package", "card"]
  expect bill.assemblies[0].lines == [Line { component: :part(0), quantity: 4 }]
  expect bill.assemblies[3].lines.map(line => line.component)
    == [:subassembly(0), :subassembly(2), :subassembly(1)]
}

test "a product has at most a million pieces, counting itself" {
  stack = ("stack", draft([("die", 998)], []))
  expect lay_out_card([stack, ("card", draft([], [("stack", 1001)]))]).assemblies.size == 2
  expect lay_out_card([
    stack,
    ("card", draft([("die", 1)], [("stack", 1001)])),
  ]) fails TooManyPieces {}
}

type Place = Int where 0 <= it < 8

test "any assemblies without a circle are laid out, each once" (pairs: List<(Place, Place)>) {
  // An assembly only lists those with higher numbers, and every one goes into the card somehow.
  codes: List<Code> = ["card", "g", "b", "f", "a", "e", "c", "d"]
  var drafts = Map.of_pairs([(codes[0], draft([("die", 1)], []))])
  for (a, b) in pairs.map(((a, b)) => (min(a, b), max(a, b))).sorted() {
    edit outer = drafts.get(codes[a]) else continue
    if a == b { continue }
    outer.subassemblies.push_unique((codes[b], 1))
    _ = drafts.get_or_insert(codes[b], draft([("die", 1)], []))
  }

  bill = lay_out("card", drafts, [Part { ..declared("JP", 1), code: "die" }])
  expect bill.assemblies.map(assembly => assembly.code).sorted() == drafts.keys().sorted()
}
