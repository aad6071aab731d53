// The refusals that several routes share, word for word.
import json
import server/scenarios { Reply }
import ./helpers {
  NewAssembly, admin, enter_example, memory_card, put_assembly, rcep, with_server, wording,
  worksheet,
}

with scenarios

fn answer(reply: Reply) -> (Int, Text) { (reply.status(), reply.body) }

test "a statement and a list are refused alike for a code that names nothing" {
  with_server(() => {
    _ = enter_example()
    no_agreement = `{"error":"No agreement has that code.","code":"unknown_agreement"}`
    expect answer(admin().post("/statements", wording("none"))) == (422, no_agreement)
    expect answer(admin().get("/statements?agreement=none")) == (422, no_agreement)

    no_product = `{"error":"No assembly has that code.","code":"unknown_product"}`
    expect answer(admin().post("/statements", wording(product: "none"))) == (422, no_product)
    expect answer(admin().get("/statements?product=none")) == (422, no_product)
  })
}

test "a list with an unknown name in its query is told the names that it can have" {
  with_server(() => {
    _ = enter_example()
    expect answer(admin().get("/statements?importer=x"))
      == (
        400,
        `{"error":"A query can only have agreement, product, standing, on, after and limit."}`,
      )
  })
}

test "a worksheet and a statement are refused alike for a bill that's too large" {
  with_server(() => {
    _ = enter_example()
    put_assembly("card", NewAssembly { ..memory_card, parts: [("shell", 1_000_000)] })
    too_large = `{"error":"A product can have at most 1000000 pieces.","code":"bill_too_large"}`
    expect answer(worksheet("rcep")) == (422, too_large)
    expect answer(admin().post("/statements", wording())) == (422, too_large)

    // An unknown agreement comes first.
    expect worksheet("none").status() == 404
  })
}

test "a body has up to 65,536 bytes" {
  with_server(() => {
    _ = enter_example()
    for (size, status) in [(65_536, 204), (65_537, 413)] {
      expect admin().put("/agreements/rcep", json.encode(rcep).pad_end(size)).status() == status
    }
  })
}
