// Turns assemblies that name their components by code into a bill, with the deepest first.
import /src/values { Code, Country, OwnValue, Quantity, TariffCode, max_pieces }
import ./bills { Assembly, Bill, Line, Part }

pub data Draft {
  made_in: Country,
  tariff_code: TariffCode,
  own_value: OwnValue,
  parts: List<(Code, Quantity)> = [],
  subassemblies: List<(Code, Quantity)> = [],
}

pub data TooManyPieces {}

// `drafts` and `parts` have to be just the product and what goes into it, with no circle.
pub fn lay_out(product: Code, drafts: Map<Code, Draft>, take parts: List<Part>) -> Bill {
  // The product is last, and every assembly is just as it was drafted.
  claim if succeeds {
    identical(result.parts, old parts)
      and result.assemblies.size == drafts.size
      and result.assemblies[result.assemblies.size - 1].code == product
      and every assembly in result.assemblies {
        drafts.get(assembly.code) is some(draft)
          and is_as_drafted(assembly, draft, result.parts, result.assemblies)
      }
  }

  order = top_down(product, drafts).reversed()
  check_pieces(order, drafts)

  part_at = positions(parts.map(part => part.code))
  assembly_at = positions(order)
  assemblies = order.map(code => {
    Draft { made_in, tariff_code, own_value, .. } = drafts[code]
    bought = drafts[code].parts.map(((part, quantity)) => Line {
      component: :part(part_at[part]),
      quantity,
    })

    made = drafts[code].subassemblies.map(((inner, quantity)) => Line {
      component: :subassembly(assembly_at[inner]),
      quantity,
    })

    Assembly { code, made_in, tariff_code, own_value, lines: made + bought }
  })

  Bill { parts, assemblies }
}

// Its lines name the draft's subassemblies and then its parts, in the same quantities.
spec fn is_as_drafted(assembly: Assembly, draft: Draft, parts: [Part], all: [Assembly]) -> Bool {
  made = draft.subassemblies.size
  assembly.made_in == draft.made_in
    and assembly.tariff_code == draft.tariff_code
    and assembly.own_value == draft.own_value
    and assembly.lines.size == made + draft.parts.size
    and every k, line in assembly.lines {
      (code, quantity) = if k < made { draft.subassemblies[k] } else { draft.parts[k - made] }
      line.quantity == quantity and match line.component {
        :subassembly(at) => k < made and at < all.size and all[at].code == code
        :part(at) => k >= made and at < parts.size and parts[at].code == code
      }
    }
}

fn positions(codes: [Code]) -> Map<Code, Size> {
  claim every code, at in result { at < codes.size and codes[at] == code }

  var found = Map<Code, Size>()
  for at, code in codes { found[code] = at }
  found
}

// The assemblies a level at a time. One that's used at several depths is put at its deepest.
fn top_down(product: Code, drafts: Map<Code, Draft>) -> List<Code> {
  claim result.size == drafts.size and result.first() == product

  var users_left = Map<Code, Int>()
  for _, draft in drafts {
    for (inner, _) in draft.subassemblies { users_left.increment(inner) }
  }

  var order: List<Code> = [product], next = 0
  while next < order.size {
    for (inner, _) in drafts[order[next]].subassemblies {
      users_left[inner] -= 1
      if users_left[inner] == 0 { order.push(inner) }
    }

    next += 1
  }

  if order.size != drafts.size {
    panic("an assembly that would close a circle is never saved")
  }

  order
}

// Quantities multiply from stage to stage, and this limit keeps every total within a Yen. An
// assembly counts as a piece too, since it has a value of its own.
fn check_pieces(deepest_first: [Code], drafts: Map<Code, Draft>) {
  var pieces_in = Map<Code, Int>()
  for code in deepest_first {
    draft = drafts[code]
    pieces = 1
      + draft.parts.sum(((_, quantity)) => quantity)
      + draft.subassemblies.sum(((inner, quantity)) => quantity * pieces_in[inner])
    if pieces > max_pieces { fail TooManyPieces {} }
    pieces_in[code] = pieces
  }
}
