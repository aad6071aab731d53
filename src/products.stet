// Reads a product's bill, which is all of its parts and assemblies, for worksheets and statements.
import error
import sql { Row }
import server/db { Tx }
import ./access { Staff }
import ./assemblies
import ./core/bills { Bill, Declaration, Part }
import ./core/layout { Draft }
import ./parts { Source }
import ./values { Code, Cost, Country, OwnValue, Quantity, TariffCode, max_pieces }

// These bound the work of one request. A memory card has a few dozen parts.
pub table Limit | most: Int {
  assemblies    | 100
  lines         | 5_000
  parts         | 500
  pieces        | max_pieces
}

pub type Lookup = found(Bill) | missing | too_large(Limit)

pub fn read_bill(staff: Staff, edit tx: Tx, product: Code) -> Lookup {
  codes = assemblies.with_all_below(staff, edit tx, [product])
  if codes.size > Limit.assemblies.most { return :too_large(:assemblies) }

  rows = tx.all<DraftRow>("select * from {access.assemblies(staff)} where code = any({codes})")
  if rows.is_empty() { return :missing }

  lines = read_lines(staff, edit tx, codes)
  if lines.size > Limit.lines.most { return :too_large(:lines) }

  drafts = drafts_of(rows, lines)
  bought = Set.of(drafts.values().flat_map(draft => draft.parts.map(((code, _)) => code))).keys()
  if bought.size > Limit.parts.most { return :too_large(:parts) }

  bill = layout.lay_out(
    product,
    drafts,
    read_parts(staff, edit tx, bought),
  ) catch layout.TooManyPieces {
    return :too_large(:pieces)
  }

  :found(bill)
}

// ## Refusals

// This is for a code in a body or a query. One in a path gets 404.
pub fn unknown_product() -> error.Error {
  error.new(422, "No assembly has that code.", code: "unknown_product")
}

pub fn bill_too_large(limit: Limit) -> error.Error {
  error.new(422, "A product can have at most {limit.most} {limit}.", code: "bill_too_large")
}

// ## Rows

data DraftRow is Row { code: Code, made_in: Country, tariff_code: TariffCode, own_value: OwnValue }

data DraftLineRow is Row { assembly: Code, is_part: Bool, component: Code, quantity: Quantity }

// It stops one line past the limit, which is enough to tell that a bill is too large.
fn read_lines(staff: Staff, edit tx: Tx, codes: [Code]) -> List<DraftLineRow> {
  tx.all<DraftLineRow>("""
    select true as is_part, * from {access.part_lines(staff)} where assembly = any({codes})
    union all
    select false, * from {access.subassembly_lines(staff)} where assembly = any({codes})
    order by component limit {Limit.lines.most + 1}
    """)
}

fn drafts_of(rows: [DraftRow], lines: [DraftLineRow]) -> Map<Code, Draft> {
  var drafts = Map.of(rows, row => {
    (
      row.code,
      Draft { made_in: row.made_in, tariff_code: row.tariff_code, own_value: row.own_value },
    )
  })

  for line in lines {
    edit draft = drafts[line.assembly]
    edit listed = if line.is_part { draft.parts } else { draft.subassemblies }
    listed.push((line.component, line.quantity))
  }

  drafts
}

data EstimateRow is Row { code: Code, estimated_cost: Cost }
data SourceOfPart is Row { part: Code, source: Source }

fn read_parts(staff: Staff, edit tx: Tx, codes: [Code]) -> List<Part> {
  rows = tx.all<EstimateRow>(
    "select * from {access.parts(staff)} where code = any({codes}) order by code"
  )
  var by_code = Map.of(rows, row => {
    (
      row.code,
      Part {
        code: row.code,
        estimated_cost: row.estimated_cost,
        supplier: none,
        declarations: Map(),
        withdrawn_costs: Map(),
      },
    )
  })

  sources = tx.all<SourceOfPart>(
    "select * from {access.sources(staff)} where part = any({codes}) order by supplier"
  )
  for SourceOfPart { part: code, source } in sources {
    edit part = by_code[code]
    if source.is_current { part.supplier = source.supplier }
    if source.origin is some(origin) and source.cost is some(cost) {
      part.declarations[source.supplier] = Declaration { origin, cost }
    }

    if source.withdrawn_cost is some(cost) { part.withdrawn_costs[source.supplier] = cost }
  }

  by_code.values()
}
