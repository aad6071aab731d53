// Reads a product's bill, which is all of its parts and assemblies, for worksheets and statements.
import error
import sql { Row }
import server/db { Tx }
import ./access { Staff }
import ./assemblies
import ./core/bills { Bill, Declaration, Part, SupplierId }
import ./core/layout { Draft }
import ./values { Code, Cost, Country, OwnValue, Quantity, TariffCode, max_pieces }

// These bound the work of one request. A memory card has a few dozen parts.
const max_assemblies = 100
const max_parts = 500
const max_lines = 5_000

// It fails with 404 if there's no such product, and with 422 if the bill is too large.
pub fn read_bill(staff: Staff, edit tx: Tx, product: Code) -> Bill {
  drafts = read_drafts(staff, edit tx, product)
  codes = Set.of(drafts.values().flat_map(draft => draft.parts.map(((code, _)) => code))).keys()
  check_size(codes.size, max_parts, "parts")

  layout.lay_out(product, drafts, read_parts(staff, edit tx, codes)) catch layout.TooManyPieces {
    fail too_large(max_pieces, "pieces")
  }
}

data AssemblyRow is Row {
  code: Code,
  made_in: Country,
  tariff_code: TariffCode,
  own_value: OwnValue,
}

data LineRow is Row { assembly: Code, is_part: Bool, component: Code, quantity: Quantity }

fn read_drafts(staff: Staff, edit tx: Tx, product: Code) -> Map<Code, Draft> {
  codes = assemblies.with_all_below(staff, edit tx, [product])
  check_size(codes.size, max_assemblies, "assemblies")

  rows = tx.all<AssemblyRow>("select * from {access.assemblies(staff)} where code = any({codes})")
  if rows.is_empty() { fail error.not_found() }

  lines = tx.all<LineRow>("""
    select true as is_part, * from {access.part_lines(staff)} where assembly = any({codes})
    union all
    select false, * from {access.subassembly_lines(staff)} where assembly = any({codes})
    order by component limit {max_lines + 1}
    """)
  check_size(lines.size, max_lines, "lines")

  var drafts = Map.of(rows, row => {
    (
      row.code,
      Draft { made_in: row.made_in, tariff_code: row.tariff_code, own_value: row.own_value },
    )
  })

  for line in lines {
    edit draft = drafts[line.assembly]
    edit listed = if line.is_part { draft.parts } else { draft.subassemblies }
    listed.push((line.component, line.quantity))
  }

  drafts
}

data PartRow is Row { code: Code, estimated_cost: Cost }

data SourceRow is Row {
  part: Code,
  supplier: SupplierId,
  is_current: Bool,
  origin: Country?,
  cost: Cost?,
  withdrawn_cost: Cost?,
}

fn read_parts(staff: Staff, edit tx: Tx, codes: [Code]) -> List<Part> {
  rows =
    tx.all<PartRow>("select * from {access.parts(staff)} where code = any({codes}) order by code")
  var parts = Map.of(rows, row => {
    (
      row.code,
      Part {
        code: row.code,
        estimated_cost: row.estimated_cost,
        supplier: none,
        declarations: Map(),
        withdrawn_costs: Map(),
      },
    )
  })

  sources = tx.all<SourceRow>(
    "select * from {access.sources(staff)} where part = any({codes}) order by supplier"
  )
  for source in sources {
    edit part = parts[source.part]
    if source.is_current { part.supplier = source.supplier }
    if source.origin is some(origin) and source.cost is some(cost) {
      part.declarations[source.supplier] = Declaration { origin, cost }
    }

    if source.withdrawn_cost is some(cost) { part.withdrawn_costs[source.supplier] = cost }
  }

  parts.values()
}

fn check_size(size: Int, most: Int, things: Literal) {
  if size > most { fail too_large(most, things) }
}

fn too_large(most: Int, things: Literal) -> error.Error {
  error.new(422, "A product can have at most {most} {things}.", code: "bill_too_large")
}
