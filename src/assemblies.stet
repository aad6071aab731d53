// Staff enter what each assembly is made of. A product is an assembly like any other.
import error
import json { Json }
import sql { Row }
import server/db { Tx }
import server/http
import server/verbs { Verbs }
import ./access { Staff }
import ./values { Code, Country, Listed, Name, OwnValue, Paging, Quantity, TariffCode }

pub fn add_routes(edit router: http.Router<access.Bearer>) {
  router.query("GET /assemblies", list_assemblies)
  router.query("GET /assemblies/:code", show_assembly)
  router.change("PUT /assemblies/:code", put_assembly)
  router.change("DELETE /assemblies/:code", delete_assembly)
}

data Recipe is Json {
  name: Name,
  made_in: Country,
  tariff_code: TariffCode,
  own_value: OwnValue,
  parts: Map<Code, Quantity> = Map(),
  subassemblies: Map<Code, Quantity> = Map(),
}

data AssemblyRow is Row {
  name: Name,
  made_in: Country,
  tariff_code: TariffCode,
  own_value: OwnValue,
}

data LineRow is Row { assembly: Code, component: Code, quantity: Quantity }

fn list_assemblies(staff: Staff, edit tx: Tx, paging: Paging) -> db.Page<Listed> {
  tx.page<Listed>(access.assemblies(staff), "code", paging.page())
}

fn show_assembly(staff: Staff, edit tx: Tx, code: Code) -> Recipe {
  AssemblyRow { name, made_in, tariff_code, own_value } =
    error.found(tx.one<AssemblyRow>("select * from {access.assemblies(staff)} where code = {code}"))
  parts = quantities(
    tx.all<LineRow>(
      "select * from {access.part_lines(staff)} where assembly = {code} order by component"
    )
  )
  subassemblies = quantities(
    tx.all<LineRow>(
      "select * from {access.subassembly_lines(staff)} where assembly = {code} order by component"
    )
  )
  Recipe { name, made_in, tariff_code, own_value, parts, subassemblies }
}

fn quantities(lines: [LineRow]) -> Map<Code, Quantity> {
  Map.of(lines, line => (line.component, line.quantity))
}

fn put_assembly(staff: Staff, edit tx: Tx, code: Code, recipe: Recipe) {
  check_components(staff, edit tx, code, recipe)
  tx.execute("""
    insert into {access.assemblies(staff)} (code, name, made_in, tariff_code, own_value)
    values ({code}, {recipe.name}, {recipe.made_in}, {recipe.tariff_code}, {recipe.own_value})
    on conflict (code) do update set
      name = excluded.name, made_in = excluded.made_in, tariff_code = excluded.tariff_code,
      own_value = excluded.own_value
    """)

  tx.execute("delete from {access.part_lines(staff)} where assembly = {code}")
  tx.execute("delete from {access.subassembly_lines(staff)} where assembly = {code}")
  _ = tx.insert_all(access.part_lines(staff), line_rows(code, recipe.parts))
  _ = tx.insert_all(access.subassembly_lines(staff), line_rows(code, recipe.subassemblies))
}

fn line_rows(assembly: Code, lines: Map<Code, Quantity>) -> List<LineRow> {
  lines.map((component, quantity) => LineRow { assembly, component, quantity })
}

fn check_components(staff: Staff, edit tx: Tx, code: Code, recipe: Recipe) {
  parts = recipe.parts.keys()
  subassemblies = recipe.subassemblies.keys()
  if parts.is_empty() and subassemblies.is_empty() {
    fail error.new(422, "An assembly needs a part or a subassembly.", code: "empty_assembly")
  }

  // The transaction is serializable, so two requests can't each add half of a circle.
  if with_all_below(staff, edit tx, subassemblies).has(code) {
    fail error.conflict("An assembly can't go into itself.", code: "circular")
  }

  known_parts = tx.all<Code>("select code from {access.parts(staff)} where code = any({parts})")
  check_known("parts", parts, known_parts)

  known =
    tx.all<Code>("select code from {access.assemblies(staff)} where code = any({subassemblies})")
  check_known("subassemblies", subassemblies, known)
}

fn check_known(field: Str, wanted: [Code], found: [Code]) {
  known = Set.of(found)
  if wanted.first_where(code => not known.has(code)) is some(code) {
    unknown = error.new(422, "hasn't been entered", code: "unknown_component")
    fail error.with_field(unknown, "{field}.{code}")
  }
}

// These assemblies, and all that go into them at any depth.
pub fn with_all_below(staff: Staff, edit tx: Tx, codes: [Code]) -> List<Code> {
  tx.all<Code>("""
    with recursive reached (code) as (
      select unnest({codes}::text[])
      union
      select component from {access.subassembly_lines(staff)} join reached on assembly = code)
    select code from reached
    """)
}

fn delete_assembly(staff: Staff, edit tx: Tx, code: Code) {
  user = tx.one<Code>(
    "select assembly from {access.subassembly_lines(staff)} where component = {code} limit 1"
  )

  if user is not none {
    fail error.conflict("It goes into an assembly.", code: "in_use")
  }

  tx.must_change("delete from {access.assemblies(staff)} where code = {code}")
}
