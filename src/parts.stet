// Staff enter the parts that are bought, and say who may supply each.
import error
import json { Json }
import sql { Row }
import server/db { Tx }
import server/http
import server/verbs { Verbs }
import ./access { Staff }
import ./core/bills { SupplierId }
import ./values { Code, Cost, Country, Listed, Name, Paging }

pub fn add_routes(edit router: http.Router<access.Bearer>) {
  router.query("GET /parts", list_parts)
  router.query("GET /parts/:code", show_part)
  router.change("PUT /parts/:code", put_part)
  router.change("DELETE /parts/:code", delete_part)
}

fn list_parts(staff: Staff, edit tx: Tx, paging: Paging) -> db.Page<Listed> {
  tx.page<Listed>(access.parts(staff), "code", paging.page())
}

data PartRow is Row { name: Name, estimated_cost: Cost }

// A supplier that's approved for a part, with whatever it has declared or withdrawn.
pub data Source {
  supplier: SupplierId,
  is_current: Bool,
  origin: Country?,
  cost: Cost?,
  withdrawn_cost: Cost?,
}

pub Source is Row
Source is Json { writes_null = true }

data PartView is Json { name: Name, estimated_cost: Cost, sources: List<Source> }

fn show_part(staff: Staff, edit tx: Tx, code: Code) -> PartView {
  PartRow { name, estimated_cost } =
    error.found(tx.one<PartRow>("select * from {access.parts(staff)} where code = {code}"))
  sources =
    tx.all<Source>("select * from {access.sources(staff)} where part = {code} order by supplier")
  PartView { name, estimated_cost, sources }
}

type Suppliers = List<SupplierId> where it.size <= 20

data NewPart is Json {
  name: Name,
  estimated_cost: Cost,
  supplier: SupplierId?,
  approved_suppliers: Suppliers,
}

// A supplier that stays approved keeps its declaration or withdrawn cost, and any other loses it.
fn put_part(staff: Staff, edit tx: Tx, code: Code, part: NewPart) {
  approved = part.approved_suppliers
  if part.supplier is some(supplier) and not approved.has(supplier) {
    fail error.new(422, "The supplier has to be an approved one.", code: "not_approved")
  }

  known = tx.all<SupplierId>(
    "select id from {access.accounts(staff)} where id = any({approved}) and role = 'supplier'"
  )

  if approved.first_where(id => not known.has(id)) is some(id) {
    fail error.new(422, "No supplier has the id {id}.", code: "unknown_supplier")
  }

  tx.execute("""
    insert into {access.parts(staff)} (code, name, estimated_cost)
    values ({code}, {part.name}, {part.estimated_cost})
    on conflict (code) do update set name = excluded.name, estimated_cost = excluded.estimated_cost
    """)

  sources = access.sources(staff)
  tx.execute("delete from {sources} where part = {code} and supplier <> all({approved})")
  tx.execute("""
    insert into {sources} (part, supplier) select {code}, unnest({approved}::bigint[])
    on conflict do nothing
    """)

  // These are two updates because no part may have two current suppliers, even for a moment.
  tx.execute("update {sources} set is_current = false where part = {code} and is_current")
  tx.execute(
    "update {sources} set is_current = true where part = {code} and supplier = {part.supplier}"
  )
}

fn delete_part(staff: Staff, edit tx: Tx, code: Code) {
  user =
    tx.one<Code>("select assembly from {access.part_lines(staff)} where component = {code} limit 1")

  if user is not none {
    fail error.conflict("It goes into an assembly.", code: "in_use")
  }

  tx.must_change("delete from {access.parts(staff)} where code = {code}")
}
