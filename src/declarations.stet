// Suppliers declare the origin and the cost of each part that they're approved for.
import json { Json }
import sql { Row }
import server/db { Tx }
import server/http
import server/verbs { Verbs }
import ./access { Caller }
import ./core/bills { Declaration }
import ./values { Code, Cost, Country, Name, Paging }

pub fn add_routes(edit router: http.Router<access.Bearer>) {
  router.query("GET /declarations", list_declarations)

  // These are safe to repeat. Storing their idempotency keys would let a supplier fill the disk.
  router.change("PUT /declarations/:part", declare, key: :ignored)
  router.change("DELETE /declarations/:part", withdraw, key: :ignored)
}

// The origin and the cost are null until the part is declared.
data Supplied is Row { part: Code, name: Name, origin: Country?, cost: Cost? }
Supplied is Json { writes_null = true }

fn list_declarations(caller: Caller, edit tx: Tx, paging: Paging) -> db.Page<Supplied> {
  rows: sql.Rows<Supplied> = """
    select source.part, part.name, source.origin, source.cost
    from {access.own_sources(caller)} join {access.part_names()} on part.code = source.part
    """
  tx.page<Supplied>(rows, "part", paging.page())
}

// A part that the caller isn't approved for gets 404, just like one that doesn't exist.
fn declare(caller: Caller, edit tx: Tx, part: Code, declared: Declaration) {
  tx.must_change("""
    update {access.own_sources(caller)}
    set origin = {declared.origin}, cost = {declared.cost}, withdrawn_cost = null
    where part = {part}
    """)
}

// The cost is kept, so that a lower estimate can't take over. Withdrawing again changes nothing.
fn withdraw(caller: Caller, edit tx: Tx, part: Code) {
  tx.must_change("""
    update {access.own_sources(caller)}
    set origin = null, cost = null, withdrawn_cost = coalesce(cost, withdrawn_cost)
    where part = {part}
    """)
}
