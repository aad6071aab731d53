// Staff issue statements of origin to importers. Each keeps its evidence, and is never changed.
import error
import format { Flat }
import json { AsText, Json, RawJson }
import sql { Row }
import time { Date }
import server/db { Tx }
import server/http { Created }
import server/row
import server/verbs { Verbs }
import ./access { Staff }
import ./agreements
import ./core/bills { Bill, SupplierId }
import ./core/evidence { Evidence, Names }
import ./core/periods
import ./products
import ./values { Code, Country, Listed, Name }

pub fn add_routes(edit router: http.Router<access.Bearer>) {
  router.change("POST /statements", issue)
  router.query("GET /statements/:number", find)
  router.change("POST /statements/:number/revocation", revoke)
}

// The database would refuse a NUL too, but malformed input has to be the first refusal.
pub type Phrase = Name where not it.bytes.has(0), "can't have a NUL"

// This is only for what's sent. Stored phrases may be blank, and still have to be read.
pub type NewPhrase = Phrase where not it.is_blank(), "can't be blank"

// ## Issuing

pub data NewWording { agreement: Code, product: Code, importer: NewPhrase, from: Date, until: Date }
NewWording is Json

data Issued is Json, Row { number: Int }

fn issue(staff: Staff, edit tx: Tx, wording: NewWording) -> Created<Issued> {
  if not periods.is_allowed(wording.from, wording.until) {
    fail error.new(422, "A period has to last from one day to one year.", code: "bad_period")
  }

  terms =
    agreements.find(staff, edit tx, wording.agreement) else fail agreements.unknown_agreement()
  bill = match products.read_bill(staff, edit tx, wording.product) {
    :found(found) => found
    :missing => fail products.unknown_product()
    :too_large(limit) => fail products.bill_too_large(limit)
  }

  kept = evidence.gather(terms, bill, read_names(staff, edit tx, bill))
    else fail error.conflict("The product doesn't qualify.", code: "not_qualifying")
  Created(save(staff, edit tx, wording, kept))
}

data SupplierRow is Row { id: SupplierId, name: Name }

fn read_names(staff: Staff, edit tx: Tx, bill: Bill) -> Names {
  parts = tx.all<Listed>("""
    select * from {access.parts(staff)} where code = any({bill.parts.map(part => part.code)})
    """)
  assemblies = tx.all<Listed>("""
    select * from {access.assemblies(staff)}
    where code = any({bill.assemblies.map(assembly => assembly.code)})
    """)
  suppliers = tx.all<SupplierRow>("""
    select id, name from {access.accounts(staff)}
    where id = any({bill.parts.filter_map(part => part.supplier)})
    """)

  Names {
    parts: Map.of(parts, part => (part.code, part.name)),
    assemblies: Map.of(assemblies, assembly => (assembly.code, assembly.name)),
    suppliers: Map.of(suppliers, supplier => (supplier.id, supplier.name)),
  }
}

// A sequence would leave a gap at each rollback. The transaction is serializable, so if two take
// the same number, one of them runs again.
fn save(staff: Staff, edit tx: Tx, wording: NewWording, kept: Evidence) -> Issued {
  statements = access.statements(staff)
  row.required(tx.execute_one<Issued>("""
    insert into {statements} (
      number, agreement, product, importer, valid_from, valid_until, issued_at, issued_by,
      terms, origin, parts, stages)
    values (
      (select coalesce(max(number), 0) + 1 from {statements}),
      {wording.agreement}, {wording.product}, {wording.importer}, {wording.from}, {wording.until},
      now(), {staff.account_id()},
      {json.encode(kept.terms)}, {kept.origin}, {json.encode(kept.parts)},
      {json.encode(kept.stages)})
    returning number
    """))
}

// ## Reading

pub data Wording { agreement: Code, product: Code, importer: Phrase, from: Date, until: Date }
Wording is Json

Wording is Row {
  from as "valid_from"
  until as "valid_until"
}

// The evidence is sent just as it was stored, so that no later release can reword it.
pub data Statement {
  number: Int,
  wording: Flat<Wording>,
  issued_at: Moment,
  issued_by: Int,
  revoked: Revocation? = none,
  terms: AsText<RawJson>,
  origin: Country,
  parts: AsText<RawJson>,
  stages: AsText<RawJson>,
}

Statement is Json { writes_null = true }
Statement is Row { skip revoked }

pub data Revocation is Json { at: Moment, by: Int, reason: Phrase }

Revocation is Row {
  at as "revoked_at"
  by as "revoked_by"
}

pub fn find(staff: Staff, edit tx: Tx, number: Int) -> Statement {
  statement = error.found(
    tx.one<Statement>("select * from {access.statements(staff)} where number = {number}")
  )

  revoked =
    tx.one<Revocation>("select * from {access.revocations(staff)} where statement = {number}")
  Statement { ..statement, revoked }
}

// ## Revoking

data NewRevocation is Json { reason: NewPhrase }

fn revoke(staff: Staff, edit tx: Tx, number: Int, new: NewRevocation) {
  // No statement is revoked for no reason.
  claim if succeeds { not new.reason.is_blank() }

  if find(staff, edit tx, number).revoked is not none {
    fail error.conflict("It has been revoked already.", code: "already_revoked")
  }

  tx.execute("""
    insert into {access.revocations(staff)} (statement, revoked_at, revoked_by, reason)
    values ({number}, now(), {staff.account_id()}, {new.reason})
    """)
}
