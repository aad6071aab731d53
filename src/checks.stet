// Staff see which statements still hold. No standing is stored or kept between requests, so none
// can be stale.
import error
import format { Flat }
import json { Json }
import sql { Row }
import time { Date }
import url
import server/db { Tx }
import server/http
import server/verbs { Verbs }
import ./access { Staff }
import ./agreements
import ./core/changes { Basis, Changes }
import ./core/sheets { PartEntry, StageEntry }
import ./core/standing { Standing }
import ./core/terms { Agreement, Terms }
import ./products
import ./statements { Statement, Wording }
import ./values { Code, Country, Paging }

pub fn add_routes(edit router: http.Router<access.Bearer>) {
  router.query("GET /statements/:number/check", check_statement)

  // A page may judge every product. That's the usual time limit, but without stating it, only a few
  // such requests could go past 250 ms of CPU time at once, and the rest would get 500.
  router.with(http.Options { time_limit: 30s }, group => {
    group.query("GET /statements", list_statements)
  })
}

// ## One statement

data Check { standing: Standing, changes: Changes? = none }
Check is Json { writes_null = true }

fn check_statement(staff: Staff, edit tx: Tx, number: Int) -> Check {
  // Its standing is worked out afresh, from the statement's own agreement and product.
  claim if succeeds {
    any statements.find(_, _, asked) returned found {
      asked == number
        and (result.standing is :revoked) == (found.revoked is not none)
        and (result.changes is none) == (result.standing is :revoked | :unknown)
        and if result.standing is :lost | :holds {
          any agreements.find(_, _, code) returned some(terms) {
            code == found.wording.value.agreement
              and any products.read_bill(_, _, top) returned :found(bill) {
                top == found.wording.value.product
                  and result.standing == standing.judge(found.origin, terms.agreement(), bill)
              }
          }
        }
    }
  }

  statement = statements.find(staff, edit tx, number)
  if statement.revoked is not none { return Check { standing: :revoked } }

  wording = statement.wording.value
  terms = agreements.find(staff, edit tx, wording.agreement)
    else return Check { standing: :unknown }
  :found(bill) = products.read_bill(staff, edit tx, wording.product)
    else return Check { standing: :unknown }

  agreement = terms.agreement()
  Check {
    standing: standing.judge(statement.origin, agreement, bill),
    changes: changes.between(kept_basis(statement), Basis.of(agreement, bill)),
  }
}

// Reading the evidence as a worksheet's entries skips the names.
fn kept_basis(statement: Statement) -> Basis {
  (Basis {
    agreement: statement.terms.value.decode<Terms>().agreement(),
    parts: statement.parts.value.decode<List<PartEntry>>(),
    stages: statement.stages.value.decode<List<StageEntry>>(),
  }) catch _ {
    panic("the evidence that was stored can always be read")
  }
}

// ## The list

data Filter { agreement: Code?, product: Code?, standing: Standing?, on: Date? }
Filter is http.Query { null_is_none = false }

// Filter's names and Paging's.
const query_names: List<Text> = ["agreement", "product", "standing", "on", "after", "limit"]

// The library skips any other name, so a misspelled filter would leave everything in.
fn check_names(request: http.Request) {
  (_, query) = request.target().cut('?')
  if url.parse_query(query else "").any(param => not query_names.has(param.name)) {
    fail error.bad_request(
      "A query can only have agreement, product, standing, on, after and limit."
    )
  }
}

// A statement outlives its agreement and its product, so it's enough that one names the code.
fn check_codes(staff: Staff, edit tx: Tx, filter: Filter) {
  issued = access.statements(staff)
  if filter.agreement is some(code) {
    _ = tx.one<Code>("""
      select code from {access.agreements(staff)} where code = {code}
      union all select agreement from {issued} where agreement = {code} limit 1
      """)
      else fail agreements.unknown_agreement()
  }

  if filter.product is some(code) {
    _ = tx.one<Code>("""
      select code from {access.assemblies(staff)} where code = {code}
      union all select product from {issued} where product = {code} limit 1
      """)
      else fail products.unknown_product()
  }
}

data Entry is Row { number: Int, wording: Wording, origin: Country, is_revoked: Bool }
data Item is Json { number: Int, wording: Flat<Wording>, origin: Country, standing: Standing }

// What a statement asserts. All that assert the same, and aren't revoked, have the same standing.
data Assertion is Row { agreement: Code, product: Code, origin: Country }

fn Entry.assertion(self) -> Assertion {
  Assertion { agreement: @wording.agreement, product: @wording.product, origin: @origin }
}

fn list_statements(
  staff: Staff,
  edit tx: Tx,
  request: http.Request,
  filter: Filter,
  paging: Paging,
) -> db.Page<Item> {
  check_names(request)

  var rows: sql.Rows<Entry> = """
    select number, agreement, product, importer, valid_from, valid_until, origin,
      revocation.statement is not null as is_revoked
    from {access.statements(staff)}
      left join {access.revocations(staff)} on revocation.statement = number
    """
  if filter.agreement is some(code) { rows = rows.where("agreement = {code}") }
  if filter.product is some(code) { rows = rows.where("product = {code}") }
  if filter.on is some(day) {
    rows = rows.where("{day} between valid_from and valid_until")
  }

  // This comes before the paging, so that only the last page is short.
  if filter.standing is some(wanted) { rows = with_standing(staff, edit tx, rows, wanted) }

  // Reading the page refuses a malformed `after`, which comes before an unknown code.
  page = tx.page<Entry>(rows, "number", paging.page())
  if page.items.is_empty() { check_codes(staff, edit tx, filter) }

  standings = judge_all(
    staff,
    edit tx,
    page.items.filter(entry => not entry.is_revoked).map(entry => entry.assertion()),
  )
  items = page.items.map(entry => Item {
    number: entry.number,
    wording: Flat(entry.wording),
    origin: entry.origin,
    standing: if entry.is_revoked { :revoked } else { standings[entry.assertion()] },
  })

  db.Page { items, next: page.next }
}

fn with_standing(
  staff: Staff,
  edit tx: Tx,
  rows: sql.Rows<Entry>,
  wanted: Standing,
) -> sql.Rows<Entry> {
  if wanted is :revoked { return rows.where("is_revoked") }

  live = rows.where("not is_revoked")
  asserted = tx.all<Assertion>("select distinct agreement, product, origin from {live} live")
  standings = judge_all(staff, edit tx, asserted)
  matching = asserted.filter(assertion => standings[assertion] == wanted)
  live.where("""
    (agreement, product, origin) in (select * from unnest(
      {matching.map(assertion => assertion.agreement)}::text[],
      {matching.map(assertion => assertion.product)}::text[],
      {matching.map(assertion => assertion.origin)}::text[]))
    """)
}

// Each agreement and each bill is read once, and only one bill is held at a time.
fn judge_all(staff: Staff, edit tx: Tx, asserted: [Assertion]) -> Map<Assertion, Standing> {
  // A statement is only lost, or only holds, by its own agreement and product as they were just
  // read.
  claim if succeeds {
    every assertion, found in result {
      found is :unknown or any agreements.find(_, _, code) returned some(terms) {
        code == assertion.agreement and any products.read_bill(_, _, top) returned :found(bill) {
          top == assertion.product
            and found == standing.judge(assertion.origin, terms.agreement(), bill)
        }
      }
    }
  }

  var known = Map<Code, Agreement>()
  for code in Set.of(asserted.map(assertion => assertion.agreement)) {
    invariant every key, agreement in known {
      any agreements.find(_, _, asked) returned some(terms) {
        asked == key and identical(agreement, terms.agreement())
      }
    }

    terms = agreements.find(staff, edit tx, code) else continue
    known[code] = terms.agreement()
  }

  var standings = Map.of(asserted, assertion => (assertion, Standing.unknown))
  judgeable = standings.keys().filter(assertion => known.has(assertion.agreement))
  for product, group in judgeable.group_by(assertion => assertion.product) {
    :found(bill) = products.read_bill(staff, edit tx, product) else continue
    for assertion in group {
      standings[assertion] = standing.judge(assertion.origin, known[assertion.agreement], bill)
    }
  }

  standings
}
