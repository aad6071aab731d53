// Staff list statements a page at a time, each with its standing. Like a check, a page judges its
// statements afresh.
import format { Flat }
import json { Json }
import sql { Row }
import server/db { Tx }
import server/http
import server/verbs { Verbs }
import ./access { Staff }
import ./agreements
import ./core/standing { Standing }
import ./core/terms { Agreement }
import ./products
import ./statement_filter { Filter }
import ./statements { Wording }
import ./values { Code, Country, Paging }

pub fn add_routes(edit router: http.Router<access.Bearer>) {
  // A page may judge every product. That's the usual time limit, but without stating it, only a few
  // such requests could go past 250 ms of CPU time at once, and the rest would get 500.
  router.with(http.Options { time_limit: 30s }, group => {
    group.query("GET /statements", list_statements)
  })
}

data Entry is Row { number: Int, wording: Wording, origin: Country, is_revoked: Bool }
data Item is Json { number: Int, wording: Flat<Wording>, origin: Country, standing: Standing }

fn list_statements(
  staff: Staff,
  edit tx: Tx,
  request: http.Request,
  filter: Filter,
  paging: Paging,
) -> db.Page<Item> {
  statement_filter.refuse_unknown_names(request)

  // Reading the page refuses a malformed `after`, which comes before an unknown code.
  rows = filtered(staff, edit tx, filter)
  page = tx.page<Entry>(rows, "number", paging.page())

  // Any statement on the page has the filter's codes, which shows that they're known. So only an
  // empty page needs them looked up.
  if page.items.is_empty() {
    statement_filter.refuse_unknown_codes(staff, edit tx, filter)
  }

  db.Page { items: judged_items(staff, edit tx, page.items), next: page.next }
}

// ## Filtering

// Even the standing is filtered before the paging, so that only the last page is short.
fn filtered(staff: Staff, edit tx: Tx, filter: Filter) -> sql.Rows<Entry> {
  var rows: sql.Rows<Entry> = """
    select number, agreement, product, importer, valid_from, valid_until, origin,
      revocation.statement is not null as is_revoked
    from {access.statements(staff)}
      left join {access.revocations(staff)} on revocation.statement = number
    """
  if filter.agreement is some(code) { rows = rows.where("agreement = {code}") }
  if filter.product is some(code) { rows = rows.where("product = {code}") }
  if filter.on is some(day) {
    rows = rows.where("{day} between valid_from and valid_until")
  }

  if filter.standing is some(wanted) { rows = with_standing(staff, edit tx, rows, wanted) }

  rows
}

fn with_standing(
  staff: Staff,
  edit tx: Tx,
  rows: sql.Rows<Entry>,
  wanted: Standing,
) -> sql.Rows<Entry> {
  if wanted is :revoked { return rows.where("is_revoked") }

  live = rows.where("not is_revoked")
  asserted = tx.all<Assertion>("select distinct agreement, product, origin from {live} live")
  standings = judge_all(staff, edit tx, asserted)
  matching = asserted.filter(assertion => standings[assertion] == wanted)
  live.where("""
    (agreement, product, origin) in (select * from unnest(
      {matching.map(assertion => assertion.agreement)}::text[],
      {matching.map(assertion => assertion.product)}::text[],
      {matching.map(assertion => assertion.origin)}::text[]))
    """)
}

// ## Judging

// What a statement asserts. All that assert the same, and aren't revoked, have the same standing.
data Assertion is Row { agreement: Code, product: Code, origin: Country }

fn Entry.assertion(self) -> Assertion {
  Assertion { agreement: @wording.agreement, product: @wording.product, origin: @origin }
}

fn judged_items(staff: Staff, edit tx: Tx, entries: [Entry]) -> List<Item> {
  asserted = entries.filter(entry => not entry.is_revoked).map(entry => entry.assertion())
  standings = judge_all(staff, edit tx, asserted)
  entries.map(entry => Item {
    number: entry.number,
    wording: Flat(entry.wording),
    origin: entry.origin,
    standing: if entry.is_revoked { :revoked } else { standings[entry.assertion()] },
  })
}

// Each agreement and each bill is read once, and only one bill is held at a time.
fn judge_all(staff: Staff, edit tx: Tx, asserted: [Assertion]) -> Map<Assertion, Standing> {
  // A statement is only lost, or only holds, by its own agreement and product as they were just
  // read.
  claim if succeeds {
    every assertion, found in result {
      found is :unknown or any agreements.find(_, _, code) returned some(terms) {
        code == assertion.agreement and any products.read_bill(_, _, top) returned :found(bill) {
          top == assertion.product
            and found == standing.judge(assertion.origin, terms.agreement(), bill)
        }
      }
    }
  }

  var known = Map<Code, Agreement>()
  for code in Set.of(asserted.map(assertion => assertion.agreement)) {
    invariant every key, agreement in known {
      any agreements.find(_, _, asked) returned some(terms) {
        asked == key and identical(agreement, terms.agreement())
      }
    }

    terms = agreements.find(staff, edit tx, code) else continue
    known[code] = terms.agreement()
  }

  var standings = Map.of(asserted, assertion => (assertion, Standing.unknown))
  judgeable = standings.keys().filter(assertion => known.has(assertion.agreement))
  for product, group in judgeable.group_by(assertion => assertion.product) {
    :found(bill) = products.read_bill(staff, edit tx, product) else continue
    for assertion in group {
      standings[assertion] = standing.judge(assertion.origin, known[assertion.agreement], bill)
    }
  }

  standings
}
