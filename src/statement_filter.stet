// What a list of statements can be filtered by. A slip in a filter is refused, since it would
// otherwise look like an answer.
import error
import format
import time { Date }
import url
import server/db { Tx }
import server/http
import ./access { Staff }
import ./agreements
import ./core/standing { Standing }
import ./products
import ./values { Code, Paging }

pub data Filter { agreement: Code?, product: Code?, standing: Standing?, on: Date? }
pub Filter is http.Query { null_is_none = false }

const query_names =
  format.names_of<Filter, http.InQuery>() + format.names_of<Paging, http.InQuery>()

// An error's message can't be built from text, so a test keeps this one in step with the names.
const allowed_names: Literal = "agreement, product, standing, on, after and limit"

expect allowed_names.replace(" and ", ", ") == query_names.join(", ")

// The library skips any other name, so a misspelled filter would leave everything in.
pub fn refuse_unknown_names(request: http.Request) {
  (_, query) = request.target().cut('?')
  if url.parse_query(query else "").any(param => not query_names.has(param.name)) {
    fail error.bad_request("A query can only have {allowed_names}.")
  }
}

// A statement outlives its agreement and its product, so it's enough that one names the code.
pub fn refuse_unknown_codes(staff: Staff, edit tx: Tx, filter: Filter) {
  issued = access.statements(staff)
  if filter.agreement is some(code) {
    _ = tx.one<Code>("""
      select code from {access.agreements(staff)} where code = {code}
      union all select agreement from {issued} where agreement = {code} limit 1
      """)
      else fail agreements.unknown_agreement()
  }

  if filter.product is some(code) {
    _ = tx.one<Code>("""
      select code from {access.assemblies(staff)} where code = {code}
      union all select product from {issued} where product = {code} limit 1
      """)
      else fail products.unknown_product()
  }
}
