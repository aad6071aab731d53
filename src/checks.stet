// Staff ask whether one statement still holds, and what has changed since its issue. No standing is
// stored or kept between requests, so none can be stale.
import json { Json }
import server/db { Tx }
import server/http
import server/verbs { Verbs }
import ./access { Staff }
import ./agreements
import ./core/changes { Basis, Changes }
import ./core/sheets { PartEntry, StageEntry }
import ./core/standing { Standing }
import ./core/terms { Terms }
import ./products
import ./statements { Statement }

pub fn add_routes(edit router: http.Router<access.Bearer>) {
  router.query("GET /statements/:number/check", check_statement)
}

data Check { standing: Standing, changes: Changes? = none }
Check is Json { writes_null = true }

fn check_statement(staff: Staff, edit tx: Tx, number: Int) -> Check {
  // Its standing is worked out afresh, from the statement's own agreement and product.
  claim if succeeds {
    any statements.find(_, _, asked) returned found {
      asked == number
        and (result.standing is :revoked) == (found.revoked is not none)
        and (result.changes is none) == (result.standing is :revoked | :unknown)
        and if result.standing is :lost | :holds {
          any agreements.find(_, _, code) returned some(terms) {
            code == found.wording.value.agreement
              and any products.read_bill(_, _, top) returned :found(bill) {
                top == found.wording.value.product
                  and result.standing == standing.judge(found.origin, terms.agreement(), bill)
              }
          }
        }
    }
  }

  statement = statements.find(staff, edit tx, number)
  if statement.revoked is not none { return Check { standing: :revoked } }

  wording = statement.wording.value
  terms = agreements.find(staff, edit tx, wording.agreement)
    else return Check { standing: :unknown }
  :found(bill) = products.read_bill(staff, edit tx, wording.product)
    else return Check { standing: :unknown }

  agreement = terms.agreement()
  Check {
    standing: standing.judge(statement.origin, agreement, bill),
    changes: changes.between(kept_basis(statement), Basis.of(agreement, bill)),
  }
}

// Reading the evidence as a worksheet's entries skips the names.
fn kept_basis(statement: Statement) -> Basis {
  (Basis {
    agreement: statement.terms.value.decode<Terms>().agreement(),
    parts: statement.parts.value.decode<List<PartEntry>>(),
    stages: statement.stages.value.decode<List<StageEntry>>(),
  }) catch _ {
    panic("the evidence that was stored can always be read")
  }
}
