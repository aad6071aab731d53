// Staff see which statements still hold. No standing is stored or kept between requests, so none
// can be stale.
import error
import json { Json }
import server/db { Tx }
import server/http
import server/verbs { Verbs }
import ./access { Staff }
import ./agreements
import ./core/bills { Bill }
import ./core/changes { Basis, Changes }
import ./core/sheets { PartEntry, StageEntry }
import ./core/standing { Standing }
import ./core/terms { Agreement, Terms }
import ./statements { Statement }
import ./values { Code }
import ./worksheets

pub fn add_routes(edit router: http.Router<access.Bearer>) {
  router.query("GET /statements/:number/check", check_statement)
}

// These two are none where a worksheet would be refused.

fn agreement_today(staff: Staff, edit tx: Tx, code: Code) -> Agreement? {
  found = agreements.find(staff, edit tx, code) catch error.Error { status: 404, .. } {
    return none
  }

  found.agreement()
}

fn bill_today(staff: Staff, edit tx: Tx, product: Code) -> Bill? {
  worksheets.read_bill(staff, edit tx, product) catch e {
    if e.status == 404 or e.code == "bill_too_large" { return none }
    fail e
  }
}

// ## One statement

data Check { standing: Standing, changes: Changes? = none }
Check is Json { writes_null = true }

fn check_statement(staff: Staff, edit tx: Tx, number: Int) -> Check {
  statement = statements.find(staff, edit tx, number)
  if statement.revoked is not none { return Check { standing: :revoked } }

  wording = statement.wording.value
  agreement = agreement_today(staff, edit tx, wording.agreement)
    else return Check { standing: :unknown }
  bill = bill_today(staff, edit tx, wording.product) else return Check { standing: :unknown }
  Check {
    standing: standing.judge(statement.origin, agreement, bill),
    changes: changes.between(kept_basis(statement), Basis.of(agreement, bill)),
  }
}

// Reading the evidence as a worksheet's entries skips the names.
fn kept_basis(statement: Statement) -> Basis {
  (Basis {
    agreement: statement.terms.value.decode<Terms>().agreement(),
    parts: statement.parts.value.decode<List<PartEntry>>(),
    stages: statement.stages.value.decode<List<StageEntry>>(),
  }) catch _ {
    panic("the evidence that was stored can always be read")
  }
}
