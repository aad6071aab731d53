// Staff ask for a product's worksheet under an agreement. No verdict is ever stored or cached, so
// none can be stale, or be reused under another agreement.
import error
import server/db
import server/http
import server/verbs { Verbs }
import ./access { Staff }
import ./agreements
import ./core/sheets { Worksheet }
import ./products
import ./values { Code }

pub fn add_routes(edit router: http.Router<access.Bearer>) {
  router.read("GET /agreements/:agreement/worksheets/:product", show_worksheet)
}

fn show_worksheet(
  staff: Staff,
  request: http.Request,
  agreement: Code,
  product: Code,
) -> Worksheet {
  // The reply is worked out afresh, from the agreement and the product that were asked for.
  claim if succeeds {
    any agreements.find(_, _, code) returned some(terms) {
      code == agreement and any products.read_bill(_, _, top) returned :found(bill) {
        top == product and any sheets.fill_in(used_terms, used_bill) returned sheet {
          identical(used_terms, terms.agreement())
            and identical(used_bill, bill)
            and result == sheet
        }
      }
    }
  }

  // One snapshot, so that a worksheet never mixes the rows from before and after a change.
  (terms, bill) = db.snapshot(tx => {
    entered = error.found(agreements.find(staff, edit tx, agreement))
    match take products.read_bill(staff, edit tx, product) {
      :found(found) => (entered, found)
      :missing => fail error.not_found()
      :too_large(limit) => fail products.bill_too_large(limit)
    }
  })

  request.compute(() => sheets.fill_in(terms.agreement(), bill))
}
