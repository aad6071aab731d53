// Whether a statement of origin is still true.
import json { Json }
import /src/values { Country }
import ./bills { Bill }
import ./origin
import ./rules
import ./sheets
import ./terms { Agreement }

// The first that applies. It's unknown if there's no worksheet for it today.
pub type Standing = revoked | unknown | lost | holds
pub Standing is Json

// For a statement that isn't revoked, and whose agreement and bill could be read.
pub fn judge(stated: Country, agreement: Agreement, bill: Bill) -> Standing uses nothing {
  // It agrees with the worksheet.
  claim if sheets.fill_in(agreement, bill) returns sheet {
    result == if sheet.qualifies and sheet.origin == some(stated) { :holds } else { :lost }
  }

  // Nobody is told that a statement holds when the rules, or the place of making, say otherwise.
  claim if result is :holds {
    rules.would_qualify(agreement, bill.parts, bill.assemblies)
      and bill.assemblies.last()?.made_in == stated
  }

  judgment = origin.judge(agreement, bill)
  if sheets.product_origin(bill, judgment) == stated { :holds } else { :lost }
}
