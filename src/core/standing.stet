// Whether a statement of origin is still true.
import json { Json }
import /src/values { Country }
import ./bills { Bill }
import ./origin
import ./sheets
import ./terms { Agreement }

// The first that applies. It's unknown if there's no worksheet for it today.
pub type Standing = revoked | unknown | lost | holds
pub Standing is Json

// For a statement that isn't revoked, and whose agreement and bill could be read.
pub fn judge(stated: Country, agreement: Agreement, bill: Bill) -> Standing uses nothing {
  today = sheets.product_origin(bill, origin.judge(agreement, bill))
  if today == stated { :holds } else { :lost }
}
