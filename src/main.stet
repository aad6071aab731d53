// Decides a memory card's country of origin under a trade agreement. Any number of copies can share
// the database. NOTES.md lists the rules that must always hold, and README.md says what checks
// each.

import cores
import keys
import settings
import system
import server/config
import server/db { Db, Tx }
import server/http
import ./access { Role }
import ./accounts
import ./agreements
import ./assemblies
import ./checks
import ./core/evidence
import ./core/periods
import ./database
import ./declarations
import ./parts
import ./products
import ./statement_list
import ./statements
import ./worksheets

// A bill is always read in the same snapshot or transaction as an agreement.
claim before products.read_bill(_, _, _) inside db.snapshot, db.change {
  agreements.find returned some(_)
}

// A statement is only saved for an allowed period, and with the evidence of its own agreement and
// product, as they were read in the transaction that saves it.
claim before statements.save(_, _, wording, kept) inside db.change {
  periods.is_allowed(wording.from, wording.until)
    and any agreements.find(_, _, code) returned some(terms) {
      code == wording.agreement and any products.read_bill(_, _, top) returned :found(bill) {
        top == wording.product and any evidence.gather(used_terms, used_bill, _) returned gathered {
          identical(used_terms, terms)
            and identical(used_bill, bill)
            and identical(gathered, some(kept))
        }
      }
    }
}

// No statement is issued to nobody.
claim before statements.save(_, _, wording, _) { not wording.importer.is_blank() }

fn add_routes(edit router: http.Router<access.Bearer>) {
  // A supplier can only call the routes for its declarations, and the health check.
  claim before http.Router.adds(_, route, _) {
    route.entry is :staff
      or route.text == "GET /declarations"
      or route.text == "PUT /declarations/:part"
      or route.text == "DELETE /declarations/:part"
      or route.text == "GET /healthz"
  }

  accounts.add_routes(edit router)
  agreements.add_routes(edit router)
  parts.add_routes(edit router)
  declarations.add_routes(edit router)
  assemblies.add_routes(edit router)
  worksheets.add_routes(edit router)
  statements.add_routes(edit router)
  checks.add_routes(edit router)
  statement_list.add_routes(edit router)
  router.health("/healthz", () => true)
}

// HOSTS lists the names that the server answers to, and DATABASE_URL names the database.
fn main() {
  system.private_file_modes()  // so that this machine's other users can't read what it saves
  host = settings.host("HOST") else "127.0.0.1"
  port = settings.port("PORT") else 8080
  admin_token = Keys.get("ADMIN_TOKEN") else fail config.invalid("ADMIN_TOKEN", "it isn't set")
  if not keys.has_min_size(admin_token, 16) {
    fail config.invalid("ADMIN_TOKEN", "it's under 16 bytes, so it could be guessed")
  }

  http_config = http.Config { max_body: 65_536, staff_role: Int(Role.staff) }

  // Check the settings first, since a migration can't be undone.
  http_config.validate(host)

  // Transactions behave as if they ran one at a time, across all copies of the server. So what a
  // handler has checked is still true when it commits.
  var opened = db.open_from_settings(db.all_serializable())
  opened.migrate<database.Migrations>()

  // Up to four cores serve requests. They share what's created above, and the database's
  // connections. Each has its own copy of anything that's created inside this call.
  cores.each(config.core_count(port), _ => {
    with Db = opened {
      http.serve(
        host,
        port,
        http_config,
        request => access.sign_in(request, admin_token),
        http.json_errors,
        add_routes,
      )
    }
  })
}
