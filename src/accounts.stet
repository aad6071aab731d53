// Staff add suppliers' accounts, and hand out their tokens. The admin does that for staff too.
import error
import json { Json }
import sql { Row }
import server/auth
import server/db { Tx }
import server/http { Created }
import server/row
import server/verbs { Verbs }
import ./access { Role, Staff }
import ./values { Name, Paging }

pub fn add_routes(edit router: http.Router<access.Bearer>) {
  router.query("GET /accounts", list_accounts)
  router.change("POST /accounts", add_account)

  // A token is never stored, so a retry can't be sent the same one. It gets a new one.
  router.change("POST /accounts/:id/token", replace_token, key: :ignored)
}

data Account is Json, Row { id: Int, name: Name, role: Role }

fn list_accounts(staff: Staff, edit tx: Tx, paging: Paging) -> db.Page<Account> {
  tx.page<Account>(access.accounts(staff), "id", paging.page())
}

data NewAccount is Json { name: Name, role: Role }
data Added is Json, Row { id: Int }

fn add_account(staff: Staff, edit tx: Tx, new: NewAccount) -> Created<Added> {
  // The insert would be refused too, but only after it had used up an id.
  if new.role is :staff and not staff.is_admin() {
    fail error.forbidden("Only the admin adds a staff account.")
  }

  Created(row.required(tx.execute_one<Added>("""
    insert into {access.managed_accounts(staff)} (name, role) values ({new.name}, {new.role})
    returning *
    """)))
}

// The account's last token stops working.
fn replace_token(staff: Staff, edit tx: Tx, id: Int) -> http.Response {
  if id == access.admin_id {
    fail error.conflict("To replace the admin's token, change ADMIN_TOKEN.", code: "admin_token")
  }

  _ = error.found(tx.one<Int>("select id from {access.accounts(staff)} where id = {id}"))
  token = auth.new_token()
  _ = tx.execute_one<Int>("""
    update {access.managed_accounts(staff)} set token_hash = {token.hash} where id = {id}
    returning id
    """)
    else fail error.forbidden("Only the admin gets a token for another staff account.")
  http.json_with_token(201, "token", token)
}
