// Who is calling, and which rows they may reach. All SQL takes its tables from these functions, and
// the library adds the owner's condition, so a handler can't forget it.

import error
import json { Json }
import keys
import sql { Row }
import server/auth
import server/db { Tx }
import server/http { SignedIn }
import server/tables
import server/verbs
import ./values { Listed }

// ## Callers

// In order of rank, since the library knows a role by its number. Staff are compliance staff.
pub type Role = supplier | staff
pub Role is Json
pub Role is Row

// The first migration adds this account, which is staff.
pub const admin_id = 1

// Whose a token was when its request began. The admin's has no hash, since it isn't stored.
pub type Bearer { account: Int, token_hash: [u8; 32]? }

fn Bearer.account_id(self) -> Text { "{@account}" }

data TokenOwner is Row { id: Int, role: Role }

// The admin's token is a setting. Every other is stored, as its hash.
pub fn sign_in(request: http.SignInRequest, admin_token: keys.Key) -> auth.SignIn<Bearer> {
  proof = auth.verify_key("ADMIN_TOKEN", request.bearer(), admin_token) catch e {
    return auth.key_unavailable(e)
  }

  if proof is not none {
    admin = Bearer { account: admin_id, token_hash: none }
    return auth.by_proof_lookup_with_id(
      proof,
      _ => :found(admin, Int(Role.staff)),
      Bearer.account_id,
    )
  }

  auth.by_hash_with_id(request.bearer(), hash => {
    owner = Accounts.whole().find_by_token<TokenOwner>("token_hash", hash) else return :unknown
    :found(Bearer { account: owner.id, token_hash: hash }, Int(owner.role))
  }, Bearer.account_id)
}

// A token can be ended while its request is still arriving. So a handler takes one of these two,
// whose token has been looked up again, in the same transaction if the route is a query or a
// change.
pub check Caller { by: SignedIn<Bearer> }
pub check Staff { by: http.Staff<Bearer> }

pub fn Staff.account_id(self) -> Int { http.caller_of_staff(@by).id.account }
pub fn Staff.is_admin(self) -> Bool { @account_id() == admin_id }

pub Caller is verbs.Caller<Bearer> {
  checks = ["current token"]
  fn admit(take by: SignedIn<Bearer>, _given: (), edit tx: Tx) -> Caller {
    check_token(edit tx, by)
    Caller { by }
  }
}

pub Staff is verbs.Caller<Bearer> {
  checks = ["current token"]
  fn admit(take by: http.Staff<Bearer>, _given: (), edit tx: Tx) -> Staff {
    check_token(edit tx, http.caller_of_staff(by))
    Staff { by }
  }
}

// Transactions are serializable, so a write that passes this comes before its token's replacement.
fn check_token(edit tx: Tx, by: SignedIn<Bearer>) {
  hash = by.id.token_hash else return
  own = Accounts.readable(by.owner())
  if tx.one<Int>("select id from {own} where token_hash = {hash}") is none {
    fail error.new(401, "This token has been replaced.", code: "token_ended")
  }
}

// ## Tables

pub type Accounts {}

Accounts is tables.OfMember {
  name = "account"
  member_column = "id"
}

pub fn accounts(staff: Staff) -> sql.Rows<Accounts> {
  Accounts.whole().for_staff(staff.by).read_only()
}

// Only the admin can add or change another staff account, so nobody else can act in its name.
pub fn managed_accounts(staff: Staff) -> sql.Writable<Accounts, sql.Everyone> {
  Accounts.whole()
    .for_staff(staff.by)
    .restrict_to("{staff.is_admin()} or id = {staff.account_id()} or role = 'supplier'")
}

pub type Agreements {}
Agreements is tables.Unowned { name = "agreement" }

pub fn agreements(staff: Staff) -> sql.Writable<Agreements, sql.Everyone> {
  Agreements.whole().for_staff(staff.by)
}

pub type TariffThresholds {}
TariffThresholds is tables.Unowned { name = "tariff_threshold" }

pub fn tariff_thresholds(staff: Staff) -> sql.Writable<TariffThresholds, sql.Everyone> {
  TariffThresholds.whole().for_staff(staff.by)
}

pub type Parts {}

Parts is tables.Unowned {
  name = "part"
  Public = Listed
}

pub fn parts(staff: Staff) -> sql.Writable<Parts, sql.Everyone> {
  Parts.whole().for_staff(staff.by)
}

// This leaves out the estimate, which is only for staff.
pub fn part_names() -> sql.Rows<Listed> { Parts.readable() }

pub type Sources {}

Sources is tables.OfMember {
  name = "source"
  member_column = "supplier"
}

pub fn sources(staff: Staff) -> sql.Writable<Sources, sql.Everyone> {
  Sources.whole().for_staff(staff.by)
}

pub fn own_sources(caller: Caller) -> sql.Writable<Sources> {
  // They're the rows that the library holds to be this caller's.
  claim if succeeds {
    any SignedIn<Bearer>.owner(who) returned owner {
      who.id == caller.by.id and any tables.OfMember.writable<Sources>(member, _) returned rows {
        identical(member, owner) and identical(result, rows)
      }
    }
  }

  Sources.writable(caller.by.owner())
}

pub type Assemblies {}
Assemblies is tables.Unowned { name = "assembly" }

pub fn assemblies(staff: Staff) -> sql.Writable<Assemblies, sql.Everyone> {
  Assemblies.whole().for_staff(staff.by)
}

pub type PartLines {}
PartLines is tables.Unowned { name = "part_line" }

pub fn part_lines(staff: Staff) -> sql.Writable<PartLines, sql.Everyone> {
  PartLines.whole().for_staff(staff.by)
}

pub type SubassemblyLines {}
SubassemblyLines is tables.Unowned { name = "subassembly_line" }

pub fn subassembly_lines(staff: Staff) -> sql.Writable<SubassemblyLines, sql.Everyone> {
  SubassemblyLines.whole().for_staff(staff.by)
}

pub type Statements {}
Statements is tables.Unowned { name = "statement" }

pub fn statements(staff: Staff) -> sql.Writable<Statements, sql.Everyone> {
  Statements.whole().for_staff(staff.by)
}

pub type Revocations {}
Revocations is tables.Unowned { name = "revocation" }

pub fn revocations(staff: Staff) -> sql.Writable<Revocations, sql.Everyone> {
  Revocations.whole().for_staff(staff.by)
}
