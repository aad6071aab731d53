// Who is calling, and which rows they may reach. A statement takes each table from one of these
// functions, and the library adds the owner's condition, so a handler can't forget it.

import json { Json }
import keys
import sql { Row }
import server/auth
import server/http { SignedIn, Staff }
import server/tables
import ./values { Listed }

// ## Callers

// In order of rank, since the library knows a role by its number. Staff are compliance staff.
pub type Role = supplier | staff
pub Role is Json
pub Role is Row

// The first migration adds this account, which is staff.
const admin_id: Str = "1"

data TokenOwner is Row { id: Int, role: Role }

// The admin's token is a setting. Every other is stored, as its hash.
pub fn sign_in(request: http.SignInRequest, admin_token: keys.Key) -> auth.SignIn<Text> {
  proof = auth.verify_key("ADMIN_TOKEN", request.bearer(), admin_token) catch e {
    return auth.key_unavailable(e)
  }

  if proof is not none {
    return auth.by_proof_lookup(proof, _ => :found(copy admin_id, Int(Role.staff)))
  }

  auth.by_hash(request.bearer(), hash => {
    owner = Accounts.whole().find_by_token<TokenOwner>("token_hash", hash) else return :unknown
    :found("{owner.id}", Int(owner.role))
  })
}

// ## Tables

pub type Accounts {}

Accounts is tables.OfMember {
  name = "account"
  member_column = "id"
}

pub fn accounts(staff: Staff<Text>) -> sql.Writable<Accounts, sql.Everyone> {
  Accounts.whole().for_staff(staff)
}

pub type Agreements {}
Agreements is tables.Unowned { name = "agreement" }

pub fn agreements(staff: Staff<Text>) -> sql.Writable<Agreements, sql.Everyone> {
  Agreements.whole().for_staff(staff)
}

pub type TariffThresholds {}
TariffThresholds is tables.Unowned { name = "tariff_threshold" }

pub fn tariff_thresholds(staff: Staff<Text>) -> sql.Writable<TariffThresholds, sql.Everyone> {
  TariffThresholds.whole().for_staff(staff)
}

pub type Parts {}

Parts is tables.Unowned {
  name = "part"
  Public = Listed
}

pub fn parts(staff: Staff<Text>) -> sql.Writable<Parts, sql.Everyone> {
  Parts.whole().for_staff(staff)
}

// This leaves out the estimate, which is only for staff.
pub fn part_names() -> sql.Rows<Listed> { Parts.readable() }

pub type Sources {}

Sources is tables.OfMember {
  name = "source"
  member_column = "supplier"
}

pub fn sources(staff: Staff<Text>) -> sql.Writable<Sources, sql.Everyone> {
  Sources.whole().for_staff(staff)
}

pub fn own_sources(caller: SignedIn<Text>) -> sql.Writable<Sources> {
  // They're the rows that the library holds to be this caller's.
  claim if succeeds {
    any SignedIn<Text>.owner(who) returned owner {
      who.id == caller.id and any tables.OfMember.writable<Sources>(member, _) returned rows {
        identical(member, owner) and identical(result, rows)
      }
    }
  }

  Sources.writable(caller.owner())
}

pub type Assemblies {}
Assemblies is tables.Unowned { name = "assembly" }

pub fn assemblies(staff: Staff<Text>) -> sql.Writable<Assemblies, sql.Everyone> {
  Assemblies.whole().for_staff(staff)
}

pub type PartLines {}
PartLines is tables.Unowned { name = "part_line" }

pub fn part_lines(staff: Staff<Text>) -> sql.Writable<PartLines, sql.Everyone> {
  PartLines.whole().for_staff(staff)
}

pub type SubassemblyLines {}
SubassemblyLines is tables.Unowned { name = "subassembly_line" }

pub fn subassembly_lines(staff: Staff<Text>) -> sql.Writable<SubassemblyLines, sql.Everyone> {
  SubassemblyLines.whole().for_staff(staff)
}
