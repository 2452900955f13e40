// Who is calling, and which rows they may reach. A statement can only take a table from one of the
// functions here, and each of those asks for a caller who may use it.

import error
import json { Json }
import keys
import sql { Row }
import server/auth
import server/http { SignedIn, Staff }
import server/row_ids
import server/tables
import server/verbs { NoDatabase }

// ## Callers

// The library knows a role by its number. Marketers and those after them are staff.
pub type Role = customer | marketer | billing | admin

// The roles that the admin can give to a member of staff.
pub type Job = marketer | billing
pub Job is Json
pub Job is Row

table role_of(job: Job) -> Role {
  :marketer => :marketer
  :billing  => :billing
}

data StaffToken is Row { id: Int, role: Job }

// The admin's token is a setting. Every other is stored, as its hash.
pub fn sign_in(request: http.SignInRequest, admin_token: keys.Key) -> auth.SignIn<Text> {
  proof = auth.verify_key("ADMIN_TOKEN", request.bearer(), admin_token) catch e {
    return auth.key_unavailable(e)
  }

  if proof is not none {
    return auth.by_proof_lookup(proof, _ => :found("admin", Int(Role.admin)))
  }

  auth.by_hash(request.bearer(), hash => {
    member = StaffMembers.whole().find_by_token<StaffToken>("token_hash", hash) else return :unknown
    :found("staff:{member.id}", Int(role_of(member.role)))
  })
}

fn admit_only(roles: [Role], caller: SignedIn<Text>) {
  if not roles.any(role => Int(role) == caller.role) { fail error.forbidden() }
}

pub check Admin {}

pub Admin is verbs.Caller<Text> {
  checks = ["not a customer", "not a marketer", "not billing"]
  fn admit(take by: SignedIn<Text>, _given: (), edit _tx: NoDatabase) -> Admin {
    admit_only([:admin], by)
    Admin {}
  }
}

pub check Billing {}

pub Billing is verbs.Caller<Text> {
  checks = ["not a customer", "not a marketer"]
  fn admit(take by: SignedIn<Text>, _given: (), edit _tx: NoDatabase) -> Billing {
    admit_only([:billing, :admin], by)
    Billing {}
  }
}

pub check Marketer {}

pub Marketer is verbs.Caller<Text> {
  checks = ["not a customer", "not billing"]
  fn admit(take by: SignedIn<Text>, _given: (), edit _tx: NoDatabase) -> Marketer {
    admit_only([:marketer, :admin], by)
    Marketer {}
  }
}

// ## Tables

pub type StaffMembers {}
StaffMembers is tables.Shared { name = "staff_member" }

pub StaffMembers is row_ids.Table {
  Key = Int
  fn column() -> row_ids.Column { StaffMembers.whole().ids_in("id") }
}

pub fn staff_members(_: Admin) -> sql.Writable<StaffMembers, sql.Everyone> { StaffMembers.rows() }

pub type Customers {}
Customers is tables.Shared { name = "customer" }

pub Customers is row_ids.Table {
  Key = Int
  fn column() -> row_ids.Column { Customers.whole().ids_in("id") }
}

pub fn customers(_: Billing) -> sql.Writable<Customers, sql.Everyone> { Customers.rows() }

pub type Plans {}
Plans is tables.Shared { name = "plan" }

pub fn plans_to_set(_: Marketer) -> sql.Writable<Plans, sql.Everyone> { Plans.rows() }
pub fn plans_to_show(_: Staff<Text>) -> sql.Rows<Plans> { Plans.rows().read_only() }
pub fn plans_to_apply(_: Billing) -> sql.Rows<Plans> { Plans.rows().read_only() }

pub type Purchases {}
Purchases is tables.Shared { name = "purchase" }

pub Purchases is row_ids.Table {
  Key = Int
  fn column() -> row_ids.Column { Purchases.whole().ids_in("id") }
}

pub fn purchases(_: Billing) -> sql.Writable<Purchases, sql.Everyone> { Purchases.rows() }

pub type Rewards {}
Rewards is tables.Shared { name = "reward" }

pub fn rewards(_: Billing) -> sql.Writable<Rewards, sql.Everyone> { Rewards.rows() }

pub type Refunds {}
Refunds is tables.Shared { name = "refund" }

pub Refunds is row_ids.Table {
  Key = Int
  fn column() -> row_ids.Column { Refunds.whole().ids_in("id") }
}

pub fn refunds(_: Billing) -> sql.Writable<Refunds, sql.Everyone> { Refunds.rows() }

pub type Reversals {}
Reversals is tables.Shared { name = "reversal" }

pub fn reversals(_: Billing) -> sql.Writable<Reversals, sql.Everyone> { Reversals.rows() }
