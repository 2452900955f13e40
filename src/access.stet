// Who is calling, and which rows they may reach. A statement can only take a table from one of the
// functions here, and each of those asks for a caller who may use it.

import error
import json { Json }
import keys
import sql { Row }
import server/auth
import server/db { Tx }
import server/http { SignedIn }
import server/row_ids
import server/tables
import server/verbs

// ## Callers

// The library knows a role by its number.
pub type Role = customer | marketer | billing | admin

// The roles that the admin can give to a member of staff.
pub type Job = marketer | billing
pub Job is Json
pub Job is Row

table role_of(job: Job) -> Role {
  :marketer => :marketer
  :billing  => :billing
}

// The admin's token is a setting. Every other is stored, as its hash.
pub type User = admin | staff(Holder) | customer(Holder)
data Holder { id: Int, token_hash: [u8; 32] }

// Idempotency keys belong to this name, so they outlast a change of token.
fn User.account(self) -> Text {
  match self {
    :admin => "admin"
    :staff(holder) => "staff:{holder.id}"
    :customer(holder) => "customer:{holder.id}"
  }
}

data StaffToken is Row { id: Int, role: Job }
data CustomerToken is Row { id: Int }

pub fn sign_in(request: http.SignInRequest, admin_token: keys.Key) -> auth.SignIn<User> {
  proof = auth.verify_key("ADMIN_TOKEN", request.bearer(), admin_token) catch e {
    return auth.key_unavailable(e)
  }

  if proof is not none {
    return auth.by_proof_lookup_with_id(
      proof,
      _ => :found(User.admin, Int(Role.admin)),
      User.account,
    )
  }

  auth.by_hash_with_id(request.bearer(), find_holder, User.account)
}

fn find_holder(token_hash: [u8; 32]) -> auth.LookupResult<User> {
  if StaffMembers.whole().find_by_token<StaffToken>("token_hash", token_hash) is some(member) {
    return :found(:staff(Holder { id: member.id, token_hash }), Int(role_of(member.role)))
  }

  customer =
    Customers.whole().find_by_token<CustomerToken>("token_hash", token_hash) else return :unknown
  :found(:customer(Holder { id: customer.id, token_hash }), Int(Role.customer))
}

// Fails with 401 if the token that they signed in with has been replaced or revoked.
fn User.confirm_token(self, edit tx: Tx) {
  found = match self {
    :admin => return
    :staff(holder) =>
      tx.one<Int>("select id from {StaffMembers.rows()} where token_hash = {holder.token_hash}")
    :customer(holder) =>
      tx.one<Int>("select id from {Customers.rows()} where token_hash = {holder.token_hash}")
  }

  if found is none { fail error.new(401, code: "token_ended") }
}

// A caller signs in when their headers arrive, and can then hold back the body. So their token is
// looked up again here, in the request's own transaction.
fn admit_only(roles: [Role], caller: SignedIn<User>, edit tx: Tx) {
  caller.id.confirm_token(edit tx)
  if not roles.any(role => Int(role) == caller.role) { fail error.forbidden() }
}

// If `admit` refuses a repeat, the library answers 409 in its place. So this is the library's usual
// order, except that a caller whose token has ended gets 401 for any refusal by a route.
pub data EndedTokenFirst {}

pub EndedTokenFirst is http.Order<User> {
  fn answer(self, edit arrived: http.Arrived<User>, steps: http.OrderSteps<User>) -> http.Response {
    arrived.require_path()
    route = arrived.require_route()
    caller = arrived.caller()
    arrived.run(steps, route) catch refusal {
      if caller is some(user) and refusal.status < 500 and refusal.status != 401 {
        db.snapshot(tx => user.confirm_token(edit tx))
      }

      fail refusal
    }
  }
}

pub check Admin {}

pub Admin is verbs.Caller<User> {
  checks = ["not a customer", "not a marketer", "not billing"]
  fn admit(take by: SignedIn<User>, _given: (), edit tx: Tx) -> Admin {
    admit_only([:admin], by, edit tx)
    Admin {}
  }
}

pub check Billing { user: User }

pub Billing is verbs.Caller<User> {
  checks = ["not a customer", "not a marketer"]
  fn admit(take by: SignedIn<User>, _given: (), edit tx: Tx) -> Billing {
    admit_only([:billing, :admin], by, edit tx)
    Billing { user: by.id }
  }
}

// For a handler that has waited since its caller was admitted.
pub fn Billing.confirm_token(self, edit tx: Tx) { @user.confirm_token(edit tx) }

pub check Marketer {}

pub Marketer is verbs.Caller<User> {
  checks = ["not a customer", "not billing"]
  fn admit(take by: SignedIn<User>, _given: (), edit tx: Tx) -> Marketer {
    admit_only([:marketer, :admin], by, edit tx)
    Marketer {}
  }
}

pub check AnyStaff {}

pub AnyStaff is verbs.Caller<User> {
  checks = ["not a customer"]
  fn admit(take by: SignedIn<User>, _given: (), edit tx: Tx) -> AnyStaff {
    admit_only([:marketer, :billing, :admin], by, edit tx)
    AnyStaff {}
  }
}

pub check SignedInCustomer { pub readonly id: Int }

pub SignedInCustomer is verbs.Caller<User> {
  checks = ["a customer"]
  fn admit(take by: SignedIn<User>, _given: (), edit tx: Tx) -> SignedInCustomer {
    admit_only([:customer], by, edit tx)
    :customer(holder) = by.id else panic("only a customer has that role")
    SignedInCustomer { id: holder.id }
  }
}

// Someone who may see the rewards of the customer in the path: that customer, or billing staff.
pub check AccountReader { pub readonly customer_id: Int }

data InPath { id: Int }

pub AccountReader is verbs.Caller<User> {
  checks = ["not a marketer", "not another customer"]
  fn admit(take by: SignedIn<User>, given: InPath, edit tx: Tx) -> AccountReader {
    admit_only([:customer, :billing, :admin], by, edit tx)
    if by.id is :customer(holder) and holder.id != given.id { fail error.not_found() }
    customer_id =
      error.found(tx.one<Int>("select id from {Customers.rows()} where id = {given.id}"))
    AccountReader { customer_id }
  }
}

// ## Tables

pub type StaffMembers {}
StaffMembers is tables.Shared { name = "staff_member" }

pub StaffMembers is row_ids.Table {
  Key = Int
  fn column() -> row_ids.Column { StaffMembers.whole().ids_in("id") }
}

pub fn staff_members(_: Admin) -> sql.Writable<StaffMembers, sql.Everyone> { StaffMembers.rows() }

pub type Customers {}
Customers is tables.Shared { name = "customer" }

pub Customers is row_ids.Table {
  Key = Int
  fn column() -> row_ids.Column { Customers.whole().ids_in("id") }
}

pub fn customers(_: Billing) -> sql.Writable<Customers, sql.Everyone> { Customers.rows() }

pub fn own_record(customer: SignedInCustomer) -> sql.Rows<Customers> {
  Customers.rows().where("id = {customer.id}").read_only()
}

pub data CustomerName is Row { id: Int, name: Text }

pub fn customer_names(_: Marketer) -> sql.Rows<CustomerName> {
  "select id, name from {Customers.rows()}"
}

pub type Plans {}
Plans is tables.Shared { name = "plan" }

pub fn plans_to_set(_: Marketer) -> sql.Writable<Plans, sql.Everyone> { Plans.rows() }
pub fn plans_to_show(_: AnyStaff) -> sql.Rows<Plans> { Plans.rows().read_only() }
pub fn plans_to_apply(_: Billing) -> sql.Rows<Plans> { Plans.rows().read_only() }

pub type Purchases {}
Purchases is tables.Shared { name = "purchase" }

pub Purchases is row_ids.Table {
  Key = Int
  fn column() -> row_ids.Column { Purchases.whole().ids_in("id") }
}

pub fn purchases(_: Billing) -> sql.Writable<Purchases, sql.Everyone> { Purchases.rows() }
pub fn purchases_to_report(_: Marketer) -> sql.Rows<Purchases> { Purchases.rows().read_only() }

pub type Rewards {}
Rewards is tables.Shared { name = "reward" }

pub fn rewards(_: Billing) -> sql.Writable<Rewards, sql.Everyone> { Rewards.rows() }

// All that a customer may know of a reward. It leaves out the purchase, and any id that counts
// other customers' rows. So `reward_id` is the reward's number among the customer's own.
pub data AccountReward is Row {
  reward_id: Int,
  level: Int,
  cents: Int,
  awarded_at: Moment,
  releases_at: Moment,
}

fn own_rewards(reader: AccountReader) -> sql.Rows<Rewards> {
  Rewards.rows().where("customer_id = {reader.customer_id}").read_only()
}

pub fn account_rewards(reader: AccountReader) -> sql.Rows<AccountReward> {
  "select number as reward_id, level, cents, awarded_at, releases_at from {own_rewards(reader)}"
}

pub type Refunds {}
Refunds is tables.Shared { name = "refund" }

pub Refunds is row_ids.Table {
  Key = Int
  fn column() -> row_ids.Column { Refunds.whole().ids_in("id") }
}

pub fn refunds(_: Billing) -> sql.Writable<Refunds, sql.Everyone> { Refunds.rows() }

pub type Reversals {}
Reversals is tables.Shared { name = "reversal" }

pub fn reversals(_: Billing) -> sql.Writable<Reversals, sql.Everyone> { Reversals.rows() }

// Like an AccountReward. Its `number` counts the reversals of that one reward.
pub data AccountReversal is Row {
  reward_id: Int,
  level: Int,
  releases_at: Moment,
  number: Int,
  cents: Int,
  posted_at: Moment,
}

// `offset 0` and `limit 1` keep these as lookups by key. As plain joins they can be planned as a
// scan for each reward, when a billing run has outgrown the tables' statistics.
pub fn account_reversals(reader: AccountReader) -> sql.Rows<AccountReversal> {
  """
    select reward.number as reward_id, reward.level, reward.releases_at,
      undone.number, undone.cents, cause.posted_at
    from {own_rewards(reader)},
      lateral (
        select *, row_number() over (order by refund_id) as number
        from {Reversals.rows()} where reward_id = reward.id offset 0) undone,
      lateral (select * from {Refunds.rows()} where id = undone.refund_id limit 1) cause
    where reward.reversed_cents > 0
    """
}

pub type PayoutRuns {}
PayoutRuns is tables.Shared { name = "payout_run" }

pub fn payout_runs(_: Billing) -> sql.Writable<PayoutRuns, sql.Everyone> { PayoutRuns.rows() }

pub type Payouts {}
Payouts is tables.Shared { name = "payout" }

pub fn payouts(_: Billing) -> sql.Writable<Payouts, sql.Everyone> { Payouts.rows() }

// Like an AccountReward. It leaves out the payout's id and its run.
pub data AccountPayout is Row { number: Int, cents: Int, paid_at: Moment, returned_at: Moment? }

pub fn account_payouts(reader: AccountReader) -> sql.Rows<AccountPayout> {
  own = Payouts.rows().where("customer_id = {reader.customer_id}").read_only()
  "select number, cents, paid_at, returned_at from {own}"
}
