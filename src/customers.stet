// Billing staff record the customers, who invited each of them, and who is still active.
import error
import json { Json }
import sql { Row }
import server/auth
import server/db { Page, Tx }
import server/http { Created }
import server/row
import server/row_ids { Id }
import server/verbs { Verbs }
import ./access { Billing, Customers, SignedInCustomer, User }
import ./inputs { Name, Paging }
import ./rewards { Referrer }

pub fn add_routes(edit router: http.Router<User>) {
  router.change("POST /customers", add_customer)
  router.read("GET /customers", list_customers)
  router.read("GET /customers/:id", show_customer)
  router.change("PUT /customers/:id/active", set_active)
  router.change("PUT /customers/:id/payouts-paused", set_payouts_paused)
  router.change("PUT /customers/:id/referrer", set_referrer)
  router.change("POST /customers/:id/token", replace_token, key: :ignored)
  router.read("GET /me", show_self)
}

data Customer is Row {
  id: Id<Customers>,
  name: Text,
  referrer_id: Int?,
  is_active: Bool,
  payouts_paused: Bool,
}

Customer is Json { writes_null = true }

// Fails with 422 if a request's body names a customer who isn't there.
pub fn must_exist(billing: Billing, edit tx: Tx, id: Int) {
  if tx.one<Int>("select id from {access.customers(billing)} where id = {id}") is none {
    fail error.new(422, "there's no such customer", code: "unknown_customer")
  }
}

data NewCustomer is Json { name: Name, referrer_id: Int? }

fn add_customer(billing: Billing, edit tx: Tx, new: NewCustomer) -> Created<Customer> {
  if new.referrer_id is some(referrer_id) { must_exist(billing, edit tx, referrer_id) }
  Created(row.required(tx.execute_one<Customer>("""
    insert into {access.customers(billing)} (name, referrer_id)
    values ({new.name}, {new.referrer_id}) returning *
    """)))
}

fn list_customers(billing: Billing, paging: Paging) -> Page<Customer> {
  db.page<Customer>(access.customers(billing), "id", paging.page())
}

fn show_customer(billing: Billing, id: Int) -> Customer {
  error.found(db.find<Customer>(access.customers(billing), id))
}

fn show_self(customer: SignedInCustomer) -> Customer {
  error.found(db.one<Customer>("select * from {access.own_record(customer)}"))
}

data Activity is Json { is_active: Bool }

fn set_active(billing: Billing, edit tx: Tx, id: Int, new: Activity) -> Customer {
  error.found(tx.execute_one<Customer>("""
    update {access.customers(billing)} set is_active = {new.is_active} where id = {id} returning *
    """))
}

data Pause is Json { payouts_paused: Bool }

fn set_payouts_paused(billing: Billing, edit tx: Tx, id: Int, new: Pause) -> Customer {
  error.found(tx.execute_one<Customer>("""
    update {access.customers(billing)} set payouts_paused = {new.payouts_paused}
    where id = {id} returning *
    """))
}

// The field has to be sent, so that an empty body can't cut a chain. A null means nobody.
data NewReferrer is Json { referrer_id: Int?? }

// The database refuses a loop with 409, by the rule `never_own_referrer`.
fn set_referrer(billing: Billing, edit tx: Tx, id: Int, new: NewReferrer) -> Customer {
  referrer_id = error.check_field("referrer_id", new.referrer_id, "is needed")
  if referrer_id is some(referrer) { must_exist(billing, edit tx, referrer) }
  error.found(tx.execute_one<Customer>("""
    update {access.customers(billing)} set referrer_id = {referrer_id} where id = {id} returning *
    """))
}

fn replace_token(billing: Billing, edit tx: Tx, id: Int) -> http.Response {
  token = auth.new_token()
  tx.must_change("update {access.customers(billing)} set token_hash = {token.hash} where id = {id}")
  http.json_with_token(201, "token", token)
}

// Returns everyone above a customer, from their own referrer to the one whom nobody invited.
pub fn chain_above(billing: Billing, edit tx: Tx, id: Int) -> List<Referrer> {
  customers = access.customers(billing)

  // `limit 1` makes each step a lookup by id. As a plain join, it can be planned as a scan.
  tx.all<Referrer>("""
    with recursive chain as (
      select id, is_active, referrer_id, 0 as depth from {customers} where id = {id}
      union all
      select above.id, above.is_active, above.referrer_id, chain.depth + 1
      from chain, lateral (select * from {customers} where id = chain.referrer_id limit 1) above)
    select id, is_active from chain where depth > 0 order by depth
    """)
}
