// Billing staff start a run, which decides and records a payout for each customer who is owed
// enough. A settlement is a run that clears one customer's account. The bank moves the money, and
// may send a payout back.
import error
import json { Json }
import sql { Row }
import server/db { Page, Tx }
import server/http { Created }
import server/row
import server/verbs { Verbs }
import ./access { Billing, User }
import ./calendar
import ./inputs { Paging, Reference }
import ./owed { Payable, Standing }
import ./turns

pub fn add_routes(edit router: http.Router<User>) {
  router.with(turns.route_options, waiting => {
    waiting.write("POST /payout-runs", post_run)
    waiting.write("POST /customers/:id/settle", post_settlement)
  })

  router.read("GET /payout-runs", list_runs)
  router.query("GET /payout-runs/:id/payouts", list_payouts)
  router.change("POST /payouts/:id/return", return_payout)
}

type Minimum = Int where it >= 1

data Run is Json, Row {
  id: Int,
  reference: Text,
  minimum_cents: Minimum,
  posted_at: Moment,
  payout_count: Int,
  total_cents: Int,
  customer_id: Int?,  // Only a settlement has one.
}

data Payout is Row { id: Int, customer_id: Int, number: Int, cents: Int, returned_at: Moment? }
Payout is Json { writes_null = true }

fn list_runs(billing: Billing, paging: Paging) -> Page<Run> {
  db.page<Run>(access.payout_runs(billing), "id desc", paging.page())
}

fn list_payouts(billing: Billing, edit tx: Tx, id: Int, paging: Paging) -> Page<Payout> {
  run = error.found(tx.find<Run>(access.payout_runs(billing), id))
  tx.page<Payout>(access.payouts(billing).where("run_id = {run.id}"), "customer_id", paging.page())
}

// What the sender says of the payout that they mean. A null is refused, since it would check
// nothing.
data Description { customer_id: Int? = none, cents: Int? = none }
Description is Json { null_is_none = false }

fn return_payout(
  billing: Billing,
  edit tx: Tx,
  id: Int,
  body: http.Body,
  sent: http.Later<Description>,
) -> Payout {
  meant = if body.bytes.is_empty() { Description {} } else { sent.read() }
  payouts = access.payouts(billing)
  payout = error.found(tx.find<Payout>(payouts, id))
  if (meant.customer_id is some(customer_id) and customer_id != payout.customer_id)
      or (meant.cents is some(cents) and cents != payout.cents) {
    fail error.conflict("that payout has another customer or amount", code: "wrong_payout")
  }

  // Even if the clock has been set back, a statement mustn't show a return before its payout.
  returned = tx.execute_one<Payout>("""
    update {payouts} set returned_at = greatest(now(), paid_at)
    where id = {id} and returned_at is null returning *
    """)
  returned else payout
}

data NewRun is Json { reference: Reference, minimum_cents: Minimum }

fn post_run(billing: Billing, new: NewRun) -> Created<Run> {
  Created(run_once(billing, new, customer_id: none))
}

data NewSettlement is Json { reference: Reference }

fn post_settlement(billing: Billing, id: Int, new: NewSettlement) -> Created<Run> {
  customer_id =
    error.found(db.one<Int>("select id from {access.customers(billing)} where id = {id}"))
  Created(run_once(billing, NewRun { reference: new.reference, minimum_cents: 1 }, customer_id))
}

fn run_once(billing: Billing, new: NewRun, customer_id: Int?) -> Run {
  run = turns.in_turn(billing, tx => {
    tx.one<Run>("select * from {access.payout_runs(billing)} where reference = {new.reference}")
      else if customer_id is some(id) {
        add_settlement(billing, edit tx, new, id)
      } else {
        add_run(billing, edit tx, new)
      }
  })

  if run.minimum_cents != new.minimum_cents or run.customer_id != customer_id {
    fail error.conflict("another run has that reference", code: "reference_used")
  }

  run
}

fn add_run(billing: Billing, edit tx: Tx, new: NewRun) -> Run {
  now = calendar.now(edit tx)
  run = start_run(billing, edit tx, new, now, customer_id: none)
  tx.execute("""
    insert into {access.payouts(billing)} (run_id, paid_at, customer_id, number, cents)
    select {run.id}, {run.posted_at}, due.customer_id, due.number, due.cents
    from {owed.payable(billing, now)} due where due.cents >= {run.minimum_cents}
    order by due.customer_id
    """)
  finish_run(billing, edit tx, run)
}

// This waits for the refunds that are dated before the run, so work out the payouts after it.
fn start_run(billing: Billing, edit tx: Tx, new: NewRun, now: Moment, customer_id: Int?) -> Run {
  row.required(tx.execute_one<Run>("""
    insert into {access.payout_runs(billing)} (reference, minimum_cents, posted_at, customer_id)
    values ({new.reference}, {new.minimum_cents}, {now}, {customer_id}) returning *
    """))
}

fn finish_run(billing: Billing, edit tx: Tx, run: Run) -> Run {
  made = access.payouts(billing).where("run_id = {run.id}").read_only()
  row.required(tx.execute_one<Run>("""
    update {access.payout_runs(billing)} set payout_count = (select count(*) from {made}),
      total_cents = (select coalesce(sum(payout.cents), 0) from {made})
    where id = {run.id} returning *
    """))
}

// ## Settlements

fn add_settlement(billing: Billing, edit tx: Tx, new: NewRun, customer_id: Int) -> Run {
  now = calendar.now(edit tx)

  // Refuse before starting if we can, since a rollback doesn't take back the date that a run
  // announces. The refunds that it then waits for may change the answer.
  _ = clearing_payout(billing, edit tx, customer_id, now)
  run = start_run(billing, edit tx, new, now, customer_id)
  due = clearing_payout(billing, edit tx, customer_id, now)
  tx.execute("""
    insert into {access.payouts(billing)} (run_id, paid_at, customer_id, number, cents)
    values ({run.id}, {run.posted_at}, {due.customer_id}, {due.number}, {due.cents})
    """)
  finish_run(billing, edit tx, run)
}

// Returns the payout that would clear a customer's account, or fails with why there's none.
fn clearing_payout(billing: Billing, edit tx: Tx, customer_id: Int, now: Moment) -> Payable {
  // It's one statement so that a write in between can't be half seen.
  standing = row.required(
    tx.one<Standing>("select * from {owed.standing(billing, customer_id, now)} standing")
  )

  if standing.payouts_paused { fail cannot_settle("this customer's payouts are paused") }
  if standing.held_until is some(end) {
    fail cannot_settle("this customer has rewards that are held until {end}")
  }

  if standing.due.cents <= 0 { fail cannot_settle("there's nothing to pay this customer") }
  standing.due
}

fn cannot_settle(why: error.Sentence) -> error.Error { error.conflict(why, code: "cannot_settle") }
