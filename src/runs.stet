// Billing staff start a run, which decides and records a payout for each customer who is owed
// enough. A settlement is a run that clears one customer's account. The bank moves the money.
import error
import json { Json }
import sql { Row }
import server/db { Page, Tx }
import server/http { Created }
import server/row
import server/verbs { Verbs }
import ./access { Billing, User }
import ./calendar
import ./inputs { Paging, Reference }
import ./owed { Payable }
import ./settlements
import ./turns

pub fn add_routes(edit router: http.Router<User>) {
  router.with(turns.route_options, waiting => {
    waiting.write("POST /payout-runs", post_run)
    waiting.write("POST /customers/:id/settle", post_settlement)
  })

  router.read("GET /payout-runs", list_runs)
}

type Minimum = Int where it >= 1

pub data Run is Json, Row {
  id: Int,
  reference: Text,
  minimum_cents: Minimum,
  posted_at: Moment,
  payout_count: Int,
  total_cents: Int,
  customer_id: Int?,  // Only a settlement has one.
}

type Kind = ordinary(minimum_cents: Minimum) | settlement(customer_id: Int)

// Returns a run's `minimum_cents` and `customer_id`. A settlement pays as little as a cent.
fn Kind.columns(self) -> (Minimum, Int?) {
  match self {
    :ordinary(minimum_cents) => (minimum_cents, none)
    :settlement(customer_id) => (1, customer_id)
  }
}

fn list_runs(billing: Billing, paging: Paging) -> Page<Run> {
  db.page<Run>(access.payout_runs(billing), "id desc", paging.page())
}

data NewRun is Json { reference: Reference, minimum_cents: Minimum }

fn post_run(billing: Billing, new: NewRun) -> Created<Run> {
  Created(run_once(billing, new.reference, :ordinary(new.minimum_cents)))
}

data NewSettlement is Json { reference: Reference }

fn post_settlement(billing: Billing, id: Int, new: NewSettlement) -> Created<Run> {
  customer_id =
    error.found(db.one<Int>("select id from {access.customers(billing)} where id = {id}"))
  Created(run_once(billing, new.reference, :settlement(customer_id)))
}

fn run_once(billing: Billing, reference: Str, kind: Kind) -> Run {
  run = turns.in_turn(billing, tx => {
    find_run(billing, edit tx, reference) else add_run(billing, edit tx, reference, kind)
  })

  if (run.minimum_cents, run.customer_id) != kind.columns() {
    fail error.conflict("another run has that reference", code: "reference_used")
  }

  run
}

fn find_run(billing: Billing, edit tx: Tx, reference: Str) -> Run? {
  tx.one<Run>("select * from {access.payout_runs(billing)} where reference = {reference}")
}

fn add_run(billing: Billing, edit tx: Tx, reference: Str, kind: Kind) -> Run {
  now = calendar.now(edit tx)

  // Refuse before starting if we can, since a rollback doesn't take back the date that a run
  // announces. The refunds that it then waits for may change the answer.
  _ = payouts_due(billing, edit tx, kind, now)
  run = start_run(billing, edit tx, reference, kind, now)
  due = payouts_due(billing, edit tx, kind, now)
  tx.execute("""
    insert into {access.payouts(billing)} (run_id, paid_at, customer_id, number, cents)
    select {run.id}, {run.posted_at}, due.customer_id, due.number, due.cents
    from {due} due order by due.customer_id
    """)
  finish_run(billing, edit tx, run)
}

// Only a settlement sends a statement here, or can be refused.
fn payouts_due(billing: Billing, edit tx: Tx, kind: Kind, now: Moment) -> sql.Rows<Payable> {
  match kind {
    :ordinary(minimum_cents) => owed.payable(billing, now).where("cents >= {minimum_cents}")
    :settlement(customer_id) =>
      settlements.clearing_payout(billing, edit tx, customer_id, now).as_row()
  }
}

// This waits for the refunds that are dated before the run, so work out the payouts after it.
fn start_run(billing: Billing, edit tx: Tx, reference: Str, kind: Kind, now: Moment) -> Run {
  (minimum_cents, customer_id) = kind.columns()
  row.required(tx.execute_one<Run>("""
    insert into {access.payout_runs(billing)} (reference, minimum_cents, posted_at, customer_id)
    values ({reference}, {minimum_cents}, {now}, {customer_id}) returning *
    """))
}

fn finish_run(billing: Billing, edit tx: Tx, run: Run) -> Run {
  made = access.payouts(billing).where("run_id = {run.id}").read_only()
  row.required(tx.execute_one<Run>("""
    update {access.payout_runs(billing)} set payout_count = (select count(*) from {made}),
      total_cents = (select coalesce(sum(payout.cents), 0) from {made})
    where id = {run.id} returning *
    """))
}
