// Billing staff start a run, which decides and records a payout for each customer who is owed
// enough. The bank moves the money, and may send a payout back.
import error
import json { Json }
import sql { Row }
import server/db { Page, Tx }
import server/http { Created }
import server/row
import server/verbs { Verbs }
import ./access { Billing, User }
import ./calendar
import ./inputs { Paging, Reference }

pub fn add_routes(edit router: http.Router<User>) {
  router.write("POST /payout-runs", post_run)
  router.read("GET /payout-runs", list_runs)
  router.query("GET /payout-runs/:id/payouts", list_payouts)
  router.change("POST /payouts/:id/return", return_payout)
}

type Minimum = Int where it >= 1

data Run is Json, Row {
  id: Int,
  reference: Text,
  minimum_cents: Minimum,
  posted_at: Moment,
  payout_count: Int,
  total_cents: Int,
}

data Payout is Row { id: Int, customer_id: Int, number: Int, cents: Int, returned_at: Moment? }
Payout is Json { writes_null = true }

fn list_runs(billing: Billing, paging: Paging) -> Page<Run> {
  db.page<Run>(access.payout_runs(billing), "id desc", paging.page())
}

fn list_payouts(billing: Billing, edit tx: Tx, id: Int, paging: Paging) -> Page<Payout> {
  run = error.found(tx.find<Run>(access.payout_runs(billing), id))
  tx.page<Payout>(access.payouts(billing).where("run_id = {run.id}"), "customer_id", paging.page())
}

// Even if the clock has been set back, a statement mustn't show a return before its payout.
fn return_payout(billing: Billing, edit tx: Tx, id: Int) -> Payout {
  payouts = access.payouts(billing)
  tx.execute("""
    update {payouts} set returned_at = greatest(now(), paid_at)
    where id = {id} and returned_at is null
    """)
  error.found(tx.find<Payout>(payouts, id))
}

data NewRun is Json { reference: Reference, minimum_cents: Minimum }

// A run reads everyone's rewards, so as a serializable transaction it would keep losing to
// purchases and refunds. It relies on the locks in payout_rules.stet instead.
fn post_run(billing: Billing, new: NewRun) -> Created<Run> {
  run = db.read_committed(tx => {
    tx.execute("select take_turn_to_pay()")
    tx.one<Run>("select * from {access.payout_runs(billing)} where reference = {new.reference}")
      else add_run(billing, edit tx, new)
  })

  if run.minimum_cents != new.minimum_cents {
    fail error.conflict("another run has that reference", code: "reference_used")
  }

  Created(run)
}

fn add_run(billing: Billing, edit tx: Tx, new: NewRun) -> Run {
  (runs, payouts) = (access.payout_runs(billing), access.payouts(billing))
  now = calendar.now(edit tx)

  // This waits for the refunds that are dated before the run, so it has to come before `payable`.
  run = row.required(tx.execute_one<Run>("""
    insert into {runs} (reference, minimum_cents, posted_at)
    values ({new.reference}, {new.minimum_cents}, {now}) returning *
    """))

  tx.execute("""
    insert into {payouts} (run_id, paid_at, customer_id, number, cents)
    select {run.id}, {run.posted_at}, due.customer_id, due.number, due.cents
    from {payable(billing, now)} due where due.cents >= {run.minimum_cents} order by due.customer_id
    """)

  made = payouts.where("run_id = {run.id}").read_only()
  row.required(tx.execute_one<Run>("""
    update {runs} set payout_count = (select count(*) from {made}),
      total_cents = (select coalesce(sum(payout.cents), 0) from {made})
    where id = {run.id} returning *
    """))
}

// A customer's next payout, if it's large enough.
data Payable is Row { customer_id: Int, number: Int, cents: Int }

// Returns what each customer who isn't paused is owed. Every reversal and payout is deducted
// whatever its date, so that setting the clock back can't bring back money that has gone.
fn payable(billing: Billing, now: Moment) -> sql.Rows<Payable> {
  // This has no join, which could be planned as a scan for each customer.
  """
    select customer_id, max(number) + 1 as number, sum(cents)::bigint as cents
    from (
      select customer_id, 0 as number, cents - reversed_cents as cents, false as is_paused
      from {access.rewards(billing)} where releases_at <= {now}
      union all
      select customer_id, number, case when returned_at <= {now} then 0 else -cents end, false
      from {access.payouts(billing)}
      union all
      select id, 0, 0, true from {access.customers(billing)} where payouts_paused) entry
    group by customer_id having not bool_or(is_paused)
    """
}
