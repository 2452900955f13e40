// Billing staff list a run's payouts for the bank, and record any that the bank sends back.
import error
import json { Json }
import sql { Row }
import server/db { Page, Tx }
import server/http
import server/verbs { Verbs }
import ./access { Billing, User }
import ./inputs { Paging }
import ./runs { Run }

pub fn add_routes(edit router: http.Router<User>) {
  router.query("GET /payout-runs/:id/payouts", list_payouts)
  router.change("POST /payouts/:id/return", return_payout)
}

data Payout is Row { id: Int, customer_id: Int, number: Int, cents: Int, returned_at: Moment? }
Payout is Json { writes_null = true }

fn list_payouts(billing: Billing, edit tx: Tx, id: Int, paging: Paging) -> Page<Payout> {
  run = error.found(tx.find<Run>(access.payout_runs(billing), id))
  tx.page<Payout>(access.payouts(billing).where("run_id = {run.id}"), "customer_id", paging.page())
}

// What the sender says of the payout that they mean. A null is refused, since it would check
// nothing.
data Description { customer_id: Int? = none, cents: Int? = none }
Description is Json { null_is_none = false }

// The body is optional, and the library would refuse an empty one as a Description. So `body` is
// only to see whether there's one, and `sent` reads it if there is.
fn return_payout(
  billing: Billing,
  edit tx: Tx,
  id: Int,
  body: http.Body,
  sent: http.Later<Description>,
) -> Payout {
  meant = if body.bytes.is_empty() { Description {} } else { sent.read() }
  payouts = access.payouts(billing)
  payout = error.found(tx.find<Payout>(payouts, id))
  if (meant.customer_id is some(customer_id) and customer_id != payout.customer_id)
      or (meant.cents is some(cents) and cents != payout.cents) {
    fail error.conflict("that payout has another customer or amount", code: "wrong_payout")
  }

  // Even if the clock has been set back, a statement mustn't show a return before its payout.
  returned = tx.execute_one<Payout>("""
    update {payouts} set returned_at = greatest(now(), paid_at)
    where id = {id} and returned_at is null returning *
    """)
  returned else payout
}
