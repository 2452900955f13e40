// When a customer's account can be settled, and for how much. runs.stet records the settlement.
import error
import server/db { Tx }
import server/row
import ./access { Billing }
import ./owed { Payable, Standing }

// Returns the payout that would clear a customer's account, or fails with why there's none.
pub fn clearing_payout(billing: Billing, edit tx: Tx, customer_id: Int, now: Moment) -> Payable {
  // It's one statement so that a write in between can't be half seen.
  standing = row.required(
    tx.one<Standing>("select * from {owed.standing(billing, customer_id, now)} standing")
  )

  if standing.payouts_paused { fail cannot_settle("this customer's payouts are paused") }
  if standing.held_until is some(end) {
    fail cannot_settle("this customer has rewards that are held until {end}")
  }

  if standing.due.cents <= 0 { fail cannot_settle("there's nothing to pay this customer") }
  standing.due
}

fn cannot_settle(why: error.Sentence) -> error.Error { error.conflict(why, code: "cannot_settle") }
