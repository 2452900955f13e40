// Billing staff post refunds, in full or in parts. A refund reads only its purchase and the rewards
// that were saved with it, so no later change to the chain or the plan can affect it.
import error
import format
import json { Json }
import sql { Row }
import server/db { Page, Tx }
import server/http { Created }
import server/row
import server/row_ids { Id }
import server/verbs { Verbs }
import ./access { Billing, Refunds, User }
import ./calendar
import ./inputs { Paging, Reference }
import ./purchases { Purchase }
import ./rewards { PositiveCents }

pub fn add_routes(edit router: http.Router<User>) {
  router.change("POST /purchases/:id/refunds", post_refund)
  router.query("GET /purchases/:id/refunds", list_refunds)
}

data Refund is Json, Row {
  id: Id<Refunds>,
  reference: Text,
  purchase_id: Int,
  amount_cents: PositiveCents,
  posted_at: Moment,
}

data Reversal is Json, Row { reward_id: Int, customer_id: Int, cents: PositiveCents }
data Receipt is Json { refund: format.Flat<Refund>, reversals: List<Reversal> }

fn list_refunds(billing: Billing, edit tx: Tx, id: Int, paging: Paging) -> Page<Refund> {
  purchase = error.found(tx.find<Purchase>(access.purchases(billing), id))
  tx.page<Refund>(access.refunds(billing).where("purchase_id = {purchase.id}"), "id", paging.page())
}

data NewRefund is Json { reference: Reference, amount_cents: PositiveCents }

fn post_refund(billing: Billing, edit tx: Tx, id: Int, new: NewRefund) -> Created<Receipt> {
  purchase = error.found(tx.find_for_update<Purchase>(access.purchases(billing), id))
  refund = tx.one<Refund>(
    "select * from {access.refunds(billing)} where reference = {new.reference}"
  ) else add_refund(billing, edit tx, purchase, new)

  if refund.purchase_id != id or refund.amount_cents != new.amount_cents {
    fail error.conflict("another refund has that reference", code: "reference_used")
  }

  reversals = tx.all<Reversal>("""
    select reversal.reward_id, reward.customer_id, reversal.cents
    from {access.rewards(billing)} join {access.reversals(billing)} on reversal.reward_id = reward.id
    where reward.purchase_id = {id} and reversal.refund_id = {refund.id} order by reward.level
    """)
  Created(Receipt { refund: format.Flat(refund), reversals })
}

fn add_refund(billing: Billing, edit tx: Tx, purchase: Purchase, new: NewRefund) -> Refund {
  (price, earlier) = (purchase.amount_cents, purchase.refunded_cents)
  if earlier + new.amount_cents > price {
    fail error.conflict("that's more than is left of the purchase", code: "refund_too_large")
  }

  // Even if the clock has been set back, a statement mustn't show a reversal before its reward.
  // The database moves this later if a payout run has overtaken it (schema/run_order.stet).
  posted_at = max(calendar.now(edit tx), purchase.posted_at)
  refund = row.required(tx.execute_one<Refund>("""
    insert into {access.refunds(billing)} (reference, purchase_id, amount_cents, posted_at)
    values ({new.reference}, {purchase.id}, {new.amount_cents}, {posted_at}) returning *
    """))
  tx.must_change("""
    update {access.purchases(billing)} set refunded_cents = refunded_cents + {new.amount_cents}
    where id = {purchase.id}
    """)

  for reward in purchases.rewards_for(billing, edit tx, purchase) {
    cents = rewards.reversal(reward.cents, price, earlier, new.amount_cents)
    if cents == 0 { continue }
    tx.execute("""
      insert into {access.reversals(billing)} (refund_id, reward_id, cents)
      values ({refund.id}, {reward.id}, {cents})
      """)
    tx.must_change("""
      update {access.rewards(billing)} set reversed_cents = reversed_cents + {cents}
      where id = {reward.id}
      """)
  }

  refund
}
