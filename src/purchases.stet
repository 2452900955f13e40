// Billing staff post purchases, and each shares its pool up the buyer's chain. The rewards are
// saved as they were awarded, and are never worked out again.
import error
import format
import json { Json }
import sql { Row }
import server/db { Tx }
import server/http { Created }
import server/row
import server/row_ids { Id }
import server/verbs { Verbs }
import ./access { Billing, Purchases, User }
import ./calendar { Period }
import ./customers
import ./inputs { Reference }
import ./plans
import ./rewards { Cents, PositiveCents, Referrer, Terms }

pub fn add_routes(edit router: http.Router<User>) {
  router.change("POST /purchases", post_purchase)
  router.query("GET /purchases/:id", show_purchase)
}

pub data Purchase is Json, Row {
  id: Id<Purchases>,
  reference: Text,
  buyer_id: Int,
  amount_cents: PositiveCents,
  refunded_cents: Cents,
  plan_id: Int,
  pool_cents: Cents,
  posted_at: Moment,
  refund_period_ends_at: Moment,
}

pub data Reward is Json, Row {
  id: Int,
  customer_id: Int,
  number: Int,  // what its customer's statements call it
  level: Int,
  cents: Cents,
  reversed_cents: Cents,
}

data Receipt is Json { purchase: format.Flat<Purchase>, rewards: List<Reward> }

pub fn rewards_for(billing: Billing, edit tx: Tx, purchase: Purchase) -> List<Reward> {
  tx.all<Reward>(
    "select * from {access.rewards(billing)} where purchase_id = {purchase.id} order by level"
  )
}

fn receipt(billing: Billing, edit tx: Tx, purchase: Purchase) -> Receipt {
  Receipt { purchase: format.Flat(purchase), rewards: rewards_for(billing, edit tx, purchase) }
}

fn show_purchase(billing: Billing, edit tx: Tx, id: Int) -> Receipt {
  receipt(billing, edit tx, error.found(tx.find<Purchase>(access.purchases(billing), id)))
}

data NewPurchase is Json { reference: Reference, buyer_id: Int, amount_cents: PositiveCents }

fn post_purchase(billing: Billing, edit tx: Tx, new: NewPurchase) -> Created<Receipt> {
  purchase = tx.one<Purchase>(
    "select * from {access.purchases(billing)} where reference = {new.reference}"
  ) else add_purchase(billing, edit tx, new)

  if purchase.buyer_id != new.buyer_id or purchase.amount_cents != new.amount_cents {
    fail error.conflict("another purchase has that reference", code: "reference_used")
  }

  Created(receipt(billing, edit tx, purchase))
}

fn add_purchase(billing: Billing, edit tx: Tx, new: NewPurchase) -> Purchase {
  customers.must_exist(billing, edit tx, new.buyer_id)
  plan = plans.in_force(billing, edit tx)
  chain = customers.chain_above(billing, edit tx, new.buyer_id)
  origin = original_invitation(new.buyer_id, chain)
  now = calendar.now(edit tx)
  purchase = row.required(tx.execute_one<Purchase>("""
    insert into {access.purchases(billing)}
      (reference, buyer_id, amount_cents, plan_id, pool_cents, posted_at, refund_period_ends_at,
        original_inviter_id, original_invitee_id)
    values ({new.reference}, {new.buyer_id}, {new.amount_cents}, {plan.id},
      {plan.terms.pool(new.amount_cents)}, {now}, {now + 24h * plan.terms.refund_days},
      {origin?.inviter_id}, {origin?.invitee_id})
    returning *
    """))

  award(billing, edit tx, purchase, plan.terms, chain)
  purchase
}

data Invitation { inviter_id: Int, invitee_id: Int }

// Returns the top link of a buyer's chain, or none if nobody invited them. It's saved with the
// purchase, so that moving a customer doesn't move their past revenue.
fn original_invitation(buyer_id: Int, chain: [Referrer]) -> Invitation? {
  claim (result is none) == chain.is_empty()
  claim if result is some(link) {
    line = [buyer_id] + chain.map(referrer => referrer.id)
    line[line.size - 2..] == [link.invitee_id, link.inviter_id]
  }

  inviter = try chain.last()
  invitee_id = if chain.size == 1 { buyer_id } else { chain[chain.size - 2].id }
  Invitation { inviter_id: inviter.id, invitee_id }
}

fn award(billing: Billing, edit tx: Tx, purchase: Purchase, terms: Terms, chain: [Referrer]) {
  earners = terms.earners(chain)
  month = calendar.month_of(purchase.posted_at)
  earned = earners.map(earner => earned_in(billing, edit tx, earner.id, month))
  for at, cents in terms.split(purchase.pool_cents, earned) {
    if cents == 0 { continue }
    tx.execute("""
      insert into {access.rewards(billing)}
        (purchase_id, customer_id, level, cents, awarded_at, releases_at)
      values ({purchase.id}, {earners[at].id}, {at + 1}, {cents},
        {purchase.posted_at}, {purchase.refund_period_ends_at})
      """)
  }
}

// Returns what counts against a customer's cap.
fn earned_in(billing: Billing, edit tx: Tx, customer_id: Int, month: Period) -> Cents {
  row.required(tx.one<Cents>("""
    select coalesce(sum(cents - reversed_cents), 0)::bigint from {access.rewards(billing)}
    where customer_id = {customer_id} and awarded_at >= {month.start} and awarded_at < {month.end}
    """))
}
