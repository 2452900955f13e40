// The arithmetic of rewards, on plain values. Amounts are whole cents, and each rounding is in the
// business's favor, which is what keeps the rewards inside the pool.
must not panic

import json { Json }
import sql { Row }

pub const max_cents = 100_000_000_000  // a billion dollars

pub type Cents = Int where 0 <= it <= max_cents
pub type PositiveCents = Int where 1 <= it <= max_cents

const whole = 10_000

// Hundredths of a percent.
pub type BasisPoints = Int where 0 <= it <= whole

// Each level's share of the pool, beginning with the nearest referrer's.
pub type LevelShares = List<BasisPoints>
  where not it.is_empty() and is_shrinking(it) and it.sum() <= whole,
    "must each be less than the one before, and add up to at most 10000"

fn is_shrinking(shares: [BasisPoints]) -> Bool {
  every at in 1..shares.size { shares[at] < shares[at - 1] }
}

// What marketers decide.
pub data Terms is Json, Row {
  pool_bps: BasisPoints,  // the part of a purchase that goes into its pool
  max_pool_cents: Cents,
  level_bps: LevelShares,
  monthly_cap_cents: Cents,
  refund_days: RefundDays,
}

pub type RefundDays = Int where 0 <= it <= 3650

// ## Awarding

pub fn Terms.pool(self, price: PositiveCents) -> Cents {
  claim result == min(price * @pool_bps / 10_000, @max_pool_cents)
  claim result <= price

  min(price * @pool_bps / whole, @max_pool_cents)
}

// One of the customers above a buyer.
pub data Referrer is Row { id: Int, is_active: Bool }

// Returns who is at each level, given the chain from the buyer's own referrer upward.
pub fn Terms.earners(self, chain: [Referrer]) -> List<Referrer> {
  claim every earner in result { earner.is_active and chain.has(earner) }
  claim result.size == min(@level_bps.size, chain.count(referrer => referrer.is_active))
  claim result == chain.filter(referrer => referrer.is_active)[..result.size]

  var active = chain.filter(referrer => referrer.is_active)
  active.truncate(@level_bps.size)
  active
}

// Returns each level's reward, given what the customer there has already earned this month.
pub fn Terms.split(self, pool: Cents, earned: [Cents]) -> List<Cents> {
  proved require earned.size <= @level_bps.size

  claim result.size == earned.size
  claim every at in 0..result.size {
    result[at] == min(pool * @level_bps[at] / 10_000, max(@monthly_cap_cents - earned[at], 0))
  }

  // The business never gives away more than the pool, and nobody is taken past their cap.
  claim result.sum() <= pool
  claim every at in 0..result.size {
    result[at] == 0 or earned[at] + result[at] <= @monthly_cap_cents
  }

  // Nobody gets more than the level before them, unless the cap has stopped that level.
  claim every at in 1..result.size {
    result[at] <= result[at - 1] or earned[at - 1] + result[at - 1] >= @monthly_cap_cents
  }

  var rewards = List<Cents>()
  for at, so_far in earned {
    invariant rewards.sum() * whole <= pool * @level_bps[..at].sum()

    room = max(@monthly_cap_cents - so_far, 0)
    rewards.push(min(pool * @level_bps[at] / whole, room))
  }

  rewards
}

// ## Reversing
// A reversal depends only on the reward as it was awarded, and on how much of the price has gone
// back. The chain and the terms play no part.

// Returns what's left of a reward once `refunded` of its purchase's price has gone back.
fn kept(reward: Cents, price: PositiveCents, refunded: Cents) -> Cents {
  proved require refunded <= price
  claim result * price <= reward * (price - refunded) < (result + 1) * price

  reward.mul_div(price - refunded, price, :floor) else never
}

// Returns what one more refund takes back from a reward, given the total of the `earlier` refunds.
pub fn reversal(
  reward: Cents,
  price: PositiveCents,
  earlier: Cents,
  refund: PositiveCents,
) -> Cents {
  proved require earlier + refund <= price
  claim result <= reward

  kept(reward, price, earlier) - kept(reward, price, earlier + refund)
}

// What a series of refunds takes back from a reward, when they're posted one at a time.
spec fn reversed_by(refunds: [PositiveCents], reward: Cents, price: PositiveCents) -> Int {
  require refunds.sum() <= price

  last = refunds.last() else return 0
  earlier = refunds[..refunds.size - 1]
  reversed_by(earlier, reward, price) + reversal(reward, price, earlier.sum(), last)
}

// However a refund is split up, the customer loses the refunded part of their reward, rounded up to
// a cent. So they never lose more than they were given, and a full refund leaves them nothing.
pub proof fn refunds_reverse_exactly(
  refunds: [PositiveCents],
  reward: Cents,
  price: PositiveCents,
) {
  require refunds.sum() <= price

  spec reversed = reversed_by(refunds, reward, price)
  claim (reversed - 1) * price < reward * refunds.sum() <= reversed * price
  claim 0 <= reversed <= reward
  claim if refunds.sum() == price { reversed == reward }

  if not refunds.is_empty() {
    refunds_reverse_exactly(refunds[..refunds.size - 1], reward, price)
  }
}
