// What customers are owed. `accounts` adds that up, from the rows that one of two views counts.
//
// The database checks each payout by SQL of its own (schema/payout.stet). Keep that apart from
// this, so that one slip can't be in both.
import json { Json }
import sql { Row }
import ./access { Billing, Customers, Payouts, Refunds, Rewards }

fn is_released(now: Moment) -> sql.Fragment<Rewards> { "releases_at <= {now}" }
fn is_returned(now: Moment) -> sql.Fragment<Payouts> { "returned_at <= {now}" }

// ## The two views
// They agree on what's owed, unless something is dated after `now`, as when writes overlap or the
// clock has been set back.

data View {
  now: Moment,
  rewards: sql.Rows<Rewards>,
  payouts: sql.Rows<Payouts>,
  ignored_refunds: sql.Rows<Refunds>,
}

// Like a statement, this leaves out whatever is dated after `now`.
fn as_shown(billing: Billing, now: Moment) -> View {
  payouts = access.payouts(billing).where("paid_at <= {now} and ({is_returned(now)}) is not true")
  View {
    now,
    rewards: access.rewards(billing).where("awarded_at <= {now}").read_only(),
    payouts: payouts.read_only(),
    ignored_refunds: access.refunds(billing).where("posted_at > {now}").read_only(),
  }
}

// A run deducts every refund and payout whatever its date, so that setting the clock back can't
// bring back money that has gone. It has no use for held rewards.
fn as_a_run_sees(billing: Billing, now: Moment) -> View {
  View {
    now,
    rewards: access.rewards(billing).where("{is_released(now)}").read_only(),
    payouts: access.payouts(billing).read_only(),
    ignored_refunds: access.refunds(billing).where("false").read_only(),
  }
}

// ## Adding up

pub data Balance is Json, Row {
  customer_id: Int,
  held_cents: Int,
  owed_cents: Int,
  payouts_paused: Bool,
}

data Account is Row { balance: Balance, next_payout_number: Int }

// Returns the account of each customer who has a row in the view or in `customers`, which has to
// include anyone whose pause matters. Their rows are grouped with the rest, because a join could be
// planned as a scan for each customer.
//
// A reward's `reversed_cents` has all of its reversals, so those of an ignored refund are put back.
// `offset 0` keeps that to lookups by key.
fn accounts(billing: Billing, view: View, customers: sql.Rows<Customers>) -> sql.Rows<Account> {
  """
    select customer_id, bool_or(is_paused) as payouts_paused, max(number) + 1 as next_payout_number,
      coalesce(sum(cents) filter (where is_held), 0)::bigint as held_cents,
      coalesce(sum(cents) filter (where not is_held), 0)::bigint as owed_cents
    from (
      select customer_id, cents - reversed_cents as cents,
        not ({is_released(view.now)}) as is_held, 0::bigint as number, false as is_paused
      from {view.rewards}

      union all
      select cut.customer_id, undone.cents, not ({is_released(view.now)}), 0, false
      from {view.ignored_refunds},
        lateral (select * from {view.rewards} where purchase_id = refund.purchase_id offset 0) cut,
        lateral (
          select * from {access.reversals(billing)}
          where reward_id = cut.id and refund_id = refund.id offset 0) undone

      union all
      select customer_id, case when {is_returned(view.now)} then 0 else -cents end, false, number,
        false
      from {view.payouts}

      union all
      select id, 0, false, 0, payouts_paused from {customers}) entry
    group by customer_id
    """
}

fn paused(billing: Billing) -> sql.Rows<Customers> {
  access.customers(billing).where("payouts_paused").read_only()
}

// Returns each balance that isn't zero, as its customer's statement would close now.
pub fn balances(billing: Billing, now: Moment) -> sql.Rows<Balance> {
  """
    select customer_id, held_cents, owed_cents, payouts_paused
    from {accounts(billing, as_shown(billing, now), paused(billing))} account
    where held_cents <> 0 or owed_cents <> 0
    """
}

// ## Paying

// A customer's next payout, if `cents` is enough. It may be 0 or less.
pub data Payable is Row { customer_id: Int, number: Int, cents: Int }

pub fn Payable.as_row(self) -> sql.Rows<Payable> {
  """
    select {@customer_id}::bigint as customer_id, {@number}::bigint as number,
      {@cents}::bigint as cents
    """
}

// Returns the next payout of each customer who isn't paused.
pub fn payable(billing: Billing, now: Moment) -> sql.Rows<Payable> {
  """
    select customer_id, next_payout_number as number, owed_cents as cents
    from {accounts(billing, as_a_run_sees(billing, now), paused(billing))} account
    where not payouts_paused
    """
}

// All that a settlement goes by.
pub data Standing is Row { due: Payable, payouts_paused: Bool, held_until: Moment? }

// Returns one row, if there's such a customer.
pub fn standing(billing: Billing, customer_id: Int, now: Moment) -> sql.Rows<Standing> {
  customer = access.customers(billing).where("id = {customer_id}").read_only()
  """
    select customer_id, next_payout_number as number, owed_cents as cents, payouts_paused,
      (select max(ends_at) from {holds(billing, customer_id, now)} hold) as held_until
    from {accounts(billing, as_a_run_sees(billing, now), customer)} account
    where customer_id = {customer_id}
    """
}

data Hold is Row { ends_at: Moment }

// Returns a row for each sum that a run leaves for later, because it isn't released or returned
// yet. A return, or a reward with no refund period, is later than `now` only by an overlap or a
// clock that was set back. If it's later than the settlement's date too, it just comes after it.
fn holds(billing: Billing, customer_id: Int, now: Moment) -> sql.Rows<Hold> {
  """
    select releases_at as ends_at from {access.rewards(billing)}
    where customer_id = {customer_id} and not ({is_released(now)}) and cents > reversed_cents
      and (releases_at > awarded_at or releases_at <= latest_run_at())
    union all
    select returned_at from {access.payouts(billing)}
    where customer_id = {customer_id} and not ({is_returned(now)})
      and returned_at <= latest_run_at()
    """
}
