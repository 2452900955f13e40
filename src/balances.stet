// Billing staff see what's held for each customer, and what each is owed or owes. These are the
// closing balances of everyone's statements, as they are now.
import format
import json { Json }
import sql { Row }
import server/db { Page, Tx }
import server/http
import server/row
import server/verbs { Verbs }
import ./access { Billing, User }
import ./calendar
import ./inputs { Paging }

pub fn add_routes(edit router: http.Router<User>) { router.query("GET /balances", list_balances) }

data Balance is Json, Row {
  customer_id: Int,
  held_cents: Int,
  owed_cents: Int,
  payouts_paused: Bool,
}

// Like a statement, this leaves out whatever is dated after `now`, as when the clock has been set
// back. So it puts any such reversal back, and `offset 0` keeps that to lookups by key.
fn balances(billing: Billing, now: Moment) -> sql.Rows<Balance> {
  awarded = access.rewards(billing).where("awarded_at <= {now}").read_only()
  everyone: sql.Rows<Balance> = """
    select customer_id, bool_or(is_paused) as payouts_paused,
      coalesce(sum(cents) filter (where is_held), 0)::bigint as held_cents,
      coalesce(sum(cents) filter (where not is_held), 0)::bigint as owed_cents
    from (
      select customer_id, cents - reversed_cents as cents, releases_at > {now} as is_held,
        false as is_paused
      from {awarded}

      union all
      select cut.customer_id, undone.cents, cut.releases_at > {now}, false
      from {access.refunds(billing)},
        lateral (select * from {awarded} where purchase_id = refund.purchase_id offset 0) cut,
        lateral (
          select * from {access.reversals(billing)}
          where reward_id = cut.id and refund_id = refund.id offset 0) undone
      where refund.posted_at > {now}

      union all
      select customer_id, -cents, false, false from {access.payouts(billing)}
      where paid_at <= {now} and (returned_at is null or returned_at > {now})

      union all
      select id, 0, false, true from {access.customers(billing)} where payouts_paused) entry
    group by customer_id
    """

  everyone.where("held_cents <> 0 or owed_cents <> 0")
}

data Totals is Json, Row { held_cents: Int, owed_cents: Int, debt_cents: Int }
data Balances is Json { customers: Page<Balance>, totals: format.Flat<Totals> }

fn list_balances(billing: Billing, edit tx: Tx, paging: Paging) -> Balances {
  // When the tables' statistics are stale, Postgres takes far longer to compile these than to run
  // them.
  _ = tx.one<Text>("select set_config('jit', 'off', true)")
  rows = balances(billing, calendar.now(edit tx))
  totals = row.required(tx.one<Totals>("""
    select coalesce(sum(held_cents), 0)::bigint as held_cents,
      coalesce(sum(owed_cents) filter (where owed_cents > 0), 0)::bigint as owed_cents,
      coalesce(sum(-owed_cents) filter (where owed_cents < 0), 0)::bigint as debt_cents
    from {rows} balance
    """))

  Balances {
    customers: tx.page<Balance>(rows, "customer_id", paging.page()),
    totals: format.Flat(totals),
  }
}
