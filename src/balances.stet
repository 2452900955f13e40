// Billing staff see what's held for each customer, and what each is owed or owes. These are the
// closing balances of everyone's statements, as they are now.
import format
import json { Json }
import sql { Row }
import server/db { Page, Tx }
import server/http
import server/row
import server/verbs { Verbs }
import ./access { Billing, User }
import ./calendar
import ./inputs { Paging }
import ./owed { Balance }

pub fn add_routes(edit router: http.Router<User>) { router.query("GET /balances", list_balances) }

data Totals is Json, Row { held_cents: Int, owed_cents: Int, debt_cents: Int }
data Balances is Json { customers: Page<Balance>, totals: format.Flat<Totals> }

fn list_balances(billing: Billing, edit tx: Tx, paging: Paging) -> Balances {
  // When the tables' statistics are stale, Postgres takes far longer to compile these than to run
  // them.
  _ = tx.one<Text>("select set_config('jit', 'off', true)")
  rows = owed.balances(billing, calendar.now(edit tx))
  totals = row.required(tx.one<Totals>("""
    select coalesce(sum(held_cents), 0)::bigint as held_cents,
      coalesce(sum(owed_cents) filter (where owed_cents > 0), 0)::bigint as owed_cents,
      coalesce(sum(-owed_cents) filter (where owed_cents < 0), 0)::bigint as debt_cents
    from {rows} balance
    """))

  Balances {
    customers: tx.page<Balance>(rows, "customer_id", paging.page()),
    totals: format.Flat(totals),
  }
}
