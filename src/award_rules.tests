// These write to the database as another program could, or as a server with a bug would.
import keys { KeyChecks }
import server/db { Tx }
import server/scenarios
import server/test_db
import ./helpers { add_chain, set_plan, usual_terms, with_server }
import ./rewards { Terms }

with scenarios
with Keys, KeyChecks = helpers.fake_keys()

// By default, it's what the server would save under the usual terms.
data Sale {
  buyer_id: Int = 4,
  cents: Int = 10_000,
  plan_id: Int = 1,
  pool_cents: Int = 1000,
  age: Duration = 0s,
  period: Duration = 24h * 30,
}

fn add(edit tx: Tx, sale: Sale) {
  tx.execute("""
    insert into purchase
      (reference, buyer_id, amount_cents, plan_id, pool_cents, posted_at, refund_period_ends_at)
    values ('direct ' || (select count(*) from purchase), {sale.buyer_id}, {sale.cents},
      {sale.plan_id}, {sale.pool_cents}, now() - {sale.age}::interval,
      now() - {sale.age}::interval + {sale.period}::interval)
    """)
}

fn save(sale: Sale) {
  with db.Pool = db.new_pool(), db.Db = test_db.of_scene() {
    db.transaction(tx => add(edit tx, sale))
  }
}

fn expect_refused(rule: Str, sale: Sale) { expect save(sale) fails e and "{e}".contains(rule) }

fn with_chain(terms: Terms, scene: fn()) {
  with_server(() => {
    set_plan(terms)
    _ = add_chain(["Ann", "Bo", "Cy", "Di"])
    scene()
  })
}

test "a saved purchase has its plan's pool, to the cent" {
  with_chain(usual_terms, () => {
    for (cents, pool_cents) in [(10_000, 1000), (19, 1), (50_010, 5000)] {
      expect_refused("pool_follows_plan", Sale { cents, pool_cents: pool_cents + 1 })
      expect_refused("pool_follows_plan", Sale { cents, pool_cents: pool_cents - 1 })
      save(Sale { cents, pool_cents })
    }
  })
}

test "a saved purchase's refund period starts now, and is as long as its plan says" {
  with_chain(usual_terms, () => {
    for period in [0s, 24h * 30 - 1us, 24h * 30 + 1us] {
      expect_refused("refund_period_follows_plan", Sale { period })
    }

    for age in [24h * 30, 1us, -1us] { expect_refused("purchase_is_dated_now", Sale { age }) }
    save(Sale {})
  })
}

test "a saved purchase can't name a plan that has been replaced" {
  with_chain(usual_terms, () => {
    set_plan(Terms { ..usual_terms, pool_bps: 0 })
    expect_refused("plan_is_in_force", Sale {})
    save(Sale { plan_id: 2, pool_cents: 0 })
  })
}
