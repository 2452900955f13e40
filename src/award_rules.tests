// These write to the database as another program could, or as a server with a bug would.
import keys { KeyChecks }
import sql
import server/scenarios
import ./helpers { moment, noon, set_clock, set_plan, usual_terms, with_chain }
import ./other_program
import ./rewards { Terms }

with scenarios
with Keys, KeyChecks = helpers.fake_keys()

const names: [Str] = ["Ann", "Bo", "Cy", "Di"]

data Award { customer_id: Int, level: Int, cents: Int }

// By default, it's a purchase by Di that fits the usual terms.
data Sale {
  buyer_id: Int = 4,
  cents: Int = 10_000,
  plan_id: Int = 1,
  pool_cents: Int = 1000,
  age: Duration = 0s,
  period: Duration = 24h * 30,
  awards: List<Award> = [],
}

fn Sale.inserts(self) -> List<Sql> {
  purchase: Sql = """
    insert into purchase
      (reference, buyer_id, amount_cents, plan_id, pool_cents, posted_at, refund_period_ends_at)
    values ('direct ' || (select count(*) from purchase), {@buyer_id}, {@cents},
      {@plan_id}, {@pool_cents}, now() - {@age}::interval,
      now() - {@age}::interval + {@period}::interval)
    """
  [purchase] + @awards.map(award => award.insert())
}

// It's for the last purchase.
fn Award.insert(self) -> Sql {
  """
    insert into reward (purchase_id, customer_id, level, cents, awarded_at, releases_at)
    select id, {@customer_id}, {@level}, {@cents}, posted_at, refund_period_ends_at
    from purchase order by id desc limit 1
    """
}

// Takes each reward's customer, level and cents.
fn awarding(awards: [(Int, Int, Int)]) -> Sale {
  Sale { awards: awards.map(((customer_id, level, cents)) => Award { customer_id, level, cents }) }
}

// The `settings` are sent first, in the same transaction.
fn save(sale: Sale, settings: [Sql] = []) {
  other_program.serializable(settings, rest: sale.inserts())
}

fn expect_refused(rule: Str, sale: Sale, settings: [Sql] = []) {
  expect save(sale, settings) fails e and "{e}".contains(rule)
}

test "a saved purchase has its plan's pool, to the cent" {
  with_chain(usual_terms, names, () => {
    for (cents, pool_cents) in [(10_000, 1000), (19, 1), (50_010, 5000)] {
      expect_refused("pool_follows_plan", Sale { cents, pool_cents: pool_cents + 1 })
      expect_refused("pool_follows_plan", Sale { cents, pool_cents: pool_cents - 1 })
      save(Sale { cents, pool_cents })
    }
  })
}

test "a saved purchase's refund period starts now, and is as long as its plan says" {
  with_chain(usual_terms, names, () => {
    for period in [0s, 24h * 30 - 1us, 24h * 30 + 1us] {
      expect_refused("refund_period_follows_plan", Sale { period })
    }

    for age in [24h * 30, 1us, -1us] { expect_refused("purchase_is_dated_now", Sale { age }) }
    save(Sale {})
  })
}

test "a saved purchase can't name a plan that has been replaced" {
  with_chain(usual_terms, names, () => {
    set_plan(Terms { ..usual_terms, pool_bps: 0 })
    expect_refused("plan_is_in_force", Sale {})
    save(Sale { plan_id: 2, pool_cents: 0 })
  })
}

test "a saved reward goes to the active customer at its level, and to nobody else" {
  with_chain(usual_terms, names, () => {
    stranger = helpers.enroll("Ed", 4)
    expect_refused("buyer_earns_nothing", awarding([(4, 1, 500)]))
    expect_refused("earner_is_at_level", awarding([(stranger, 1, 500)]))
    expect_refused("earner_is_at_level", awarding([(2, 1, 500)]))
    expect_refused("earner_is_at_level", awarding([(3, 1, 500), (1, 2, 300)]))
    expect_refused("earner_is_at_level", awarding([(3, 0, 500)]))
    save(awarding([(3, 1, 500), (2, 2, 300), (1, 3, 200)]))
    save(awarding([(3, 1, 500), (1, 3, 200)]))  // as when a cap has stopped the second level

    helpers.set_active(3, false)
    expect_refused("earner_is_active", awarding([(3, 1, 500)]))
    expect_refused("earner_is_at_level", awarding([(2, 2, 300)]))
    save(awarding([(2, 1, 500), (1, 2, 300)]))
  })
}

test "a saved reward is at most its level's share, and comes with its purchase" {
  with_chain(Terms { ..usual_terms, level_bps: [5000, 3000] }, names, () => {
    expect_refused("reward_fits_share", awarding([(3, 1, 501)]))
    expect_refused("reward_fits_share", awarding([(1, 3, 1)]))
    save(awarding([(3, 1, 500)]))

    set_clock(noon("03-01") + 1us)
    late = Award { customer_id: 2, level: 2, cents: 300 }
    other_program.expect_refused("reward_comes_with_purchase", late.insert())
  })
}

test "a saved reward can fill its customer's cap, and can't pass it" {
  with_chain(Terms { ..usual_terms, monthly_cap_cents: 700 }, names, () => {
    _ = helpers.buy("p1", 4)
    expect_refused("reward_fits_cap", awarding([(3, 1, 201)]))
    save(awarding([(3, 1, 200)]))

    _ = helpers.refund("r1", 1, 1000)
    expect_refused("reward_fits_cap", awarding([(3, 1, 51)]))
    save(awarding([(3, 1, 50)]))

    // It's already April where this writer is, but the month goes by UTC.
    set_clock(moment("2027-03-31T23:59:00Z"))
    expect_refused("reward_fits_cap", awarding([(3, 1, 1)]), ["set local time zone 'Asia/Tokyo'"])

    set_clock(moment("2027-04-01T00:00:00Z"))
    save(awarding([(3, 1, 500)]))
  })
}

test "a reward can't be saved at a level of isolation that could race past a cap" {
  with_chain(usual_terms, names, () => {
    expect other_program.read_committed(awarding([(3, 1, 500)]).inserts()) fails e
      and "{e}".contains("awards_are_serializable")
  })
}
