// What the whole server does when it crashes, or the network or the database fails.
import keys { KeyChecks }
import server/scenarios
import ./helpers { add_chain, admin, buy, refund, set_plan, shares, with_server }

with scenarios
with Keys, KeyChecks = helpers.fake_keys()

test "whatever fails, a purchase and a refund that are sent again count once" {
  set_time_limit(5m)
  with_server(() => {
    set_plan()
    _ = add_chain(["Ann", "Bo", "Cy"])
    first = buy("p1", 3).int_at("id")
    simulate(() => { _ = (buy("p2", 3), refund("r1", first, 4000)) })

    expect shares(buy("p2", 3)) == [(2, 500), (1, 300)]
    expect shares(refund("r1", first, 4000), "reversals") == [(2, 200), (1, 120)]
    statement = admin().get("/customers/2/statements/2027-03")
    expect statement.int_at("awarded_cents") == 1000 and statement.int_at("reversed_cents") == 200
  })
}

test "whatever fails, a run is saved whole or not at all, and no cent is paid twice" {
  set_time_limit(5m)
  with_server(() => {
    set_plan()
    _ = add_chain(["Ann", "Bo", "Cy"])
    _ = buy("p1", 3)

    // One fault sets the clock back, and a run doesn't pay a release or a return in the future.
    helpers.skip_to("2028-01-01T00:00:00Z")
    simulate(() => { _ = (helpers.pay_out("a"), helpers.send_back(1)) })
    helpers.skip_to("2029-01-01T00:00:00Z")

    run = helpers.pay_out("a")
    expect run.int_at("payout_count") == 2 and run.int_at("total_cents") == 800
    payouts = helpers.payouts_of(run.int_at("id"))
    expect payouts.map(payout => (payout.number, payout.cents)) == [(1, 300), (1, 500)]
    expect helpers.send_back(payouts[0].id).status() == 200
    expect helpers.pay_out("b").int_at("total_cents") == 300
  })
}

test "whatever fails, a settlement that's sent again pays its customer once, and nobody else" {
  set_time_limit(5m)
  with_server(() => {
    set_plan()
    _ = add_chain(["Ann", "Bo", "Cy"])
    _ = buy("p1", 3)
    helpers.skip_to("2028-01-01T00:00:00Z")
    simulate(() => { _ = helpers.settle("a", 2) })
    helpers.skip_to("2029-01-01T00:00:00Z")

    payouts = helpers.payouts_of(helpers.settle("a", 2).int_at("id"))
    expect payouts.map(payout => (payout.customer_id, payout.number, payout.cents)) == [(2, 1, 500)]
    expect admin().get("/payout-runs").int_at("items.size") == 1
    balances = admin().get("/balances")
    expect balances.int_at("customers.items.size") == 1 and balances.int_at("owed_cents") == 300
  })
}
