import keys { KeyChecks }
import tasks
import server/scenarios { Reply }
import ./helpers {
  add_chain, admin, ann, balances, bo, buy, cy, refund, released_at_once, set_plan, shares,
  usual_terms, with_purchase, with_server,
}
import ./rewards { Terms }

with scenarios
with Keys, KeyChecks = helpers.fake_keys()

fn reversed(reply: Reply) -> List<(Int, Int)> { shares(reply, "reversals") }

test "a refund reverses what was awarded, though the chain and the plan have changed" {
  with_server(() => {
    set_plan(Terms { ..usual_terms, monthly_cap_cents: 400 })
    _ = add_chain(["Ann", "Bo", "Cy", "Di"])
    awarded = shares(buy("p1", 4))
    expect awarded == [(3, 400), (2, 300), (1, 200)]

    expect helpers.move_under(4, helpers.enroll("Ed")).status() == 200
    helpers.set_active(2, false)
    set_plan(Terms { ..usual_terms, pool_bps: 5000, level_bps: [9000] })
    expect reversed(refund("r1", 1, 10_000)) == awarded

    purchase = admin().get("/purchases/1")
    expect purchase.int_at("refunded_cents") == 10_000
    expect purchase.int_at("rewards.0.reversed_cents") == 400
  })
}

test "refunds in parts add up to the rewards, and never to more than the purchase" {
  with_server(() => {
    set_plan()
    _ = add_chain(["Ann", "Bo", "Cy"])
    expect shares(buy("p1", 3, 300)) == [(2, 15), (1, 9)]
    expect reversed(refund("r1", 1, 1)) == [(2, 1), (1, 1)]
    expect reversed(refund("r2", 1, 1)).is_empty()
    expect reversed(refund("r3", 1, 148)) == [(2, 7), (1, 4)]
    expect refund("r4", 1, 151).text_at("code") == "refund_too_large"
    expect reversed(refund("r4", 1, 150)) == [(2, 7), (1, 4)]
    expect refund("r5", 1, 1).text_at("code") == "refund_too_large"

    expect admin().get("/purchases/1/refunds").int_at("items.size") == 4
    expect refund("r5", 1, 0).status() == 400 and refund("r5", 2, 1).status() == 404
    expect admin().get("/purchases/2/refunds").status() == 404
  })
}

test "a refund's reference counts once" {
  with_server(() => {
    set_plan()
    _ = add_chain(["Ann", "Bo"])
    _ = (buy("p1", 2), buy("p2", 2))
    first = refund("r1", 1, 10_000)
    expect first.status() == 201 and refund("r1", 1, 10_000).body == first.body
    expect refund("r1", 1, 5000).text_at("code") == "reference_used"
    expect refund("r1", 2, 10_000).text_at("code") == "reference_used"
  })
}

test "refunds that arrive together can't reverse a reward twice" {
  with_server(() => {
    set_plan()
    _ = add_chain(["Ann", "Bo"])
    _ = buy("p1", 2)
    statuses = simulate(only: [], () => tasks.map_index(3, at => refund("r{at}", 1, 4000).status()))
    expect statuses.sorted() == [201, 201, 409]
    expect admin().get("/purchases/1").int_at("rewards.0.reversed_cents") == 400
  })
}

test "a reversal makes room under the cap of its purchase's month only" {
  with_server(() => {
    set_plan(Terms { ..usual_terms, monthly_cap_cents: 500 })
    _ = add_chain(["Ann", "Bo"])
    _ = (buy("p1", 2), refund("r1", 1, 4000))
    expect shares(buy("p2", 2)) == [(1, 200)]

    helpers.skip_to("2027-04-01T00:00:00Z")
    expect shares(buy("p3", 2)) == [(1, 500)]
    expect reversed(refund("r2", 1, 6000)) == [(1, 300)]
    expect shares(buy("p4", 2)).is_empty()
  })
}

test "a partial refund goes by proportion, even if the purchase reached the pool's limit" {
  with_purchase(released_at_once, () => {
    expect shares(buy("p2", cy, 100_000)) == [(bo, 2500), (ann, 1500)]
    expect reversed(refund("r1", 2, 50_000)) == [(bo, 1250), (ann, 750)]
    expect balances().0 == [(ann, 0, 1050), (bo, 0, 1750)]
  })
}

test "a lower cap takes nothing back, and a refund doesn't top up a reward that it cut" {
  with_purchase(released_at_once, () => {
    set_plan(Terms { ..released_at_once, monthly_cap_cents: 400 })
    expect shares(buy("p2", cy)) == [(ann, 100)]
    expect balances().0 == [(ann, 0, 400), (bo, 0, 500)]

    expect reversed(refund("r1", 1, 10_000)) == [(bo, 500), (ann, 300)]
    expect balances().0 == [(ann, 0, 100)]
    expect shares(buy("p3", cy)) == [(bo, 400), (ann, 300)]
  })
}
