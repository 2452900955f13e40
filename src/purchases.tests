import keys { KeyChecks }
import tasks
import server/scenarios
import server/test_db
import ./helpers { add_chain, admin, buy, set_plan, shares, skip_to, usual_terms, with_server }

with scenarios
with Keys, KeyChecks = helpers.fake_keys()

test "a purchase rewards the nearest referrers, and less at each step" {
  with_server(() => {
    set_plan()
    _ = add_chain(["Ann", "Bo", "Cy", "Di", "Ed"])
    bought = buy("p1", 5)
    expect bought.status() == 201 and bought.int_at("pool_cents") == 1000
    expect shares(bought) == [(4, 500), (3, 300), (2, 200)]
    expect bought.text_at("refund_period_ends_at").starts_with("2027-03-31T09:")
    expect admin().get("/purchases/1").body == bought.body

    expect shares(buy("p2", 2)) == [(1, 500)]
    expect shares(buy("p3", 1)).is_empty()
    expect shares(buy("p4", 5, 20)) == [(4, 1)]
  })
}

test "an inactive customer is skipped until they're active again" {
  with_server(() => {
    set_plan()
    _ = add_chain(["Ann", "Bo", "Cy", "Di", "Ed"])
    helpers.set_active(4, false)
    expect shares(buy("p1", 5)) == [(3, 500), (2, 300), (1, 200)]
    helpers.set_active(4, true)
    expect shares(buy("p2", 5)) == [(4, 500), (3, 300), (2, 200)]
  })
}

test "the cap holds to the end of the month, and then starts again" {
  with_server(() => {
    set_plan(Terms { ..usual_terms, monthly_cap_cents: 700 })
    _ = add_chain(["Ann", "Bo", "Cy"])
    expect shares(buy("p1", 3)) == [(2, 500), (1, 300)]
    expect shares(buy("p2", 3)) == [(2, 200), (1, 300)]
    skip_to("2027-03-31T23:59:59Z")
    expect shares(buy("p3", 3)) == [(1, 100)]
    skip_to("2027-04-01T00:00:00Z")
    expect shares(buy("p4", 3)) == [(2, 500), (1, 300)]
  })
}

test "purchases that arrive together can't pass a cap" {
  with_server(() => {
    set_plan(Terms { ..usual_terms, monthly_cap_cents: 700 })
    _ = add_chain(["Ann", "Bo"])
    replies = simulate(only: [], () => tasks.map_index(3, at => buy("p{at}", 2)))
    expect replies.flat_map(reply => shares(reply)).sorted() == [(1, 200), (1, 500)]
  })
}

test "a reference counts once, even if it's sent twice at once" {
  with_server(() => {
    set_plan()
    _ = add_chain(["Ann", "Bo"])
    replies = simulate(only: [], () => tasks.map_index(2, _ => buy("p1", 2)))
    expect replies[0].status() == 201 and replies[0].body == replies[1].body
    expect buy("p1", 2, 9999).text_at("code") == "reference_used"
    expect buy("p1", 1).text_at("code") == "reference_used"
    expect test_db.rows("select * from reward").size == 1
  })
}

test "a purchase needs a plan, a buyer and an amount in range" {
  with_server(() => {
    _ = add_chain(["Ann", "Bo"])
    expect buy("p1", 2).text_at("code") == "no_plan"
    set_plan()
    expect buy("p1", 3).text_at("code") == "unknown_customer"
    for cents in [-1, 0, rewards.max_cents + 1] { expect buy("p1", 2, cents).status() == 400 }
    expect buy("", 2).status() == 400 and admin().get("/purchases/1").status() == 404
    expect shares(buy("p1", 2, rewards.max_cents)) == [(1, 2500)]
  })
}
