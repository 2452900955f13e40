import keys { KeyChecks }
import tasks
import server/scenarios { Reply }
import server/test_db
import ./helpers {
  admin, ann, balances, bo, buy, cy, lines, moment, noon, overlap, paid, pay_out, refund,
  released_at_once, send_back, set_clock, shares, statement, usual_terms, with_purchase,
}
import ./rewards { Terms }

with scenarios
with Keys, KeyChecks = helpers.fake_keys()

test "a run pays what's been released to those who are owed its minimum, once" {
  with_purchase(usual_terms, () => {
    set_clock(noon("03-31") - 1us)
    expect paid(pay_out("a")).is_empty()

    set_clock(noon("03-31"))
    run = pay_out("b", 500)
    expect paid(run) == [(bo, 1, 500)] and moment(run.text_at("posted_at")) == noon("03-31")
    expect run.text_at("reference") == "b" and run.int_at("minimum_cents") == 500
    expect admin().get("/payout-runs/2/payouts").json_at("items.0")
      == `{"id":1,"customer_id":2,"number":1,"cents":500,"returned_at":null}`

    expect pay_out("b", 500).body == run.body and paid(pay_out("a")).is_empty()
    refused = pay_out("b")
    expect refused.status() == 409 and refused.text_at("code") == "reference_used"
    expect paid(pay_out("c", 301)).is_empty() and paid(pay_out("d")) == [(ann, 1, 300)]
  })
}

test "the books follow a spring of payouts, a late refund, a return and a pause" {
  with_purchase(usual_terms, () => {
    set_clock(noon("03-31") - 1us)
    expect paid(pay_out("a")).is_empty() and balances().1 == [800, 0, 0]

    set_clock(noon("03-31"))
    expect paid(pay_out("b", 500)) == [(bo, 1, 500)]
    march = statement(bo, "03")
    expect lines(march) == ["awarded 500", "released 500", "paid 500"]
    expect march.json_at("closing") == `{"held_cents":0,"released_cents":500,"owed_cents":0}`

    set_clock(noon("04-02"))
    expect shares(refund("r1", 1, 2500), "reversals") == [(bo, 125), (ann, 75)]
    expect balances() == ([(ann, 0, 225), (bo, 0, -125)], [0, 225, 125])
    expect statement(bo, "03").body == march.body

    set_clock(noon("04-03"))
    expect shares(buy("p2", cy, 4000)) == [(bo, 200), (ann, 120)]
    set_clock(noon("04-04"))
    helpers.set_active(ann, false)
    set_clock(noon("04-05"))
    expect paid(pay_out("c")) == [(ann, 1, 225)]
    expect balances().0 == [(ann, 120, 0), (bo, 200, -125)]

    set_clock(noon("04-06"))
    expect send_back(2).status() == 200
    helpers.set_paused(ann, true)
    set_clock(noon("04-07"))
    expect moment(send_back(2).text_at("returned_at")) == noon("04-06")
    april = statement(ann, "04")
    expect april.int_at("opening.owed_cents") == 300
    expect april.int_at("paid_cents") == 225 and april.int_at("returned_cents") == 225
    expect april.json_at("closing") == `{"held_cents":120,"released_cents":225,"owed_cents":225}`
    expect paid(pay_out("c")) == [(ann, 1, 225)]

    set_clock(noon("05-04"))
    expect paid(pay_out("d")) == [(bo, 2, 75)] and balances().0 == [(ann, 0, 345)]
    helpers.set_paused(ann, false)
    expect paid(pay_out("e")) == [(ann, 2, 345)]
    expect balances().0.is_empty() and balances().1 == [0, 0, 0]
  })
}

test "later releases clear a debt before anything more is paid" {
  with_purchase(released_at_once, () => {
    _ = (pay_out("a"), refund("r1", 1, 5000), buy("p2", cy, 4000))
    expect paid(pay_out("b")).is_empty()
    _ = buy("p3", cy, 2000)
    expect paid(pay_out("c")) == [(ann, 2, 30), (bo, 2, 50)]
  })
}

test "a run pays an inactive customer, and passes over a paused one, who still earns" {
  with_purchase(released_at_once, () => {
    helpers.set_active(ann, false)
    helpers.set_paused(bo, true)
    expect paid(pay_out("a")) == [(ann, 1, 300)]
    expect shares(buy("p2", cy)) == [(bo, 500)] and paid(pay_out("b")).is_empty()
    helpers.set_paused(bo, false)
    expect paid(pay_out("c")) == [(bo, 1, 1000)]
  })
}

test "runs that are sent together pay each customer once, and make no room under a cap" {
  with_purchase(Terms { ..released_at_once, monthly_cap_cents: 500 }, () => {
    runs = simulate(only: [], () => tasks.map_index(10, at => pay_out("run {at}")))
    expect runs.flat_map(run => paid(run)) == [(ann, 1, 300), (bo, 1, 500)]
    expect shares(buy("p2", cy)) == [(ann, 200)]
  })
}

test "copies of one run that are sent together get the same answer" {
  with_purchase(released_at_once, () => {
    runs = simulate(only: [], () => tasks.map_index(3, _ => pay_out("a")))
    expect runs.all(run => run.body == runs[0].body) and paid(runs[0]).size == 2
  })
}

test "runs are listed newest first, in pages" {
  with_purchase(released_at_once, () => {
    runs = [pay_out("a"), pay_out("b"), pay_out("c")]
    first = admin().get("/payout-runs?limit=2")
    expect first.json_at("items") == "[{runs[2].body},{runs[1].body}]"
    rest = admin().get("/payout-runs?after={first.text_at("next")}")
    expect rest.json_at("items") == "[{runs[0].body}]"
  })
}

test "a run needs a reference and a minimum of at least a cent" {
  with_purchase(released_at_once, () => {
    expect pay_out("a", 0).status() == 400 and pay_out("").status() == 400
    expect admin().post("/payout-runs", `{"reference":"a"}`).status() == 400
    expect admin().get("/payout-runs/1/payouts").status() == 404
    expect paid(pay_out("a", Int.max_value())).is_empty()
  })
}

test "a purchase, a refund and a run can have the same reference" {
  with_purchase(released_at_once, () => {
    expect refund("p1", 1, 2000).status() == 201
    expect paid(pay_out("p1")) == [(ann, 1, 240), (bo, 1, 400)]
  })
}

// ## Runs that overlap other writes

// Overlaps a refund from just before the release with a run from just after it.
fn overlap_release(query: Sql) -> (Reply, Reply) {
  set_clock(noon("03-31") - 1s)
  overlap(
    query,
    () => refund("r1", 1, 2500),
    () => {
      set_clock(noon("03-31"))
      pay_out("a")
    },
  )
}

test "a run waits for a refund that already has its date, and deducts it" {
  with_purchase(usual_terms, () => {
    (_, run) = overlap_release("select id from reward for update")
    expect paid(run) == [(ann, 1, 225), (bo, 1, 375)]
    expect lines(statement(bo, "03"))[1..]
      == ["reversed_while_held 125", "released 375", "paid 375"]
  })
}

test "a refund that began before a run, but is too late for it, is dated after it" {
  with_purchase(usual_terms, () => {
    (refunded, run) = overlap_release("select id from purchase for update")
    expect paid(run) == [(ann, 1, 300), (bo, 1, 500)]
    expect moment(refunded.text_at("posted_at")) == noon("03-31") + 1us

    set_clock(noon("04-01"))
    expect lines(statement(bo, "03"))[1..]
      == ["released 500", "paid 500", "reversed_after_release 125"]
  })
}

test "other writes go on during a run, which counts those that are saved before it reads" {
  with_purchase(released_at_once, () => {
    set_clock(noon("03-02"))
    (run, _) = overlap(
      "lock table payout in share mode",
      () => pay_out("a"),
      () => {
        set_clock(noon("03-02") - 1s)
        helpers.set_paused(ann, true)
        (bought, refunded) = (buy("p2", cy), refund("r1", 1, 2500))
        expect bought.status() == 201 and refunded.status() == 201
        expect test_db.rows("select id from payout_run").is_empty()
        refunded
      },
    )

    set_clock(noon("03-03"))
    expect paid(run) == [(bo, 1, 875)]
    expect lines(statement(bo, "03"))[4..] == ["paid 875", "reversed_after_release 125"]
  })
}

test "with the clock set back, a run pays nothing that's held, and follows the last run" {
  with_purchase(usual_terms, () => {
    set_clock(noon("12-01"))
    _ = pay_out("a", 500)
    set_clock(noon("03-02"))
    _ = buy("p2", cy)
    run = pay_out("b")
    expect paid(run).is_empty() and moment(run.text_at("posted_at")) == noon("12-01")
  })
}
