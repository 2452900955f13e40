import keys { KeyChecks }
import tasks
import server/scenarios { Reply }
import server/test_db
import ./helpers {
  admin, ann, balances, bo, buy, cy, lines, moment, noon, overlap, paid, pay_out, refund,
  released_at_once, send_back, set_clock, settle, shares, statement, usual_terms, with_purchase,
}

with scenarios
with Keys, KeyChecks = helpers.fake_keys()

fn expect_cannot_settle(reply: Reply, why: Str) {
  expect reply.status() == 409 and reply.text_at("code") == "cannot_settle"
  expect reply.text_at("error").contains(why)
}

test "settlements clear one account at a time, through a return, refunds and a pause" {
  with_purchase(usual_terms, () => {
    set_clock(noon("04-01"))
    ordinary = pay_out("april", 1000)
    expect paid(ordinary).is_empty() and not ordinary.contains("customer_id")
    helpers.set_active(bo, false)
    records = admin().get("/customers").body

    set_clock(noon("04-02"))
    run = settle("bo-last", bo)
    expect paid(run) == [(bo, 1, 500)] and balances().0 == [(ann, 0, 300)]
    expect run.int_at("customer_id") == bo and run.int_at("minimum_cents") == 1
    april = statement(bo, "04")
    expect lines(april) == ["paid 500"]
    expect april.json_at("closing") == `{"held_cents":0,"released_cents":500,"owed_cents":0}`

    expect settle("bo-last", bo).body == run.body
    for refused in [settle("bo-last", ann), settle("april", ann), pay_out("bo-last")] {
      expect refused.status() == 409 and refused.text_at("code") == "reference_used"
    }

    expect_cannot_settle(settle("bo-again", bo), "nothing to pay")
    expect_cannot_settle(settle("cy-last", cy), "nothing to pay")
    expect admin().get("/payout-runs").json_at("items") == "[{run.body},{ordinary.body}]"

    set_clock(noon("04-03"))
    expect send_back(1).status() == 200 and settle("bo-last", bo).body == run.body
    expect balances().0 == [(ann, 0, 300), (bo, 0, 500)]
    set_clock(noon("04-04"))
    expect shares(refund("r1", 1, 2500), "reversals") == [(bo, 125), (ann, 75)]
    set_clock(noon("04-05"))
    expect paid(settle("bo-again", bo)) == [(bo, 2, 375)]

    set_clock(noon("04-06"))
    helpers.set_paused(ann, true)
    expect_cannot_settle(settle("ann-last", ann), "paused")
    helpers.set_paused(ann, false)
    expect paid(settle("ann-last", ann)) == [(ann, 1, 225)] and balances().0.is_empty()
    expect admin().get("/customers").body == records

    set_clock(noon("04-07"))
    _ = refund("r2", 1, 2500)
    expect_cannot_settle(settle("bo-third", bo), "nothing to pay")
    expect balances().0 == [(ann, 0, -75), (bo, 0, -125)]
  })
}

test "an account can't be settled until its last reward is released" {
  with_purchase(usual_terms, () => {
    expect_cannot_settle(settle("a", bo), "held until 2027-03-31T12:00:00")
    set_clock(noon("03-10"))
    expect shares(buy("p2", cy, 20)) == [(bo, 1)]

    set_clock(noon("04-09") - 1us)
    expect_cannot_settle(settle("a", bo), "held until 2027-04-09T12:00:00")
    expect balances().0 == [(ann, 0, 300), (bo, 1, 500)]
    expect paid(settle("b", ann)) == [(ann, 1, 300)]

    set_clock(noon("04-09"))
    expect paid(settle("a", bo)) == [(bo, 1, 501)] and balances().0.is_empty()
  })
}

test "a refusal names a pause before a held reward, and that before a debt" {
  with_purchase(released_at_once, () => {
    _ = (pay_out("a"), refund("r1", 1, 5000))
    helpers.set_plan(usual_terms)
    _ = buy("p2", cy)
    expect balances().0 == [(ann, 300, -150), (bo, 500, -250)]

    helpers.set_paused(bo, true)
    expect_cannot_settle(settle("bo-last", bo), "paused")
    helpers.set_paused(bo, false)
    expect_cannot_settle(settle("bo-last", bo), "held until 2027-03-31T12:00:00")
    set_clock(noon("03-31"))
    expect paid(settle("bo-last", bo)) == [(bo, 2, 250)]
  })
}

test "one cent is settled, and a held reward that's been reversed in full doesn't stop it" {
  with_purchase(usual_terms, () => {
    set_clock(noon("04-01"))
    _ = (refund("r1", 1, 9980), buy("p2", cy), refund("r2", 2, 10_000))
    expect paid(settle("a", bo)) == [(bo, 1, 1)] and balances().0.is_empty()
  })
}

test "copies of a settlement get the same run, whether they're sent together or later" {
  with_purchase(released_at_once, () => {
    runs = simulate(only: [], () => tasks.map_index(5, _ => settle("a", bo)))
    expect runs.all(run => run.status() == 201 and run.body == runs[0].body)
    expect paid(runs[0]) == [(bo, 1, 500)] and balances().0 == [(ann, 0, 300)]

    _ = buy("p2", cy)
    expect settle("a", bo).body == runs[0].body
    helpers.set_paused(bo, true)
    expect settle("a", bo).body == runs[0].body
    expect balances().0 == [(ann, 0, 600), (bo, 0, 500)]
  })
}

test "a settlement needs a reference and a known customer" {
  with_purchase(released_at_once, () => {
    expect settle("", bo).status() == 400
    expect admin().post("/customers/{bo}/settle", `{}`).status() == 400
    expect settle("a", 4).status() == 404
    expect settle("a", bo).status() == 201 and settle("a", 4).status() == 404
  })
}

test "a reference that's sent for two customers and a run at once goes to one of them" {
  with_purchase(released_at_once, () => {
    replies = simulate(only: [], () => tasks.map_index(3, at => {
      if at == 0 { pay_out("a") } else { settle("a", at) }
    }))

    expect replies.map(reply => reply.status()).sorted() == [201, 409, 409]
    expect replies.count(reply => reply.contains("reference_used")) == 2
  })
}

test "a settlement waits for a refund that already has its date, and pays only what that leaves" {
  cents = each(2500, 10_000)
  with_purchase(released_at_once, () => {
    (_, run) = overlap(
      "select id from reward for update",
      () => refund("r1", 1, cents),
      () => {
        set_clock(noon("03-02"))
        settle("a", bo)
      },
    )

    if cents == 2500 {
      expect paid(run) == [(bo, 1, 375)] and balances().0 == [(ann, 0, 225)]
    } else {
      expect_cannot_settle(run, "nothing to pay")
      expect test_db.rows("select id from payout_run").is_empty()
    }
  })
}

test "a refused settlement doesn't move the date of a later refund or run" {
  with_purchase(released_at_once, () => {
    set_clock(noon("12-01"))
    expect_cannot_settle(settle("a", cy), "nothing to pay")
    set_clock(noon("03-02"))
    for reply in [refund("r1", 1, 2500), pay_out("a")] {
      expect moment(reply.text_at("posted_at")) == noon("03-02")
    }
  })
}

test "a settlement whose customer is paused while it waits is refused, and keeps no reference" {
  with_purchase(released_at_once, () => {
    replies =
      helpers.during_a_run(() => [settle("bo-last", bo)], () => helpers.set_paused(bo, true))
    expect_cannot_settle(replies[0], "paused")
    expect not admin().get("/payout-runs").contains("bo-last")

    helpers.set_paused(bo, false)
    expect paid(settle("bo-last", bo)) == [(bo, 1, 500)]
  })
}
