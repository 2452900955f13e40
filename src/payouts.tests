import keys { KeyChecks }
import tasks
import server/scenarios { Reply }
import server/test_db
import ./helpers {
  admin, ann, balances, bo, buy, cy, lines, moment, noon, overlap, paid, pay_out, refund,
  released_at_once, send_back, set_clock, settle, shares, usual_terms, with_purchase,
}
import ./rewards { Terms }

with scenarios
with Keys, KeyChecks = helpers.fake_keys()

fn statement(customer: Int, month: Str) -> Reply {
  admin().get("/customers/{customer}/statements/2027-{month}")
}

test "a run pays what's been released to those who are owed its minimum, once" {
  with_purchase(usual_terms, () => {
    set_clock(noon("03-31") - 1us)
    expect paid(pay_out("a")).is_empty()

    set_clock(noon("03-31"))
    run = pay_out("b", 500)
    expect paid(run) == [(bo, 1, 500)] and moment(run.text_at("posted_at")) == noon("03-31")
    expect run.text_at("reference") == "b" and run.int_at("minimum_cents") == 500
    expect admin().get("/payout-runs/2/payouts").json_at("items.0")
      == `{"id":1,"customer_id":2,"number":1,"cents":500,"returned_at":null}`

    expect pay_out("b", 500).body == run.body and paid(pay_out("a")).is_empty()
    refused = pay_out("b")
    expect refused.status() == 409 and refused.text_at("code") == "reference_used"
    expect paid(pay_out("c", 301)).is_empty() and paid(pay_out("d")) == [(ann, 1, 300)]
  })
}

test "the books follow a spring of payouts, a late refund, a return and a pause" {
  with_purchase(usual_terms, () => {
    set_clock(noon("03-31") - 1us)
    expect paid(pay_out("a")).is_empty() and balances().1 == [800, 0, 0]

    set_clock(noon("03-31"))
    expect paid(pay_out("b", 500)) == [(bo, 1, 500)]
    march = statement(bo, "03")
    expect lines(march) == ["awarded 500", "released 500", "paid 500"]
    expect march.json_at("closing") == `{"held_cents":0,"released_cents":500,"owed_cents":0}`

    set_clock(noon("04-02"))
    expect shares(refund("r1", 1, 2500), "reversals") == [(bo, 125), (ann, 75)]
    expect balances() == ([(ann, 0, 225), (bo, 0, -125)], [0, 225, 125])
    expect statement(bo, "03").body == march.body

    set_clock(noon("04-03"))
    expect shares(buy("p2", cy, 4000)) == [(bo, 200), (ann, 120)]
    set_clock(noon("04-04"))
    helpers.set_active(ann, false)
    set_clock(noon("04-05"))
    expect paid(pay_out("c")) == [(ann, 1, 225)]
    expect balances().0 == [(ann, 120, 0), (bo, 200, -125)]

    set_clock(noon("04-06"))
    expect send_back(2).status() == 200
    helpers.set_paused(ann, true)
    set_clock(noon("04-07"))
    expect moment(send_back(2).text_at("returned_at")) == noon("04-06")
    april = statement(ann, "04")
    expect april.int_at("opening.owed_cents") == 300
    expect april.int_at("paid_cents") == 225 and april.int_at("returned_cents") == 225
    expect april.json_at("closing") == `{"held_cents":120,"released_cents":225,"owed_cents":225}`
    expect paid(pay_out("c")) == [(ann, 1, 225)]

    set_clock(noon("05-04"))
    expect paid(pay_out("d")) == [(bo, 2, 75)] and balances().0 == [(ann, 0, 345)]
    helpers.set_paused(ann, false)
    expect paid(pay_out("e")) == [(ann, 2, 345)]
    expect balances().0.is_empty() and balances().1 == [0, 0, 0]
  })
}

test "later releases clear a debt before anything more is paid" {
  with_purchase(released_at_once, () => {
    _ = (pay_out("a"), refund("r1", 1, 5000), buy("p2", cy, 4000))
    expect paid(pay_out("b")).is_empty()
    _ = buy("p3", cy, 2000)
    expect paid(pay_out("c")) == [(ann, 2, 30), (bo, 2, 50)]
  })
}

test "a run pays an inactive customer, and passes over a paused one, who still earns" {
  with_purchase(released_at_once, () => {
    helpers.set_active(ann, false)
    helpers.set_paused(bo, true)
    expect paid(pay_out("a")) == [(ann, 1, 300)]
    expect shares(buy("p2", cy)) == [(bo, 500)] and paid(pay_out("b")).is_empty()
    helpers.set_paused(bo, false)
    expect paid(pay_out("c")) == [(bo, 1, 1000)]
  })
}

test "a returned payout is owed again, once, and its run stays as it was" {
  with_purchase(released_at_once, () => {
    run = pay_out("a")
    set_clock(noon("03-02"))
    returns = simulate(only: [], () => tasks.map_index(3, _ => send_back(1)))
    expect returns.all(reply => reply.status() == 200 and reply.body == returns[0].body)
    expect moment(returns[0].text_at("returned_at")) == noon("03-02")
    expect admin().get("/payout-runs/1/payouts").json_at("items.0") == returns[0].body
    expect paid(pay_out("b")) == [(ann, 2, 300)]

    set_clock(noon("03-03"))
    expect send_back(1).body == returns[0].body and paid(pay_out("c")).is_empty()
    expect pay_out("a").body == run.body and send_back(4).status() == 404
  })
}

fn expect_wrong_payout(reply: Reply) {
  expect reply.status() == 409 and reply.text_at("code") == "wrong_payout"
}

test "a return is refused if its body describes another payout, or can't be read" {
  with_purchase(released_at_once, () => {
    expect paid(pay_out("a")) == [(ann, 1, 300), (bo, 1, 500)]
    to_bo = `{"customer_id": 2, "cents": 500}`
    for body in [to_bo, `{"customer_id": 2}`, `{"customer_id": 1, "cents": 500}`] {
      expect_wrong_payout(send_back(1, body))
    }

    for body in [`{"customer": 1}`, `{"cents": "300"}`, `{`, `{"cents": null}`, `null`, `[]`, " "] {
      expect send_back(1, body).status() == 400
    }

    expect balances().0.is_empty()

    returned = send_back(2, to_bo)
    expect returned.status() == 200 and send_back(2, to_bo).body == returned.body
    expect_wrong_payout(send_back(2, `{"cents": 499}`))
    expect paid(pay_out("b")) == [(bo, 2, 500)]

    expect send_back(1).status() == 200 and send_back(3, `{}`).status() == 200
    expect send_back(99, `{"cents": 300}`).status() == 404
    expect balances().0 == [(ann, 0, 300), (bo, 0, 500)]
  })
}

fn all_payouts() -> List<helpers.Payout> { helpers.payouts_of(1) + helpers.payouts_of(2) }

test "a return changes only the payout that both its path and its body describe" {
  customer_id: Int? = each(none, ann, bo, cy)
  cents: Int? = each(none, 300, 500, 0)
  was_returned = each(false, true)
  body = json.encode(Description { customer_id, cents })
  with_purchase(released_at_once, () => {
    // Each payout shares its customer with one of the others, and its sum with another.
    _ = (pay_out("a"), buy("p2", bo), helpers.move_under(bo, none), buy("p3", cy, 6000))
    expect paid(pay_out("b")) == [(ann, 2, 500), (bo, 2, 300)]

    for id in 1..=4 {
      if was_returned { _ = send_back(id) }
      var expected = all_payouts()
      reply = send_back(id, body)

      edit named = expected[id - 1]
      if (customer_id else named.customer_id) == named.customer_id
          and (cents else named.cents) == named.cents {
        named.returned_at = noon("03-01")
        expect json.decode<helpers.Payout>(reply.body) == named
      } else {
        expect_wrong_payout(reply)
      }

      expect all_payouts() == expected
    }
  })
}

test "a return isn't dated before its payout" {
  with_purchase(usual_terms, () => {
    set_clock(noon("04-05"))
    _ = pay_out("a")
    set_clock(noon("04-04"))
    expect moment(send_back(1).text_at("returned_at")) == noon("04-05")
    expect paid(pay_out("b")).is_empty()
  })
}

test "runs that are sent together pay each customer once, and make no room under a cap" {
  with_purchase(Terms { ..released_at_once, monthly_cap_cents: 500 }, () => {
    runs = simulate(only: [], () => tasks.map_index(10, at => pay_out("run {at}")))
    expect runs.flat_map(run => paid(run)) == [(ann, 1, 300), (bo, 1, 500)]
    expect shares(buy("p2", cy)) == [(ann, 200)]
  })
}

test "copies of one run that are sent together get the same answer" {
  with_purchase(released_at_once, () => {
    runs = simulate(only: [], () => tasks.map_index(3, _ => pay_out("a")))
    expect runs.all(run => run.body == runs[0].body) and paid(runs[0]).size == 2
  })
}

test "runs are listed newest first, in pages" {
  with_purchase(released_at_once, () => {
    runs = [pay_out("a"), pay_out("b"), pay_out("c")]
    first = admin().get("/payout-runs?limit=2")
    expect first.json_at("items") == "[{runs[2].body},{runs[1].body}]"
    rest = admin().get("/payout-runs?after={first.text_at("next")}")
    expect rest.json_at("items") == "[{runs[0].body}]"
  })
}

test "a run needs a reference and a minimum of at least a cent" {
  with_purchase(released_at_once, () => {
    expect pay_out("a", 0).status() == 400 and pay_out("").status() == 400
    expect admin().post("/payout-runs", `{"reference":"a"}`).status() == 400
    expect admin().get("/payout-runs/1/payouts").status() == 404
    expect paid(pay_out("a", Int.max_value())).is_empty()
  })
}

test "a purchase, a refund and a run can have the same reference" {
  with_purchase(released_at_once, () => {
    expect refund("p1", 1, 2000).status() == 201
    expect paid(pay_out("p1")) == [(ann, 1, 240), (bo, 1, 400)]
  })
}

test "a return's body is read before its payout is looked for" {
  with_purchase(released_at_once, () => {
    expect send_back(99, `{`).status() == 400 and send_back(99).status() == 404
  })
}

// ## Runs that overlap other writes

// Overlaps a refund from just before the release with a run from just after it.
fn overlap_release(query: Sql) -> (Reply, Reply) {
  set_clock(noon("03-31") - 1s)
  overlap(
    query,
    () => refund("r1", 1, 2500),
    () => {
      set_clock(noon("03-31"))
      pay_out("a")
    },
  )
}

test "a run waits for a refund that already has its date, and deducts it" {
  with_purchase(usual_terms, () => {
    (_, run) = overlap_release("select id from reward for update")
    expect paid(run) == [(ann, 1, 225), (bo, 1, 375)]
    expect lines(statement(bo, "03"))[1..]
      == ["reversed_while_held 125", "released 375", "paid 375"]
  })
}

test "a refund that began before a run, but is too late for it, is dated after it" {
  with_purchase(usual_terms, () => {
    (refunded, run) = overlap_release("select id from purchase for update")
    expect paid(run) == [(ann, 1, 300), (bo, 1, 500)]
    expect moment(refunded.text_at("posted_at")) == noon("03-31") + 1us

    set_clock(noon("04-01"))
    expect lines(statement(bo, "03"))[1..]
      == ["released 500", "paid 500", "reversed_after_release 125"]
  })
}

test "other writes go on during a run, which counts those that are saved before it reads" {
  with_purchase(released_at_once, () => {
    set_clock(noon("03-02"))
    (run, _) = overlap(
      "lock table payout in share mode",
      () => pay_out("a"),
      () => {
        set_clock(noon("03-02") - 1s)
        helpers.set_paused(ann, true)
        (bought, refunded) = (buy("p2", cy), refund("r1", 1, 2500))
        expect bought.status() == 201 and refunded.status() == 201
        expect test_db.rows("select id from payout_run").is_empty()
        refunded
      },
    )

    set_clock(noon("03-03"))
    expect paid(run) == [(bo, 1, 875)]
    expect lines(statement(bo, "03"))[4..] == ["paid 875", "reversed_after_release 125"]
  })
}

test "with the clock set back, a run pays nothing that's held, and follows the last run" {
  with_purchase(usual_terms, () => {
    set_clock(noon("12-01"))
    _ = pay_out("a", 500)
    set_clock(noon("03-02"))
    _ = buy("p2", cy)
    run = pay_out("b")
    expect paid(run).is_empty() and moment(run.text_at("posted_at")) == noon("12-01")
  })
}

// ## Settlements

fn expect_cannot_settle(reply: Reply, why: Str) {
  expect reply.status() == 409 and reply.text_at("code") == "cannot_settle"
  expect reply.text_at("error").contains(why)
}

test "settlements clear one account at a time, through a return, refunds and a pause" {
  with_purchase(usual_terms, () => {
    set_clock(noon("04-01"))
    ordinary = pay_out("april", 1000)
    expect paid(ordinary).is_empty() and not ordinary.contains("customer_id")
    helpers.set_active(bo, false)
    records = admin().get("/customers").body

    set_clock(noon("04-02"))
    run = settle("bo-last", bo)
    expect paid(run) == [(bo, 1, 500)] and balances().0 == [(ann, 0, 300)]
    expect run.int_at("customer_id") == bo and run.int_at("minimum_cents") == 1
    april = statement(bo, "04")
    expect lines(april) == ["paid 500"]
    expect april.json_at("closing") == `{"held_cents":0,"released_cents":500,"owed_cents":0}`

    expect settle("bo-last", bo).body == run.body
    for refused in [settle("bo-last", ann), settle("april", ann), pay_out("bo-last")] {
      expect refused.status() == 409 and refused.text_at("code") == "reference_used"
    }

    expect_cannot_settle(settle("bo-again", bo), "nothing to pay")
    expect_cannot_settle(settle("cy-last", cy), "nothing to pay")
    expect admin().get("/payout-runs").json_at("items") == "[{run.body},{ordinary.body}]"

    set_clock(noon("04-03"))
    expect send_back(1).status() == 200 and settle("bo-last", bo).body == run.body
    expect balances().0 == [(ann, 0, 300), (bo, 0, 500)]
    set_clock(noon("04-04"))
    expect shares(refund("r1", 1, 2500), "reversals") == [(bo, 125), (ann, 75)]
    set_clock(noon("04-05"))
    expect paid(settle("bo-again", bo)) == [(bo, 2, 375)]

    set_clock(noon("04-06"))
    helpers.set_paused(ann, true)
    expect_cannot_settle(settle("ann-last", ann), "paused")
    helpers.set_paused(ann, false)
    expect paid(settle("ann-last", ann)) == [(ann, 1, 225)] and balances().0.is_empty()
    expect admin().get("/customers").body == records

    set_clock(noon("04-07"))
    _ = refund("r2", 1, 2500)
    expect_cannot_settle(settle("bo-third", bo), "nothing to pay")
    expect balances().0 == [(ann, 0, -75), (bo, 0, -125)]
  })
}

test "an account can't be settled until its last reward is released" {
  with_purchase(usual_terms, () => {
    expect_cannot_settle(settle("a", bo), "held until 2027-03-31T12:00:00")
    set_clock(noon("03-10"))
    expect shares(buy("p2", cy, 20)) == [(bo, 1)]

    set_clock(noon("04-09") - 1us)
    expect_cannot_settle(settle("a", bo), "held until 2027-04-09T12:00:00")
    expect balances().0 == [(ann, 0, 300), (bo, 1, 500)]
    expect paid(settle("b", ann)) == [(ann, 1, 300)]

    set_clock(noon("04-09"))
    expect paid(settle("a", bo)) == [(bo, 1, 501)] and balances().0.is_empty()
  })
}

test "a refusal names a pause before a held reward, and that before a debt" {
  with_purchase(released_at_once, () => {
    _ = (pay_out("a"), refund("r1", 1, 5000))
    helpers.set_plan(usual_terms)
    _ = buy("p2", cy)
    expect balances().0 == [(ann, 300, -150), (bo, 500, -250)]

    helpers.set_paused(bo, true)
    expect_cannot_settle(settle("bo-last", bo), "paused")
    helpers.set_paused(bo, false)
    expect_cannot_settle(settle("bo-last", bo), "held until 2027-03-31T12:00:00")
    set_clock(noon("03-31"))
    expect paid(settle("bo-last", bo)) == [(bo, 2, 250)]
  })
}

test "one cent is settled, and a held reward that's been reversed in full doesn't stop it" {
  with_purchase(usual_terms, () => {
    set_clock(noon("04-01"))
    _ = (refund("r1", 1, 9980), buy("p2", cy), refund("r2", 2, 10_000))
    expect paid(settle("a", bo)) == [(bo, 1, 1)] and balances().0.is_empty()
  })
}

test "copies of a settlement get the same run, whether they're sent together or later" {
  with_purchase(released_at_once, () => {
    runs = simulate(only: [], () => tasks.map_index(5, _ => settle("a", bo)))
    expect runs.all(run => run.status() == 201 and run.body == runs[0].body)
    expect paid(runs[0]) == [(bo, 1, 500)] and balances().0 == [(ann, 0, 300)]

    _ = buy("p2", cy)
    expect settle("a", bo).body == runs[0].body
    helpers.set_paused(bo, true)
    expect settle("a", bo).body == runs[0].body
    expect balances().0 == [(ann, 0, 600), (bo, 0, 500)]
  })
}

test "a settlement needs a reference and a known customer" {
  with_purchase(released_at_once, () => {
    expect settle("", bo).status() == 400
    expect admin().post("/customers/{bo}/settle", `{}`).status() == 400
    expect settle("a", 4).status() == 404
    expect settle("a", bo).status() == 201 and settle("a", 4).status() == 404
  })
}

test "a reference that's sent for two customers and a run at once goes to one of them" {
  with_purchase(released_at_once, () => {
    replies = simulate(only: [], () => tasks.map_index(3, at => {
      if at == 0 { pay_out("a") } else { settle("a", at) }
    }))

    expect replies.map(reply => reply.status()).sorted() == [201, 409, 409]
    expect replies.count(reply => reply.contains("reference_used")) == 2
  })
}

test "a settlement waits for a refund that already has its date, and pays only what that leaves" {
  cents = each(2500, 10_000)
  with_purchase(released_at_once, () => {
    (_, run) = overlap(
      "select id from reward for update",
      () => refund("r1", 1, cents),
      () => {
        set_clock(noon("03-02"))
        settle("a", bo)
      },
    )

    if cents == 2500 {
      expect paid(run) == [(bo, 1, 375)] and balances().0 == [(ann, 0, 225)]
    } else {
      expect_cannot_settle(run, "nothing to pay")
      expect test_db.rows("select id from payout_run").is_empty()
    }
  })
}

test "a refused settlement doesn't move the date of a later refund or run" {
  with_purchase(released_at_once, () => {
    set_clock(noon("12-01"))
    expect_cannot_settle(settle("a", cy), "nothing to pay")
    set_clock(noon("03-02"))
    for reply in [refund("r1", 1, 2500), pay_out("a")] {
      expect moment(reply.text_at("posted_at")) == noon("03-02")
    }
  })
}

// ## Waiting for a turn

test "a settlement whose customer is paused while it waits is refused, and keeps no reference" {
  with_purchase(released_at_once, () => {
    replies =
      helpers.during_a_run(() => [settle("bo-last", bo)], () => helpers.set_paused(bo, true))
    expect_cannot_settle(replies[0], "paused")
    expect not admin().get("/payout-runs").contains("bo-last")

    helpers.set_paused(bo, false)
    expect paid(settle("bo-last", bo)) == [(bo, 1, 500)]
  })
}
