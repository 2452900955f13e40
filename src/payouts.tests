import keys { KeyChecks }
import tasks
import server/scenarios { Reply }
import ./helpers {
  admin, ann, balances, bo, buy, cy, moment, noon, paid, pay_out, released_at_once, send_back,
  set_clock, usual_terms, with_purchase,
}

with scenarios
with Keys, KeyChecks = helpers.fake_keys()

test "a returned payout is owed again, once, and its run stays as it was" {
  with_purchase(released_at_once, () => {
    run = pay_out("a")
    set_clock(noon("03-02"))
    returns = simulate(only: [], () => tasks.map_index(3, _ => send_back(1)))
    expect returns.all(reply => reply.status() == 200 and reply.body == returns[0].body)
    expect moment(returns[0].text_at("returned_at")) == noon("03-02")
    expect admin().get("/payout-runs/1/payouts").json_at("items.0") == returns[0].body
    expect paid(pay_out("b")) == [(ann, 2, 300)]

    set_clock(noon("03-03"))
    expect send_back(1).body == returns[0].body and paid(pay_out("c")).is_empty()
    expect pay_out("a").body == run.body and send_back(4).status() == 404
  })
}

fn expect_wrong_payout(reply: Reply) {
  expect reply.status() == 409 and reply.text_at("code") == "wrong_payout"
}

test "a return is refused if its body describes another payout, or can't be read" {
  with_purchase(released_at_once, () => {
    expect paid(pay_out("a")) == [(ann, 1, 300), (bo, 1, 500)]
    to_bo = `{"customer_id": 2, "cents": 500}`
    for body in [to_bo, `{"customer_id": 2}`, `{"customer_id": 1, "cents": 500}`] {
      expect_wrong_payout(send_back(1, body))
    }

    for body in [`{"customer": 1}`, `{"cents": "300"}`, `{`, `{"cents": null}`, `null`, `[]`, " "] {
      expect send_back(1, body).status() == 400
    }

    expect balances().0.is_empty()

    returned = send_back(2, to_bo)
    expect returned.status() == 200 and send_back(2, to_bo).body == returned.body
    expect_wrong_payout(send_back(2, `{"cents": 499}`))
    expect paid(pay_out("b")) == [(bo, 2, 500)]

    expect send_back(1).status() == 200 and send_back(3, `{}`).status() == 200
    expect send_back(99, `{"cents": 300}`).status() == 404
    expect balances().0 == [(ann, 0, 300), (bo, 0, 500)]
  })
}

fn all_payouts() -> List<helpers.Payout> { helpers.payouts_of(1) + helpers.payouts_of(2) }

test "a return changes only the payout that both its path and its body describe" {
  customer_id: Int? = each(none, ann, bo, cy)
  cents: Int? = each(none, 300, 500, 0)
  was_returned = each(false, true)
  body = json.encode(Description { customer_id, cents })
  with_purchase(released_at_once, () => {
    // Each payout shares its customer with one of the others, and its sum with another.
    _ = (pay_out("a"), buy("p2", bo), helpers.move_under(bo, none), buy("p3", cy, 6000))
    expect paid(pay_out("b")) == [(ann, 2, 500), (bo, 2, 300)]

    for id in 1..=4 {
      if was_returned { _ = send_back(id) }
      var expected = all_payouts()
      reply = send_back(id, body)

      edit named = expected[id - 1]
      if (customer_id else named.customer_id) == named.customer_id
          and (cents else named.cents) == named.cents {
        named.returned_at = noon("03-01")
        expect json.decode<helpers.Payout>(reply.body) == named
      } else {
        expect_wrong_payout(reply)
      }

      expect all_payouts() == expected
    }
  })
}

test "a return isn't dated before its payout" {
  with_purchase(usual_terms, () => {
    set_clock(noon("04-05"))
    _ = pay_out("a")
    set_clock(noon("04-04"))
    expect moment(send_back(1).text_at("returned_at")) == noon("04-05")
    expect paid(pay_out("b")).is_empty()
  })
}

test "a return's body is read before its payout is looked for" {
  with_purchase(released_at_once, () => {
    expect send_back(99, `{`).status() == 400 and send_back(99).status() == 404
  })
}
