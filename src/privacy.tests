// What a customer mustn't learn: who bought, for how much, and what anyone else has earned.
import keys { KeyChecks }
import server/scenarios { Reply }
import server/two_worlds
import ./helpers { add_chain, as_customer, buy, enroll, moment, refund, set_clock, set_plan }

with scenarios
with Keys, KeyChecks = helpers.fake_keys()

// Makes a purchase, and refunds a fifth of it twice.
fn buy_and_refund(reference: Str, buyer_id: Int, cents: Int = 10_000) -> Reply {
  bought = buy(reference, buyer_id, cents)
  for part in ["a", "b"] {
    expect refund("{reference}{part}", bought.int_at("id"), cents / 5).status() == 201
  }

  bought
}

// Returns a customer's statement for March, without their own id. A page's `next` holds its last
// line's sort keys, so this ends a page at every line.
fn pages_of(id: Int) -> List<Text> {
  (customer, path) =
    (as_customer("customer {id}", id), "/customers/{id}/statements/2027-03?limit=1")
  var page = customer.get(path), bodies = List<Text>()
  loop {
    bodies.push(page.body.replace("\"customer_id\":{id},", ""))
    if not page.contains("\"next\":\"") { return bodies }
    page = customer.get("{path}&after={page.text_at("lines.next")}")
  }
}

test "equal rewards give equal statements, whoever bought, for how much, and whatever others earned" {
  helpers.with_stopped_clock(() => {
    set_plan()
    (ann, bo) = (enroll("Ann"), enroll("Bo"))
    (cy, di, ed) = (enroll("Cy", ann), enroll("Di", bo), enroll("Ed", bo))
    (start, ends) = (moment("2027-03-01T09:00:00Z"), moment("2027-03-31T09:00:00Z"))

    // Each of these purchases fills the pool, so the rewards are the same.
    _ = (buy_and_refund("invoice-1", cy, 60_000), buy_and_refund("invoice-2", cy, 60_000))
    set_clock(ends)
    anns = pages_of(ann)
    expect anns.size == 8

    set_clock(start)
    _ = (buy_and_refund("order-3", di, 90_000), buy_and_refund("order-4", ed, 750_000))
    set_clock(ends)
    expect pages_of(bo) == anns and pages_of(ann) == anns
  })
}

test "equal payouts give equal statements, whichever runs made them and whoever else was paid" {
  helpers.with_stopped_clock(() => {
    set_plan(helpers.released_at_once)
    (ann, bo) = (enroll("Ann"), enroll("Bo"))
    for at, earner in [ann, bo] {
      _ = buy_and_refund("invoice {at}", enroll("Friend", earner))
      _ = (helpers.pay_out("first {at}"), helpers.send_back(2 * at + 1))
      _ = helpers.pay_out("second {at}")
    }

    expect pages_of(ann).size == 7 and pages_of(bo) == pages_of(ann)
  })
}

// This plays the scene with the secret and without it, and has Bo try every route in both.
test "no route tells a customer what another has earned or been paid" {
  set_time_limit(5m)
  two_worlds.run(helpers.with_server, worlds => {
    set_plan(helpers.released_at_once)
    _ = add_chain(["Ann", "Bo", "Cy"])
    (ann, bo) = (as_customer("ann", 1), as_customer("bo", 2))

    // Bo's own purchase rewards Ann alone, and Cy's rewards them both.
    _ = worlds.secretly(owner: ann, outsiders: [bo], () => {
      _ = buy("secret", 2)
      helpers.pay_out("secret")
    })

    _ = (buy("open", 3), helpers.pay_out("open"))
    worlds.also_get(["/customers/1/statements/2027-03", "/customers/2/statements/2027-03"])
  })
}
