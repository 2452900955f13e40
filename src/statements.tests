import keys { KeyChecks }
import server/scenarios { Reply, anonymous }
import ./helpers {
  add_chain, admin, buy, hire, lines, moment, refund, set_clock, set_plan, skip_to, usual_terms,
  with_server, with_stopped_clock,
}
import ./rewards { Terms }

with scenarios
with Keys, KeyChecks = helpers.fake_keys()

fn anns(month: Str) -> Reply { admin().get("/customers/1/statements/{month}") }

// Returns what's held, and what's released.
fn balance(statement: Reply, name: Str) -> (Int, Int) {
  (statement.int_at("{name}.held_cents"), statement.int_at("{name}.released_cents"))
}

test "a reward is held until the refund period that it was awarded under ends" {
  with_server(() => {
    set_plan()
    _ = add_chain(["Ann", "Bo"])
    ends = time.parse(buy("p1", 2).text_at("refund_period_ends_at")) else panic("it's a time")
    set_plan(Terms { ..usual_terms, refund_days: 1 })

    skip_to(time.format(ends - 2s))
    expect balance(anns("2027-03"), "closing") == (500, 0)
    expect balance(anns("2027-12"), "closing") == (500, 0)  // It doesn't look ahead.
    skip_to(time.format(ends + 1s))
    expect balance(anns("2027-03"), "closing") == (0, 500)
    expect lines(anns("2027-03")) == ["awarded 500", "released 500"]
  })
}

test "a reward is released at the very moment that its refund period ends" {
  with_stopped_clock(() => {
    set_plan()
    _ = add_chain(["Ann", "Bo"])
    ends = moment("2027-03-31T09:00:00Z")
    expect moment(buy("p1", 2).text_at("refund_period_ends_at")) == ends

    set_clock(ends - 1us)
    _ = refund("r1", 1, 2000)
    expect lines(anns("2027-03")) == ["awarded 500", "reversed_while_held 100"]
    expect balance(anns("2027-03"), "closing") == (400, 0)

    set_clock(ends)
    expect balance(anns("2027-03"), "closing") == (0, 400)
    _ = refund("r2", 1, 3000)
    expect lines(anns("2027-03"))[2..] == ["released 400", "reversed_after_release 150"]
    expect balance(anns("2027-03"), "closing") == (0, 250)
  })
}

test "a clock that's set back doesn't show a reversal without the release that it came out of" {
  with_stopped_clock(() => {
    set_plan()
    _ = add_chain(["Ann", "Bo"])
    ends = moment(buy("p1", 2).text_at("refund_period_ends_at"))
    set_clock(ends + 1s)
    _ = refund("r1", 1, 2000)

    set_clock(ends - 1s)
    expect balance(anns("2027-03"), "closing") == (500, 0)
    expect lines(anns("2027-03")) == ["awarded 500"]
    set_clock(ends + 1s)
    expect balance(anns("2027-03"), "closing") == (0, 400)
  })
}

test "what happens at midnight on the first is in the new month" {
  with_stopped_clock(() => {
    set_plan(Terms { ..usual_terms, monthly_cap_cents: 700, refund_days: 31 })
    _ = add_chain(["Ann", "Bo"])
    set_clock(moment("2027-03-01T00:00:00Z"))
    _ = buy("p1", 2)
    set_clock(moment("2027-04-01T00:00:00Z") - 1us)
    _ = buy("p2", 2)
    set_clock(moment("2027-04-01T00:00:00Z"))
    _ = (buy("p3", 2), buy("p4", 2), refund("r1", 2, 5000))

    (march, april) = (anns("2027-03"), anns("2027-04"))
    expect lines(anns("2027-02")).is_empty() and lines(march) == ["awarded 500", "awarded 200"]
    expect lines(april) == ["awarded 500", "awarded 200", "released 500", "reversed_while_held 100"]
    expect balance(march, "closing") == (700, 0) and balance(april, "opening") == (700, 0)
  })
}

test "each month opens as the last one closed, and a late refund doesn't rewrite it" {
  with_server(() => {
    set_plan(Terms { ..usual_terms, refund_days: 40 })
    _ = add_chain(["Ann", "Bo"])
    _ = (buy("p1", 2), buy("p2", 2), refund("r1", 1, 2000), refund("r2", 2, 10_000))
    march = anns("2027-03")
    expect balance(march, "opening") == (0, 0) and balance(march, "closing") == (400, 0)
    expect march.int_at("awarded_cents") == 1000 and march.int_at("reversed_cents") == 600

    skip_to("2027-04-20T00:00:00Z")
    _ = refund("r3", 1, 3000)
    april = anns("2027-04")
    expect lines(april) == ["released 400", "reversed_after_release 150"]
    expect balance(april, "opening") == (400, 0) and balance(april, "closing") == (0, 250)
    expect april.int_at("released_cents") == 400 and april.int_at("reversed_cents") == 150
    expect anns("2027-03").body == march.body
  })
}

test "lines come in pages, in the order that they happened" {
  with_server(() => {
    set_plan(helpers.released_at_once)
    _ = add_chain(["Ann", "Bo"])
    _ = buy("p1", 2)
    scenarios.move_clock(-1h)
    _ = (refund("r1", 1, 2000), refund("r2", 1, 4000))
    scenarios.move_clock(2h)

    first = anns("2027-03?limit=3")
    expect lines(first) == ["awarded 500", "released 500", "reversed_after_release 100"]
    second = anns("2027-03?limit=3&after={first.text_at("lines.next")}")
    expect lines(second) == ["reversed_after_release 200"]
  })
}

test "a payout lowers what's owed but not what's released, and a late refund leaves a debt" {
  with_stopped_clock(() => {
    set_plan()
    _ = add_chain(["Ann", "Bo"])
    _ = buy("p1", 2)
    set_clock(moment("2027-03-31T09:00:00Z"))
    _ = helpers.pay_out("a")
    march = anns("2027-03")
    expect lines(march) == ["awarded 500", "released 500", "paid 500"]
    expect march.json_at("lines.items.2")
      == `{"at":"2027-03-31T09:00:00.000Z","kind":"paid","cents":500,"payout_number":1}`
    expect march.json_at("closing") == `{"held_cents":0,"released_cents":500,"owed_cents":0}`
    expect march.int_at("paid_cents") == 500 and march.int_at("returned_cents") == 0

    set_clock(moment("2027-04-02T09:00:00Z"))
    _ = refund("r1", 1, 2500)
    expect anns("2027-04").int_at("closing.owed_cents") == -125

    set_clock(moment("2027-05-02T09:00:00Z"))
    _ = helpers.send_back(1)
    may = anns("2027-05")
    expect lines(may) == ["payout_returned 500"] and may.int_at("returned_cents") == 500
    expect may.int_at("opening.owed_cents") == -125 and may.int_at("closing.owed_cents") == 375
    expect anns("2027-03").body == march.body
  })
}

test "at one moment, a payout comes after what it pays and before a refund that it missed" {
  with_stopped_clock(() => {
    set_plan(helpers.released_at_once)
    _ = add_chain(["Ann", "Bo"])
    _ = (buy("p1", 2), helpers.pay_out("a"), helpers.send_back(1), helpers.pay_out("b"))
    _ = refund("r1", 1, 2000)
    expect lines(anns("2027-03"))[1..] == [
      "released 500",
      "paid 500",
      "payout_returned 500",
      "paid 500",
      "reversed_after_release 100",
    ]
  })
}

test "any month has a statement, and nothing else does" {
  with_server(() => {
    _ = add_chain(["Ann"])
    for month in ["0000-01", "9999-12"] { expect balance(anns(month), "closing") == (0, 0) }
    expect anns("2027-13").status() == 404
    expect admin().get("/customers/2/statements/2027-03").status() == 404
  })
}

test "a statement is for its customer and billing staff" {
  with_server(() => {
    _ = add_chain(["Ann", "Bo"])
    (ann, bo) = (helpers.as_customer("Ann", 1), helpers.as_customer("Bo", 2))
    path = "/customers/1/statements/2027-03"
    expect ann.get(path).status() == 200 and hire("Bea", "billing").get(path).status() == 200
    expect bo.get(path).status() == 404 and hire("Max", "marketer").get(path).status() == 403
    expect anonymous().get(path).status() == 401

    _ = helpers.as_customer("Ann", 1)
    expect ann.get(path).status() == 401  // A new token ends the last one.
  })
}
