import keys { KeyChecks }
import server/scenarios { Reply }
import ./helpers {
  add_chain, admin, buy, enroll, hire, moment, refund, set_clock, set_plan, skip_to, with_server,
  with_stopped_clock,
}

with scenarios
with Keys, KeyChecks = helpers.fake_keys()

fn report(query: Str = "") -> Reply { admin().get("/reports/invitations?{query}") }

// Each line has the invitation, and then its lasting, pending and refunded cents.
fn ranking(reply: Reply) -> List<Text> {
  List.filled_by(reply.int_at("items.size"), at => {
    names = ["inviter", "invitee"].map(role => reply.text_at("items.{at}.{role}_name"))
    cents = ["lasting", "pending", "refunded"].map(kind => reply.int_at("items.{at}.{kind}_cents"))
    "{names.join(">")} {cents}"
  })
}

test "invitations rank by the revenue that outlasted its refund period" {
  with_server(() => {
    set_plan()
    chain = add_chain(["Ann", "Bo", "Cy", "Di", "Ed", "Flo"])
    gus = enroll("Gus", chain[0])
    helpers.set_active(chain[1], false)
    _ = (buy("p1", gus, 9000), refund("r1", 1, 8000))
    _ = (buy("p2", chain[1], 700), buy("p3", chain[5], 800), buy("p4", chain[0], 50_000))
    expect ranking(report()) == ["Ann>Bo [0, 1500, 0]", "Ann>Gus [0, 1000, 8000]"]

    skip_to("2027-04-01T00:00:00Z")
    _ = buy("p5", gus, 70_000)
    expect ranking(report()) == ["Ann>Bo [1500, 0, 0]", "Ann>Gus [1000, 70000, 8000]"]
    expect report().int_at("items.0.buyers") == 2 and report().int_at("items.1.buyers") == 1
    next = report("limit=1").text_at("next")
    expect ranking(report("after={next}")) == ["Ann>Gus [1000, 70000, 8000]"]

    _ = refund("r2", 3, 600)
    expect ranking(report("to=2027-03-01")) == ["Ann>Gus [1000, 0, 8000]", "Ann>Bo [900, 0, 600]"]
    expect ranking(report("from=2027-04-01")) == ["Ann>Gus [0, 70000, 0]"]
    expect report("from=0000-01-01&to=9999-12-31").int_at("items.size") == 2
    expect report("from=2027-04-02&to=2027-04-01").status() == 400
  })
}

test "revenue is lasting from the very moment that its refund period ends" {
  with_stopped_clock(() => {
    set_plan()
    _ = add_chain(["Ann", "Bo"])
    ends = moment(buy("p1", 2).text_at("refund_period_ends_at"))
    set_clock(ends - 1us)
    _ = refund("r1", 1, 2000)
    expect ranking(report()) == ["Ann>Bo [0, 8000, 2000]"]
    set_clock(ends)
    expect ranking(report()) == ["Ann>Bo [8000, 0, 2000]"]
    _ = refund("r2", 1, 3000)
    expect ranking(report()) == ["Ann>Bo [5000, 0, 5000]"]
  })
}

test "the report's dates take in whole days, and not a moment more" {
  with_stopped_clock(() => {
    set_plan()
    _ = add_chain(["Ann", "Bo"])
    start = moment("2027-03-10T00:00:00Z")
    for (after, cents) in [(-1us, 1), (0s, 10), (24h - 1us, 100), (24h, 1000)] {
      set_clock(start + after)
      _ = buy("p{cents}", 2, cents)
    }

    expect ranking(report("from=2027-03-10&to=2027-03-10")) == ["Ann>Bo [0, 110, 0]"]
  })
}

test "moving a customer doesn't move their past revenue" {
  with_server(() => {
    set_plan()
    chain = add_chain(["Ann", "Bo", "Cy"])
    _ = buy("p1", chain[2], 500)
    _ = helpers.move_under(chain[1], enroll("Di"))
    _ = buy("p2", chain[2], 300)
    expect ranking(report()) == ["Ann>Bo [0, 500, 0]", "Di>Bo [0, 300, 0]"]
  })
}

test "the report is for marketers" {
  with_server(() => {
    expect hire("Max", "marketer").get("/reports/invitations").status() == 200
    expect hire("Bea", "billing").get("/reports/invitations").status() == 403
  })
}
