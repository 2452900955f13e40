// Tests of the whole server: what it does when things fail, and who can reach what.
import keys { KeyChecks }
import server/access_test { Customer }
import server/request_search
import server/scenarios
import ./helpers { add_chain, admin, buy, hire, refund, set_plan, shares, with_server }

with scenarios
with Keys, KeyChecks = helpers.fake_keys()

test "whatever fails, a purchase and a refund that are sent again count once" {
  set_time_limit(5m)
  with_server(() => {
    set_plan()
    _ = add_chain(["Ann", "Bo", "Cy"])
    first = buy("p1", 3).int_at("id")
    simulate(() => { _ = (buy("p2", 3), refund("r1", first, 4000)) })

    expect shares(buy("p2", 3)) == [(2, 500), (1, 300)]
    expect shares(refund("r1", first, 4000), "reversals") == [(2, 200), (1, 120)]
    statement = admin().get("/customers/2/statements/2027-03")
    expect statement.int_at("awarded_cents") == 1000 and statement.int_at("reversed_cents") == 200
  })
}

test "each role is refused by the routes that aren't theirs" {
  with_server(() => {
    _ = add_chain(["Ann"])
    callers = [helpers.as_customer("ann", 1), hire("max", "marketer"), hire("bea", "billing")]
    for (method, path, allowed) in [
      ("GET", "/me", "ann"),
      ("POST", "/customers", "bea"),
      ("GET", "/customers", "bea"),
      ("GET", "/customers/1", "bea"),
      ("PUT", "/customers/1/active", "bea"),
      ("PUT", "/customers/1/referrer", "bea"),
      ("POST", "/customers/2/token", "bea"),
      ("POST", "/purchases", "bea"),
      ("GET", "/purchases/1", "bea"),
      ("POST", "/purchases/1/refunds", "bea"),
      ("GET", "/purchases/1/refunds", "bea"),
      ("POST", "/plans", "max"),
      ("GET", "/plans", "max bea"),
      ("GET", "/reports/invitations", "max"),
      ("GET", "/customers/1/statements/2027-03", "ann bea"),
    ] {
      expect scenarios.anonymous().call(method, path, "").status() == 401
      for caller in callers {
        expect (caller.call(method, path, "").status() != 403) == allowed.contains(caller.name)
      }
    }
  })
}

// Each customer has invited someone, who made a purchase that was partly refunded.
fn set_up_customer(name: Str) -> Customer {
  set_plan()
  chain = add_chain([name, "{name}'s friend"])
  purchase_id = buy("{name}'s purchase", chain[1]).int_at("id")
  _ = refund("{name}'s refund", purchase_id, 1000)
  _ = (helpers.move_under(chain[1], chain[0]), helpers.set_active(chain[0], true))

  customer = helpers.as_customer(name, chain[0])
  path = "/customers/{chain[0]}/statements/2027-03"
  _ = customer.get("{path}?after={customer.get("{path}?limit=1").text_at("lines.next")}")
  Customer {
    people: [customer],
    staff: [admin()],
    staff_only: [
      "/staff/*",
      "/plans",
      "/purchases/*",
      "/reports/*",
      "/customers",
      "/customers/:id",
      "/customers/:id/active",
      "/customers/:id/referrer",
      "/customers/:id/token",
    ],
  }
}

// This finds each route by itself, including any that are added later.
test "each route keeps customers apart" {
  set_time_limit(5m)
  access_test.run(with_server, set_up_customer)
}

test "no request breaks a rule or gets a 500" (seed: request_search.Seed) {
  set_time_limit(5m)
  request_search.run(with_server, seed, set_up_customer, requests: 250)
}
