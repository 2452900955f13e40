// Who can reach what, on every route. tokens.tests has what happens when a token ends.
import keys { KeyChecks }
import server/access_test { Customer }
import server/request_search
import server/scenarios
import ./helpers { add_chain, admin, buy, refund, set_plan, with_server }
import ./routes

with scenarios
with Keys, KeyChecks = helpers.fake_keys()

test "each role is refused by the routes that aren't theirs" {
  with_server(() => {
    clients = routes.add_callers()
    for route in routes.all {
      expect scenarios.anonymous().call(route.method, route.path, "").status() == 401
      for (caller, client) in clients {
        status = client.call(route.method, route.path, "").status()
        expect (status != 403) == route.callers.has(caller)
      }
    }
  })
}

// Each customer has invited someone, who made a purchase that was partly refunded. What was left of
// the reward was paid out and returned twice, and then settled, so the next customer's runs have
// nothing to pay.
fn set_up_customer(name: Str) -> Customer {
  set_plan(helpers.released_at_once)
  chain = add_chain([name, "{name}'s friend"])
  purchase_id = buy("{name}'s purchase", chain[1]).int_at("id")
  _ = refund("{name}'s refund", purchase_id, 1000)
  _ = (helpers.move_under(chain[1], chain[0]), helpers.set_active(chain[0], true))
  helpers.set_paused(chain[0], false)
  run_id = helpers.pay_out("{name}'s run").int_at("id")
  _ = helpers.send_back(admin().get("/payout-runs/{run_id}/payouts").int_at("items.0.id"))
  second_id = helpers.pay_out("{name}'s second run").int_at("id")
  _ = helpers.send_back(admin().get("/payout-runs/{second_id}/payouts").int_at("items.0.id"))
  _ = helpers.settle("{name}'s settlement", chain[0])

  customer = helpers.as_customer(name, chain[0])
  path = "/customers/{chain[0]}/statements/2027-03"
  _ = customer.get("{path}?after={customer.get("{path}?limit=1").text_at("lines.next")}")
  Customer {
    people: [customer],
    staff: [admin()],
    staff_only: [
      "/staff/*",
      "/plans",
      "/purchases/*",
      "/payout-runs/*",
      "/payouts/*",
      "/balances",
      "/reports/*",
      "/customers",
      "/customers/:id",
      "/customers/:id/active",
      "/customers/:id/payouts-paused",
      "/customers/:id/referrer",
      "/customers/:id/settle",
      "/customers/:id/token",
    ],
  }
}

// This finds each route by itself, including any that are added later.
test "each route keeps customers apart" {
  set_time_limit(5m)
  access_test.run(with_server, set_up_customer)
}

test "no request breaks a rule or gets a 500" (seed: request_search.Seed) {
  set_time_limit(5m)
  request_search.run(with_server, seed, set_up_customer, requests: 250)
}
