// The routes and their callers, for the tests that try every one.
import json
import server/scenarios { Call, TestClient }
import ./helpers { buy, hire, released_at_once }

pub table Caller | token_path: Str {
  customer       | "/customers/1/token"
  marketer       | "/staff/1/token"
  billing        | "/staff/2/token"
}

// `body` is one that the route accepts in `with_requests`.
pub data Route { method: Str, path: Str, body: Str = "", callers: List<Caller> = [:billing] }

const plan = json.encode(released_at_once)

// Each route that isn't the admin's alone.
pub const all: List<Route> = [
  Route { method: "GET", path: "/me", callers: [:customer] },
  Route { method: "POST", path: "/customers", body: `{"name":"Di"}` },
  Route { method: "GET", path: "/customers" },
  Route { method: "GET", path: "/customers/1" },
  Route { method: "PUT", path: "/customers/1/active", body: `{"is_active":true}` },
  Route { method: "PUT", path: "/customers/1/payouts-paused", body: `{"payouts_paused":false}` },
  Route { method: "PUT", path: "/customers/1/referrer", body: `{"referrer_id":null}` },
  Route { method: "POST", path: "/customers/2/token", body: `{}` },
  Route {
    method: "POST",
    path: "/purchases",
    body: `{"reference":"p","buyer_id":2,"amount_cents":100}`,
  },
  Route { method: "GET", path: "/purchases/1" },
  Route {
    method: "POST",
    path: "/purchases/1/refunds",
    body: `{"reference":"r","amount_cents":100}`,
  },
  Route { method: "GET", path: "/purchases/1/refunds" },
  Route {
    method: "POST",
    path: "/payout-runs",
    body: `{"reference":"run","minimum_cents":1000000}`,
  },
  Route { method: "POST", path: "/customers/1/settle", body: `{"reference":"settlement"}` },
  Route { method: "GET", path: "/payout-runs" },
  Route { method: "GET", path: "/payout-runs/1/payouts" },
  Route { method: "POST", path: "/payouts/1/return", body: `{}` },
  Route { method: "GET", path: "/balances" },
  Route { method: "POST", path: "/plans", body: plan, callers: [:marketer] },
  Route { method: "GET", path: "/plans", callers: [:marketer, :billing] },
  Route { method: "GET", path: "/reports/invitations", callers: [:marketer] },
  Route { method: "GET", path: "/customers/1/statements/2027-03", callers: [:customer, :billing] },
]

// Adds one of each kind of caller, and returns a client for each.
pub fn add_callers() -> List<(Caller, TestClient)> {
  [
    (:customer, helpers.as_customer("ann", helpers.enroll("Ann"))),
    (:marketer, hire("max", "marketer")),
    (:billing, hire("bea", "billing")),
  ]
}

// Gives each route something to work on. Ann has been paid for one of Bo's purchases, and is owed
// for another. The scene gets a request that each route accepts, for each caller who may send it.
pub fn with_requests(scene: fn([Call])) {
  helpers.with_server(() => {
    clients = add_callers()
    helpers.set_plan(released_at_once)
    bo = helpers.enroll("Bo", helpers.ann)
    _ = (buy("p1", bo), helpers.pay_out("first"), buy("p2", bo))

    scene(clients.flat_map(((caller, client)) => {
      all
        .filter(route => route.callers.has(caller))
        .map(route => client.new_request(route.method, route.path, route.body))
    }))
  })
}

pub fn takes_turns(request: Call) -> Bool {
  request.method == "POST" and (request.path == "/payout-runs" or request.path.ends_with("/settle"))
}
