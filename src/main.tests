// Tests of the whole server: what it does when things fail, and who can reach what.
import json
import keys { KeyChecks }
import tasks
import server/access_test { Customer }
import server/request_search
import server/scenarios { Call, Reply, TestClient }
import ./helpers { add_chain, admin, buy, hire, refund, set_plan, shares, with_server }
import ./other_program

with scenarios
with Keys, KeyChecks = helpers.fake_keys()

test "whatever fails, a purchase and a refund that are sent again count once" {
  set_time_limit(5m)
  with_server(() => {
    set_plan()
    _ = add_chain(["Ann", "Bo", "Cy"])
    first = buy("p1", 3).int_at("id")
    simulate(() => { _ = (buy("p2", 3), refund("r1", first, 4000)) })

    expect shares(buy("p2", 3)) == [(2, 500), (1, 300)]
    expect shares(refund("r1", first, 4000), "reversals") == [(2, 200), (1, 120)]
    statement = admin().get("/customers/2/statements/2027-03")
    expect statement.int_at("awarded_cents") == 1000 and statement.int_at("reversed_cents") == 200
  })
}

test "whatever fails, a run is saved whole or not at all, and no cent is paid twice" {
  set_time_limit(5m)
  with_server(() => {
    set_plan()
    _ = add_chain(["Ann", "Bo", "Cy"])
    _ = buy("p1", 3)

    // One fault sets the clock back, and a run doesn't pay a release or a return in the future.
    helpers.skip_to("2028-01-01T00:00:00Z")
    simulate(() => { _ = (helpers.pay_out("a"), helpers.send_back(1)) })
    helpers.skip_to("2029-01-01T00:00:00Z")

    run = helpers.pay_out("a")
    expect run.int_at("payout_count") == 2 and run.int_at("total_cents") == 800
    payouts = helpers.payouts_of(run.int_at("id"))
    expect payouts.map(payout => (payout.number, payout.cents)) == [(1, 300), (1, 500)]
    expect helpers.send_back(payouts[0].id).status() == 200
    expect helpers.pay_out("b").int_at("total_cents") == 300
  })
}

test "whatever fails, a settlement that's sent again pays its customer once, and nobody else" {
  set_time_limit(5m)
  with_server(() => {
    set_plan()
    _ = add_chain(["Ann", "Bo", "Cy"])
    _ = buy("p1", 3)
    helpers.skip_to("2028-01-01T00:00:00Z")
    simulate(() => { _ = helpers.settle("a", 2) })
    helpers.skip_to("2029-01-01T00:00:00Z")

    payouts = helpers.payouts_of(helpers.settle("a", 2).int_at("id"))
    expect payouts.map(payout => (payout.customer_id, payout.number, payout.cents)) == [(2, 1, 500)]
    expect admin().get("/payout-runs").int_at("items.size") == 1
    balances = admin().get("/balances")
    expect balances.int_at("customers.items.size") == 1 and balances.int_at("owed_cents") == 300
  })
}

// Each route that isn't the admin's alone, who may call it, and a body that it accepts.
const routes: List<(Text, Text, Text, Text)> = [
  ("GET", "/me", "ann", ""),
  ("POST", "/customers", "bea", `{"name":"Di"}`),
  ("GET", "/customers", "bea", ""),
  ("GET", "/customers/1", "bea", ""),
  ("PUT", "/customers/1/active", "bea", `{"is_active":true}`),
  ("PUT", "/customers/1/payouts-paused", "bea", `{"payouts_paused":false}`),
  ("PUT", "/customers/1/referrer", "bea", `{"referrer_id":null}`),
  ("POST", "/customers/2/token", "bea", `{}`),
  ("POST", "/purchases", "bea", `{"reference":"p","buyer_id":2,"amount_cents":100}`),
  ("GET", "/purchases/1", "bea", ""),
  ("POST", "/purchases/1/refunds", "bea", `{"reference":"r","amount_cents":100}`),
  ("GET", "/purchases/1/refunds", "bea", ""),
  ("POST", "/payout-runs", "bea", `{"reference":"run","minimum_cents":1000000}`),
  ("POST", "/customers/1/settle", "bea", `{"reference":"settlement"}`),
  ("GET", "/payout-runs", "bea", ""),
  ("GET", "/payout-runs/1/payouts", "bea", ""),
  ("POST", "/payouts/1/return", "bea", `{}`),
  ("GET", "/balances", "bea", ""),
  ("POST", "/plans", "max", json.encode(helpers.released_at_once)),
  ("GET", "/plans", "max bea", ""),
  ("GET", "/reports/invitations", "max", ""),
  ("GET", "/customers/1/statements/2027-03", "ann bea", ""),
]

// Returns a customer, a marketer and a member of billing staff, and the path of each one's token.
fn add_callers() -> List<(TestClient, Text)> {
  [
    (helpers.as_customer("ann", helpers.enroll("Ann")), "/customers/1/token"),
    (hire("max", "marketer"), "/staff/1/token"),
    (hire("bea", "billing"), "/staff/2/token"),
  ]
}

test "each role is refused by the routes that aren't theirs" {
  with_server(() => {
    callers = add_callers()
    for (method, path, allowed, _) in routes {
      expect scenarios.anonymous().call(method, path, "").status() == 401
      for (caller, _) in callers {
        expect (caller.call(method, path, "").status() != 403) == allowed.contains(caller.name)
      }
    }
  })
}

// Begins a request, and holds back the end of its body until the admin has ended its token.
fn finish_late(request: Call, end_token: Call) -> Reply {
  (late, ended) = tasks.all(
    () => Call { ..copy request, send_duration: 2s }.send(),
    () => {
      scenarios.wait(500ms)
      end_token.send()
    },
  )

  expect ended.status() is 201 | 204
  late
}

test "no route serves a request that's finished after its token was replaced or revoked" {
  with_server(() => {
    for (caller, token_path) in add_callers() {
      endings: List<Str> = if caller.name == "ann" { ["POST"] } else { ["POST", "DELETE"] }
      for (method, path, allowed, _) in routes {
        if not allowed.contains(caller.name) { continue }
        for ending in endings {
          holder = helpers.with_token(caller.name, admin().post(token_path, "").text_at("token"))
          request = holder.new_request(method, path, `{"held":"back"}`)
          expect finish_late(request, admin().new_request(ending, token_path, "")).status() == 401
        }
      }
    }
  })
}

// Gives each route something to work on. Ann has been paid for one of Bo's purchases, and is owed
// for another. The scene gets a request that each route accepts, for each caller who may send it.
fn with_requests(scene: fn([Call])) {
  with_server(() => {
    callers = add_callers()
    set_plan(helpers.released_at_once)
    bo = helpers.enroll("Bo", 1)
    _ = (buy("p1", bo), helpers.pay_out("first"), buy("p2", bo))

    var requests = List<Call>()
    for (caller, _) in callers {
      for (method, path, allowed, body) in routes {
        if allowed.contains(caller.name) { requests.push(caller.new_request(method, path, body)) }
      }
    }

    scene(requests)
  })
}

// Replaces Ann's token, and replaces (POST) or revokes (DELETE) those of the staff.
fn end_tokens(method: Str) {
  expect admin().post("/customers/1/token", "").status() == 201
  for id in 1..=2 {
    expect admin().call(method, "/staff/{id}/token", "").status() is 201 | 204
  }
}

fn with_key(request: Call, key: Str) -> Call {
  Call { ..copy request, headers: request.headers + [("idempotency-key", copy key)] }
}

type KeyUse = repeat | other_request | unused | blank

test "a write that's finished after its token has ended gets 401, whatever its idempotency key" {
  ending = each("POST", "DELETE")
  key_use = each(KeyUse.all)
  with_requests(requests => {
    writes = requests.filter(request => request.method != "GET")
    expect with_key(writes[0], " ").send().status() == 400
    for at, write in writes {
      expect with_key(write, "key-{at}").send().status() is 200 | 201
    }

    (replies, _) = tasks.all(
      () => tasks.map_index(writes.size, at => {
        request = match key_use {
          :repeat => with_key(writes[at], "key-{at}")
          :other_request => with_key(writes[at], "key-{(at + 1) % writes.size}")
          :unused => with_key(writes[at], "new-{at}")
          :blank => with_key(writes[at], " ")
        }

        Call { ..request, send_duration: 2s }.send()
      }),
      () => {
        scenarios.wait(500ms)
        end_tokens(ending)
      },
    )

    for reply in replies { expect reply.status() == 401 }
  })
}

test "no route serves a request whose token ends while it waits for a run" {
  ending = each("POST", "DELETE")
  is_repeat = each(false, true)
  with_requests(requests => {
    if is_repeat {
      for request in requests { expect request.send().status() is 200 | 201 }
    }

    runs = admin().get("/payout-runs").int_at("items.size")
    _ = helpers.during_a_run(
      () => tasks.map_index(requests.size, at => {
        sent_at = Clock.monotonic()
        reply = requests[at].send()
        has_waited = Clock.monotonic() - sent_at > 1s
        if has_waited { expect reply.status() == 401 } else { expect reply.status() is 200 | 201 }
        reply
      }),
      () => end_tokens(ending),
    )

    expect admin().get("/payout-runs").int_at("items.size") == runs + 1
  })
}

fn takes_turns(request: Call) -> Bool {
  request.method == "POST" and (request.path == "/payout-runs" or request.path.ends_with("/settle"))
}

// Has the turn to pay for a time, as another copy of the server would.
fn keep_the_turn(duration: Duration) {
  other_program.serializable(["select take_turn_to_pay()"], () => scenarios.wait(duration))
}

// A server has 16 connections to the database and 512 slots for requests, and gives each 30 s.
test "only runs and settlements wait for a run, however many they are and however long it takes" {
  set_time_limit(5m)
  count = each(20, 700)
  with_requests(requests => {
    waiting = requests.filter(request => takes_turns(request))
    (_, replies, _) = tasks.all(
      () => keep_the_turn(45s),
      () => tasks.map_index(count, at => {
        scenarios.wait(100ms + 1ms * at)
        waiting[at % waiting.size].send()
      }),
      () => {
        scenarios.wait(10s)
        for request in requests.filter(request => not takes_turns(request)) {
          expect Call { ..copy request, timeout: 1s }.send().end is :status(200 | 201)
        }
      },
    )

    for at, reply in replies {
      expect reply.status() == 201 and reply.body == replies[at % waiting.size].body
    }
  })
}

// Each customer has invited someone, who made a purchase that was partly refunded. What was left of
// the reward was paid out and returned twice, and then settled, so the next customer's runs have
// nothing to pay.
fn set_up_customer(name: Str) -> Customer {
  set_plan(helpers.released_at_once)
  chain = add_chain([name, "{name}'s friend"])
  purchase_id = buy("{name}'s purchase", chain[1]).int_at("id")
  _ = refund("{name}'s refund", purchase_id, 1000)
  _ = (helpers.move_under(chain[1], chain[0]), helpers.set_active(chain[0], true))
  helpers.set_paused(chain[0], false)
  run_id = helpers.pay_out("{name}'s run").int_at("id")
  _ = helpers.send_back(admin().get("/payout-runs/{run_id}/payouts").int_at("items.0.id"))
  second_id = helpers.pay_out("{name}'s second run").int_at("id")
  _ = helpers.send_back(admin().get("/payout-runs/{second_id}/payouts").int_at("items.0.id"))
  _ = helpers.settle("{name}'s settlement", chain[0])

  customer = helpers.as_customer(name, chain[0])
  path = "/customers/{chain[0]}/statements/2027-03"
  _ = customer.get("{path}?after={customer.get("{path}?limit=1").text_at("lines.next")}")
  Customer {
    people: [customer],
    staff: [admin()],
    staff_only: [
      "/staff/*",
      "/plans",
      "/purchases/*",
      "/payout-runs/*",
      "/payouts/*",
      "/balances",
      "/reports/*",
      "/customers",
      "/customers/:id",
      "/customers/:id/active",
      "/customers/:id/payouts-paused",
      "/customers/:id/referrer",
      "/customers/:id/settle",
      "/customers/:id/token",
    ],
  }
}

// This finds each route by itself, including any that are added later.
test "each route keeps customers apart" {
  set_time_limit(5m)
  access_test.run(with_server, set_up_customer)
}

test "no request breaks a rule or gets a 500" (seed: request_search.Seed) {
  set_time_limit(5m)
  request_search.run(with_server, seed, set_up_customer, requests: 250)
}
