// A token that's been replaced or revoked gets 401, whatever its request was doing at the time.
import keys { KeyChecks }
import tasks
import server/scenarios { Call, Reply }
import ./helpers {
  admin, ann, bo, hire, paid, pay_out, released_at_once, settle, with_purchase, with_server,
}
import ./routes { with_requests }

with scenarios
with Keys, KeyChecks = helpers.fake_keys()

test "a token stops working once it's replaced or revoked" {
  with_server(() => {
    (bea, max) = (hire("Bea", "billing"), hire("Max", "marketer"))
    expect admin().post("/staff/1/token", "").status() == 201
    expect bea.get("/staff").status() == 401 and max.get("/staff").status() == 403

    expect admin().delete("/staff/2/token").status() == 204
    expect max.get("/staff").status() == 401
    expect admin().post("/staff/3/token", "").status() == 404
  })
}

test "a purchase whose body arrives after its sender's token was revoked is refused" {
  with_server(() => {
    helpers.set_plan()
    _ = helpers.add_chain(["Ann", "Bo"])
    bea = hire("Bea", "billing").with_slow_body(2s)
    (late, revoked) = tasks.all(
      () => bea.post("/purchases", `{"reference":"p1","buyer_id":2,"amount_cents":10000}`),
      () => {
        scenarios.wait(500ms)
        admin().delete("/staff/1/token")
      },
    )

    expect revoked.status() == 204 and late.status() == 401
    expect admin().get("/purchases/1").status() == 404
  })
}

test "a repeat whose body arrives after its sender's token has ended gets 401" {
  ending = each("DELETE", "POST")
  (path, body) = each(
    ("/customers", `{"name":"Di"}`),
    ("/purchases", `{"reference":"p1","buyer_id":2,"amount_cents":10000}`),
  )

  with_server(() => {
    helpers.set_plan()
    _ = helpers.add_chain(["Ann", "Bo"])
    bea = hire("Bea", "billing").with_header("idempotency-key", "once")
    first = bea.post(path, body)
    expect first.status() == 201 and bea.with_slow_body(2s).post(path, body).body == first.body

    (late, _) = tasks.all(
      () => bea.with_slow_body(2s).post(path, body),
      () => {
        scenarios.wait(500ms)
        admin().call(ending, "/staff/1/token", "")
      },
    )

    expect late.status() == 401
    expect admin().get("/customers").int_at("items.size")
      == if path == "/customers" { 3 } else { 2 }
  })
}

test "a run or a settlement whose token ends while it waits is refused, and keeps no reference" {
  with_purchase(released_at_once, () => {
    (bea, dee) = (helpers.hire("Bea", "billing"), helpers.hire("Dee", "billing"))
    requests = [
      bea.new_request("POST", "/customers/{bo}/settle", `{"reference":"bo-last"}`),
      dee.new_request("POST", "/payout-runs", `{"reference":"small","minimum_cents":1}`),
    ]

    replies = helpers.during_a_run(
      () => tasks.map_index(2, at => requests[at].send()),
      () => {
        expect admin().delete("/staff/1/token").status() == 204
        expect admin().post("/staff/2/token", "").status() == 201
      },
    )

    expect replies.map(reply => reply.status()) == [401, 401]
    expect admin().get("/payout-runs").int_at("items.size") == 1
    expect paid(settle("bo-last", bo)) == [(bo, 1, 500)]
    expect paid(pay_out("small")) == [(ann, 1, 300)]
  })
}

// Begins a request, and holds back the end of its body until the admin has ended its token.
fn finish_late(request: Call, end_token: Call) -> Reply {
  (late, ended) = tasks.all(
    () => Call { ..copy request, send_duration: 2s }.send(),
    () => {
      scenarios.wait(500ms)
      end_token.send()
    },
  )

  expect ended.status() is 201 | 204
  late
}

test "no route serves a request that's finished after its token was replaced or revoked" {
  with_server(() => {
    for (caller, _) in routes.add_callers() {
      token_path = caller.token_path
      endings: List<Str> = if caller == :customer { ["POST"] } else { ["POST", "DELETE"] }
      for route in routes.all {
        if not route.callers.has(caller) { continue }
        for ending in endings {
          holder = helpers.with_token(caller.name, admin().post(token_path, "").text_at("token"))
          request = holder.new_request(route.method, route.path, `{"held":"back"}`)
          expect finish_late(request, admin().new_request(ending, token_path, "")).status() == 401
        }
      }
    }
  })
}

// Replaces Ann's token, and replaces (POST) or revokes (DELETE) those of the staff.
fn end_tokens(method: Str) {
  expect admin().post("/customers/1/token", "").status() == 201
  for id in 1..=2 {
    expect admin().call(method, "/staff/{id}/token", "").status() is 201 | 204
  }
}

fn with_key(request: Call, key: Str) -> Call {
  Call { ..copy request, headers: request.headers + [("idempotency-key", copy key)] }
}

type KeyUse = repeat | other_request | unused | blank

test "a write that's finished after its token has ended gets 401, whatever its idempotency key" {
  ending = each("POST", "DELETE")
  key_use = each(KeyUse.all)
  with_requests(requests => {
    writes = requests.filter(request => request.method != "GET")
    expect with_key(writes[0], " ").send().status() == 400
    for at, write in writes {
      expect with_key(write, "key-{at}").send().status() is 200 | 201
    }

    (replies, _) = tasks.all(
      () => tasks.map_index(writes.size, at => {
        request = match key_use {
          :repeat => with_key(writes[at], "key-{at}")
          :other_request => with_key(writes[at], "key-{(at + 1) % writes.size}")
          :unused => with_key(writes[at], "new-{at}")
          :blank => with_key(writes[at], " ")
        }

        Call { ..request, send_duration: 2s }.send()
      }),
      () => {
        scenarios.wait(500ms)
        end_tokens(ending)
      },
    )

    for reply in replies { expect reply.status() == 401 }
  })
}

test "no route serves a request whose token ends while it waits for a run" {
  ending = each("POST", "DELETE")
  is_repeat = each(false, true)
  with_requests(requests => {
    if is_repeat {
      for request in requests { expect request.send().status() is 200 | 201 }
    }

    runs = admin().get("/payout-runs").int_at("items.size")
    _ = helpers.during_a_run(
      () => tasks.map_index(requests.size, at => {
        sent_at = Clock.monotonic()
        reply = requests[at].send()
        has_waited = Clock.monotonic() - sent_at > 1s
        if has_waited { expect reply.status() == 401 } else { expect reply.status() is 200 | 201 }
        reply
      }),
      () => end_tokens(ending),
    )

    expect admin().get("/payout-runs").int_at("items.size") == runs + 1
  })
}
