// A token that's been replaced or revoked gets 401, whatever its request was doing at the time.
import keys { KeyChecks }
import tasks
import server/scenarios { Call, Reply }
import server/test_db
import ./helpers { admin, ann, hire, paid, pay_out, settle, with_server }
import ./routes { Caller, takes_turns, with_requests }

with scenarios
with Keys, KeyChecks = helpers.fake_keys()

test "a token stops working once it's replaced or revoked" {
  with_server(() => {
    (bea, max) = (hire("Bea", "billing"), hire("Max", "marketer"))
    expect admin().post("/staff/1/token", "").status() == 201
    expect bea.get("/staff").status() == 401 and max.get("/staff").status() == 403

    expect admin().delete("/staff/2/token").status() == 204
    expect max.get("/staff").status() == 401
    expect admin().post("/staff/3/token", "").status() == 404
  })
}

type Ending = replaced | revoked

// Ends every caller's token. A customer's can only be replaced.
fn end_tokens(ending: Ending) {
  for caller in Caller.all {
    if ending == :revoked and caller != :customer {
      expect admin().delete(caller.token_path).status() == 204
    } else {
      expect admin().post(caller.token_path, "").status() == 201
    }
  }
}

// Returns every row that a caller could add or change, without the tokens.
fn saved_rows() -> List<List<Text?>> {
  test_db.rows("""
    select (fields - 'token_hash')::text from (
      select to_jsonb(customer) as fields from customer
      union all select to_jsonb(plan) from plan
      union all select to_jsonb(purchase) from purchase
      union all select to_jsonb(refund) from refund
      union all select to_jsonb(payout_run) from payout_run
      union all select to_jsonb(payout) from payout) saved
    order by 1
    """)
}

fn expect_token_ended(reply: Reply) {
  expect reply.status() == 401 and reply.text_at("code") == "token_ended"
}

// ## While a request is being sent

// Begins all of the requests, and holds back the ends of their bodies until after `meanwhile`.
fn finish_late(requests: [Call], meanwhile: concurrent fn()) -> List<Reply> {
  (replies, _) = tasks.all(
    () => tasks.map_index(
      requests.size,
      at => Call { ..copy requests[at], send_duration: 2s }.send(),
    ),
    () => {
      scenarios.wait(500ms)
      meanwhile()
    },
  )

  replies
}

fn expect_refused_late(requests: [Call], ending: Ending) {
  earlier = saved_rows()
  for reply in finish_late(requests, () => end_tokens(ending)) { expect_token_ended(reply) }
  expect saved_rows() == earlier
}

test "no route serves a request that's finished after its token was replaced or revoked" {
  ending = each(Ending.all)
  is_well_formed = each(true, false)
  with_requests(requests => {
    // Even a GET needs a body, to have something to hold back.
    late = requests.map(request => {
      if is_well_formed and not request.body.is_empty() { return copy request }
      Call { ..copy request, body: `{"held":"back"}` }
    })

    expect_refused_late(late, ending)
  })
}

fn with_key(request: Call, key: Str) -> Call {
  Call { ..copy request, headers: request.headers + [("idempotency-key", copy key)] }
}

type KeyUse = repeat | other_request | unused | blank

test "a write that's finished after its token has ended gets 401, whatever its idempotency key" {
  ending = each(Ending.all)
  key_use = each(KeyUse.all)
  with_requests(requests => {
    writes = requests.filter(request => request.method != "GET")
    expect with_key(writes[0], " ").send().status() == 400
    for at, write in writes {
      expect with_key(write, "key-{at}").send().status() is 200 | 201
    }

    late = List.filled_by(writes.size, at => match key_use {
      :repeat => with_key(writes[at], "key-{at}")
      :other_request => with_key(writes[at], "key-{(at + 1) % writes.size}")
      :unused => with_key(writes[at], "new-{at}")
      :blank => with_key(writes[at], " ")
    })

    expect_refused_late(late, ending)
  })
}

test "a repeat that's as slow, but whose token doesn't end, gets the first reply" {
  with_requests(requests => {
    // A token is never stored, so it can't be shown again.
    writes = requests
      .filter(request => request.method != "GET" and not request.path.ends_with("/token"))
      .map(write => with_key(write, write.path))
    firsts = writes.map(write => write.send())
    earlier = saved_rows()
    for at, again in finish_late(writes, () => {}) {
      expect again.status() is 200 | 201 and again.body == firsts[at].body
    }

    expect saved_rows() == earlier
  })
}

// ## While a request waits for its turn

test "no route serves a request whose token ends while it waits for a run" {
  ending = each(Ending.all)
  is_repeat = each(false, true)
  with_requests(requests => {
    if is_repeat {
      for request in requests { expect request.send().status() is 200 | 201 }
    }

    runs = admin().get("/payout-runs").int_at("items.size")
    replies = helpers.during_a_run(
      () => tasks.map_index(requests.size, at => requests[at].send()),
      () => end_tokens(ending),
    )

    for at, reply in replies {
      if takes_turns(requests[at]) {
        expect_token_ended(reply)
      } else {
        expect reply.status() is 200 | 201
      }
    }

    expect admin().get("/payout-runs").int_at("items.size") == runs + 1

    // They paid nothing, and their references are still free. Ann's payout has been returned, so
    // she's owed for two purchases. A third, and a refund, have cancelled out.
    if not is_repeat {
      expect paid(settle("settlement", ann)) == [(ann, 2, 1000)]
      _ = helpers.buy("p3", helpers.bo)
      expect paid(pay_out("run")) == [(ann, 3, 500)]
    }
  })
}
