// What waits for a run, and what doesn't.
import keys { KeyChecks }
import tasks
import server/scenarios { Call }
import ./helpers { ann, bo, buy, cy, pay_out, refund, released_at_once, settle, with_purchase }
import ./other_program
import ./routes { takes_turns, with_requests }

with scenarios
with Keys, KeyChecks = helpers.fake_keys()

test "other requests are answered during a run, while settlements or repeats wait for it" {
  is_repeat = each(false, true)
  with_purchase(released_at_once, () => {
    replies = helpers.during_a_run(
      () => tasks.map_index(14, _ => {
        if is_repeat { pay_out("slow", 1_000_000) } else { settle("a", bo) }
      }),
      () => {
        expect buy("p2", cy).status() == 201 and refund("r2", 2, 10_000).status() == 201
        expect helpers.statement(ann, "03").status() == 200
        helpers.set_paused(ann, true)
      },
    )

    expect replies.all(reply => reply.status() == 201 and reply.body == replies[0].body)
    expect replies[0].int_at("total_cents") == if is_repeat { 0 } else { 500 }
  })
}

// Has the turn to pay for a time, as another copy of the server would.
fn keep_the_turn(duration: Duration) {
  other_program.serializable(["select take_turn_to_pay()"], () => scenarios.wait(duration))
}

// A server has 16 connections to the database and 512 slots for requests, and gives each 30 s.
test "only runs and settlements wait for a run, however many they are and however long it takes" {
  set_time_limit(5m)
  count = each(20, 700)
  with_requests(requests => {
    waiting = requests.filter(request => takes_turns(request))
    (_, replies, _) = tasks.all(
      () => keep_the_turn(45s),
      () => tasks.map_index(count, at => {
        scenarios.wait(100ms + 1ms * at)
        waiting[at % waiting.size].send()
      }),
      () => {
        scenarios.wait(10s)
        for request in requests.filter(request => not takes_turns(request)) {
          expect Call { ..copy request, timeout: 1s }.send().end is :status(200 | 201)
        }
      },
    )

    for at, reply in replies {
      expect reply.status() == 201 and reply.body == replies[at % waiting.size].body
    }
  })
}
