// Races a purchase, or a payout run, against the changes that it depends on. Whatever the timing,
// the answers, the statements and the report have to be the model's for one order of the calls.
import keys { KeyChecks }
import sim
import tasks
import server/scenarios
import server/test_db
import ./helpers
import ./model { Action, Answer, Model }
import ./model_driver { check_statements, send, shown_report, take_step }

with scenarios
with Keys, KeyChecks = helpers.fake_keys()

// Returns every order of the numbers below `count`.
fn orders(count: Int) -> List<List<Int>> {
  if count == 0 { return [List<Int>()] }
  orders(count - 1)
    .flat_map(rest => List.filled_by(count, at => rest[..at] + [count - 1] + rest[at..]))
}

// Returns the model after the actions, if taking them in this order gives these answers.
fn explain(start: Model, actions: [Action], order: [Int], answers: [Answer]) -> Model? {
  var after = copy start
  for at in order {
    if after.apply("race {at}", actions[at]) != answers[at] { return none }
  }

  after
}

// Ed's first purchase leaves Di 200 cents under her cap, so it cuts her next reward.
fn set_up() -> Model {
  var start = model_driver.set_up()
  take_step(edit start, "first", purchase)
  start
}

fn expect_one_order(start: Model, actions: [Action], answers: [Answer]) {
  report = shown_report()
  fitting = orders(actions.size)
    .filter_map(order => explain(start, actions, order, answers))
    .filter(after => after.report() == report)
  expect not fitting.is_empty()

  var after = copy fitting[0]
  take_step(edit after, "last", purchase)
  take_step(edit after, "last", :pay_out(1))
  check_statements(after)
}

const purchase: Action = :buy(5, 10_000)

fn race(actions: [Action], earlier: [Action] = []) {
  helpers.with_stopped_clock(() => {
    var start = set_up()
    for at, action in earlier { take_step(edit start, "earlier {at}", action) }

    // The waits start each call at a different point in the others.
    answers = simulate(only: [], () => tasks.map_index(actions.size, at => {
      scenarios.wait(1ms * Sim.below(30))
      send(start, "race {at}", actions[at])
    }))

    expect_one_order(start, actions, answers)
  })
}

test "a purchase races a change of referrer" { race([purchase, :move(4, 2), :move(2, none)]) }

test "a purchase races a change of activity" {
  race([purchase, :set_active(4, false), :set_active(2, false)])
}

test "purchases race a change of plan" { race([purchase, :set_plan(1), purchase]) }

test "purchases race a refund that frees room under a cap" {
  race([purchase, :refund(0, 4), purchase])
}

const release: Action = :wait_for_release(0, 0)

test "runs race a refund" { race([:pay_out(1), :refund(0, 4), :pay_out(1)], [release]) }

test "a run races a pause and a purchase that's released at once" {
  race([:pay_out(1), :set_paused(4, true), :buy(3, 1000)], [release, :set_plan(2)])
}

test "a run races a refund, and a return that's sent twice" {
  race([:pay_out(1), :send_back(0), :refund(0, 4), :send_back(0)], [release, :pay_out(1)])
}

test "settlements race each other and a run" {
  race([:settle(4), :pay_out(1), :settle(4)], [release])
}

test "a settlement races a refund and a purchase that's held" {
  race([:settle(4), :refund(0, 4), purchase], [release])
}

test "a settlement races a pause and a return" {
  race([:settle(4), :set_paused(4, true), :send_back(0)], [release, :settle(4)])
}

// Sends Ed's purchase, and takes the other actions after it has read the plan and the chain, but
// before it can be saved. A lock on Ed's row holds it there.
fn interrupt(start: Model, others: [Action]) -> List<Answer> {
  (bought, answers) = helpers.overlap(
    "select id from customer where id = 5 for update",
    () => send(start, "race 0", purchase),
    () => {
      answers = List.filled_by(others.size, at => send(start, "race {at + 1}", others[at]))
      expect test_db.rows("select id from purchase where reference = 'race 0'").is_empty()
      answers
    },
  )

  [bought] + answers
}

test "a change in the middle of a purchase counts wholly or not at all" {
  others: List<Action> = each(
    [:move(4, 2), :move(2, none)],
    [:set_active(4, false)],
    [:set_plan(1)],
    [:refund(0, 4)],
    [:refund(0, 4), :buy(4, 20_000)],
    [:buy(4, 10_000)],
  )

  helpers.with_stopped_clock(() => {
    start = set_up()
    answers = interrupt(start, others)
    expect_one_order(start, [purchase] + others, answers)
  })
}
