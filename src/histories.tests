// Runs histories on the real server and on the model, and compares every answer.
import keys { KeyChecks }
import server/scenarios
import ./helpers
import ./model { Action, after, first_month, month_of }
import ./model_driver {
  check_balances, check_report_by_day, check_runs, check_statements, set_up, shown_report,
  take_step,
}

with scenarios
with Keys, KeyChecks = helpers.fake_keys()

fn compare(actions: [Action]) {
  helpers.with_stopped_clock(() => {
    var model = set_up()

    // The first purchase gives refunds something to reverse. The last steps show the final state.
    take_step(edit model, "first", :buy(5, 9999))
    for at, action in actions {
      take_step(edit model, "step {at}", action)
      check_balances(model)
      if action is :wait_for_release(_, _) | :set_clock_back(_) {
        check_statements(model, month_of(model.now))
        expect shown_report() == model.report()
      }
    }

    take_step(edit model, "last settlement", :settle(3))
    take_step(edit model, "last", :buy(5, 9999))
    take_step(edit model, "last", :pay_out(1))
    check_runs(model)
    for month in first_month.through(after(month_of(model.now))) { check_statements(model, month) }
    expect shown_report() == model.report()
    check_report_by_day(model)
  })
}

type Actions = List<Action> where it.size <= 20

test "the server agrees with a plain model" (actions: Actions) {
  set_time_limit(5m)
  compare(actions)
}

// Random histories are mostly short, so this one has a little of everything.
test "the server agrees with a plain model over a busy spring" {
  compare([
    :buy(4, 20_000),
    :refund(0, 3),
    :set_active(3, false),
    :buy(5, 7777),
    :move(4, 1),
    :buy(5, 333),
    :wait_for_release(0, -1),
    :refund(0, 1),
    :wait_for_release(0, 0),
    :refund(0, 1),
    :refund(1, 10),
    :wait_for_month(-1),
    :set_plan(1),
    :move(2, none),
    :buy(3, 5000),
    :buy(4, 5000),
    :wait_for_month(0),
    :send_again(0),
    :buy(5, 5000),
    :refund(5, 5),
    :set_plan(2),
    :move(5, 3),
    :buy(5, 12_345),
    :refund(7, 2),
    :refund(7, 9),
    :move(3, none),
    :buy(5, 1),
    :wait(35),
  ])
}

test "the server agrees with a plain model when the clock is set back over each kind of line" {
  compare([
    :wait(5),
    :buy(4, 20_000),
    :refund(0, 1),
    :wait(26),
    :refund(0, 2),
    :set_clock_back(2),
    :refund(0, 3),
    :set_clock_back(27),
    :refund(1, 5),
    :wait(35),
  ])
}

test "the server agrees with a plain model over payouts, debts, returns and pauses" {
  compare([
    :wait_for_release(0, -1),
    :pay_out(1),
    :wait_for_release(0, 0),
    :pay_out(299),
    :refund(0, 3),
    :set_plan(2),
    :buy(4, 1000),
    :set_paused(2, true),
    :set_active(1, false),
    :pay_out(1),
    :wait_for_month(0),
    :send_back(0),
    :buy(5, 5000),
    :pay_out(300),
    :wait(1),
    :send_back(0),
    :refund(2, 10),
    :set_paused(2, false),
    :wait(35),
  ])
}

test "the server agrees with a plain model when the clock is set back over a run" {
  compare([
    :wait(20),
    :buy(4, 1000),
    :wait(12),
    :pay_out(250),
    :set_clock_back(1),
    :refund(0, 1),
    :pay_out(1),
    :set_clock_back(5),
    :refund(0, 2),
    :refund(1, 2),
    :send_back(0),
    :pay_out(1),
    :wait(35),
    :send_back(1),
    :refund(1, 1),
    :set_clock_back(2),
    :pay_out(1),
    :wait(5),
  ])
}

test "the server agrees with a plain model over settlements" {
  compare([
    :settle(4),
    :wait(5),
    :buy(3, 1000),
    :wait_for_release(0, 0),
    :settle(2),
    :settle(4),
    :refund(1, 10),
    :settle(2),
    :refund(0, 3),
    :settle(4),
    :send_back(0),
    :set_paused(4, true),
    :settle(4),
    :set_paused(4, false),
    :set_active(4, false),
    :wait(5),
    :settle(4),
    :set_plan(2),
    :buy(3, 5000),
    :settle(2),
  ])
}

test "the server agrees with a plain model when the clock is set back before a settlement" {
  compare([
    :wait(32),
    :settle(4),
    :set_plan(2),
    :buy(5, 1000),
    :wait(5),
    :send_back(0),
    :buy(2, 1000),
    :set_clock_back(2),
    :settle(1),  // The last purchase comes after this settlement, and the return after the next.
    :settle(4),
    :buy(5, 1000),
    :wait(2),
    :settle(3),
    :set_clock_back(1),
    :settle(1),  // These two would be dated with the last, so they'd leave those cents behind.
    :settle(4),
    :settle(2),
    :wait(1),
    :settle(4),
    :set_plan(0),
    :wait(2),
    :buy(2, 1000),
    :set_clock_back(1),
    :settle(1),
  ])
}
