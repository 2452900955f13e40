// Takes the model's actions on the real server, and compares what the server shows with the model.
import json { Json }
import time { YearMonth }
import server/scenarios { Reply }
import ./helpers { Payout, admin, shares }
import ./model {
  Account, Action, Answer, Lines, Model, Outcome, Receipt, RunReceipt, Statement, first_month,
  names, plans,
}

// ## Actions

fn awarded(reply: Reply) -> Answer { :awarded(json.decode<Receipt>(reply.body)) }

fn paid(reply: Reply) -> Answer { :paid(json.decode<RunReceipt>(reply.body)) }

// Takes an action on the server alone. The model only says which row is meant, and the time.
pub fn send(model: Model, reference: Str, action: Action) -> Answer {
  match action {
    :buy(buyer, cents) => return awarded(helpers.buy(reference, buyer, cents))
    :send_again(which) => {
      sale = model.sales[model.pick(which)]
      return awarded(helpers.buy(sale.reference, sale.buyer, sale.cents))
    }
    :refund(which, tenths) => {
      reply = helpers.refund(
        reference,
        model.pick(which) + 1,
        model.sales[model.pick(which)].part(tenths),
      )
      return if reply.status() == 409 { :refused } else { :reversed(shares(reply, "reversals")) }
    }
    :move(customer, referrer) => {
      status = helpers.move_under(customer, referrer).status()
      if status == 409 { return :refused }
      expect status == 200
    }
    :set_active(customer, is_active) => helpers.set_active(customer, is_active)
    :set_plan(index) => helpers.set_plan(plans[index])
    :pay_out(minimum) => return paid(helpers.pay_out(reference, minimum))
    :settle(customer) => {
      reply = helpers.settle(reference, customer)
      if reply.status() == 201 { return paid(reply) }
      expect reply.status() == 409 and reply.text_at("code") == "cannot_settle"
      return :refused
    }
    :send_back(which) => {
      reply = helpers.send_back(model.pick_payout_id(which))
      return if reply.status() == 404 {
        :refused
      } else {
        :returned(json.decode<Payout>(reply.body))
      }
    }
    :set_paused(customer, is_paused) => helpers.set_paused(customer, is_paused)
    :wait(_) | :wait_for_release(_, _) | :wait_for_month(_) | :set_clock_back(_) =>
      helpers.set_clock(model.now)
  }

  :done
}

pub fn take_step(edit model: Model, reference: Str, action: Action) {
  expected = model.apply(reference, action)
  expect send(model, reference, action) == expected
}

// Gives a new server the model's first plan and its chain, in which each customer invited the next.
pub fn set_up() -> Model {
  helpers.set_plan(plans[0])
  _ = helpers.add_chain(names.map(name => name[..]))
  Model {}
}

// Sends each run again, and lists its payouts.
pub fn check_runs(model: Model) {
  for at, run in model.runs {
    again: Action = if run.customer_id is some(id) { :settle(id) } else { :pay_out(run.minimum) }
    expect send(model, run.reference, again) == run.answer()
    expect helpers.payouts_of(at + 1) == run.payouts.map(made => model.payments[made.id - 1].payout)
  }
}

// ## Statements

// Reads down a statement as its customer would.
fn expect_never_overpaid(statement: Statement) {
  var owed = statement.opening.owed_cents
  for line in statement.lines.items {
    owed += line.kind.owed_sign * line.cents
    expect line.kind != :paid or owed >= 0
  }

  expect owed == statement.closing.owed_cents
}

// Compares each customer's statement, reading its lines three at a time.
pub fn check_statements(model: Model, month: YearMonth = first_month) {
  for customer in 1..=5 {
    path = "/customers/{customer}/statements/{month}?limit=3"
    var shown = json.decode_strict<Statement>(admin().get(path).body)
    while shown.lines.next.take() is some(next) {
      page = json.decode_strict<Statement>(admin().get("{path}&after={next}").body)
      expect Statement { ..page, lines: shown.lines } == shown
      shown.lines = Lines { items: shown.lines.items + page.lines.items, next: page.lines.next }
    }

    // Whatever the model says, no line is from the future, and only what's owed is below zero.
    expect shown.lines.items.all(line => line.at <= model.now)
    expect [shown.opening, shown.closing].all(at => min(at.held_cents, at.released_cents) >= 0)
    expect_never_overpaid(shown)
    expect shown == model.statement(customer, month)
  }
}

// ## The balances

data Accounts { items: List<Account>, next: Text? = none }
data Balances is Json { customers: Accounts, held_cents: Int, owed_cents: Int, debt_cents: Int }

// Reads the balances two customers at a time. Every page has the totals of them all.
pub fn check_balances(model: Model) {
  expected = model.accounts()
  var shown = List<Account>(), next = ""
  loop {
    page = json.decode_strict<Balances>(admin().get("/balances?limit=2&after={next}").body)
    expect page.held_cents == expected.sum(account => account.held_cents)
    expect page.owed_cents == expected.sum(account => max(account.owed_cents, 0))
    expect page.debt_cents == expected.sum(account => max(-account.owed_cents, 0))
    shown.extend(page.customers.items)
    next = page.customers.next else break
  }

  expect shown == expected
}

// ## The report

data Report is Json { items: List<Outcome>, next: Text? = none }

// Reads the server's report, two invitations at a time.
pub fn shown_report(dates: Str = "") -> List<Outcome> {
  var outcomes = List<Outcome>(), next = ""
  loop {
    reply = admin().get("/reports/invitations?{dates}&limit=2&after={next}")
    page = json.decode_strict<Report>(reply.body)
    outcomes.extend(page.items)
    next = page.next else return outcomes
  }
}

// Each day that had a sale is tried as the first day, the last day and the only day.
pub fn check_report_by_day(model: Model) {
  for day in Set.of(model.sales.map(sale => time.date(sale.at))) {
    expect shown_report("from={day}") == model.report(from: day)
    expect shown_report("to={day}") == model.report(to: day)
    expect shown_report("from={day}&to={day}") == model.report(day, day)
  }
}
