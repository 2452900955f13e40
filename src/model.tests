// Runs random histories on the real server and on a plain model, and compares every answer. The
// model is written from SPEC.md and NOTES.md, and calls none of the server's code.
import json { Json }
import keys { KeyChecks }
import time { Date, YearMonth }
import server/scenarios { Reply }
import ./helpers { Payout, admin, shares }
import ./rewards { Terms }

with scenarios
with Keys, KeyChecks = helpers.fake_keys()

const plans: List<Terms> = [
  Terms {
    pool_bps: 1000,
    max_pool_cents: 5000,
    level_bps: [5000, 3000, 2000],
    monthly_cap_cents: 700,
    refund_days: 30,
  },
  Terms {
    pool_bps: 3333,
    max_pool_cents: 777,
    level_bps: [6667, 3333],
    monthly_cap_cents: 450,
    refund_days: 10,
  },
  Terms {
    pool_bps: 2000,
    max_pool_cents: 3000,
    level_bps: [4000, 3000, 2000, 1000],
    monthly_cap_cents: 2000,
    refund_days: 0,
  },
]

const names: List<Text> = ["Ann", "Bo", "Cy", "Di", "Ed"]

// ## What has happened

data Award is Json { customer_id: Int, number: Int, level: Int, cents: Int }
data Refund { at: Moment, cents: Int }

data Sale {
  reference: Text,
  buyer: Int,
  at: Moment,
  safe_at: Moment,
  cents: Int,
  pool: Int,
  top_link: (Int, Int)?,
  awards: List<Award>,
  refunds: List<Refund> = [],
}

fn Sale.refunded(self) -> Int { @refunds.sum(refund => refund.cents) }

// Returns what's left of a customer's award after this many of the refunds.
fn Sale.left_after(self, customer: Int, refund_count: Int) -> Int {
  awarded = @awards.filter(award => award.customer_id == customer).sum(award => award.cents)
  awarded * (@cents - @refunds[..refund_count].sum(refund => refund.cents)) / @cents
}

// The clock can be set back, so the refunds' times may be in any order.
fn Sale.left_before(self, customer: Int, moment: Moment) -> Int {
  var left = @left_after(customer, 0)
  for index, refund in @refunds {
    if refund.at < moment { left -= @loss(customer, index) }
  }

  left
}

fn Sale.loss(self, customer: Int, refund_index: Int) -> Int {
  @left_after(customer, refund_index) - @left_after(customer, refund_index + 1)
}

// A payout's id is its place in the model's list, counting from 1.
data Payment { at: Moment, payout: Payout }

data Run {
  reference: Text,
  minimum: Int,
  at: Moment,
  payouts: List<Payout>,
  customer_id: Int? = none,
}

pub type Model {
  now: Moment = start_of(first_month) + 9h,
  terms: Terms = plans[0],
  referrers: Map<Int, Int> = Map.of_pairs([(2, 1), (3, 2), (4, 3), (5, 4)]),
  inactive: Set<Int> = Set(),
  paused: Set<Int> = Set(),
  sales: List<Sale> = [],
  runs: List<Run> = [],
  payments: List<Payment> = [],
}

const first_month = YearMonth { year: 2027, month: 3 }

fn month_of(moment: Moment) -> YearMonth { time.date(moment).year_month() }
fn start_of(month: YearMonth) -> Moment { month.first_day().start_of_day() }
fn after(month: YearMonth) -> YearMonth { month.plus_months(1) else panic("it's near") }

// Returns a customer, and then everyone above them.
fn Model.line_from(self, customer: Int) -> List<Int> {
  var line: List<Int> = [customer]
  while @referrers.get(line[line.size - 1]) is some(referrer) { line.push(referrer) }
  line
}

fn Model.sale(self, reference: Str, buyer: Int, cents: Int) -> Sale {
  line = @line_from(buyer)
  pool = min(cents * @terms.pool_bps / 10_000, @terms.max_pool_cents)
  this_month = @sales.filter(sale => month_of(sale.at) == month_of(@now))
  var awards = List<Award>(), level = 0
  for customer in line[1..] {
    if @inactive.has(customer) { continue }
    share = @terms.level_bps.get(level) else break
    level += 1
    earned = this_month.sum(sale => sale.left_after(customer, sale.refunds.size))
    award = min(pool * share / 10_000, @terms.monthly_cap_cents - earned)
    number = 1 + @sales.count(sale => sale.left_after(customer, 0) > 0)
    if award > 0 {
      awards.push(Award { customer_id: customer, number, level, cents: award })
    }
  }

  top_link = if line.size > 1 { some((line[line.size - 1], line[line.size - 2])) } else { none }
  safe_at = @now + 24h * @terms.refund_days
  Sale { reference, buyer, at: @now, safe_at, cents, pool, top_link, awards }
}

fn is_returned_by(payout: Payout, moment: Moment) -> Bool {
  payout.returned_at is some(at) and at <= moment
}

// The clock can be set back, so this may be later than the present.
fn Model.last_run_at(self) -> Moment { @runs.last()?.at else Moment.epoch() }

fn Model.run(self, reference: Str, minimum: Int) -> Run {
  released = @sales.filter(sale => sale.safe_at <= @now)
  var payouts = List<Payout>()
  for customer_id in 1..=5 {
    own = @payments.map(payment => payment.payout).filter(made => made.customer_id == customer_id)
    cents = released.sum(sale => sale.left_after(customer_id, sale.refunds.size))
      - own.filter(made => not is_returned_by(made, @now)).sum(made => made.cents)
    if cents < minimum or @paused.has(customer_id) { continue }
    id = @payments.size + payouts.size + 1
    payouts.push(Payout { id, customer_id, number: own.size + 1, cents, returned_at: none })
  }

  Run { reference, minimum, at: max(@now, @last_run_at()), payouts }
}

// Returns a run that pays all that a customer has earned and not been paid, or none if some of
// that can't be paid yet.
fn Model.settlement(self, reference: Str, customer_id: Int) -> Run? {
  at = max(@now, @last_run_at())
  var cents = 0, number = 1
  for sale in @sales {
    if sale.at > at and sale.safe_at == sale.at { continue }
    left = sale.left_after(customer_id, sale.refunds.size)
    if left > 0 and sale.safe_at > @now { return none }
    cents += left
  }

  for made in @payments.map(payment => payment.payout) {
    if made.customer_id != customer_id { continue }
    if is_returned_by(made, at) != is_returned_by(made, @now) { return none }
    if not is_returned_by(made, at) { cents -= made.cents }
    number += 1
  }

  if cents <= 0 or @paused.has(customer_id) { return none }
  payout = Payout { id: @payments.size + 1, customer_id, number, cents, returned_at: none }
  Run { reference, minimum: 1, at, payouts: [payout], customer_id }
}

fn Model.refund_date(self, sale: Sale) -> Moment {
  at = max(@now, sale.at)
  if @last_run_at() > at and @last_run_at() >= sale.safe_at { @last_run_at() + 1us } else { at }
}

// ## Actions

type Customer = Int where 1 <= it <= 5
type Price = Int where 1 <= it <= 20_000
type Tenths = Int where 1 <= it <= 10
type PlanIndex = Int where 0 <= it <= 2
type Minimum = Int where 1 <= it <= 600
type Days = Int where 1 <= it <= 35

// Microseconds from a moment at which something changes.
type Offset = Int where -1 <= it <= 1

// A u8 picks one of the sales or the payouts so far.
pub type Action =
  | buy(Customer, Price)
  | send_again(u8)
  | refund(u8, Tenths)
  | move(Customer, Customer?)
  | set_active(Customer, Bool)
  | set_plan(PlanIndex)
  | pay_out(Minimum)
  | settle(Customer)
  | send_back(u8)
  | set_paused(Customer, Bool)
  | wait(Days)
  | wait_for_release(u8, Offset)
  | wait_for_month(Offset)
  | set_clock_back(Days)

data Receipt is Json { pool_cents: Int, refund_period_ends_at: Moment, rewards: List<Award> }

data RunReceipt is Json {
  posted_at: Moment,
  payout_count: Int,
  total_cents: Int,
  customer_id: Int?,
}

pub type Answer =
  | done
  | refused
  | awarded(Receipt)
  | reversed(List<(Int, Int)>)
  | paid(RunReceipt)
  | returned(Payout)

fn Run.answer(self) -> Answer {
  total_cents = @payouts.sum(payout => payout.cents)
  :paid(RunReceipt {
    posted_at: @at,
    payout_count: @payouts.size,
    total_cents,
    customer_id: @customer_id,
  })
}

fn Sale.answer(self) -> Answer {
  :awarded(Receipt { pool_cents: @pool, refund_period_ends_at: @safe_at, rewards: @awards })
}

fn Model.pick(self, which: u8) -> Int { Int(which) % @sales.size }
fn Model.pick_payout_id(self, which: u8) -> Int { Int(which) % max(@payments.size, 1) + 1 }
fn Sale.part(self, tenths: Tenths) -> Int { (@cents * tenths).ceil_div(10) }

fn Model.record(edit self, run: Run) -> Answer {
  @payments.append(run.payouts.map(payout => Payment { at: run.at, payout }))
  @runs.push(run)
  run.answer()
}

// Takes an action in the model alone.
pub fn Model.apply(edit self, reference: Str, action: Action) -> Answer {
  match action {
    :buy(buyer, cents) => {
      sale = @sale(reference, buyer, cents)
      @sales.push(sale)
      return sale.answer()
    }
    :send_again(which) => return @sales[@pick(which)].answer()
    :refund(which, tenths) => {
      at = @pick(which)
      date = @refund_date(@sales[at])
      edit sale = @sales[at]
      if sale.refunded() + sale.part(tenths) > sale.cents { return :refused }
      sale.refunds.push(Refund { at: date, cents: sale.part(tenths) })
      lost = sale.awards.map(award => {
        (award.customer_id, sale.loss(award.customer_id, sale.refunds.size - 1))
      })

      return :reversed(lost.filter(loss => loss.1 > 0))
    }
    :move(customer, referrer) => if referrer is some(above) {
      if @line_from(above).has(customer) { return :refused }
      @referrers[customer] = above
    } else {
      _ = @referrers.swap_remove(customer)
    }
    :set_active(customer, is_active) => {
      if is_active { _ = @inactive.swap_remove(customer) } else { @inactive.add(customer) }
    }
    :set_plan(index) => @terms = plans[index]
    :pay_out(minimum) => return @record(@run(reference, minimum))
    :settle(customer) => return @record(@settlement(reference, customer) else return :refused)
    :send_back(which) => {
      if @payments.is_empty() { return :refused }
      (at, now) = (@pick_payout_id(which) - 1, @now)
      edit payment = @payments[at]
      if payment.payout.returned_at is none { payment.payout.returned_at = max(now, payment.at) }
      return :returned(payment.payout)
    }
    :set_paused(customer, is_paused) => {
      if is_paused { @paused.add(customer) } else { _ = @paused.swap_remove(customer) }
    }
    :wait(days) => @now += 24h * days
    :wait_for_release(which, offset) =>
      @now = max(@now, @sales[@pick(which)].safe_at + 1us * offset)
    :wait_for_month(offset) => @now = start_of(after(month_of(@now))) + 1us * offset
    :set_clock_back(days) => @now = max(@now - 24h * days, start_of(first_month))
  }

  :done
}

fn awarded(reply: Reply) -> Answer { :awarded(json.decode<Receipt>(reply.body)) }

fn paid(reply: Reply) -> Answer { :paid(json.decode<RunReceipt>(reply.body)) }

// Takes an action on the server alone. The model only says which row is meant, and the time.
pub fn Model.send(self, reference: Str, action: Action) -> Answer {
  match action {
    :buy(buyer, cents) => return awarded(helpers.buy(reference, buyer, cents))
    :send_again(which) => {
      sale = @sales[@pick(which)]
      return awarded(helpers.buy(sale.reference, sale.buyer, sale.cents))
    }
    :refund(which, tenths) => {
      reply = helpers.refund(reference, @pick(which) + 1, @sales[@pick(which)].part(tenths))
      return if reply.status() == 409 { :refused } else { :reversed(shares(reply, "reversals")) }
    }
    :move(customer, referrer) => {
      status = helpers.move_under(customer, referrer).status()
      if status == 409 { return :refused }
      expect status == 200
    }
    :set_active(customer, is_active) => helpers.set_active(customer, is_active)
    :set_plan(index) => helpers.set_plan(plans[index])
    :pay_out(minimum) => return paid(helpers.pay_out(reference, minimum))
    :settle(customer) => {
      reply = helpers.settle(reference, customer)
      if reply.status() == 201 { return paid(reply) }
      expect reply.status() == 409 and reply.text_at("code") == "cannot_settle"
      return :refused
    }
    :send_back(which) => {
      reply = helpers.send_back(@pick_payout_id(which))
      return if reply.status() == 404 {
        :refused
      } else {
        :returned(json.decode<Payout>(reply.body))
      }
    }
    :set_paused(customer, is_paused) => helpers.set_paused(customer, is_paused)
    :wait(_) | :wait_for_release(_, _) | :wait_for_month(_) | :set_clock_back(_) =>
      helpers.set_clock(@now)
  }

  :done
}

pub fn Model.take_step(edit self, reference: Str, action: Action) {
  expected = @apply(reference, action)
  expect @send(reference, action) == expected
}

// Gives a new server the model's first plan and its chain, in which each customer invited the next.
pub fn set_up() -> Model {
  helpers.set_plan(plans[0])
  _ = helpers.add_chain(names.map(name => name[..]))
  Model {}
}

// Sends each run again, and lists its payouts.
fn Model.check_runs(self) {
  for at, run in @runs {
    again: Action = if run.customer_id is some(id) { :settle(id) } else { :pay_out(run.minimum) }
    expect @send(run.reference, again) == run.answer()
    expect helpers.payouts_of(at + 1) == run.payouts.map(made => @payments[made.id - 1].payout)
  }
}

// ## Statements
// These records are read strictly, so a field that's added to a statement fails the test.

table Kind               | stage: Int | owed_sign: Int {
  awarded                | 1          | 0
  released               | 2          | 1
  paid                   | 3          | -1
  payout_returned        | 3          | 1
  reversed_after_release | 4          | -1
  reversed_while_held    | 5          | 0
}

data Line {
  at: Moment,
  kind: Kind,
  cents: Int,
  reward_id: Int? = none,
  level: Int? = none,
  releases_at: Moment? = none,
  payout_number: Int? = none,
}

data Lines { items: List<Line>, next: Text? = none }
data Balance { held_cents: Int, released_cents: Int, owed_cents: Int }

data Statement is Json {
  customer_id: Int,
  month: YearMonth,
  opening: Balance,
  awarded_cents: Int,
  released_cents: Int,
  reversed_cents: Int,
  paid_cents: Int,
  returned_cents: Int,
  closing: Balance,
  lines: Lines,
}

// Returns the balance as a month begins, or as it is now if that's still to come.
fn Model.balance(self, customer: Int, month: YearMonth) -> Balance {
  end = min(start_of(month), @now + 1us)
  made = @sales.filter(sale => sale.at < end)
  held = made.filter(sale => sale.safe_at >= end).sum(sale => sale.left_before(customer, end))
  total = made.sum(sale => sale.left_before(customer, end))
  paid_out = @payments
    .filter(payment => payment.payout.customer_id == customer and payment.at < end)
    .filter(payment => not is_returned_by(payment.payout, end - 1us))
    .sum(payment => payment.payout.cents)
  Balance { held_cents: held, released_cents: total - held, owed_cents: total - held - paid_out }
}

fn Sale.lines(self, award: Award) -> List<Line> {
  first = Line {
    at: @at,
    kind: :awarded,
    reward_id: award.number,
    level: award.level,
    cents: award.cents,
    releases_at: @safe_at,
  }

  released = @left_before(award.customer_id, @safe_at)
  var lines: List<Line> = [first, Line { ..first, at: @safe_at, kind: :released, cents: released }]
  for index, refund in @refunds {
    kind: Kind = if refund.at < @safe_at { :reversed_while_held } else { :reversed_after_release }
    lines.push(Line { ..first, at: refund.at, kind, cents: @loss(award.customer_id, index) })
  }

  lines.filter(line => line.cents > 0)
}

fn Payment.lines(self) -> List<Line> {
  first = Line { at: @at, kind: :paid, cents: @payout.cents, payout_number: @payout.number }
  returned_at = @payout.returned_at else return [first]
  [first, Line { ..first, at: returned_at, kind: :payout_returned }]
}

fn total(lines: [Line], kind: Kind) -> Int {
  lines.filter(line => line.kind == kind).sum(line => line.cents)
}

fn Model.statement(self, customer: Int, month: YearMonth) -> Statement {
  var lines = List<Line>()
  for sale in @sales {
    for award in sale.awards {
      if award.customer_id == customer { lines.append(sale.lines(award)) }
    }
  }

  for payment in @payments {
    if payment.payout.customer_id == customer { lines.append(payment.lines()) }
  }

  lines.retain(line => line.at <= @now and month_of(line.at) == month)
  lines.sort_by(line => (line.at, line.kind.stage, line.reward_id else line.payout_number else 0))
  Statement {
    customer_id: customer,
    month,
    opening: @balance(customer, month),
    awarded_cents: total(lines, :awarded),
    released_cents: total(lines, :released),
    reversed_cents: total(lines, :reversed_while_held) + total(lines, :reversed_after_release),
    paid_cents: total(lines, :paid),
    returned_cents: total(lines, :payout_returned),
    closing: @balance(customer, after(month)),
    lines: Lines { items: lines },
  }
}

// Reads down a statement as its customer would.
fn expect_never_overpaid(statement: Statement) {
  var owed = statement.opening.owed_cents
  for line in statement.lines.items {
    owed += line.kind.owed_sign * line.cents
    expect line.kind != :paid or owed >= 0
  }

  expect owed == statement.closing.owed_cents
}

// Compares each customer's statement, reading its lines three at a time.
pub fn Model.check_statements(self, month: YearMonth = first_month) {
  for customer in 1..=5 {
    path = "/customers/{customer}/statements/{month}?limit=3"
    var shown = json.decode_strict<Statement>(admin().get(path).body)
    while shown.lines.next.take() is some(next) {
      page = json.decode_strict<Statement>(admin().get("{path}&after={next}").body)
      expect Statement { ..page, lines: shown.lines } == shown
      shown.lines = Lines { items: shown.lines.items + page.lines.items, next: page.lines.next }
    }

    // Whatever the model says, no line is from the future, and only what's owed is below zero.
    expect shown.lines.items.all(line => line.at <= @now)
    expect [shown.opening, shown.closing].all(at => min(at.held_cents, at.released_cents) >= 0)
    expect_never_overpaid(shown)
    expect shown == @statement(customer, month)
  }
}

// ## The balances

data Account { customer_id: Int, held_cents: Int, owed_cents: Int, payouts_paused: Bool }
data Accounts { items: List<Account>, next: Text? = none }
data Balances is Json { customers: Accounts, held_cents: Int, owed_cents: Int, debt_cents: Int }

// Reads the balances two customers at a time. Every page has the totals of them all.
fn Model.check_balances(self) {
  var expected = List<Account>()
  for customer_id in 1..=5 {
    Balance { held_cents, owed_cents, .. } = @balance(customer_id, after(month_of(@now)))
    if held_cents == 0 and owed_cents == 0 { continue }
    payouts_paused = @paused.has(customer_id)
    expected.push(Account { customer_id, held_cents, owed_cents, payouts_paused })
  }

  var shown = List<Account>(), next = ""
  loop {
    page = json.decode_strict<Balances>(admin().get("/balances?limit=2&after={next}").body)
    expect page.held_cents == expected.sum(account => account.held_cents)
    expect page.owed_cents == expected.sum(account => max(account.owed_cents, 0))
    expect page.debt_cents == expected.sum(account => max(-account.owed_cents, 0))
    shown.extend(page.customers.items)
    next = page.customers.next else break
  }

  expect shown == expected
}

// ## The report

pub data Outcome {
  inviter_id: Int,
  inviter_name: Text,
  invitee_id: Int,
  invitee_name: Text,
  buyers: Int,
  lasting_cents: Int,
  pending_cents: Int,
  refunded_cents: Int,
}

data Report is Json { items: List<Outcome>, next: Text? = none }

pub fn Model.report(self, from: Date? = none, to: Date? = none) -> List<Outcome> {
  counted = @sales.filter(sale => {
    day = time.date(sale.at)
    (from else day) <= day and day <= (to else day)
  })

  outcomes = Set.of(counted.filter_map(sale => sale.top_link)).keys().map(((inviter, invitee)) => {
    sales = counted.filter(sale => sale.top_link == some((inviter, invitee)))
    kept = sales.sum(sale => sale.cents - sale.refunded())
    pending = sales.filter(sale => @now < sale.safe_at).sum(sale => sale.cents - sale.refunded())
    Outcome {
      inviter_id: inviter,
      inviter_name: names[inviter - 1],
      invitee_id: invitee,
      invitee_name: names[invitee - 1],
      buyers: Set.of(sales.map(sale => sale.buyer)).size,
      lasting_cents: kept - pending,
      pending_cents: pending,
      refunded_cents: sales.sum(sale => sale.refunded()),
    }
  })

  outcomes.sorted_by(
    row => (-row.lasting_cents, -row.pending_cents, -row.inviter_id, -row.invitee_id)
  )
}

// Reads the server's report, two invitations at a time.
pub fn shown_report(dates: Str = "") -> List<Outcome> {
  var outcomes = List<Outcome>(), next = ""
  loop {
    reply = admin().get("/reports/invitations?{dates}&limit=2&after={next}")
    page = json.decode_strict<Report>(reply.body)
    outcomes.extend(page.items)
    next = page.next else return outcomes
  }
}

// Each day that had a sale is tried as the first day, the last day and the only day.
fn Model.check_report_by_day(self) {
  for day in Set.of(@sales.map(sale => time.date(sale.at))) {
    expect shown_report("from={day}") == @report(from: day)
    expect shown_report("to={day}") == @report(to: day)
    expect shown_report("from={day}&to={day}") == @report(day, day)
  }
}

// ## The tests

fn compare(actions: [Action]) {
  helpers.with_stopped_clock(() => {
    var model = set_up()

    // The first purchase gives refunds something to reverse. The last steps show the final state.
    model.take_step("first", :buy(5, 9999))
    for at, action in actions {
      model.take_step("step {at}", action)
      model.check_balances()
      if action is :wait_for_release(_, _) | :set_clock_back(_) {
        model.check_statements(month_of(model.now))
        expect shown_report() == model.report()
      }
    }

    model.take_step("last settlement", :settle(3))
    model.take_step("last", :buy(5, 9999))
    model.take_step("last", :pay_out(1))
    model.check_runs()
    for month in first_month.through(after(month_of(model.now))) { model.check_statements(month) }
    expect shown_report() == model.report()
    model.check_report_by_day()
  })
}

type Actions = List<Action> where it.size <= 20

test "the server agrees with a plain model" (actions: Actions) {
  set_time_limit(5m)
  compare(actions)
}

// Random histories are mostly short, so this one has a little of everything.
test "the server agrees with a plain model over a busy spring" {
  compare([
    :buy(4, 20_000),
    :refund(0, 3),
    :set_active(3, false),
    :buy(5, 7777),
    :move(4, 1),
    :buy(5, 333),
    :wait_for_release(0, -1),
    :refund(0, 1),
    :wait_for_release(0, 0),
    :refund(0, 1),
    :refund(1, 10),
    :wait_for_month(-1),
    :set_plan(1),
    :move(2, none),
    :buy(3, 5000),
    :buy(4, 5000),
    :wait_for_month(0),
    :send_again(0),
    :buy(5, 5000),
    :refund(5, 5),
    :set_plan(2),
    :move(5, 3),
    :buy(5, 12_345),
    :refund(7, 2),
    :refund(7, 9),
    :move(3, none),
    :buy(5, 1),
    :wait(35),
  ])
}

test "the server agrees with a plain model when the clock is set back over each kind of line" {
  compare([
    :wait(5),
    :buy(4, 20_000),
    :refund(0, 1),
    :wait(26),
    :refund(0, 2),
    :set_clock_back(2),
    :refund(0, 3),
    :set_clock_back(27),
    :refund(1, 5),
    :wait(35),
  ])
}

test "the server agrees with a plain model over payouts, debts, returns and pauses" {
  compare([
    :wait_for_release(0, -1),
    :pay_out(1),
    :wait_for_release(0, 0),
    :pay_out(299),
    :refund(0, 3),
    :set_plan(2),
    :buy(4, 1000),
    :set_paused(2, true),
    :set_active(1, false),
    :pay_out(1),
    :wait_for_month(0),
    :send_back(0),
    :buy(5, 5000),
    :pay_out(300),
    :wait(1),
    :send_back(0),
    :refund(2, 10),
    :set_paused(2, false),
    :wait(35),
  ])
}

test "the server agrees with a plain model when the clock is set back over a run" {
  compare([
    :wait(20),
    :buy(4, 1000),
    :wait(12),
    :pay_out(250),
    :set_clock_back(1),
    :refund(0, 1),
    :pay_out(1),
    :set_clock_back(5),
    :refund(0, 2),
    :refund(1, 2),
    :send_back(0),
    :pay_out(1),
    :wait(35),
    :send_back(1),
    :refund(1, 1),
    :set_clock_back(2),
    :pay_out(1),
    :wait(5),
  ])
}

test "the server agrees with a plain model over settlements" {
  compare([
    :settle(4),
    :wait(5),
    :buy(3, 1000),
    :wait_for_release(0, 0),
    :settle(2),
    :settle(4),
    :refund(1, 10),
    :settle(2),
    :refund(0, 3),
    :settle(4),
    :send_back(0),
    :set_paused(4, true),
    :settle(4),
    :set_paused(4, false),
    :set_active(4, false),
    :wait(5),
    :settle(4),
    :set_plan(2),
    :buy(3, 5000),
    :settle(2),
  ])
}

test "the server agrees with a plain model when the clock is set back before a settlement" {
  compare([
    :wait(32),
    :settle(4),
    :set_plan(2),
    :buy(5, 1000),
    :wait(5),
    :send_back(0),
    :buy(2, 1000),
    :set_clock_back(2),
    :settle(1),  // The last purchase comes after this settlement, and the return after the next.
    :settle(4),
    :buy(5, 1000),
    :wait(2),
    :settle(3),
    :set_clock_back(1),
    :settle(1),  // These two would be dated with the last, so they'd leave those cents behind.
    :settle(4),
    :settle(2),
    :wait(1),
    :settle(4),
    :set_plan(0),
    :wait(2),
    :buy(2, 1000),
    :set_clock_back(1),
    :settle(1),
  ])
}
