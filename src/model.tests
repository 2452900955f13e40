// A plain model of the service. It's written from SPEC.md, README.md and NOTES.md, and calls none
// of the server's code, so that one slip can't be in both. model_driver.tests compares the two.
import json { Json }
import time { Date, YearMonth }
import ./helpers { Payout }
import ./rewards { Terms }

pub const plans: List<Terms> = [
  Terms {
    pool_bps: 1000,
    max_pool_cents: 5000,
    level_bps: [5000, 3000, 2000],
    monthly_cap_cents: 700,
    refund_days: 30,
  },
  Terms {
    pool_bps: 3333,
    max_pool_cents: 777,
    level_bps: [6667, 3333],
    monthly_cap_cents: 450,
    refund_days: 10,
  },
  Terms {
    pool_bps: 2000,
    max_pool_cents: 3000,
    level_bps: [4000, 3000, 2000, 1000],
    monthly_cap_cents: 2000,
    refund_days: 0,
  },
]

pub const names: List<Text> = ["Ann", "Bo", "Cy", "Di", "Ed"]

// ## What has happened

pub data Award is Json { customer_id: Int, number: Int, level: Int, cents: Int }
pub data Refund { at: Moment, cents: Int }

pub data Sale {
  reference: Text,
  buyer: Int,
  at: Moment,
  safe_at: Moment,
  cents: Int,
  pool: Int,
  top_link: (Int, Int)?,
  awards: List<Award>,
  refunds: List<Refund> = [],
}

fn Sale.refunded(self) -> Int { @refunds.sum(refund => refund.cents) }

// Returns what's left of a customer's award after this many of the refunds.
fn Sale.left_after(self, customer: Int, refund_count: Int) -> Int {
  awarded = @awards.filter(award => award.customer_id == customer).sum(award => award.cents)
  awarded * (@cents - @refunds[..refund_count].sum(refund => refund.cents)) / @cents
}

// The clock can be set back, so the refunds' times may be in any order.
fn Sale.left_before(self, customer: Int, moment: Moment) -> Int {
  var left = @left_after(customer, 0)
  for index, refund in @refunds {
    if refund.at < moment { left -= @loss(customer, index) }
  }

  left
}

fn Sale.loss(self, customer: Int, refund_index: Int) -> Int {
  @left_after(customer, refund_index) - @left_after(customer, refund_index + 1)
}

// A payout's id is its place in the model's list, counting from 1.
pub data Payment { at: Moment, payout: Payout }

pub data Run {
  reference: Text,
  minimum: Int,
  at: Moment,
  payouts: List<Payout>,
  customer_id: Int? = none,
}

pub data Model {
  now: Moment = start_of(first_month) + 9h,
  terms: Terms = plans[0],
  referrers: Map<Int, Int> = Map.of_pairs([(2, 1), (3, 2), (4, 3), (5, 4)]),
  inactive: Set<Int> = Set(),
  paused: Set<Int> = Set(),
  sales: List<Sale> = [],
  runs: List<Run> = [],
  payments: List<Payment> = [],
}

pub const first_month = YearMonth { year: 2027, month: 3 }

pub fn month_of(moment: Moment) -> YearMonth { time.date(moment).year_month() }
fn start_of(month: YearMonth) -> Moment { month.first_day().start_of_day() }
pub fn after(month: YearMonth) -> YearMonth { month.plus_months(1) else panic("it's near") }

// Returns a customer, and then everyone above them.
fn Model.line_from(self, customer: Int) -> List<Int> {
  var line: List<Int> = [customer]
  while @referrers.get(line[line.size - 1]) is some(referrer) { line.push(referrer) }
  line
}

fn Model.sale(self, reference: Str, buyer: Int, cents: Int) -> Sale {
  line = @line_from(buyer)
  pool = min(cents * @terms.pool_bps / 10_000, @terms.max_pool_cents)
  this_month = @sales.filter(sale => month_of(sale.at) == month_of(@now))
  var awards = List<Award>(), level = 0
  for customer in line[1..] {
    if @inactive.has(customer) { continue }
    share = @terms.level_bps.get(level) else break
    level += 1
    earned = this_month.sum(sale => sale.left_after(customer, sale.refunds.size))
    award = min(pool * share / 10_000, @terms.monthly_cap_cents - earned)
    number = 1 + @sales.count(sale => sale.left_after(customer, 0) > 0)
    if award > 0 {
      awards.push(Award { customer_id: customer, number, level, cents: award })
    }
  }

  top_link = if line.size > 1 { some((line[line.size - 1], line[line.size - 2])) } else { none }
  safe_at = @now + 24h * @terms.refund_days
  Sale { reference, buyer, at: @now, safe_at, cents, pool, top_link, awards }
}

fn is_returned_by(payout: Payout, moment: Moment) -> Bool {
  payout.returned_at is some(at) and at <= moment
}

// The clock can be set back, so this may be later than the present.
fn Model.last_run_at(self) -> Moment { @runs.last()?.at else Moment.epoch() }

fn Model.run(self, reference: Str, minimum: Int) -> Run {
  released = @sales.filter(sale => sale.safe_at <= @now)
  var payouts = List<Payout>()
  for customer_id in 1..=5 {
    own = @payments.map(payment => payment.payout).filter(made => made.customer_id == customer_id)
    cents = released.sum(sale => sale.left_after(customer_id, sale.refunds.size))
      - own.filter(made => not is_returned_by(made, @now)).sum(made => made.cents)
    if cents < minimum or @paused.has(customer_id) { continue }
    id = @payments.size + payouts.size + 1
    payouts.push(Payout { id, customer_id, number: own.size + 1, cents, returned_at: none })
  }

  Run { reference, minimum, at: max(@now, @last_run_at()), payouts }
}

// Returns a run that pays all that a customer has earned and not been paid, or none if some of
// that can't be paid yet.
fn Model.settlement(self, reference: Str, customer_id: Int) -> Run? {
  at = max(@now, @last_run_at())
  var cents = 0, number = 1
  for sale in @sales {
    if sale.at > at and sale.safe_at == sale.at { continue }
    left = sale.left_after(customer_id, sale.refunds.size)
    if left > 0 and sale.safe_at > @now { return none }
    cents += left
  }

  for made in @payments.map(payment => payment.payout) {
    if made.customer_id != customer_id { continue }
    if is_returned_by(made, at) != is_returned_by(made, @now) { return none }
    if not is_returned_by(made, at) { cents -= made.cents }
    number += 1
  }

  if cents <= 0 or @paused.has(customer_id) { return none }
  payout = Payout { id: @payments.size + 1, customer_id, number, cents, returned_at: none }
  Run { reference, minimum: 1, at, payouts: [payout], customer_id }
}

fn Model.refund_date(self, sale: Sale) -> Moment {
  at = max(@now, sale.at)
  if @last_run_at() > at and @last_run_at() >= sale.safe_at { @last_run_at() + 1us } else { at }
}

// ## Actions

type Customer = Int where 1 <= it <= 5
type Price = Int where 1 <= it <= 20_000
type Tenths = Int where 1 <= it <= 10
type PlanIndex = Int where 0 <= it <= 2
type Minimum = Int where 1 <= it <= 600
type Days = Int where 1 <= it <= 35

// Microseconds from a moment at which something changes.
type Offset = Int where -1 <= it <= 1

// A u8 picks one of the sales or the payouts so far.
pub type Action =
  | buy(Customer, Price)
  | send_again(u8)
  | refund(u8, Tenths)
  | move(Customer, Customer?)
  | set_active(Customer, Bool)
  | set_plan(PlanIndex)
  | pay_out(Minimum)
  | settle(Customer)
  | send_back(u8)
  | set_paused(Customer, Bool)
  | wait(Days)
  | wait_for_release(u8, Offset)
  | wait_for_month(Offset)
  | set_clock_back(Days)

pub data Receipt is Json { pool_cents: Int, refund_period_ends_at: Moment, rewards: List<Award> }

pub data RunReceipt is Json {
  posted_at: Moment,
  payout_count: Int,
  total_cents: Int,
  customer_id: Int?,
}

pub type Answer =
  | done
  | refused
  | awarded(Receipt)
  | reversed(List<(Int, Int)>)
  | paid(RunReceipt)
  | returned(Payout)

pub fn Run.answer(self) -> Answer {
  total_cents = @payouts.sum(payout => payout.cents)
  :paid(RunReceipt {
    posted_at: @at,
    payout_count: @payouts.size,
    total_cents,
    customer_id: @customer_id,
  })
}

fn Sale.answer(self) -> Answer {
  :awarded(Receipt { pool_cents: @pool, refund_period_ends_at: @safe_at, rewards: @awards })
}

pub fn Model.pick(self, which: u8) -> Int { Int(which) % @sales.size }
pub fn Model.pick_payout_id(self, which: u8) -> Int { Int(which) % max(@payments.size, 1) + 1 }
pub fn Sale.part(self, tenths: Tenths) -> Int { (@cents * tenths).ceil_div(10) }

fn Model.record(edit self, run: Run) -> Answer {
  @payments.append(run.payouts.map(payout => Payment { at: run.at, payout }))
  @runs.push(run)
  run.answer()
}

// Takes an action in the model alone.
pub fn Model.apply(edit self, reference: Str, action: Action) -> Answer {
  match action {
    :buy(buyer, cents) => {
      sale = @sale(reference, buyer, cents)
      @sales.push(sale)
      return sale.answer()
    }
    :send_again(which) => return @sales[@pick(which)].answer()
    :refund(which, tenths) => {
      at = @pick(which)
      date = @refund_date(@sales[at])
      edit sale = @sales[at]
      if sale.refunded() + sale.part(tenths) > sale.cents { return :refused }
      sale.refunds.push(Refund { at: date, cents: sale.part(tenths) })
      lost = sale.awards.map(award => {
        (award.customer_id, sale.loss(award.customer_id, sale.refunds.size - 1))
      })

      return :reversed(lost.filter(loss => loss.1 > 0))
    }
    :move(customer, referrer) => if referrer is some(above) {
      if @line_from(above).has(customer) { return :refused }
      @referrers[customer] = above
    } else {
      _ = @referrers.swap_remove(customer)
    }
    :set_active(customer, is_active) => {
      if is_active { _ = @inactive.swap_remove(customer) } else { @inactive.add(customer) }
    }
    :set_plan(index) => @terms = plans[index]
    :pay_out(minimum) => return @record(@run(reference, minimum))
    :settle(customer) => return @record(@settlement(reference, customer) else return :refused)
    :send_back(which) => {
      if @payments.is_empty() { return :refused }
      (at, now) = (@pick_payout_id(which) - 1, @now)
      edit payment = @payments[at]
      if payment.payout.returned_at is none { payment.payout.returned_at = max(now, payment.at) }
      return :returned(payment.payout)
    }
    :set_paused(customer, is_paused) => {
      if is_paused { @paused.add(customer) } else { _ = @paused.swap_remove(customer) }
    }
    :wait(days) => @now += 24h * days
    :wait_for_release(which, offset) =>
      @now = max(@now, @sales[@pick(which)].safe_at + 1us * offset)
    :wait_for_month(offset) => @now = start_of(after(month_of(@now))) + 1us * offset
    :set_clock_back(days) => @now = max(@now - 24h * days, start_of(first_month))
  }

  :done
}

// ## Statements
// These records are read strictly, so a field that's added to a statement fails the test.

pub table Kind           | stage: Int | owed_sign: Int {
  awarded                | 1          | 0
  released               | 2          | 1
  paid                   | 3          | -1
  payout_returned        | 3          | 1
  reversed_after_release | 4          | -1
  reversed_while_held    | 5          | 0
}

pub data Line {
  at: Moment,
  kind: Kind,
  cents: Int,
  reward_id: Int? = none,
  level: Int? = none,
  releases_at: Moment? = none,
  payout_number: Int? = none,
}

pub data Lines { items: List<Line>, next: Text? = none }
pub data Balance { held_cents: Int, released_cents: Int, owed_cents: Int }

pub data Statement is Json {
  customer_id: Int,
  month: YearMonth,
  opening: Balance,
  awarded_cents: Int,
  released_cents: Int,
  reversed_cents: Int,
  paid_cents: Int,
  returned_cents: Int,
  closing: Balance,
  lines: Lines,
}

// Returns the balance as a month begins, or as it is now if that's still to come.
fn Model.balance(self, customer: Int, month: YearMonth) -> Balance {
  end = min(start_of(month), @now + 1us)
  made = @sales.filter(sale => sale.at < end)
  held = made.filter(sale => sale.safe_at >= end).sum(sale => sale.left_before(customer, end))
  total = made.sum(sale => sale.left_before(customer, end))
  paid_out = @payments
    .filter(payment => payment.payout.customer_id == customer and payment.at < end)
    .filter(payment => not is_returned_by(payment.payout, end - 1us))
    .sum(payment => payment.payout.cents)
  Balance { held_cents: held, released_cents: total - held, owed_cents: total - held - paid_out }
}

fn Sale.lines(self, award: Award) -> List<Line> {
  first = Line {
    at: @at,
    kind: :awarded,
    reward_id: award.number,
    level: award.level,
    cents: award.cents,
    releases_at: @safe_at,
  }

  released = @left_before(award.customer_id, @safe_at)
  var lines: List<Line> = [first, Line { ..first, at: @safe_at, kind: :released, cents: released }]
  for index, refund in @refunds {
    kind: Kind = if refund.at < @safe_at { :reversed_while_held } else { :reversed_after_release }
    lines.push(Line { ..first, at: refund.at, kind, cents: @loss(award.customer_id, index) })
  }

  lines.filter(line => line.cents > 0)
}

fn Payment.lines(self) -> List<Line> {
  first = Line { at: @at, kind: :paid, cents: @payout.cents, payout_number: @payout.number }
  returned_at = @payout.returned_at else return [first]
  [first, Line { ..first, at: returned_at, kind: :payout_returned }]
}

fn total(lines: [Line], kind: Kind) -> Int {
  lines.filter(line => line.kind == kind).sum(line => line.cents)
}

pub fn Model.statement(self, customer: Int, month: YearMonth) -> Statement {
  var lines = List<Line>()
  for sale in @sales {
    for award in sale.awards {
      if award.customer_id == customer { lines.append(sale.lines(award)) }
    }
  }

  for payment in @payments {
    if payment.payout.customer_id == customer { lines.append(payment.lines()) }
  }

  lines.retain(line => line.at <= @now and month_of(line.at) == month)
  lines.sort_by(line => (line.at, line.kind.stage, line.reward_id else line.payout_number else 0))
  Statement {
    customer_id: customer,
    month,
    opening: @balance(customer, month),
    awarded_cents: total(lines, :awarded),
    released_cents: total(lines, :released),
    reversed_cents: total(lines, :reversed_while_held) + total(lines, :reversed_after_release),
    paid_cents: total(lines, :paid),
    returned_cents: total(lines, :payout_returned),
    closing: @balance(customer, after(month)),
    lines: Lines { items: lines },
  }
}

// ## The balances

pub data Account { customer_id: Int, held_cents: Int, owed_cents: Int, payouts_paused: Bool }

pub fn Model.accounts(self) -> List<Account> {
  var accounts = List<Account>()
  for customer_id in 1..=5 {
    Balance { held_cents, owed_cents, .. } = @balance(customer_id, after(month_of(@now)))
    if held_cents == 0 and owed_cents == 0 { continue }
    payouts_paused = @paused.has(customer_id)
    accounts.push(Account { customer_id, held_cents, owed_cents, payouts_paused })
  }

  accounts
}

// ## The report

pub data Outcome {
  inviter_id: Int,
  inviter_name: Text,
  invitee_id: Int,
  invitee_name: Text,
  buyers: Int,
  lasting_cents: Int,
  pending_cents: Int,
  refunded_cents: Int,
}

pub fn Model.report(self, from: Date? = none, to: Date? = none) -> List<Outcome> {
  counted = @sales.filter(sale => {
    day = time.date(sale.at)
    (from else day) <= day and day <= (to else day)
  })

  outcomes = Set.of(counted.filter_map(sale => sale.top_link)).keys().map(((inviter, invitee)) => {
    sales = counted.filter(sale => sale.top_link == some((inviter, invitee)))
    kept = sales.sum(sale => sale.cents - sale.refunded())
    pending = sales.filter(sale => @now < sale.safe_at).sum(sale => sale.cents - sale.refunded())
    Outcome {
      inviter_id: inviter,
      inviter_name: names[inviter - 1],
      invitee_id: invitee,
      invitee_name: names[invitee - 1],
      buyers: Set.of(sales.map(sale => sale.buyer)).size,
      lasting_cents: kept - pending,
      pending_cents: pending,
      refunded_cents: sales.sum(sale => sale.refunded()),
    }
  })

  outcomes.sorted_by(
    row => (-row.lasting_cents, -row.pending_cents, -row.inviter_id, -row.invitee_id)
  )
}
