// Runs random histories on the real server and on a plain model, and compares every answer. The
// model is written from SPEC.md and NOTES.md, and calls none of the server's code.
import keys { KeyChecks }
import time
import server/scenarios
import ./helpers { admin, shares, with_server }
import ./rewards { Terms }

with scenarios
with Keys, KeyChecks = helpers.fake_keys()

const plans: List<Terms> = [
  Terms {
    pool_bps: 1000,
    max_pool_cents: 5000,
    level_bps: [5000, 3000, 2000],
    monthly_cap_cents: 700,
    refund_days: 30,
  },
  Terms {
    pool_bps: 3333,
    max_pool_cents: 777,
    level_bps: [6667, 3333],
    monthly_cap_cents: 450,
    refund_days: 10,
  },
]

// A sale's `awards` has each customer and their cents, and its `refunds` has each day and amount.
// Days are counted from the start of the scene.
data Sale {
  day: Int,
  safe_day: Int,
  cents: Int,
  top_link: (Int, Int)?,
  awards: List<(Int, Int)>,
  refunds: List<(Int, Int)> = [],
}

fn Sale.refunded_before(self, day: Int) -> Int {
  @refunds.filter(refund => refund.0 < day).sum(refund => refund.1)
}

// Returns what was left of a customer's award when a day began.
fn Sale.left_for(self, customer: Int, day: Int) -> Int {
  awarded = @awards.filter(award => award.0 == customer).sum(award => award.1)
  awarded * (@cents - @refunded_before(day)) / @cents
}

type Model {
  today: Int = 0,
  terms: Terms = plans[0],
  referrers: Map<Int, Int> = Map.of_pairs([(2, 1), (3, 2), (4, 3), (5, 4)]),
  inactive: Set<Int> = Set(),
  sales: List<Sale> = [],
}

fn month_of(day: Int) -> time.YearMonth {
  (time.Date { year: 2027, month: 3, day: 1 }.plus_days(day) else panic("it's near")).year_month()
}

// Returns a customer, and then everyone above them.
fn Model.line_from(self, customer: Int) -> List<Int> {
  var line: List<Int> = [customer]
  while @referrers.get(line[line.size - 1]) is some(referrer) { line.push(referrer) }
  line
}

fn Model.sell(edit self, buyer: Int, cents: Int) {
  line = @line_from(buyer)
  pool = min(cents * @terms.pool_bps / 10_000, @terms.max_pool_cents)
  this_month = @sales.filter(sale => month_of(sale.day) == month_of(@today))
  var awards = List<(Int, Int)>(), level = 0
  for customer in line[1..] {
    if @inactive.has(customer) { continue }
    share = @terms.level_bps.get(level) else break
    level += 1
    earned = this_month.sum(sale => sale.left_for(customer, @today + 1))
    award = min(pool * share / 10_000, @terms.monthly_cap_cents - earned)
    if award > 0 { awards.push((customer, award)) }
  }

  top_link = if line.size > 1 { some((line[line.size - 1], line[line.size - 2])) } else { none }
  @sales.push(Sale { day: @today, safe_day: @today + @terms.refund_days, cents, top_link, awards })
}

// Returns what was held and what was released when a day began.
fn Model.balance(self, customer: Int, day: Int) -> (Int, Int) {
  made = @sales.filter(sale => sale.day < day)
  (
    made.filter(sale => sale.safe_day >= day).sum(sale => sale.left_for(customer, day)),
    made.filter(sale => sale.safe_day < day).sum(sale => sale.left_for(customer, day)),
  )
}

type Customer = Int where 1 <= it <= 5
type Price = Int where 1 <= it <= 20_000
type Tenths = Int where 1 <= it <= 10

// A week doesn't divide either refund period, so nothing happens on the day of a release.
type Weeks = Int where 1 <= it <= 5

type Action =
  | buy(Customer, Price)
  | refund(u8, Tenths)
  | move(Customer, Customer?)
  | set_active(Customer, Bool)
  | change_plan
  | wait(Weeks)

type Actions = List<Action> where it.size <= 20

fn Model.take_step(edit self, reference: Str, action: Action) {
  match action {
    :buy(buyer, cents) => {
      @sell(buyer, cents)
      expect shares(helpers.buy(reference, buyer, cents)) == @sales[@sales.size - 1].awards
    }
    :refund(which, tenths) => {
      at = Int(which) % @sales.size
      before = copy @sales[at]
      cents = (before.cents * tenths).ceil_div(10)
      reply = helpers.refund(reference, at + 1, cents)
      if before.refunded_before(@today + 1) + cents > before.cents {
        expect reply.status() == 409
        return
      }

      @sales[at].refunds.push((@today, cents))
      lost = before.awards.map(((customer, _)) => {
        (
          customer,
          before.left_for(customer, @today + 1) - @sales[at].left_for(customer, @today + 1),
        )
      })

      expect shares(reply, "reversals") == lost.filter(loss => loss.1 > 0)
    }
    :move(customer, referrer) => {
      is_loop = referrer is some(above) and @line_from(above).has(customer)
      expect helpers.move_under(customer, referrer).status() == if is_loop { 409 } else { 200 }
      if is_loop { return }
      if referrer is some(above) {
        @referrers[customer] = above
      } else {
        _ = @referrers.swap_remove(customer)
      }
    }
    :set_active(customer, is_active) => {
      helpers.set_active(customer, is_active)
      if is_active { _ = @inactive.swap_remove(customer) } else { @inactive.add(customer) }
    }
    :change_plan => {
      @terms = if @terms == plans[0] { plans[1] } else { plans[0] }
      helpers.set_plan(@terms)
    }
    :wait(weeks) => {
      @today += 7 * weeks
      scenarios.move_clock(24h * (7 * weeks))
    }
  }
}

fn Model.check_statements(self) {
  month = month_of(@today)
  first_day = time.days_between(month_of(0).first_day(), month.first_day())
  for customer in 1..=5 {
    statement = admin().get("/customers/{customer}/statements/{month}")
    for (name, day) in [("opening", first_day), ("closing", @today + 1)] {
      shown = (statement.int_at("{name}.held_cents"), statement.int_at("{name}.released_cents"))
      expect shown == @balance(customer, day)
    }
  }
}

fn Model.check_report(self) {
  var lasting = Map<(Int, Int), Int>()
  for sale in @sales {
    link = sale.top_link else continue
    kept = sale.cents - sale.refunded_before(@today + 1)
    lasting.get_or_insert(link, 0) += if sale.safe_day <= @today { kept } else { 0 }
  }

  report = admin().get("/reports/invitations")
  expect report.int_at("items.size") == lasting.size
  for at, cents in lasting.values().sorted().reversed() {
    link = (report.int_at("items.{at}.inviter_id"), report.int_at("items.{at}.invitee_id"))
    expect report.int_at("items.{at}.lasting_cents") == cents and lasting.get(link) == cents
  }
}

test "the server agrees with a plain model" (actions: Actions) {
  set_time_limit(5m)
  with_server(() => {
    var model = Model {}
    helpers.set_plan(model.terms)
    _ = helpers.add_chain(["Ann", "Bo", "Cy", "Di", "Ed"])

    // The first purchase gives refunds something to reverse, and the last shows the final state.
    model.take_step("first", :buy(5, 9999))
    for at, action in actions { model.take_step("step {at}", action) }
    model.take_step("last", :buy(5, 9999))
    model.check_statements()
    model.check_report()
  })
}
