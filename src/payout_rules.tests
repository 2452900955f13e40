// These add and change payouts as another program could, while the server goes on with its own
// work.
import keys { KeyChecks }
import sql
import tasks
import server/scenarios
import server/test_db
import ./helpers {
  admin, ann, balances, bo, cy, lines, noon, paid, pay_out, refund, released_at_once, send_back,
  set_clock, settle, with_purchase, with_refunded_purchase,
}
import ./other_program { expect_refused }

with scenarios
with Keys, KeyChecks = helpers.fake_keys()

// A scene can't begin a transaction at repeatable read, so test/other_program.py tries that.
type Level = serializable | read_committed

// By default, it's all that Bo is owed, in a new run.
data Payout {
  customer_id: Int = bo,
  number: Int = 1,
  cents: Int = 500,
  is_returned: Bool = false,
  run_id: Int? = none,
  settles: Int? = none,  // the customer of the new run, if it's a settlement
}

fn Payout.inserts(self) -> List<Sql> {
  run: Sql = """
    insert into payout_run (reference, minimum_cents, posted_at, customer_id)
    values ('other ' || (select count(*) from payout_run), 1, now(), {@settles})
    """
  payout: Sql = """
    insert into payout (run_id, paid_at, customer_id, number, cents, returned_at)
    select id, posted_at, {@customer_id}, {@number}, {@cents},
      case when {@is_returned} then posted_at end
    from payout_run where id = coalesce({@run_id}, (select max(id) from payout_run))
    """
  if @run_id is none { [run, payout] } else { [payout] }
}

fn pay(payout: Payout) { other_program.read_committed(payout.inserts()) }

fn expect_not_paid(rule: Str, payout: Payout) {
  expect pay(payout) fails e and "{e}".contains(rule)
}

// Adds a payout after `meanwhile`, which a serializable transaction has begun too early to see.
// Returns false if one of the database's rules refuses it.
fn is_accepted_after(level: Level, payout: Payout, meanwhile: fn()) -> Bool {
  match level {
    :serializable =>
      other_program.serializable(["select count(*) from reward"], meanwhile, payout.inserts())
    :read_committed => {
      meanwhile()
      pay(payout)
    }
  } catch e {
    expect e.code == "23R01"
    return false
  }

  true
}

fn is_accepted(level: Level, payout: Payout) -> Bool {
  is_accepted_after(level, payout, () => {})
}

test "the database refuses a payout that's held, refunded or already paid" {
  with_refunded_purchase(() => {
    expect_not_paid("payout_was_owed", Payout { cents: 1 })
    set_clock(noon("04-01"))
    expect_not_paid("payout_was_owed", Payout { cents: 251 })
    expect_not_paid("payout_was_owed", Payout { customer_id: cy, cents: 1 })
    expect_not_paid("payout_was_owed", Payout { customer_id: 99, cents: 1 })
    pay(Payout { cents: 250 })
    expect_not_paid("payout_was_owed", Payout { number: 2, cents: 1 })
    other_program.send("update payout set returned_at = now()")
    set_clock(noon("04-02"))
    pay(Payout { number: 2, cents: 250 })
  })
}

test "the database refuses a settlement that pays someone else, or changes its customer" {
  with_refunded_purchase(() => {
    set_clock(noon("04-01"))
    to_ann = Payout { customer_id: ann, cents: 150, settles: ann }
    expect_not_paid("settlement_pays_its_customer", Payout { ..to_ann, settles: bo })
    pay(to_ann)
    id = settle("a", bo).int_at("id")
    expect_refused("run_keeps_customer", "update payout_run set customer_id = 1 where id = {id}")
    expect_refused("run_keeps_customer", "update payout_run set customer_id = null where id = {id}")
  })
}

test "runs, payouts and returns can't be rewritten or deleted" {
  with_refunded_purchase(() => {
    set_clock(noon("04-01"))
    _ = (pay_out("a"), pay_out("b"), send_back(1))
    expect_refused("run_stays_as_posted", "update payout_run set reference = 'free' where id = 1")
    expect_refused("run_stays_as_posted", "update payout_run set total_cents = 0")
    expect_refused("payout_is_only_returned", "update payout set cents = 1 where id = 2")
    expect_refused("payout_is_only_returned", "update payout set returned_at = null where id = 1")
    expect_refused("run_is_kept", "delete from payout_run where id = 2")
    expect_refused("payout_is_kept", "delete from payout")
  })
}

test "another program can't pay what the server has settled since it began" {
  level = each(Level.all)
  with_purchase(released_at_once, () => {
    expect not is_accepted_after(level, Payout { number: 2 }, () => {
      expect paid(settle("bo-last", bo)) == [(bo, 1, 500)]
    })

    statement = admin().get("/customers/{bo}/statements/2027-03")
    expect lines(statement) == ["awarded 500", "released 500", "paid 500"]
    expect statement.int_at("closing.owed_cents") == 0
  })
}

test "another program can't pay what was refunded before a run since it began" {
  level = each(Level.all)
  with_purchase(released_at_once, () => {
    expect not is_accepted_after(level, Payout {}, () => {
      expect refund("r1", 1, 10_000).status() == 201
      set_clock(noon("03-02"))
      expect paid(pay_out("a")).is_empty()
    })

    expect balances().0.is_empty()
  })
}

test "a payout that's returned as it's paid has to be owed, and can then be paid again at once" {
  with_purchase(released_at_once, () => {
    for level in Level.all {
      unearned = Payout { customer_id: cy, cents: 1_000_000, is_returned: true }
      expect not is_accepted(level, unearned)
    }

    expect is_accepted(:read_committed, Payout {})
    run_id = admin().get("/payout-runs").int_at("items.0.id")
    expect send_back(helpers.payouts_of(run_id)[0].id).status() == 200
    expect paid(pay_out("a", 400)) == [(bo, 2, 500)] and balances().0 == [(ann, 0, 300)]
  })
}

test "a payout that's added to an earlier run can't take what a later one has paid" {
  with_purchase(released_at_once, () => {
    expect paid(pay_out("a", 1000)).is_empty() and refund("r1", 1, 5000).status() == 201
    set_clock(noon("03-02"))
    expect paid(settle("b", bo)) == [(bo, 1, 250)]
    expect not is_accepted(:read_committed, Payout { number: 2, cents: 250, run_id: 1 })
  })
}

test "two programs can't pay the same cents at once, in two earlier runs" {
  with_purchase(released_at_once, () => {
    _ = (pay_out("a", 1000), pay_out("b", 1000))
    (_, is_second_accepted) = tasks.all(
      () => other_program.read_committed(Payout { run_id: 1 }.inserts(), open_for: 1s),
      () => {
        scenarios.wait(300ms)
        is_accepted(:read_committed, Payout { number: 2, run_id: 2 })
      },
    )

    expect not is_second_accepted
  })
}

// ## Any payout, at any point

// The sums are in hundreds of cents of Bo's, so that they often meet. A u8 picks a row.
type Hundreds = Int where 1 <= it <= 6
type Number = Int where 1 <= it <= 9
type Event = wait | buy(Hundreds) | refund(Hundreds) | empty_run | settle | send_back(u8)
type Events = List<Event> where it.size <= 3

data Attempt {
  meanwhile: Events,
  level: Level,
  hundreds: Hundreds,
  number: Number,
  is_returned: Bool,
  earlier_run: u8?,
}

type Attempts = List<Attempt> where it.size <= 8

fn ids(query: Sql) -> List<Int> { test_db.rows(query).filter_map(found => found[0]?.to_int()) }

fn pick(ids: [Int], which: u8?) -> Int? { ids.get(Int(try which) % max(ids.size, 1)) }

// The server may refuse any of these.
fn send(event: Event, reference: Str, payouts: [Int], edit now: Moment) {
  match event {
    :wait => {
      now += 1h
      set_clock(now)
    }
    :buy(hundreds) => _ = helpers.buy(reference, cy, hundreds * 2000)
    :refund(hundreds) => _ = refund(reference, 1, hundreds * 2000)
    :empty_run => _ = pay_out(reference, 1_000_000)
    :settle => _ = settle(reference, bo)
    :send_back(which) => _ = send_back(pick(payouts, which) else return)
  }
}

// Reads down Bo's statement as he would, and returns what he's owed at the end.
fn expect_never_overpaid() -> Int {
  statement = admin().get("/customers/{bo}/statements/2027-03?limit=200")
  var owed = 0
  for at in 0..statement.int_at("lines.items.size") {
    (kind, cents) =
      (statement.text_at("lines.items.{at}.kind"), statement.int_at("lines.items.{at}.cents"))
    if kind is "released" | "payout_returned" { owed += cents }
    if kind is "paid" | "reversed_after_release" { owed -= cents }
    expect kind != "paid" or owed >= 0
  }

  expect owed == statement.int_at("closing.owed_cents")
  owed
}

test "whatever another program pays, no statement shows a payout of more than was owed" (
  attempts: Attempts,
) {
  set_time_limit(5m)
  with_purchase(released_at_once, () => {
    var now = noon("03-01")
    for at, attempt in attempts {
      // A run has at most one payout for each customer.
      runs = ids("select id from payout_run except select run_id from payout order by id")
      payout = Payout {
        number: attempt.number * 1000 + at * 100,  // It's unused, and may be below an earlier one.
        cents: attempt.hundreds * 100,
        is_returned: attempt.is_returned,
        run_id: pick(runs, attempt.earlier_run),
      }

      payouts = ids("select id from payout order by id")
      _ = is_accepted_after(attempt.level, payout, () => {
        for step, event in attempt.meanwhile { send(event, "{at}.{step}", payouts, edit now) }
      })

      _ = expect_never_overpaid()
    }

    // The database still accepts all that's owed, and not a cent more.
    set_clock(now + 1h)
    cents = max(expect_never_overpaid(), 0)
    expect not is_accepted(:read_committed, Payout { number: 10_000, cents: cents + 1 })
    expect cents == 0 or is_accepted(:read_committed, Payout { number: 10_000, cents })
  })
}
