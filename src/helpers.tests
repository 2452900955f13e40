// What the scenes share. A scene runs the real server beside an empty database, on a simulated
// network, and on a clock that starts on 2027-03-01 just after 09:00 UTC.
import json { Json }
import keys { FakeKeys }
import sql
import tasks
import time
import server/scenarios { Reply, TestClient, as_user }
import server/test_db
import ./database
import ./main
import ./other_program
import ./rewards { Terms }

const admin_token: Str = "the admin's token for tests"

// The test database accepts any client, so its password is empty.
pub fn fake_keys() -> FakeKeys {
  FakeKeys.with_keys([("DATABASE_URL", "".bytes), ("ADMIN_TOKEN", admin_token.bytes)])
}

pub fn with_server(scene: fn()) { test_db.run(main.main, database.Migrations.steps, scene) }

// A scene's clock moves a little during each call, so it can't hit an exact moment. Here the
// database's `now()`, which is the server's only clock, stands still until `set_clock` moves it.
pub fn with_stopped_clock(scene: fn()) {
  test_db.run(
    main.main,
    database.Migrations.steps,
    settings: ["DATABASE_URL={test_db.url}&options=-c%20search_path%3Dpublic,pg_catalog"],
    inserts: [
      "create table stopped_clock as select timestamptz '2027-03-01T09:00:00Z' as moment",
      "create function public.now() returns timestamptz stable return (table stopped_clock)",
    ],
    scene,
  )
}

pub fn set_clock(to: Moment) { other_program.send("update stopped_clock set moment = {to}") }

pub fn moment(timestamp: Str) -> Moment {
  time.parse(timestamp) else panic("that's not a timestamp")
}

pub fn with_token(name: Str, token: Str) -> TestClient {
  as_user(name).with_header("authorization", "Bearer {token}")
}

pub fn admin() -> TestClient { with_token("admin", admin_token) }

// Adds a member of staff, and returns a client who is signed in as them.
pub fn hire(name: Str, role: Str) -> TestClient {
  id = admin()
    .post("/staff", json.object().put("name", name).put("role", role).finish())
    .int_at("id")
  with_token(name, admin().post("/staff/{id}/token", "").text_at("token"))
}

// Returns the new customer's id.
pub fn enroll(name: Str, referrer_id: Int? = none) -> Int {
  body = json.object().put("name", name).put("referrer_id", referrer_id).finish()
  admin().post("/customers", body).int_at("id")
}

pub fn set_active(id: Int, is_active: Bool) {
  body = json.object().put("is_active", is_active).finish()
  expect admin().put("/customers/{id}/active", body).status() == 200
}

pub fn set_paused(id: Int, is_paused: Bool) {
  body = json.object().put("payouts_paused", is_paused).finish()
  expect admin().put("/customers/{id}/payouts-paused", body).status() == 200
}

pub fn move_under(id: Int, referrer_id: Int?) -> Reply {
  value = if referrer_id is some(referrer) { "{referrer}" } else { "null" }
  admin().put("/customers/{id}/referrer", "\{\"referrer_id\":{value}}")
}

// Adds customers who each invited the next, and returns their ids from the top down.
pub fn add_chain(names: [Str]) -> List<Int> {
  var ids = List<Int>()
  for name in names { ids.push(enroll(name, ids.last())) }
  ids
}

// A purchase of $100 has a pool of $10, and rewards of $5, $3 and $2.
pub const usual_terms = Terms {
  pool_bps: 1000,
  max_pool_cents: 5000,
  level_bps: [5000, 3000, 2000],
  monthly_cap_cents: 10_000,
  refund_days: 30,
}

pub const released_at_once = Terms { ..usual_terms, refund_days: 0 }

pub fn set_plan(terms: Terms = usual_terms) {
  expect admin().post("/plans", json.encode(terms)).status() == 201
}

pub fn buy(reference: Str, buyer_id: Int, cents: Int = 10_000) -> Reply {
  body =
    json.object().put("reference", reference).put("buyer_id", buyer_id).put("amount_cents", cents)
  admin().post("/purchases", body.finish())
}

// Returns the customer and the cents of each item in one of a reply's lists.
pub fn shares(reply: Reply, list: Str = "rewards") -> List<(Int, Int)> {
  List.filled_by(reply.int_at("{list}.size"), at => {
    (reply.int_at("{list}.{at}.customer_id"), reply.int_at("{list}.{at}.cents"))
  })
}

// Sets the clock forward to a time such as "2027-04-01T00:00:00Z".
pub fn skip_to(timestamp: Str) {
  scenarios.move_clock(moment(timestamp) - Moment.from_ms(scenarios.checkpoint().at))
}

pub fn refund(reference: Str, purchase_id: Int, cents: Int) -> Reply {
  body = json.object().put("reference", reference).put("amount_cents", cents).finish()
  admin().post("/purchases/{purchase_id}/refunds", body)
}

pub fn pay_out(reference: Str, minimum_cents: Int = 1) -> Reply {
  body = json.object().put("reference", reference).put("minimum_cents", minimum_cents).finish()
  admin().post("/payout-runs", body)
}

pub fn settle(reference: Str, customer_id: Int) -> Reply {
  admin()
    .post("/customers/{customer_id}/settle", json.object().put("reference", reference).finish())
}

pub fn send_back(payout_id: Int, body: Str = "") -> Reply {
  admin().post("/payouts/{payout_id}/return", body)
}

pub data Payout { id: Int, customer_id: Int, number: Int, cents: Int, returned_at: Moment? }
pub Payout is Json

data Payouts is Json { items: List<Payout>, next: Text? = none }

// Reads a run's payouts, two at a time.
pub fn payouts_of(run_id: Int) -> List<Payout> {
  var payouts = List<Payout>(), next = ""
  loop {
    reply = admin().get("/payout-runs/{run_id}/payouts?limit=2&after={next}")
    page = json.decode_strict<Payouts>(reply.body)
    payouts.extend(page.items)
    next = page.next else return payouts
  }
}

// Takes a month of 2027, such as "03".
pub fn statement(customer: Int, month: Str) -> Reply {
  admin().get("/customers/{customer}/statements/2027-{month}")
}

// Returns the kind and the cents of each of a statement's lines.
pub fn lines(statement: Reply) -> List<Text> {
  List.filled_by(statement.int_at("lines.items.size"), at => {
    "{statement.text_at("lines.items.{at}.kind")} {statement.int_at("lines.items.{at}.cents")}"
  })
}

pub fn as_customer(name: Str, id: Int) -> TestClient {
  with_token(name, admin().post("/customers/{id}/token", "").text_at("token"))
}

// ## Scenes that begin with customers

pub const ann = 1
pub const bo = 2
pub const cy = 3

// Takes a month and a day of 2027, such as "03-31".
pub fn noon(day: Str) -> Moment { moment("2027-{day}T12:00:00Z") }

// Each of `names` invited the next, and the clock stands at noon on 1 March.
pub fn with_chain(terms: Terms, names: [Str], scene: fn()) {
  with_stopped_clock(() => {
    set_plan(terms)
    _ = add_chain(names)
    set_clock(noon("03-01"))
    scene()
  })
}

// Ann invited Bo, who invited Cy. His purchase awards Bo 500 and Ann 300.
pub fn with_purchase(terms: Terms, scene: fn()) {
  with_chain(terms, ["Ann", "Bo", "Cy"], () => {
    expect shares(buy("p1", cy)) == [(bo, 500), (ann, 300)]
    scene()
  })
}

// Half of that purchase has been refunded, and the rest is held until 31 March.
pub fn with_refunded_purchase(scene: fn()) {
  with_purchase(usual_terms, () => {
    expect refund("r1", 1, 5000).status() == 201
    scene()
  })
}

// ## Paying out

// Returns the customer, the number and the cents of each of a run's payouts.
pub fn paid(run: Reply) -> List<(Int, Int, Int)> {
  expect run.status() == 201
  payouts = payouts_of(run.int_at("id"))
  expect run.int_at("payout_count") == payouts.size
  expect run.int_at("total_cents") == payouts.sum(payout => payout.cents)
  payouts.map(payout => (payout.customer_id, payout.number, payout.cents))
}

// Returns each listed customer with what's held and owed, and then the three totals.
pub fn balances() -> (List<(Int, Int, Int)>, [Int; 3]) {
  reply = admin().get("/balances")
  listed = List.filled_by(reply.int_at("customers.items.size"), at => {
    item = "customers.items.{at}"
    (
      reply.int_at("{item}.customer_id"),
      reply.int_at("{item}.held_cents"),
      reply.int_at("{item}.owed_cents"),
    )
  })

  (listed, [reply.int_at("held_cents"), reply.int_at("owed_cents"), reply.int_at("debt_cents")])
}

// ## Overlaps

// Calls `first`, which stops at what `lock` has locked, and calls `second` in the meantime.
pub fn overlap<A, B>(
  lock: Sql,
  first: concurrent fn() -> A,
  second: concurrent fn() -> B,
  locked_for: Duration = 1s,
) -> (A, B) {
  (_, early, late) = tasks.all(
    () => other_program.read_committed([lock], open_for: locked_for),
    () => {
      scenarios.wait(100ms)
      first()
    },
    () => {
      scenarios.wait(300ms)
      second()
    },
  )

  (early, late)
}

// Stops a run at its last statement, when it has all of its locks, for as long as lock 1 is held.
const stop_runs: List<Sql> = [
  """
    create function stop_run() returns trigger language plpgsql as $$
    begin perform pg_advisory_xact_lock_shared(1); return new; end $$
    """,
  "create trigger stop_run before update on payout_run for each row execute function stop_run()",
]

// Posts a run that pays nobody and takes two seconds. Meanwhile it calls `waiting`, and half a
// second later `others`, which has to end before the run does.
pub fn during_a_run(
  waiting: concurrent fn() -> List<Reply>,
  others: concurrent fn(),
) -> List<Reply> {
  other_program.serializable(stop_runs)
  (run, (replies, _)) = overlap(
    "select pg_advisory_xact_lock(1)",
    () => pay_out("slow", 1_000_000),
    () => tasks.all(waiting, () => {
      scenarios.wait(500ms)
      others()
      expect test_db.rows("select id from payout_run where reference = 'slow'").is_empty()
    }),
    locked_for: 2s,
  )

  expect paid(run).is_empty()
  replies
}
