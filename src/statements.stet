// A customer's statement for a month. A reward is released by the clock and not by a job, so
// there's no release to miss or repeat. A statement never says who bought, or for how much.
import format
import json { Json }
import sql { Row }
import time { YearMonth }
import server/db { Page, Tx }
import server/http
import server/verbs { Verbs }
import ./access { AccountReader, User }
import ./calendar
import ./inputs { Paging }

pub fn add_routes(edit router: http.Router<User>) {
  router.query("GET /customers/:id/statements/:month", show_statement)
}

// Within a stage, lines are sorted by these names, which is also the order that they happen in.
type Kind =
  | awarded
  | released
  | paid
  | payout_returned
  | reversed_after_release
  | reversed_while_held

Kind is Json
Kind is Row

// A line is about either a reward or a payout, and leaves out the other's fields.
data Line is Row {
  at: Moment,

  // Lines with the same time go by this: 1 for awards and releases, 2 for payouts and returns, and
  // 3 for reversals. So a payout comes after all that it paid, and before any refund that it
  // missed.
  stage: Int = 0,

  kind: Kind,
  reward_id: Int?,
  reversal: Int = 0,  // This only makes the order unique, and is 0 unless the line is a reversal.
  level: Int?,
  cents: Int,
  releases_at: Moment?,
  payout_number: Int?,
}

Line is Json {
  skip stage
  skip reversal
}

// All that has happened to a customer's rewards by `now`. It isn't only a release that can be later
// than that, since the clock may have been set back.
fn history(reader: AccountReader, now: Moment) -> sql.Rows<Line> {
  (rewards, reversals) = (access.account_rewards(reader), access.account_reversals(reader))
  payouts = access.account_payouts(reader)
  lines: sql.Rows<Line> = """
    select awarded_at as at, 1 as stage, 'awarded' as kind, reward_id, 0::bigint as reversal,
      level, cents, releases_at, null::bigint as payout_number
    from {rewards} reward

    union all
    select posted_at, 3,
      case when posted_at < releases_at then 'reversed_while_held' else 'reversed_after_release' end,
      reward_id, number, level, cents, releases_at, null
    from {reversals} undone

    union all
    select releases_at, 1, 'released', reward_id, 0, level, sum(cents)::bigint, releases_at, null
    from (
      select reward_id, level, releases_at, cents from {rewards} reward
      union all
      select reward_id, level, releases_at, -cents from {reversals} undone
      where posted_at < releases_at) held
    group by reward_id, level, releases_at having sum(cents) > 0

    union all
    select paid_at, 2, 'paid', null, 0, null, cents, null, number from {payouts} made

    union all
    select returned_at, 2, 'payout_returned', null, 0, null, cents, null, number
    from {payouts} made where returned_at is not null
    """

  lines.where("at <= {now}")
}

data Balance is Json { held_cents: Int = 0, released_cents: Int = 0, owed_cents: Int = 0 }

fn Balance.apply(edit self, kind: Kind, cents: Int) {
  match kind {
    :awarded => @held_cents += cents
    :released => {
      @held_cents -= cents
      @released_cents += cents
      @owed_cents += cents
    }
    :paid => @owed_cents -= cents
    :payout_returned => @owed_cents += cents
    :reversed_while_held => @held_cents -= cents
    :reversed_after_release => {
      @released_cents -= cents
      @owed_cents -= cents
    }
  }
}

// The sum of one kind of line, either in the month or before it.
data Total is Row { kind: Kind, is_earlier: Bool, cents: Int }

data Summary is Json {
  opening: Balance = Balance {},
  awarded_cents: Int = 0,
  released_cents: Int = 0,
  reversed_cents: Int = 0,
  paid_cents: Int = 0,
  returned_cents: Int = 0,
  closing: Balance = Balance {},
}

spec fn sum_of(totals: [Total], kind: Kind, is_earlier: Bool) -> Int {
  totals.sum(total => if total.kind == kind and total.is_earlier == is_earlier {
    total.cents
  } else {
    0
  })
}

spec fn change_in_held(totals: [Total], is_earlier: Bool) -> Int {
  sum_of(totals, :awarded, is_earlier)
    - sum_of(totals, :released, is_earlier)
    - sum_of(totals, :reversed_while_held, is_earlier)
}

spec fn change_in_released(totals: [Total], is_earlier: Bool) -> Int {
  sum_of(totals, :released, is_earlier) - sum_of(totals, :reversed_after_release, is_earlier)
}

fn summarize(totals: [Total]) -> Summary {
  claim result.awarded_cents == sum_of(totals, :awarded, false)
  claim result.released_cents == sum_of(totals, :released, false)
  claim result.reversed_cents
    == sum_of(totals, :reversed_while_held, false) + sum_of(totals, :reversed_after_release, false)
  claim result.paid_cents == sum_of(totals, :paid, false)
  claim result.returned_cents == sum_of(totals, :payout_returned, false)
  claim result.opening.held_cents == change_in_held(totals, true)
  claim result.opening.released_cents == change_in_released(totals, true)
  claim result.closing.held_cents == result.opening.held_cents + change_in_held(totals, false)
  claim result.closing.released_cents
    == result.opening.released_cents + change_in_released(totals, false)

  // What's owed is the released balance, less the payouts that haven't been returned.
  claim result.opening.owed_cents
    == result.opening.released_cents
      - sum_of(totals, :paid, true)
      + sum_of(totals, :payout_returned, true)
  claim result.closing.released_cents - result.closing.owed_cents
    == result.opening.released_cents
      - result.opening.owed_cents
      + result.paid_cents
      - result.returned_cents

  // No cent appears or vanishes between the two balances.
  claim result.closing.held_cents + result.closing.released_cents
    == result.opening.held_cents
      + result.opening.released_cents
      + result.awarded_cents
      - result.reversed_cents

  var summary = Summary {}
  for total in totals {
    summary.closing.apply(total.kind, total.cents)
    if total.is_earlier {
      summary.opening.apply(total.kind, total.cents)
      continue
    }

    match total.kind {
      :awarded => summary.awarded_cents += total.cents
      :released => summary.released_cents += total.cents
      :paid => summary.paid_cents += total.cents
      :payout_returned => summary.returned_cents += total.cents
      :reversed_while_held | :reversed_after_release => summary.reversed_cents += total.cents
    }
  }

  summary
}

data Statement is Json {
  customer_id: Int,
  month: YearMonth,
  summary: format.Flat<Summary>,
  lines: Page<Line>,
}

fn show_statement(
  reader: AccountReader,
  edit tx: Tx,
  month: YearMonth,
  paging: Paging,
) -> Statement {
  period = calendar.month(month)
  so_far = history(reader, calendar.now(edit tx)).where("at < {period.end}")
  totals = tx.all<Total>("""
    select kind, at < {period.start} as is_earlier, sum(cents)::bigint as cents
    from {so_far} line group by 1, 2
    """)

  Statement {
    customer_id: reader.customer_id,
    month,
    summary: format.Flat(summarize(totals)),
    lines: tx.page<Line>(
      so_far.where("at >= {period.start}"),
      "at, stage, payout_number, kind, reward_id, reversal",
      paging.page(),
    ),
  }
}
