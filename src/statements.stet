// A customer's statement for a month. A reward is released by the clock and not by a job, so
// there's no release to miss or repeat. A statement never says who bought, or for how much.
import json { Json }
import sql { Row }
import time { YearMonth }
import server/db { Page, Tx }
import server/http
import server/verbs { Verbs }
import ./access { AccountReader }
import ./calendar
import ./inputs { Paging }

pub fn add_routes(edit router: http.Router<Text>) {
  router.query("GET /customers/:id/statements/:month", show_statement)
}

// Lines with the same time are sorted by these names, which is also the order that they happen in.
type Kind = awarded | released | reversed_after_release | reversed_while_held
Kind is Json
Kind is Row

data Line is Row {
  at: Moment,
  kind: Kind,
  reward_id: Int,
  reversal: Int = 0,  // This only makes the order unique, and is 0 unless the line is a reversal.
  level: Int,
  cents: Int,
  releases_at: Moment,
}

Line is Json { skip reversal }

// All that has happened to a customer's rewards by `now`.
fn history(reader: AccountReader, now: Moment) -> sql.Rows<Line> {
  (rewards, reversals) = (access.account_rewards(reader), access.account_reversals(reader))
  """
    select awarded_at as at, 'awarded' as kind, reward_id, 0::bigint as reversal,
      level, cents, releases_at
    from {rewards} reward

    union all
    select posted_at,
      case when posted_at < releases_at then 'reversed_while_held' else 'reversed_after_release' end,
      reward_id, number, level, cents, releases_at
    from {reversals} undone

    union all
    select releases_at, 'released', reward_id, 0::bigint, level, sum(cents)::bigint, releases_at
    from (
      select reward_id, level, releases_at, cents from {rewards} reward
      union all
      select reward_id, level, releases_at, -cents from {reversals} undone
      where posted_at < releases_at) held
    where releases_at <= {now}
    group by reward_id, level, releases_at having sum(cents) > 0
    """
}

data Balance is Json { held_cents: Int = 0, released_cents: Int = 0 }

fn Balance.apply(edit self, kind: Kind, cents: Int) {
  match kind {
    :awarded => @held_cents += cents
    :released => {
      @held_cents -= cents
      @released_cents += cents
    }
    :reversed_while_held => @held_cents -= cents
    :reversed_after_release => @released_cents -= cents
  }
}

data Statement is Json {
  customer_id: Int,
  month: YearMonth,
  opening: Balance,
  awarded_cents: Int,
  released_cents: Int,
  reversed_cents: Int,
  closing: Balance,
  lines: Page<Line>,
}

data Total is Row { kind: Kind, is_earlier: Bool, cents: Int }

fn show_statement(
  reader: AccountReader,
  edit tx: Tx,
  month: YearMonth,
  paging: Paging,
) -> Statement {
  period = calendar.month(month)
  so_far = history(reader, calendar.now(edit tx)).where("at < {period.end}")
  totals = tx.all<Total>("""
    select kind, at < {period.start} as is_earlier, sum(cents)::bigint as cents
    from {so_far} line group by 1, 2
    """)

  var opening = Balance {}, closing = Balance {}
  for total in totals {
    if total.is_earlier { opening.apply(total.kind, total.cents) }
    closing.apply(total.kind, total.cents)
  }

  Statement {
    customer_id: reader.customer_id,
    month,
    opening,
    awarded_cents: in_month(totals, [:awarded]),
    released_cents: in_month(totals, [:released]),
    reversed_cents: in_month(totals, [:reversed_while_held, :reversed_after_release]),
    closing,
    lines: tx.page<Line>(
      so_far.where("at >= {period.start}"),
      "at, kind, reward_id, reversal",
      paging.page(),
    ),
  }
}

fn in_month(totals: [Total], kinds: [Kind]) -> Int {
  totals.filter(total => not total.is_earlier and kinds.has(total.kind)).sum(total => total.cents)
}
