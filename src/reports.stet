// Marketers see which original invitations produced the most lasting revenue.
import error
import json { Json }
import sql { Row }
import time { Date }
import server/db { Page, Tx }
import server/http
import server/verbs { Verbs }
import ./access { Marketer, User }
import ./calendar
import ./inputs { Paging }

pub fn add_routes(edit router: http.Router<User>) {
  router.query("GET /reports/invitations", rank_invitations)
}

// The first and last days of the purchases to count.
data Days is http.Query { from: Date? = none, to: Date? = none }

// What the invitee, and everyone below them, has bought.
data Outcome is Json, Row {
  inviter_id: Int,
  inviter_name: Text,
  invitee_id: Int,
  invitee_name: Text,
  buyers: Int,
  lasting_cents: Int,  // not refunded, and past its refund period
  pending_cents: Int,  // not refunded, but still in its refund period
  refunded_cents: Int,
}

fn rank_invitations(marketer: Marketer, edit tx: Tx, days: Days, paging: Paging) -> Page<Outcome> {
  if days.from is some(from) and days.to is some(to) and from > to {
    fail error.bad_request("from is after to")
  }

  var purchases = access.purchases_to_report(marketer).where("original_inviter_id is not null")
  if days.from is some(from) {
    purchases = purchases.where("posted_at >= {from.start_of_day()}")
  }

  if days.to is some(to) {
    purchases = purchases.where("posted_at < {to.start_of_day() + 24h}")
  }

  (names, now) = (access.customer_names(marketer), calendar.now(edit tx))
  outcomes: sql.Rows<Outcome> = """
    select totals.*, inviter.name as inviter_name, invitee.name as invitee_name
    from (
      select original_inviter_id as inviter_id, original_invitee_id as invitee_id,
        count(distinct buyer_id) as buyers,
        coalesce(sum(amount_cents - refunded_cents)
          filter (where refund_period_ends_at <= {now}), 0)::bigint as lasting_cents,
        coalesce(sum(amount_cents - refunded_cents)
          filter (where refund_period_ends_at > {now}), 0)::bigint as pending_cents,
        coalesce(sum(refunded_cents), 0)::bigint as refunded_cents
      from {purchases} group by 1, 2) totals
    join {names} inviter on inviter.id = totals.inviter_id
    join {names} invitee on invitee.id = totals.invitee_id
    """

  tx.page<Outcome>(
    outcomes,
    "lasting_cents desc, pending_cents desc, inviter_id desc, invitee_id desc",
    paging.page(),
  )
}
