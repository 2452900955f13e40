// Marketers set the terms of the rewards. A plan is never edited: the newest one is in force, and
// the older ones explain the purchases that were posted under them.
import error
import json { Json }
import sql { Row }
import server/db { Page, Tx }
import server/http { Created }
import server/row
import server/verbs { Verbs }
import ./access { AnyStaff, Billing, Marketer, User }
import ./inputs { Paging }
import ./rewards { Terms }

pub fn add_routes(edit router: http.Router<User>) {
  router.change("POST /plans", add_plan)
  router.read("GET /plans", list_plans)
}

pub data Plan is Json, Row { id: Int, set_at: Moment, terms: Terms }

fn add_plan(marketer: Marketer, edit tx: Tx, terms: Terms) -> Created<Plan> {
  Created(row.required(tx.execute_one<Plan>("""
    insert into {access.plans_to_set(marketer)}
      (pool_bps, max_pool_cents, level_bps, monthly_cap_cents, refund_days)
    values ({terms.pool_bps}, {terms.max_pool_cents}, {terms.level_bps}::bigint[],
      {terms.monthly_cap_cents}, {terms.refund_days})
    returning *
    """)))
}

fn list_plans(staff: AnyStaff, paging: Paging) -> Page<Plan> {
  db.page<Plan>(access.plans_to_show(staff), "id desc", paging.page())
}

pub fn in_force(billing: Billing, edit tx: Tx) -> Plan {
  tx.one<Plan>("select * from {access.plans_to_apply(billing)} order by id desc limit 1")
    else fail error.conflict("a marketer has to set a plan first", code: "no_plan")
}
