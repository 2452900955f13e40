// The order of the migrations. Each table's steps, and the rules that the database keeps for it
// whichever route or program writes, are together in a file of schema/.
import server/db
import server/idempotency_sql
import ./schema/checks
import ./schema/customer
import ./schema/payout
import ./schema/payout_run
import ./schema/plan
import ./schema/purchase
import ./schema/refund
import ./schema/reward
import ./schema/run_order
import ./schema/staff_member

pub type Migrations {}

// At startup the server runs any of these that it hasn't run before, and none that has run may be
// edited. To change a table or a rule, write a step in that table's file, and list it last. If it
// replaces an earlier step's function, move that step under the heading "Replaced".
pub Migrations is db.Schema {
  steps = first_release + stricter_rules + payout_runs + settlements + stricter_payouts
}

const first_release: List<db.Step> = [
  db.app_id("18ed8f42cd8e450f"),
  idempotency_sql.create_table,
  staff_member.create_staff_member,
  customer.create_customer,
  customer.never_own_referrer,
  customer.referrer_comes_first,
  plan.create_plan,
  purchase.create_purchase,
  purchase.rewards_fit_pool,
  purchase.held_for_refund_period,
  refund.create_refund,
  purchase.refunds_add_up,
  reward.reversals_add_up,
  purchase.reversals_match_refunds,
  reward.reward_stays_as_awarded,
  reward.index_statements,
  purchase.add_original_invitation,
]

const stricter_rules: List<db.Step> = [
  plan.plan_is_final,
  purchase.purchase_stays_as_posted,
  reward.reward_keeps_level,
  refund.refund_is_final,
  refund.reversal_is_final,
  plan.plan_is_kept,
  customer.customer_is_kept,
  purchase.purchase_is_kept,
  reward.reward_is_kept,
  refund.refund_is_kept,
  refund.reversal_is_kept,
  customer.customer_keeps_id,
  checks.create_check_rule,
  purchase.check_new_purchase,
  reward.check_new_reward,
  reward.number_rewards,
  reward.reward_keeps_number,
]

const payout_runs: List<db.Step> = [
  customer.add_payouts_paused,
  payout.create_payout,
  run_order.take_turns_to_pay,
  run_order.order_refunds_and_runs,
  payout.check_new_payouts,
  payout_run.run_stays_as_posted,
  payout.payout_is_only_returned,
  payout_run.run_is_kept,
  payout.payout_is_kept,
]

const settlements: List<db.Step> = [
  payout_run.add_run_customer,
  payout_run.run_keeps_customer,
  payout.check_settlement_payee,
]

const stricter_payouts: List<db.Step> = [
  run_order.add_payouts_in_turn,
  payout.check_payouts_by_line,
]
