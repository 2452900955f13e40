// The tables, and the rules that the database keeps whichever route or program writes to it.
import server/db
import server/db_rules
import server/idempotency_sql
import ./payout_rules
import ./schema/checks
import ./schema/customer
import ./schema/plan
import ./schema/purchase
import ./schema/refund
import ./schema/reward
import ./schema/staff_member

pub type Migrations {}

// At startup the server runs any of these that it hasn't run before. To change a table, add a step
// at the end, and never edit one that has run.
pub Migrations is db.Schema {
  steps = [
    db.app_id("18ed8f42cd8e450f"),
    idempotency_sql.create_table,
    staff_member.create_staff_member,
    customer.create_customer,
    customer.never_own_referrer,
    customer.referrer_comes_first,
    plan.create_plan,
    purchase.create_purchase,
    purchase.rewards_fit_pool,
    purchase.held_for_refund_period,
    refund.create_refund,
    purchase.refunds_add_up,
    reward.reversals_add_up,
    purchase.reversals_match_refunds,
    reward.reward_stays_as_awarded,
    reward.index_statements,
    purchase.add_original_invitation,
    plan.plan_is_final,
    purchase.purchase_stays_as_posted,
    reward.reward_keeps_level,
    refund.refund_is_final,
    refund.reversal_is_final,
    plan.plan_is_kept,
    customer.customer_is_kept,
    purchase.purchase_is_kept,
    reward.reward_is_kept,
    refund.refund_is_kept,
    refund.reversal_is_kept,
    customer.customer_keeps_id,
    checks.create_check_rule,
    purchase.check_new_purchase,
    reward.check_new_reward,
    reward.number_rewards,
    reward.reward_keeps_number,
    customer.add_payouts_paused,
    // A foreign key to the customer would have a run lock everyone that it pays. The rule
    // `payout_was_owed` already refuses anyone who has no rewards.
    db.step(
      "create_payout",
      """
        create table payout_run (
          id bigserial primary key,
          reference text not null unique,
          minimum_cents bigint not null check (minimum_cents > 0),
          posted_at timestamptz not null,
          payout_count bigint not null default 0,
          total_cents bigint not null default 0,
          unique (id, posted_at));

        create table payout (
          id bigserial primary key,
          run_id bigint not null,
          paid_at timestamptz not null,
          customer_id bigint not null,
          number bigint not null,
          cents bigint not null check (cents > 0),
          returned_at timestamptz check (returned_at >= paid_at),
          foreign key (run_id, paid_at) references payout_run (id, posted_at),
          unique (run_id, customer_id),
          unique (customer_id, number))
        """,
    ),
    payout_rules.take_turns_to_pay,
    payout_rules.order_refunds_and_runs,
    payout_rules.check_new_payouts,
    // A run's count and total are filled in once its payouts have been added.
    db_rules.on_update(
      "run_stays_as_posted",
      "payout_run",
      """
        (new.id, new.reference, new.minimum_cents, new.posted_at)
          = (old.id, old.reference, old.minimum_cents, old.posted_at)
        and (new.payout_count, new.total_cents)
          = (select count(*), coalesce(sum(cents), 0) from payout where run_id = new.id)
        """,
    ),
    db_rules.on_update(
      "payout_is_only_returned",
      "payout",
      """
        old.returned_at is null
        and (new.id, new.run_id, new.customer_id, new.number, new.cents)
          = (old.id, old.run_id, old.customer_id, old.number, old.cents)
        """,
    ),
    db_rules.on_delete("run_is_kept", "payout_run", "false"),
    db_rules.on_delete("payout_is_kept", "payout", "false"),
    // Only a settlement has one. With a foreign key, a change of token could wait for a run.
    db.step("add_run_customer", "alter table payout_run add customer_id bigint"),
    db_rules.on_update(
      "run_keeps_customer",
      "payout_run",
      "new.customer_id is not distinct from old.customer_id",
    ),
    payout_rules.check_settlement_payee,
    payout_rules.add_payouts_in_turn,
    payout_rules.check_payouts_by_line,
  ]
}
