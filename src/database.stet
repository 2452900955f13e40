// The tables, and the rules that the database keeps whichever route or program writes to it.
import server/db
import server/db_rules
import server/idempotency_sql
import ./award_rules
import ./payout_rules

pub type Migrations {}

// At startup the server runs any of these that it hasn't run before. To change a table, add a step
// at the end, and never edit one that has run.
pub Migrations is db.Schema {
  steps = [
    db.app_id("18ed8f42cd8e450f"),
    idempotency_sql.create_table,
    db.step(
      "create_staff_member",
      """
        create table staff_member (
          id bigserial primary key,
          name text not null,
          role text not null check (role in ('marketer', 'billing')),
          token_hash bytea unique)
        """,
    ),
    db.step(
      "create_customer",
      """
        create table customer (
          id bigserial primary key,
          name text not null,
          referrer_id bigint references customer,
          is_active boolean not null default true,
          token_hash bytea unique)
        """,
    ),
    db_rules.on_update(
      "never_own_referrer",
      "customer",
      """
        new.referrer_id is not distinct from old.referrer_id or not exists (
          with recursive above (id) as (
            select new.referrer_id
            union
            select (select customer.referrer_id from customer where customer.id = above.id)
            from above where above.id is not null)
          select 1 from above where above.id = new.id)
        """,
      message: "a customer can't be their own referrer, at any depth",
    ),
    // Without this, one insert of several rows could make a loop.
    db_rules.on_insert(
      "referrer_comes_first",
      "customer",
      "new.referrer_id is null or new.referrer_id < new.id",
    ),
    db.step(
      "create_plan",
      """
        create table plan (
          id bigserial primary key,
          pool_bps bigint not null,
          max_pool_cents bigint not null,
          level_bps bigint[] not null,
          monthly_cap_cents bigint not null,
          refund_days bigint not null,
          set_at timestamptz not null default now())
        """,
    ),
    db.step(
      "create_purchase",
      """
        create table purchase (
          id bigserial primary key,
          reference text not null unique,
          buyer_id bigint not null references customer,
          amount_cents bigint not null check (amount_cents > 0),
          plan_id bigint not null references plan,
          pool_cents bigint not null check (pool_cents between 0 and amount_cents),
          posted_at timestamptz not null,
          refund_period_ends_at timestamptz not null check (refund_period_ends_at >= posted_at));

        create table reward (
          id bigserial primary key,
          purchase_id bigint not null references purchase,
          customer_id bigint not null references customer,
          level bigint not null,
          cents bigint not null check (cents > 0),
          awarded_at timestamptz not null,
          releases_at timestamptz not null,
          unique (purchase_id, customer_id));
        create index reward_by_month on reward (customer_id, awarded_at)
        """,
    ),
    db_rules.always(
      "rewards_fit_pool",
      "purchase",
      "pool_cents >= (select coalesce(sum(cents), 0) from reward where purchase_id = purchase.id)",
    ),
    // A reward has copies of its purchase's two times, so that they can be indexed by customer.
    db_rules.always(
      "held_for_refund_period",
      "purchase",
      """
        not exists (
          select 1 from reward where purchase_id = purchase.id
            and (awarded_at <> purchase.posted_at or releases_at <> purchase.refund_period_ends_at))
        """,
    ),
    db.step(
      "create_refund",
      """
        alter table purchase add refunded_cents bigint not null default 0
          check (refunded_cents between 0 and amount_cents);
        alter table reward add reversed_cents bigint not null default 0
          check (reversed_cents between 0 and cents);

        create table refund (
          id bigserial primary key,
          reference text not null unique,
          purchase_id bigint not null references purchase,
          amount_cents bigint not null check (amount_cents > 0),
          posted_at timestamptz not null);
        create index refund_by_purchase on refund (purchase_id, id);

        create table reversal (
          refund_id bigint not null references refund,
          reward_id bigint not null references reward,
          cents bigint not null check (cents > 0),
          primary key (reward_id, refund_id))
        """,
    ),
    db_rules.always(
      "refunds_add_up",
      "purchase",
      """
        refunded_cents =
          (select coalesce(sum(amount_cents), 0) from refund where purchase_id = purchase.id)
        """,
    ),
    db_rules.always(
      "reversals_add_up",
      "reward",
      "reversed_cents = (select coalesce(sum(cents), 0) from reversal where reward_id = reward.id)",
    ),
    // Each reward has lost the part that's been refunded, rounded up to a cent.
    db_rules.always(
      "reversals_match_refunds",
      "purchase",
      """
        not exists (
          select 1 from reward where purchase_id = purchase.id and reversed_cents <> div(
            cents::numeric * purchase.refunded_cents + purchase.amount_cents - 1,
            purchase.amount_cents))
        """,
    ),
    db_rules.on_update(
      "reward_stays_as_awarded",
      "reward",
      """
        (new.purchase_id, new.customer_id, new.cents) = (old.purchase_id, old.customer_id, old.cents)
        """,
    ),
    db.step(
      "index_statements",
      """
        create index reward_by_release on reward (customer_id, releases_at);
        create index reward_reversed on reward (customer_id) where reversed_cents > 0
        """,
    ),
    db.step(
      "add_original_invitation",
      """
        alter table purchase
          add original_inviter_id bigint references customer,
          add original_invitee_id bigint references customer,
          add check ((original_inviter_id is null) = (original_invitee_id is null));
        create index purchase_by_time on purchase (posted_at)
        """,
    ),
    // What has been saved is history. Only the running totals of refunds and reversals may change.
    db_rules.on_update("plan_is_final", "plan", "false"),
    db_rules.on_update(
      "purchase_stays_as_posted",
      "purchase",
      """
        (new.id, new.reference, new.buyer_id, new.amount_cents, new.plan_id, new.pool_cents,
          new.posted_at, new.refund_period_ends_at, new.original_inviter_id, new.original_invitee_id)
        is not distinct from
        (old.id, old.reference, old.buyer_id, old.amount_cents, old.plan_id, old.pool_cents,
          old.posted_at, old.refund_period_ends_at, old.original_inviter_id, old.original_invitee_id)
        """,
    ),
    db_rules.on_update("reward_keeps_level", "reward", "(new.id, new.level) = (old.id, old.level)"),
    db_rules.on_update("refund_is_final", "refund", "false"),
    db_rules.on_update("reversal_is_final", "reversal", "false"),
    db_rules.on_delete("plan_is_kept", "plan", "false"),
    db_rules.on_delete("customer_is_kept", "customer", "false"),
    db_rules.on_delete("purchase_is_kept", "purchase", "false"),
    db_rules.on_delete("reward_is_kept", "reward", "false"),
    db_rules.on_delete("refund_is_kept", "refund", "false"),
    db_rules.on_delete("reversal_is_kept", "reversal", "false"),
    // `never_own_referrer` only looks at a changed referrer, and a changed id can make a loop too.
    db_rules.on_update("customer_keeps_id", "customer", "new.id = old.id"),
    award_rules.create_check_rule,
    award_rules.check_new_purchase,
    award_rules.check_new_reward,
    // A reward's id counts everyone's rewards, so statements show this number, which counts only
    // its customer's. A trigger sets it, so that an older build's rewards get one too.
    db.step(
      "number_rewards",
      """
        alter table reward add number bigint, disable trigger user;
        update reward set number = counted.number
        from (select id, row_number() over (partition by customer_id order by id) as number
          from reward) counted
        where counted.id = reward.id;
        alter table reward alter number set not null, add unique (customer_id, number),
          enable trigger user;

        create function number_reward() returns trigger language plpgsql as $$
        begin
          new.number := 1 + coalesce(
            (select number from reward where customer_id = new.customer_id
              order by number desc limit 1),
            0);
          return new;
        end $$;

        create trigger number_reward before insert on reward
          for each row execute function number_reward()
        """,
    ),
    db_rules.on_update("reward_keeps_number", "reward", "new.number = old.number"),
    db.step(
      "add_payouts_paused",
      "alter table customer add payouts_paused boolean not null default false",
    ),
    // A foreign key to the customer would have a run lock everyone that it pays. The rule
    // `payout_was_owed` already refuses anyone who has no rewards.
    db.step(
      "create_payout",
      """
        create table payout_run (
          id bigserial primary key,
          reference text not null unique,
          minimum_cents bigint not null check (minimum_cents > 0),
          posted_at timestamptz not null,
          payout_count bigint not null default 0,
          total_cents bigint not null default 0,
          unique (id, posted_at));

        create table payout (
          id bigserial primary key,
          run_id bigint not null,
          paid_at timestamptz not null,
          customer_id bigint not null,
          number bigint not null,
          cents bigint not null check (cents > 0),
          returned_at timestamptz check (returned_at >= paid_at),
          foreign key (run_id, paid_at) references payout_run (id, posted_at),
          unique (run_id, customer_id),
          unique (customer_id, number))
        """,
    ),
    payout_rules.take_turns_to_pay,
    payout_rules.order_refunds_and_runs,
    payout_rules.check_new_payouts,
    // A run's count and total are filled in once its payouts have been added.
    db_rules.on_update(
      "run_stays_as_posted",
      "payout_run",
      """
        (new.id, new.reference, new.minimum_cents, new.posted_at)
          = (old.id, old.reference, old.minimum_cents, old.posted_at)
        and (new.payout_count, new.total_cents)
          = (select count(*), coalesce(sum(cents), 0) from payout where run_id = new.id)
        """,
    ),
    db_rules.on_update(
      "payout_is_only_returned",
      "payout",
      """
        old.returned_at is null
        and (new.id, new.run_id, new.customer_id, new.number, new.cents)
          = (old.id, old.run_id, old.customer_id, old.number, old.cents)
        """,
    ),
    db_rules.on_delete("run_is_kept", "payout_run", "false"),
    db_rules.on_delete("payout_is_kept", "payout", "false"),
    // Only a settlement has one. With a foreign key, a change of token could wait for a run.
    db.step("add_run_customer", "alter table payout_run add customer_id bigint"),
    db_rules.on_update(
      "run_keeps_customer",
      "payout_run",
      "new.customer_id is not distinct from old.customer_id",
    ),
    payout_rules.check_settlement_payee,
    payout_rules.add_payouts_in_turn,
    payout_rules.check_payouts_by_line,
  ]
}
