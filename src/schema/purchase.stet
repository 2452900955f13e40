// The table of purchases, and its rules. `create_purchase` also makes the table of rewards, and
// `create_refund`, in refund.stet, adds the column `refunded_cents`.
import server/db
import server/db_rules

pub const create_purchase = db.step(
  "create_purchase",
  """
    create table purchase (
      id bigserial primary key,
      reference text not null unique,
      buyer_id bigint not null references customer,
      amount_cents bigint not null check (amount_cents > 0),
      plan_id bigint not null references plan,
      pool_cents bigint not null check (pool_cents between 0 and amount_cents),
      posted_at timestamptz not null,
      refund_period_ends_at timestamptz not null check (refund_period_ends_at >= posted_at));

    create table reward (
      id bigserial primary key,
      purchase_id bigint not null references purchase,
      customer_id bigint not null references customer,
      level bigint not null,
      cents bigint not null check (cents > 0),
      awarded_at timestamptz not null,
      releases_at timestamptz not null,
      unique (purchase_id, customer_id));
    create index reward_by_month on reward (customer_id, awarded_at)
    """,
)

pub const add_original_invitation = db.step(
  "add_original_invitation",
  """
    alter table purchase
      add original_inviter_id bigint references customer,
      add original_invitee_id bigint references customer,
      add check ((original_inviter_id is null) = (original_invitee_id is null));
    create index purchase_by_time on purchase (posted_at)
    """,
)

// ## Rules that always hold

pub const rewards_fit_pool = db_rules.always(
  "rewards_fit_pool",
  "purchase",
  "pool_cents >= (select coalesce(sum(cents), 0) from reward where purchase_id = purchase.id)",
)

// A reward has copies of its purchase's two times, so that they can be indexed by customer.
pub const held_for_refund_period = db_rules.always(
  "held_for_refund_period",
  "purchase",
  """
    not exists (
      select 1 from reward where purchase_id = purchase.id
        and (awarded_at <> purchase.posted_at or releases_at <> purchase.refund_period_ends_at))
    """,
)

pub const refunds_add_up = db_rules.always(
  "refunds_add_up",
  "purchase",
  """
    refunded_cents =
      (select coalesce(sum(amount_cents), 0) from refund where purchase_id = purchase.id)
    """,
)

// Each reward has lost the part that's been refunded, rounded up to a cent.
pub const reversals_match_refunds = db_rules.always(
  "reversals_match_refunds",
  "purchase",
  """
    not exists (
      select 1 from reward where purchase_id = purchase.id and reversed_cents <> div(
        cents::numeric * purchase.refunded_cents + purchase.amount_cents - 1,
        purchase.amount_cents))
    """,
)

// ## Rules for a new purchase

pub const check_new_purchase = db.step(
  "check_new_purchase",
  """
    create function check_new_purchase() returns trigger language plpgsql as $$
    declare
      terms plan;
    begin
      select * into terms from plan order by id desc limit 1;
      perform
        check_rule('purchase_is_dated_now', new.posted_at = now()),
        check_rule('plan_is_in_force', new.plan_id = terms.id),
        check_rule('pool_follows_plan',
          new.pool_cents = least(new.amount_cents * terms.pool_bps / 10000, terms.max_pool_cents)),
        check_rule('refund_period_follows_plan',
          new.refund_period_ends_at = new.posted_at + terms.refund_days * interval '24 hours');
      return null;
    end $$;

    create trigger check_new_purchase after insert on purchase
      for each row execute function check_new_purchase()
    """,
)

// ## Only `refunded_cents` may change

pub const purchase_stays_as_posted = db_rules.on_update(
  "purchase_stays_as_posted",
  "purchase",
  """
    (new.id, new.reference, new.buyer_id, new.amount_cents, new.plan_id, new.pool_cents,
      new.posted_at, new.refund_period_ends_at, new.original_inviter_id, new.original_invitee_id)
    is not distinct from
    (old.id, old.reference, old.buyer_id, old.amount_cents, old.plan_id, old.pool_cents,
      old.posted_at, old.refund_period_ends_at, old.original_inviter_id, old.original_invitee_id)
    """,
)

pub const purchase_is_kept = db_rules.on_delete("purchase_is_kept", "purchase", "false")
