// The tables of refunds and their reversals, whose rows never change. The rules for their sums are
// in purchase.stet and reward.stet, and run_order.stet may move a new refund's date.
import server/db
import server/db_rules

pub const create_refund = db.step(
  "create_refund",
  """
    alter table purchase add refunded_cents bigint not null default 0
      check (refunded_cents between 0 and amount_cents);
    alter table reward add reversed_cents bigint not null default 0
      check (reversed_cents between 0 and cents);

    create table refund (
      id bigserial primary key,
      reference text not null unique,
      purchase_id bigint not null references purchase,
      amount_cents bigint not null check (amount_cents > 0),
      posted_at timestamptz not null);
    create index refund_by_purchase on refund (purchase_id, id);

    create table reversal (
      refund_id bigint not null references refund,
      reward_id bigint not null references reward,
      cents bigint not null check (cents > 0),
      primary key (reward_id, refund_id))
    """,
)

// ## Rules

pub const refund_is_final = db_rules.on_update("refund_is_final", "refund", "false")

pub const refund_is_kept = db_rules.on_delete("refund_is_kept", "refund", "false")

pub const reversal_is_final = db_rules.on_update("reversal_is_final", "reversal", "false")

pub const reversal_is_kept = db_rules.on_delete("reversal_is_kept", "reversal", "false")
