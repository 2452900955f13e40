// The table of plans. Once a plan is saved, it never changes.
import server/db
import server/db_rules

pub const create_plan = db.step(
  "create_plan",
  """
    create table plan (
      id bigserial primary key,
      pool_bps bigint not null,
      max_pool_cents bigint not null,
      level_bps bigint[] not null,
      monthly_cap_cents bigint not null,
      refund_days bigint not null,
      set_at timestamptz not null default now())
    """,
)

// ## Rules

pub const plan_is_final = db_rules.on_update("plan_is_final", "plan", "false")

pub const plan_is_kept = db_rules.on_delete("plan_is_kept", "plan", "false")
