// The table of runs and settlements, and its rules. It's made by `create_payout`, in payout.stet.
// run_order.stet dates a new run.
import server/db
import server/db_rules

// Only a settlement has one. With a foreign key, a change of token could wait for a run.
pub const add_run_customer =
  db.step("add_run_customer", "alter table payout_run add customer_id bigint")

// ## Only the count and the total may change

// A run's count and total are filled in once its payouts have been added.
pub const run_stays_as_posted = db_rules.on_update(
  "run_stays_as_posted",
  "payout_run",
  """
    (new.id, new.reference, new.minimum_cents, new.posted_at)
      = (old.id, old.reference, old.minimum_cents, old.posted_at)
    and (new.payout_count, new.total_cents)
      = (select count(*), coalesce(sum(cents), 0) from payout where run_id = new.id)
    """,
)

pub const run_keeps_customer = db_rules.on_update(
  "run_keeps_customer",
  "payout_run",
  "new.customer_id is not distinct from old.customer_id",
)

pub const run_is_kept = db_rules.on_delete("run_is_kept", "payout_run", "false")
