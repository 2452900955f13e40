// The migrations by which the database keeps a payout run in order with whatever overlaps it. To
// change one, replace its function in a new step.
//
// Each advisory lock's key is the id of a table, so that it's this schema's own.
import server/db

pub const take_turns_to_pay = db.step(
  "take_turns_to_pay",
  """
    -- Waits for any other run to end. At read committed, later statements then see its payouts.
    create function take_turn_to_pay() returns void language sql as $$
      select pg_advisory_xact_lock('payout_run'::regclass::oid::bigint)
    $$;

    -- Otherwise a run could still pay a customer after their pause had been answered.
    create function wait_for_run() returns trigger language plpgsql as $$
    begin
      perform take_turn_to_pay();
      return null;
    end $$;

    create trigger wait_for_run before update of payouts_paused on customer
      for each statement execute function wait_for_run()
    """,
)
