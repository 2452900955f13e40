// How the database keeps a payout run in order with other runs, payouts and refunds.
//
// Nothing but another run may wait for a run. While a serializable transaction waits, Postgres
// keeps the predicate locks of all the others, and under load it runs out of room for them in
// seconds.
//
// Each advisory lock's key is the id of a table, so that it's this schema's own.
import server/db

pub const take_turns_to_pay = db.step(
  "take_turns_to_pay",
  """
    -- Waits for any other run to end. At read committed, later statements then see its payouts.
    create function take_turn_to_pay() returns void language sql as $$
      select pg_advisory_xact_lock('payout_run'::regclass::oid::bigint)
    $$
    """,
)

// A refund that's dated before a run has to be one that the run deducted. Being serializable
// wouldn't ensure that, since a transaction's time is when it began. So a run announces its time,
// and then waits for the refunds that already have a date. Any others see that time, and are dated
// after it.
pub const order_refunds_and_runs = db.step(
  "order_refunds_and_runs",
  """
    -- It's a sequence so that others see it at once, whatever their snapshot.
    create sequence latest_run_micros minvalue 0;

    create function latest_run_at() returns timestamptz language sql as $$
      select timestamptz 'epoch' + last_value * interval '1 microsecond' from latest_run_micros
    $$;

    create function date_run() returns trigger language plpgsql as $$
    begin
      perform take_turn_to_pay();
      new.posted_at := greatest(new.posted_at, latest_run_at());
      perform setval('latest_run_micros', (extract(epoch from new.posted_at) * 1000000)::bigint);

      -- Rolling this block back frees its lock, so that refunds needn't wait for the whole run.
      begin
        perform pg_advisory_xact_lock('refund'::regclass::oid::bigint);
        raise exception 'done waiting';
      exception when raise_exception then null;
      end;
      return new;
    end $$;

    create trigger date_run before insert on payout_run for each row execute function date_run();

    create function date_refund() returns trigger language plpgsql as $$
    declare
      run_at timestamptz;
    begin
      perform pg_advisory_xact_lock_shared('refund'::regclass::oid::bigint);
      run_at := latest_run_at();

      -- A run from before the release can't have paid these rewards.
      if new.posted_at < run_at
        and run_at >= (select refund_period_ends_at from purchase where id = new.purchase_id)
      then
        new.posted_at := run_at + interval '1 microsecond';
      end if;
      return new;
    end $$;

    create trigger date_refund before insert on refund for each row execute function date_refund()
    """,
)

// A check is only as good as what it sees. So whoever adds a payout takes a turn, even to add to a
// finished run, and is at read committed, the one level that sees what was saved before that turn.
pub const add_payouts_in_turn = db.step(
  "add_payouts_in_turn",
  """
    create function add_payouts_in_turn() returns trigger language plpgsql as $$
    begin
      perform check_rule('payouts_are_read_committed',
        current_setting('transaction_isolation') = 'read committed');
      perform take_turn_to_pay();
      return null;
    end $$;

    create trigger add_payouts_in_turn before insert on payout
      for each statement execute function add_payouts_in_turn()
    """,
)
