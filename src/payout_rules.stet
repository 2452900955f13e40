// The migrations by which the database keeps a payout run in order with whatever overlaps it, and
// checks its payouts. To change one, replace its function in a new step.
//
// Nothing but another run may wait for a run. While a serializable transaction waits, Postgres
// keeps the predicate locks of all the others, and under load it runs out of room for them in
// seconds.
//
// Each advisory lock's key is the id of a table, so that it's this schema's own.
import server/db

pub const take_turns_to_pay = db.step(
  "take_turns_to_pay",
  """
    -- Waits for any other run to end. At read committed, later statements then see its payouts.
    create function take_turn_to_pay() returns void language sql as $$
      select pg_advisory_xact_lock('payout_run'::regclass::oid::bigint)
    $$
    """,
)

// A refund that's dated before a run has to be one that the run deducted. Being serializable
// wouldn't ensure that, since a transaction's time is when it began. So a run announces its time,
// and then waits for the refunds that already have a date. Any others see that time, and are dated
// after it.
pub const order_refunds_and_runs = db.step(
  "order_refunds_and_runs",
  """
    -- It's a sequence so that others see it at once, whatever their snapshot.
    create sequence latest_run_micros minvalue 0;

    create function latest_run_at() returns timestamptz language sql as $$
      select timestamptz 'epoch' + last_value * interval '1 microsecond' from latest_run_micros
    $$;

    create function date_run() returns trigger language plpgsql as $$
    begin
      perform take_turn_to_pay();
      new.posted_at := greatest(new.posted_at, latest_run_at());
      perform setval('latest_run_micros', (extract(epoch from new.posted_at) * 1000000)::bigint);

      -- Rolling this block back frees its lock, so that refunds needn't wait for the whole run.
      begin
        perform pg_advisory_xact_lock('refund'::regclass::oid::bigint);
        raise exception 'done waiting';
      exception when raise_exception then null;
      end;
      return new;
    end $$;

    create trigger date_run before insert on payout_run for each row execute function date_run();

    create function date_refund() returns trigger language plpgsql as $$
    declare
      run_at timestamptz;
    begin
      perform pg_advisory_xact_lock_shared('refund'::regclass::oid::bigint);
      run_at := latest_run_at();

      -- A run from before the release can't have paid these rewards.
      if new.posted_at < run_at
        and run_at >= (select refund_period_ends_at from purchase where id = new.purchase_id)
      then
        new.posted_at := run_at + interval '1 microsecond';
      end if;
      return new;
    end $$;

    create trigger date_refund before insert on refund for each row execute function date_refund()
    """,
)

// This works out what's owed again, by the dates that a statement goes by, so that a slip in the
// server can't pay too much. It runs once for all of a run's payouts.
pub const check_new_payouts = db.step(
  "check_new_payouts",
  """
    -- A plan is kept from when the tables were small, so a scan in it would run for every payout.
    create function check_new_payouts() returns trigger language plpgsql
    set enable_seqscan = off set jit = off as $$
    begin
      perform check_rule('payout_was_owed', not exists (
        select 1 from added
        where (
          select sum(cents) from payout where customer_id = added.customer_id
            and (returned_at is null or returned_at > added.paid_at))
        > (
          select coalesce(sum(cents - case when reversed_cents = 0 then 0 else (
            select coalesce(sum(cents), 0) from reversal where reward_id = reward.id
              and (select posted_at from refund where id = refund_id) < added.paid_at) end), 0)
          from reward where customer_id = added.customer_id and releases_at <= added.paid_at)));
      return null;
    end $$;

    create trigger check_new_payouts after insert on payout referencing new table as added
      for each statement execute function check_new_payouts()
    """,
)

pub const check_settlement_payee = db.step(
  "check_settlement_payee",
  """
    -- The payouts are grouped so that a large run is looked up once.
    create function check_settlement_payee() returns trigger language plpgsql as $$
    begin
      perform check_rule('settlement_pays_its_customer', not exists (
        select 1 from (
          select run_id, min(customer_id) as lowest, max(customer_id) as highest
          from added group by run_id) payees
        join payout_run on id = payees.run_id
        where customer_id <> payees.lowest or customer_id <> payees.highest));
      return null;
    end $$;

    create trigger check_settlement_payee after insert on payout referencing new table as added
      for each statement execute function check_settlement_payee()
    """,
)

// A check is only as good as what it sees. So whoever adds a payout takes a turn, even to add to a
// finished run, and is at read committed, the one level that sees what was saved before that turn.
pub const add_payouts_in_turn = db.step(
  "add_payouts_in_turn",
  """
    create function add_payouts_in_turn() returns trigger language plpgsql as $$
    begin
      perform check_rule('payouts_are_read_committed',
        current_setting('transaction_isolation') = 'read committed');
      perform take_turn_to_pay();
      return null;
    end $$;

    create trigger add_payouts_in_turn before insert on payout
      for each statement execute function add_payouts_in_turn()
    """,
)

// This replaces the function in `check_new_payouts`. A payout counts against a new one unless a
// statement shows its return first, so a new one always counts against itself. One that's added to
// an earlier run has to leave enough for the later runs, so it's charged their refunds too.
pub const check_payouts_by_line = db.step(
  "check_payouts_by_line",
  """
    -- A plan is kept from when the tables were small, so a scan in it would run for every payout.
    create or replace function check_new_payouts() returns trigger language plpgsql
    set enable_seqscan = off set jit = off as $$
    declare
      run_at timestamptz := latest_run_at();
    begin
      perform check_rule('payout_was_owed', not exists (
        select 1 from added
        where (
          select sum(cents) from payout where customer_id = added.customer_id
            and (returned_at is null or (returned_at, number) >= (added.paid_at, added.number)))
        > (
          select coalesce(sum(cents - case when reversed_cents = 0 then 0 else (
            select coalesce(sum(cents), 0) from reversal where reward_id = reward.id
              and (select posted_at from refund where id = refund_id) < run_at) end), 0)
          from reward where customer_id = added.customer_id and releases_at <= added.paid_at)));
      return null;
    end $$
    """,
)
