// The table of payouts, and its rules. `create_payout` also makes the table of runs.
// run_order.stet has whoever adds a payout take a turn.
import server/db
import server/db_rules

// A foreign key to the customer would have a run lock everyone that it pays. The rule
// `payout_was_owed` already refuses anyone who has no rewards.
pub const create_payout = db.step(
  "create_payout",
  """
    create table payout_run (
      id bigserial primary key,
      reference text not null unique,
      minimum_cents bigint not null check (minimum_cents > 0),
      posted_at timestamptz not null,
      payout_count bigint not null default 0,
      total_cents bigint not null default 0,
      unique (id, posted_at));

    create table payout (
      id bigserial primary key,
      run_id bigint not null,
      paid_at timestamptz not null,
      customer_id bigint not null,
      number bigint not null,
      cents bigint not null check (cents > 0),
      returned_at timestamptz check (returned_at >= paid_at),
      foreign key (run_id, paid_at) references payout_run (id, posted_at),
      unique (run_id, customer_id),
      unique (customer_id, number))
    """,
)

// ## Rules for a new payout

// This works out what's owed again, by the dates that a statement goes by, so that a slip in
// src/owed.stet can't pay too much. The trigger from `check_new_payouts`, below, calls it once for
// all of a run's payouts.
//
// A payout counts against a new one unless a statement shows its return first, so a new one always
// counts against itself. One that's added to an earlier run has to leave enough for the later runs,
// so it's charged their refunds too.
pub const check_payouts_by_line = db.step(
  "check_payouts_by_line",
  """
    -- A plan is kept from when the tables were small, so a scan in it would run for every payout.
    create or replace function check_new_payouts() returns trigger language plpgsql
    set enable_seqscan = off set jit = off as $$
    declare
      run_at timestamptz := latest_run_at();
    begin
      perform check_rule('payout_was_owed', not exists (
        select 1 from added
        where (
          select sum(cents) from payout where customer_id = added.customer_id
            and (returned_at is null or (returned_at, number) >= (added.paid_at, added.number)))
        > (
          select coalesce(sum(cents - case when reversed_cents = 0 then 0 else (
            select coalesce(sum(cents), 0) from reversal where reward_id = reward.id
              and (select posted_at from refund where id = refund_id) < run_at) end), 0)
          from reward where customer_id = added.customer_id and releases_at <= added.paid_at)));
      return null;
    end $$
    """,
)

pub const check_settlement_payee = db.step(
  "check_settlement_payee",
  """
    -- The payouts are grouped so that a large run is looked up once.
    create function check_settlement_payee() returns trigger language plpgsql as $$
    begin
      perform check_rule('settlement_pays_its_customer', not exists (
        select 1 from (
          select run_id, min(customer_id) as lowest, max(customer_id) as highest
          from added group by run_id) payees
        join payout_run on id = payees.run_id
        where customer_id <> payees.lowest or customer_id <> payees.highest));
      return null;
    end $$;

    create trigger check_settlement_payee after insert on payout referencing new table as added
      for each statement execute function check_settlement_payee()
    """,
)

// ## A payout may only be returned

pub const payout_is_only_returned = db_rules.on_update(
  "payout_is_only_returned",
  "payout",
  """
    old.returned_at is null
    and (new.id, new.run_id, new.customer_id, new.number, new.cents)
      = (old.id, old.run_id, old.customer_id, old.number, old.cents)
    """,
)

pub const payout_is_kept = db_rules.on_delete("payout_is_kept", "payout", "false")

// ## Replaced

// This step's function is no longer in force, as `check_payouts_by_line` replaced it. Its trigger
// still is, and calls the new one.
pub const check_new_payouts = db.step(
  "check_new_payouts",
  """
    -- A plan is kept from when the tables were small, so a scan in it would run for every payout.
    create function check_new_payouts() returns trigger language plpgsql
    set enable_seqscan = off set jit = off as $$
    begin
      perform check_rule('payout_was_owed', not exists (
        select 1 from added
        where (
          select sum(cents) from payout where customer_id = added.customer_id
            and (returned_at is null or returned_at > added.paid_at))
        > (
          select coalesce(sum(cents - case when reversed_cents = 0 then 0 else (
            select coalesce(sum(cents), 0) from reversal where reward_id = reward.id
              and (select posted_at from refund where id = refund_id) < added.paid_at) end), 0)
          from reward where customer_id = added.customer_id and releases_at <= added.paid_at)));
      return null;
    end $$;

    create trigger check_new_payouts after insert on payout referencing new table as added
      for each statement execute function check_new_payouts()
    """,
)
