// The migrations by which the database checks a purchase and its rewards as they're added. They
// work the rules out again in SQL, so that a slip in the server can't save too much. To change one,
// replace its function in a new step.
//
// These are triggers of our own, because a rule from server/db_rules that reads a plan or a chain
// would make all purchases take turns to commit.
import server/db

// Fails the transaction with the code that server/db_rules uses, so the log names the rule.
pub const create_check_rule = db.step(
  "create_check_rule",
  """
    create function check_rule(rule text, holds boolean) returns void language plpgsql as $$
    begin
      if holds is not true then
        raise using errcode = '23R01', constraint = rule,
          message = 'the transaction would break the rule ' || rule;
      end if;
    end $$
    """,
)

pub const check_new_purchase = db.step(
  "check_new_purchase",
  """
    create function check_new_purchase() returns trigger language plpgsql as $$
    declare
      terms plan;
    begin
      select * into terms from plan order by id desc limit 1;
      perform
        check_rule('purchase_is_dated_now', new.posted_at = now()),
        check_rule('plan_is_in_force', new.plan_id = terms.id),
        check_rule('pool_follows_plan',
          new.pool_cents = least(new.amount_cents * terms.pool_bps / 10000, terms.max_pool_cents)),
        check_rule('refund_period_follows_plan',
          new.refund_period_ends_at = new.posted_at + terms.refund_days * interval '24 hours');
      return null;
    end $$;

    create trigger check_new_purchase after insert on purchase
      for each row execute function check_new_purchase()
    """,
)

pub const check_new_reward = db.step(
  "check_new_reward",
  """
    -- Returns the active customer who is that many levels above another, or null.
    create function active_above(start_id bigint, levels bigint) returns bigint
    language plpgsql stable as $$
    begin
      return (
        with recursive walk (id, referrer_id, level) as (
          select id, referrer_id, 0 from customer where id = start_id
          union
          select above.id, above.referrer_id, walk.level + above.is_active::int
          from walk, lateral (select * from customer where id = walk.referrer_id limit 1) above
          where walk.level < levels)
        select id from walk where level = levels);
    end $$;

    create function check_new_reward() returns trigger language plpgsql as $$
    declare
      sale purchase;
      terms plan;
      below reward;
      month_start timestamp := date_trunc('month', new.awarded_at at time zone 'UTC');
    begin
      select * into sale from purchase where id = new.purchase_id;
      select * into terms from plan where id = sale.plan_id;

      -- The walk goes on from the last reward, so that the chain is read once for all levels.
      select * into below from reward where purchase_id = sale.id and level < new.level
      order by level desc limit 1;

      perform
        -- At a weaker level, two writers could each take the last of the room under a cap.
        check_rule('awards_are_serializable',
          current_setting('transaction_isolation') = 'serializable'),
        check_rule('reward_comes_with_purchase', sale.posted_at = now()),
        check_rule('buyer_earns_nothing', new.customer_id <> sale.buyer_id),
        check_rule('earner_is_active', (select is_active from customer where id = new.customer_id)),
        check_rule('earner_is_at_level', new.customer_id = active_above(
          coalesce(below.customer_id, sale.buyer_id), new.level - coalesce(below.level, 0))),
        check_rule('reward_fits_share',
          new.cents <= sale.pool_cents * terms.level_bps[new.level] / 10000),
        check_rule('reward_fits_cap', terms.monthly_cap_cents >= (
          select sum(cents - reversed_cents) from reward
          where customer_id = new.customer_id
            and awarded_at >= month_start at time zone 'UTC'
            and awarded_at < (month_start + interval '1 month') at time zone 'UTC'));
      return null;
    end $$;

    create trigger check_new_reward after insert on reward
      for each row execute function check_new_reward()
    """,
)
