// The table of rewards, and its rules. It's made by `create_purchase`, in purchase.stet, which also
// has the rules for all of a purchase's rewards together. `create_refund`, in refund.stet, adds the
// column `reversed_cents`.
import server/db
import server/db_rules

pub const index_statements = db.step(
  "index_statements",
  """
    create index reward_by_release on reward (customer_id, releases_at);
    create index reward_reversed on reward (customer_id) where reversed_cents > 0
    """,
)

// A reward's id counts everyone's rewards, so statements show this number, which counts only
// its customer's. A trigger sets it, so that an older build's rewards get one too.
pub const number_rewards = db.step(
  "number_rewards",
  """
    alter table reward add number bigint, disable trigger user;
    update reward set number = counted.number
    from (select id, row_number() over (partition by customer_id order by id) as number
      from reward) counted
    where counted.id = reward.id;
    alter table reward alter number set not null, add unique (customer_id, number),
      enable trigger user;

    create function number_reward() returns trigger language plpgsql as $$
    begin
      new.number := 1 + coalesce(
        (select number from reward where customer_id = new.customer_id
          order by number desc limit 1),
        0);
      return new;
    end $$;

    create trigger number_reward before insert on reward
      for each row execute function number_reward()
    """,
)

// ## Rules that always hold

pub const reversals_add_up = db_rules.always(
  "reversals_add_up",
  "reward",
  "reversed_cents = (select coalesce(sum(cents), 0) from reversal where reward_id = reward.id)",
)

// ## Rules for a new reward

pub const check_new_reward = db.step(
  "check_new_reward",
  """
    -- Returns the active customer who is that many levels above another, or null.
    create function active_above(start_id bigint, levels bigint) returns bigint
    language plpgsql stable as $$
    begin
      return (
        with recursive walk (id, referrer_id, level) as (
          select id, referrer_id, 0 from customer where id = start_id
          union
          select above.id, above.referrer_id, walk.level + above.is_active::int
          from walk, lateral (select * from customer where id = walk.referrer_id limit 1) above
          where walk.level < levels)
        select id from walk where level = levels);
    end $$;

    create function check_new_reward() returns trigger language plpgsql as $$
    declare
      sale purchase;
      terms plan;
      below reward;
      month_start timestamp := date_trunc('month', new.awarded_at at time zone 'UTC');
    begin
      select * into sale from purchase where id = new.purchase_id;
      select * into terms from plan where id = sale.plan_id;

      -- The walk goes on from the last reward, so that the chain is read once for all levels.
      select * into below from reward where purchase_id = sale.id and level < new.level
      order by level desc limit 1;

      perform
        -- At a weaker level, two writers could each take the last of the room under a cap.
        check_rule('awards_are_serializable',
          current_setting('transaction_isolation') = 'serializable'),
        check_rule('reward_comes_with_purchase', sale.posted_at = now()),
        check_rule('buyer_earns_nothing', new.customer_id <> sale.buyer_id),
        check_rule('earner_is_active', (select is_active from customer where id = new.customer_id)),
        check_rule('earner_is_at_level', new.customer_id = active_above(
          coalesce(below.customer_id, sale.buyer_id), new.level - coalesce(below.level, 0))),
        check_rule('reward_fits_share',
          new.cents <= sale.pool_cents * terms.level_bps[new.level] / 10000),
        check_rule('reward_fits_cap', terms.monthly_cap_cents >= (
          select sum(cents - reversed_cents) from reward
          where customer_id = new.customer_id
            and awarded_at >= month_start at time zone 'UTC'
            and awarded_at < (month_start + interval '1 month') at time zone 'UTC'));
      return null;
    end $$;

    create trigger check_new_reward after insert on reward
      for each row execute function check_new_reward()
    """,
)

// ## Only `reversed_cents` may change

pub const reward_stays_as_awarded = db_rules.on_update(
  "reward_stays_as_awarded",
  "reward",
  """
    (new.purchase_id, new.customer_id, new.cents) = (old.purchase_id, old.customer_id, old.cents)
    """,
)

pub const reward_keeps_level =
  db_rules.on_update("reward_keeps_level", "reward", "(new.id, new.level) = (old.id, old.level)")

pub const reward_keeps_number =
  db_rules.on_update("reward_keeps_number", "reward", "new.number = old.number")

pub const reward_is_kept = db_rules.on_delete("reward_is_kept", "reward", "false")
