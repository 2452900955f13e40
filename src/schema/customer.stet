// The table of customers, and its rules.
import server/db
import server/db_rules

pub const create_customer = db.step(
  "create_customer",
  """
    create table customer (
      id bigserial primary key,
      name text not null,
      referrer_id bigint references customer,
      is_active boolean not null default true,
      token_hash bytea unique)
    """,
)

pub const add_payouts_paused = db.step(
  "add_payouts_paused",
  "alter table customer add payouts_paused boolean not null default false",
)

// ## Rules

pub const never_own_referrer = db_rules.on_update(
  "never_own_referrer",
  "customer",
  """
    new.referrer_id is not distinct from old.referrer_id or not exists (
      with recursive above (id) as (
        select new.referrer_id
        union
        select (select customer.referrer_id from customer where customer.id = above.id)
        from above where above.id is not null)
      select 1 from above where above.id = new.id)
    """,
  message: "a customer can't be their own referrer, at any depth",
)

// Without this, one insert of several rows could make a loop.
pub const referrer_comes_first = db_rules.on_insert(
  "referrer_comes_first",
  "customer",
  "new.referrer_id is null or new.referrer_id < new.id",
)

// `never_own_referrer` only looks at a changed referrer, and a changed id can make a loop too.
pub const customer_keeps_id = db_rules.on_update("customer_keeps_id", "customer", "new.id = old.id")

pub const customer_is_kept = db_rules.on_delete("customer_is_kept", "customer", "false")
