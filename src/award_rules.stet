// The migrations by which the database checks a purchase and its rewards as they're added. They
// work the rules out again in SQL, so that a slip in the server can't save a wrong answer. To
// change one, replace its function in a new step.
//
// These are triggers of our own, because a rule from server/db_rules that reads a plan or a chain
// would make all purchases take turns. No turn is needed: a plan or a purchase never changes.
import server/db

// Fails the transaction with the code that server/db_rules uses, so the log names the rule.
pub const create_check_rule = db.step(
  "create_check_rule",
  """
    create function check_rule(rule text, holds boolean) returns void language plpgsql as $$
    begin
      if holds is not true then
        raise using errcode = '23R01', constraint = rule,
          message = 'the transaction would break the rule ' || rule;
      end if;
    end $$
    """,
)

pub const check_new_purchase = db.step(
  "check_new_purchase",
  """
    create function check_new_purchase() returns trigger language plpgsql as $$
    declare
      terms plan;
    begin
      select * into terms from plan order by id desc limit 1;
      perform
        check_rule('purchase_is_dated_now', new.posted_at = now()),
        check_rule('plan_is_in_force', new.plan_id = terms.id),
        check_rule('pool_follows_plan',
          new.pool_cents = least(new.amount_cents * terms.pool_bps / 10000, terms.max_pool_cents)),
        check_rule('refund_period_follows_plan',
          new.refund_period_ends_at = new.posted_at + terms.refund_days * interval '24 hours');
      return null;
    end $$;

    create trigger check_new_purchase after insert on purchase
      for each row execute function check_new_purchase()
    """,
)
