// What our own triggers share. They work the rules out again in SQL, so that a slip in the server
// can't save too much. They don't use server/db_rules, because a rule from there that reads a plan
// or a chain would make all purchases take turns to commit.
import server/db

// Fails the transaction with the code that server/db_rules uses, so the log names the rule.
pub const create_check_rule = db.step(
  "create_check_rule",
  """
    create function check_rule(rule text, holds boolean) returns void language plpgsql as $$
    begin
      if holds is not true then
        raise using errcode = '23R01', constraint = rule,
          message = 'the transaction would break the rule ' || rule;
      end if;
    end $$
    """,
)
