import keys { KeyChecks }
import sql
import server/scenarios
import server/test_db
import ./helpers { with_server }

with scenarios
with Keys, KeyChecks = helpers.fake_keys()

// Sends a statement as another program could, and expects the rule to refuse it.
fn expect_refused(rule: Str, statement: Sql) {
  with db.Pool = db.new_pool(), db.Db = test_db.of_scene() {
    expect db.transaction(tx => tx.execute(db.unchecked(statement))) fails e
      and "{e}".contains(rule)
  }
}

test "the database refuses a write that breaks a rule, whoever sends it" {
  with_server(() => {
    helpers.set_plan()
    _ = helpers.add_chain(["Ann", "Bo", "Cy"])
    _ = (helpers.buy("p1", 3), helpers.refund("r1", 1, 5000))

    expect_refused("rewards_fit_pool", "update purchase set pool_cents = 799")
    expect_refused("held_for_refund_period", "update reward set releases_at = awarded_at")
    expect_refused("reward_stays_as_awarded", "update reward set customer_id = 3 where level = 1")
    expect_refused("refunds_add_up", "update refund set amount_cents = 4999")
    expect_refused("reversals_add_up", "delete from reversal")
    expect_refused("reversals_match_refunds", "update purchase set amount_cents = 5000")
    expect_refused("own referrer", "update customer set referrer_id = 3 where id = 1")
    expect_refused(
      "referrer_comes_first",
      "insert into customer (id, name, referrer_id) values (4, 'Di', 5), (5, 'Ed', 4)",
    )
  })
}
