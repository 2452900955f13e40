// These change saved rows as another program could, and open the databases of earlier releases.
// award_rules.tests has the rules for new rewards, and payout_rules.tests those for runs and
// payouts.
import keys { KeyChecks }
import sql
import server/scenarios
import server/test_db
import ./helpers { noon, set_clock, with_refunded_purchase, with_server }
import ./main
import ./other_program { expect_refused, send }

with scenarios
with Keys, KeyChecks = helpers.fake_keys()

test "the database refuses a write that breaks a rule, whoever sends it" {
  with_refunded_purchase(() => {
    expect_refused("rewards_fit_pool", "update purchase set pool_cents = 799")
    expect_refused("held_for_refund_period", "update reward set releases_at = awarded_at")
    expect_refused("reward_stays_as_awarded", "update reward set customer_id = 3 where level = 1")
    expect_refused("refunds_add_up", "update refund set amount_cents = 4999")
    expect_refused("reversals_add_up", "delete from reversal")
    expect_refused("reversals_match_refunds", "update purchase set amount_cents = 5000")
    expect_refused("own referrer", "update customer set referrer_id = 3 where id = 1")
    expect_refused(
      "referrer_comes_first",
      "insert into customer (id, name, referrer_id) values (4, 'Di', 5), (5, 'Ed', 4)",
    )
  })
}

// Each of these leaves all the totals in agreement.
test "what has been saved can't be rewritten" {
  with_refunded_purchase(() => {
    expect_refused("plan_is_final", "update plan set monthly_cap_cents = 1")
    expect_refused("purchase_stays_as_posted", "update purchase set pool_cents = 9000")
    expect_refused("purchase_stays_as_posted", "update purchase set buyer_id = 2")
    expect_refused("purchase_stays_as_posted", "update purchase set reference = 'free again'")
    expect_refused("purchase_stays_as_posted", "update purchase set original_inviter_id = 3")
    expect_refused(
      "purchase_stays_as_posted",
      """
        with early as (update reward set releases_at = awarded_at)
        update purchase set refund_period_ends_at = posted_at
        """,
    )
    expect_refused("reward_keeps_level", "update reward set level = level + 5")
    expect_refused("reward_keeps_number", "update reward set number = 7")
    expect_refused("refund_is_final", "update refund set reference = 'free again'")
    expect_refused("reversal_is_final", "update reversal set refund_id = refund_id")
  })
}

test "what has been saved can't be deleted" {
  with_refunded_purchase(() => {
    _ = (helpers.buy("p2", 3), helpers.buy("p3", 1), helpers.enroll("Di"), helpers.set_plan())
    expect_refused("reward_is_kept", "delete from reward where purchase_id = 2")
    expect_refused("purchase_is_kept", "delete from purchase where id = 3")
    expect_refused("plan_is_kept", "delete from plan where id = 2")
    expect_refused("customer_is_kept", "delete from customer where id = 4")
    expect_refused(
      "reversal_is_kept",
      """
        with removed as (delete from reversal returning *)
        insert into reversal select * from removed
        """,
    )
    expect_refused(
      "refund_is_kept",
      """
        with unrefunded as (update purchase set refunded_cents = 0),
          restored as (update reward set reversed_cents = 0),
          unreversed as (delete from reversal)
        delete from refund
        """,
    )
    expect send("truncate plan cascade") fails e and e.code == "55000"
  })
}

test "a change of ids can't make a customer their own referrer" {
  with_server(() => {
    _ = helpers.add_chain(["Ann", "Bo"])

    // Ann's id becomes 0, and Bo takes the id that he has as his referrer.
    expect_refused("customer_keeps_id", "update customer set id = id - 1")
  })
}

test "the first release's rewards get their numbers, new ones follow on, and all count as unpaid" {
  inserts: List<Sql> = [
    "insert into customer (name, referrer_id) values ('Ann', null), ('Bo', 1), ('Cy', 2)",
    "insert into plan values (1, 1000, 5000, array[5000, 3000], 10000, 0)",
    """
      with sale as (
        insert into purchase
          (reference, buyer_id, amount_cents, plan_id, pool_cents, posted_at, refund_period_ends_at)
        values ('a', 3, 100, 1, 10, now(), now()), ('b', 3, 100, 1, 10, now(), now()) returning id)
      insert into reward (purchase_id, customer_id, level, cents, awarded_at, releases_at)
      select id, 3 - level, level, 1, now(), now() from sale, generate_series(1, 2) level
      order by id, level
      """,
  ]

  test_db.run(main.main, first_release, inserts: inserts, () => {
    expect helpers.buy("c", 2).int_at("rewards.0.number") == 3
    expect test_db.rows(
      "select string_agg(customer_id || ':' || number, ' ' order by id) from reward"
    ) == [[some("2:1 1:1 2:2 1:2 1:3")]]
    expect_refused("reward_keeps_level", "update reward set level = 9")  // The rules are on again.
    expect helpers.pay_out("a").int_at("total_cents") == 4 + 500
  })
}

test "a run from before there were settlements is an ordinary one" {
  before_settlements = first_release + stricter_rules + payout_runs
  inserts: List<Sql> = [
    "insert into customer (name) values ('Ann')",
    "insert into payout_run (reference, minimum_cents, posted_at) values ('old', 1, now())",
  ]

  test_db.run(main.main, before_settlements, inserts: inserts, () => {
    run = helpers.pay_out("old")
    expect run.int_at("id") == 1 and not run.contains("customer_id")
    expect helpers.settle("old", 1).text_at("code") == "reference_used"
  })
}
