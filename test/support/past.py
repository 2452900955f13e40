"""Loads old purchases and their rewards by SQL, since the server can't backdate them."""
from support.service import sql

LONG_AGO = "timestamptz '2020-01-01Z'"


def load_past(count, purchase, reward, levels=1, is_checked=True):
    """Adds `count` purchases under the first plan, each with a reward at each of `levels`.

    `purchase` and `reward` map a column to the SQL for its value. A purchase's may use `n`, which
    counts from 1, and a reward's may use `level` and its purchase's columns. A purchase that has
    `refunded_cents` gets a refund, which reverses its rewards by their `reversed_cents`.

    The checks that refuse an old date are switched off meanwhile. Unless `is_checked`, so is every
    other trigger, and then a reward needs its `number`.
    """
    purchase = {
        "reference": "'old' || n", "plan_id": 1, "posted_at": LONG_AGO, "refund_period_ends_at": LONG_AGO,
        **purchase,
    }
    reward = {
        "purchase_id": "id", "level": "level", "awarded_at": "posted_at", "releases_at": "refund_period_ends_at",
        **reward,
    }

    switch_triggers("disable", is_checked)
    sql(f"""
        {insert("purchase", purchase)} from generate_series(1, {count}) n;
        {insert("reward", reward)} from purchase, generate_series(1, {levels}) level
        where reference like 'old%' order by id, level;

        insert into refund (reference, purchase_id, amount_cents, posted_at)
        select reference, id, refunded_cents, posted_at from purchase
        where reference like 'old%' and refunded_cents > 0;
        insert into reversal (refund_id, reward_id, cents)
        select refund.id, reward.id, reversed_cents from refund join reward using (purchase_id)
        where refund.reference like 'old%'""")
    switch_triggers("enable", is_checked)


def insert(table, values):
    return f"insert into {table} ({', '.join(values)}) select {', '.join(map(str, values.values()))}"


def switch_triggers(switch, is_checked):
    for table in ["purchase", "reward"]:
        triggers = f"check_new_{table}" if is_checked else "user"
        sql(f"alter table {table} {switch} trigger {triggers}")
