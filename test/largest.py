#!/usr/bin/env python3
"""The largest amounts, the most levels, a very deep chain and a busy month, on the built server."""
import sys
import time

sys.dont_write_bytecode = True
from support.service import loading_the_past, running, sql

DEPTH = 100_000
PURCHASES = 50_000
MAX_CENTS = 100_000_000_000


def timed(status, method, path, body=None):
    started = time.monotonic()
    got, reply = server.send(method, path, body)
    print(f"{method} {path[:60]}: {time.monotonic() - started:.2f} s")
    assert got == status, (got, reply)
    return reply


with running() as server:
    # Each customer invited the next.
    sql(f"""insert into customer (name, referrer_id)
            select 'Customer ' || n, nullif(n - 1, 0) from generate_series(1, {DEPTH}) n""")

    # No more shares than these can shrink at each step and still fit in the pool.
    shares = list(range(140, -1, -1))
    timed(201, "POST", "/plans", {
        "pool_bps": 10_000, "max_pool_cents": MAX_CENTS, "level_bps": shares,
        "monthly_cap_cents": MAX_CENTS, "refund_days": 3650,
    })

    name = "\U0001F600" * 200
    purchase = timed(201, "POST", "/purchases",
                     {"reference": name, "buyer_id": DEPTH, "amount_cents": MAX_CENTS})
    awarded = [reward["cents"] for reward in purchase["rewards"]]
    assert awarded == [MAX_CENTS // 10_000 * share for share in shares[:-1]]

    timed(409, "PUT", "/customers/1/referrer", {"referrer_id": DEPTH})
    timed(200, "PUT", f"/customers/{DEPTH}/referrer", {"referrer_id": DEPTH - 2})
    assert timed(201, "POST", "/customers", {"name": name, "referrer_id": DEPTH})["name"] == name

    path = f"/purchases/{purchase['id']}/refunds"
    first = timed(201, "POST", path, {"reference": "r1", "amount_cents": 1})
    rest = timed(201, "POST", path, {"reference": "r2", "amount_cents": MAX_CENTS - 1})
    assert [a["cents"] + b["cents"] for a, b in zip(first["reversals"], rest["reversals"])] == awarded

    # Customer 1 earned a cent from each of many purchases, and one in ten was refunded.
    with loading_the_past():
        sql(f"""
            insert into purchase (reference, buyer_id, amount_cents, refunded_cents, plan_id, pool_cents,
                posted_at, refund_period_ends_at, original_inviter_id, original_invitee_id)
            select 'old' || n, n + 1, 100, (n % 10 = 0)::int * 100, 1, 10,
                '2020-01-01Z'::timestamptz + n * interval '1s',
                '2020-01-10Z'::timestamptz + n * interval '1s', 1, n + 1
            from generate_series(1, {PURCHASES}) n;
            insert into reward (purchase_id, customer_id, level, cents, reversed_cents, awarded_at, releases_at)
            select id, 1, 1, 1, refunded_cents / 100, posted_at, refund_period_ends_at
            from purchase where reference like 'old%';
            insert into refund (reference, purchase_id, amount_cents, posted_at)
            select reference, id, 100, posted_at from purchase where refunded_cents = 100;
            insert into reversal (refund_id, reward_id, cents)
            select refund.id, reward.id, 1 from refund join reward using (purchase_id)
            where refund.reference like 'old%'""")

    statement = timed(200, "GET", "/customers/1/statements/2020-01")
    kept = PURCHASES * 9 // 10
    assert statement["closing"] == {"held_cents": 0, "released_cents": kept, "owed_cents": kept}
    timed(200, "GET", f"/customers/1/statements/2020-01?after={statement['lines']['next']}")
    assert timed(200, "GET", "/reports/invitations")["items"][0]["lasting_cents"] == 100
    assert len(timed(200, "GET", "/customers")["items"]) == 200
    held = timed(201, "POST", "/purchases", {"reference": "last", "buyer_id": 2, "amount_cents": 1000})

    # The nearest active customers are now at the far end of the chain.
    sql("update customer set is_active = false where id > 200")
    far = timed(201, "POST", "/purchases", {"reference": "far", "buyer_id": DEPTH, "amount_cents": 10_000})
    assert [reward["customer_id"] for reward in far["rewards"]] == list(range(200, 60, -1))

    # A payout adds up many rewards, so it may be more than any purchase could be.
    timed(201, "POST", "/plans", {
        "pool_bps": 10_000, "max_pool_cents": MAX_CENTS, "level_bps": [10_000],
        "monthly_cap_cents": MAX_CENTS, "refund_days": 0,
    })
    most = timed(201, "POST", "/purchases", {"reference": "most", "buyer_id": 2, "amount_cents": MAX_CENTS})
    owed = kept + most["rewards"][0]["cents"]
    assert timed(200, "GET", "/balances")["owed_cents"] == owed > MAX_CENTS
    run = timed(201, "POST", "/payout-runs", {"reference": name, "minimum_cents": owed})
    assert (run["payout_count"], run["total_cents"]) == (1, owed)
    assert timed(200, "POST", "/payouts/1/return")["cents"] == owed

    # Customer 1 can be settled once the only reward that's held for them has been reversed.
    settlement = {"reference": "\U0001F44B" * 200}
    assert "held" in timed(409, "POST", "/customers/1/settle", settlement)["error"]
    timed(201, "POST", f"/purchases/{held['id']}/refunds", {"reference": "r3", "amount_cents": 1000})
    assert timed(201, "POST", "/customers/1/settle", settlement)["total_cents"] == owed
