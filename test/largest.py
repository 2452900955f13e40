#!/usr/bin/env python3
"""The largest amounts, the most levels, a very deep chain and a busy month, on the built server."""
import sys

sys.dont_write_bytecode = True
from support.past import load_past
from support.service import running, sql

DEPTH = 100_000
PURCHASES = 50_000
MAX_CENTS = 100_000_000_000
LARGEST_TERMS = {"pool_bps": 10_000, "max_pool_cents": MAX_CENTS, "monthly_cap_cents": MAX_CENTS}

with running() as server:
    timed = server.timed

    # Each customer invited the next.
    sql(f"""insert into customer (name, referrer_id)
            select 'Customer ' || n, nullif(n - 1, 0) from generate_series(1, {DEPTH}) n""")

    # No more shares than these can shrink at each step and still fit in the pool.
    shares = list(range(140, -1, -1))
    server.set_plan(**LARGEST_TERMS, level_bps=shares, refund_days=3650)

    name = "\U0001F600" * 200
    purchase = timed(201, "POST", "/purchases",
                     {"reference": name, "buyer_id": DEPTH, "amount_cents": MAX_CENTS})
    awarded = [reward["cents"] for reward in purchase["rewards"]]
    assert awarded == [MAX_CENTS // 10_000 * share for share in shares[:-1]]

    timed(409, "PUT", "/customers/1/referrer", {"referrer_id": DEPTH})
    timed(200, "PUT", f"/customers/{DEPTH}/referrer", {"referrer_id": DEPTH - 2})
    assert timed(201, "POST", "/customers", {"name": name, "referrer_id": DEPTH})["name"] == name

    path = f"/purchases/{purchase['id']}/refunds"
    first = timed(201, "POST", path, {"reference": "r1", "amount_cents": 1})
    rest = timed(201, "POST", path, {"reference": "r2", "amount_cents": MAX_CENTS - 1})
    assert [a["cents"] + b["cents"] for a, b in zip(first["reversals"], rest["reversals"])] == awarded

    # Customer 1 earned a cent from each of many purchases, and one in ten was refunded.
    load_past(
        PURCHASES,
        purchase={
            "buyer_id": "n + 1", "amount_cents": 100, "pool_cents": 10,
            "refunded_cents": "(n % 10 = 0)::int * 100",
            "posted_at": "timestamptz '2020-01-01Z' + n * interval '1s'",
            "refund_period_ends_at": "timestamptz '2020-01-10Z' + n * interval '1s'",
            "original_inviter_id": 1, "original_invitee_id": "n + 1",
        },
        reward={"customer_id": 1, "cents": 1, "reversed_cents": "refunded_cents / 100"},
    )

    statement = timed(200, "GET", "/customers/1/statements/2020-01")
    kept = PURCHASES * 9 // 10
    assert statement["closing"] == {"held_cents": 0, "released_cents": kept, "owed_cents": kept}
    timed(200, "GET", f"/customers/1/statements/2020-01?after={statement['lines']['next']}")
    assert timed(200, "GET", "/reports/invitations")["items"][0]["lasting_cents"] == 100
    assert len(timed(200, "GET", "/customers")["items"]) == 200
    held = timed(201, "POST", "/purchases", {"reference": "last", "buyer_id": 2, "amount_cents": 1000})

    # The nearest active customers are now at the far end of the chain.
    sql("update customer set is_active = false where id > 200")
    far = timed(201, "POST", "/purchases", {"reference": "far", "buyer_id": DEPTH, "amount_cents": 10_000})
    assert [reward["customer_id"] for reward in far["rewards"]] == list(range(200, 60, -1))

    # A payout adds up many rewards, so it may be more than any purchase could be.
    server.set_plan(**LARGEST_TERMS, level_bps=[10_000])
    most = timed(201, "POST", "/purchases", {"reference": "most", "buyer_id": 2, "amount_cents": MAX_CENTS})
    owed = kept + most["rewards"][0]["cents"]
    assert timed(200, "GET", "/balances")["owed_cents"] == owed > MAX_CENTS
    run = timed(201, "POST", "/payout-runs", {"reference": name, "minimum_cents": owed})
    assert (run["payout_count"], run["total_cents"]) == (1, owed)
    assert timed(200, "POST", "/payouts/1/return")["cents"] == owed

    # Customer 1 can be settled once the only reward that's held for them has been reversed.
    settlement = {"reference": "\U0001F44B" * 200}
    assert "held" in timed(409, "POST", "/customers/1/settle", settlement)["error"]
    timed(201, "POST", f"/purchases/{held['id']}/refunds", {"reference": "r3", "amount_cents": 1000})
    assert timed(201, "POST", "/customers/1/settle", settlement)["total_cents"] == owed
