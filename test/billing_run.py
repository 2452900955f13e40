#!/usr/bin/env python3
"""Two copies of the server take a burst of writes that all touch the same few referrers."""
import collections
import sys
import time
from concurrent.futures import ThreadPoolExecutor

sys.dont_write_bytecode = True
from support.service import running

CAP = 200_000
BUYERS = 1000


def together(work, items):
    started = time.monotonic()
    with ThreadPoolExecutor(32) as pool:
        results = list(pool.map(work, items))
    print(f"{work.__name__}: {len(results)} in {time.monotonic() - started:.1f} s")
    return results


with running(0) as first, running(1) as second:
    servers = [first, second]
    first.call("POST", "/plans", {
        "pool_bps": 1000, "max_pool_cents": 5000, "level_bps": [5000, 3000, 2000],
        "monthly_cap_cents": CAP, "refund_days": 30,
    })
    ann = first.enroll("Ann")
    middles = [first.enroll(f"Middle {n}", ann) for n in range(10)]

    def enroll(n):
        return servers[n % 2].enroll(f"Buyer {n}", middles[n % 10])

    buyers = together(enroll, range(BUYERS))

    # Each purchase and each refund goes to both copies at about the same time.
    def buy(n):
        body = {"reference": f"p{n // 2}", "buyer_id": buyers[n // 2], "amount_cents": 10_000}
        return servers[n % 2].call("POST", "/purchases", body)

    receipts = together(buy, range(2 * BUYERS))
    assert receipts[0::2] == receipts[1::2]
    earned = collections.Counter()
    for receipt in receipts[0::2]:
        earned.update({reward["customer_id"]: reward["cents"] for reward in receipt["rewards"]})
    assert earned == {ann: CAP, **{middle: 50_000 for middle in middles}}, earned

    def refund(n):
        body = {"reference": f"r{n // 2}", "amount_cents": [3333, 6667][n // 2 % 2]}
        path = f"/purchases/{receipts[n // 4 * 2]['id']}/refunds"
        return servers[n % 2].call("POST", path, body)

    for receipt in together(refund, range(4 * BUYERS))[0::2]:
        earned.subtract({line["customer_id"]: line["cents"] for line in receipt["reversals"]})
    assert not any(earned.values()), earned

    # Each ring's members all try to go under the next, and only the last of them may be refused.
    rings = [buyers[start:start + 4] for start in range(0, 200, 4)]

    def move(n):
        ring = rings[n // 4]
        body = {"referrer_id": ring[(n + 1) % 4]}
        return servers[n % 2].send("PUT", f"/customers/{ring[n % 4]}/referrer", body)[0]

    statuses = together(move, range(200))
    for start in range(0, 200, 4):
        assert sorted(statuses[start:start + 4]) == [200, 200, 200, 409], statuses[start:start + 4]
