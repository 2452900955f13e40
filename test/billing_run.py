#!/usr/bin/env python3
"""Two copies of the server take a burst of writes that all touch the same few referrers."""
import collections
import sys
import time
from concurrent.futures import ThreadPoolExecutor

sys.dont_write_bytecode = True
from support.service import running

CAP = 200_000
BUYERS = 1000


def together(work, items):
    started = time.monotonic()
    with ThreadPoolExecutor(32) as pool:
        results = list(pool.map(work, items))
    print(f"{work.__name__}: {len(results)} in {time.monotonic() - started:.1f} s")
    return results


with running(0) as first, running(1) as second:
    servers = [first, second]
    first.set_plan(monthly_cap_cents=CAP, refund_days=30)
    ann = first.enroll("Ann")
    middles = [first.enroll(f"Middle {n}", ann) for n in range(10)]

    def enroll(n):
        return servers[n % 2].enroll(f"Buyer {n}", middles[n % 10])

    buyers = together(enroll, range(BUYERS))

    # Each purchase and each refund goes to both copies at about the same time.
    def buy(n):
        body = {"reference": f"p{n // 2}", "buyer_id": buyers[n // 2], "amount_cents": 10_000}
        return servers[n % 2].call("POST", "/purchases", body)

    receipts = together(buy, range(2 * BUYERS))
    assert receipts[0::2] == receipts[1::2]
    earned = collections.Counter()
    for receipt in receipts[0::2]:
        earned.update({reward["customer_id"]: reward["cents"] for reward in receipt["rewards"]})
    assert earned == {ann: CAP, **{middle: 50_000 for middle in middles}}, earned

    def refund(n):
        body = {"reference": f"r{n // 2}", "amount_cents": [3333, 6667][n // 2 % 2]}
        path = f"/purchases/{receipts[n // 4 * 2]['id']}/refunds"
        return servers[n % 2].call("POST", path, body)

    for receipt in together(refund, range(4 * BUYERS))[0::2]:
        earned.subtract({line["customer_id"]: line["cents"] for line in receipt["reversals"]})
    assert not any(earned.values()), earned

    # Each ring's members all try to go under the next, and only the last of them may be refused.
    rings = [buyers[start:start + 4] for start in range(0, 200, 4)]

    def move(n):
        ring = rings[n // 4]
        body = {"referrer_id": ring[(n + 1) % 4]}
        return servers[n % 2].send("PUT", f"/customers/{ring[n % 4]}/referrer", body)[0]

    statuses = together(move, range(200))
    for start in range(0, 200, 4):
        assert sorted(statuses[start:start + 4]) == [200, 200, 200, 409], statuses[start:start + 4]

    # Purchases now meet every kind of change that their rewards depend on, close to a low cap.
    terms = {"level_bps": [5000, 3000], "monthly_cap_cents": 3000, "refund_days": 30}
    first.set_plan(**terms)
    earners = [first.enroll("Bo")]
    earners += [first.enroll(name, earners[0]) for name in ["Cy", "Di"]]
    buyer = first.enroll("Ed", earners[1])

    def churn(n):
        server, other, turn = servers[n % 2], servers[1 - n % 2], n // 4 % 2
        body = {"reference": f"churn{n}", "buyer_id": buyer, "amount_cents": 10_000}
        receipt = server.call("POST", "/purchases", body)
        if n % 4 == 0:
            other.call("PUT", f"/customers/{buyer}/referrer", {"referrer_id": earners[1 + turn]})
        elif n % 4 == 1:
            other.call("PUT", f"/customers/{earners[1]}/active", {"is_active": turn == 0})
        elif n % 4 == 2:
            other.set_plan(**terms, pool_bps=[500, 1000][turn])
        if n % 10 != 0:
            body = {"reference": f"churn{n}", "amount_cents": 10_000}
            other.call("POST", f"/purchases/{receipt['id']}/refunds", body)
        return first.call("GET", f"/purchases/{receipt['id']}")

    kept = collections.Counter()
    for receipt in together(churn, range(400)):
        assert sum(reward["cents"] for reward in receipt["rewards"]) <= receipt["pool_cents"], receipt
        for reward in receipt["rewards"]:
            assert reward["reversed_cents"] == (reward["cents"] if receipt["refunded_cents"] else 0), receipt
            kept[reward["customer_id"], receipt["posted_at"][:7]] += reward["cents"] - reward["reversed_cents"]
    assert all(customer in earners for customer, _ in kept) and 0 < max(kept.values()) <= 3000, kept
