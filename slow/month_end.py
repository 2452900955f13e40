#!/usr/bin/env python3
"""Purchases, refunds, statements and pauses go on while settlements and repeats wait for a run.

It takes over a minute, so the gate leaves it out. After `stet build`, run it in an empty folder:

    PROGRAM=PROJECT/tmp/main PORT=8090 PROJECT/kit/bin/with-database PROJECT/slow/month_end.py
"""
import itertools
import pathlib
import sys
import time
from concurrent.futures import ThreadPoolExecutor

sys.dont_write_bytecode = True
sys.path.append(str(pathlib.Path(__file__).parent.parent / "test"))
from support.past import load_past
from support.service import running, sql

EARNERS = 50_000
SMALL = 1_000
BUYER = EARNERS + 1
serials = itertools.count()


def other_requests():
    n, started = next(serials), time.monotonic()
    bought = first.call("POST", "/purchases", {"reference": f"p{n}", "buyer_id": BUYER, "amount_cents": 10_000})
    first.call("POST", f"/purchases/{bought['id']}/refunds", {"reference": f"r{n}", "amount_cents": 10_000})
    first.call("GET", f"/customers/{EARNERS}/statements/2020-01")
    first.call("PUT", f"/customers/{BUYER}/payouts-paused", {"payouts_paused": True})
    print(f"  the other requests took {time.monotonic() - started:.2f} s in all")


def during_a_run(runner, run, waiting):
    """Posts a run to one server, and the rest to the first. Returns all of their replies."""
    with ThreadPoolExecutor(1 + len(waiting)) as pool:
        started = time.monotonic()
        replies = [pool.submit(runner.call, "POST", "/payout-runs", run)]
        time.sleep(0.2)
        replies += [pool.submit(first.call, "POST", path, body) for path, body in waiting]
        time.sleep(0.2)
        other_requests()
        assert not replies[0].done(), "the other requests waited for the run"
        replies[0].result()
        print(f"  the run took {time.monotonic() - started:.2f} s")
    print(f"  the {len(waiting)} that waited were answered by {time.monotonic() - started:.2f} s")
    return [reply.result() for reply in replies]


def settle_during(runner, run, customers):
    waiting = [(f"/customers/{n}/settle", {"reference": f"last {n}"}) for n in customers]
    made, *settled = during_a_run(runner, run, waiting)
    assert [(one["customer_id"], one["total_cents"]) for one in settled] == [(n, 200) for n in customers]
    return made


with running(0) as first, running(1) as second:
    first.set_plan()
    sql(f"""insert into customer (name, referrer_id)
            select 'Customer ' || n, case when n = {BUYER} then {EARNERS} end
            from generate_series(1, {BUYER}) n""")

    # The rewards go round the earners until each has 20. Checking a million would take minutes.
    place = "((id - 1) * 10 + level - 1)"
    load_past(
        2 * EARNERS,
        purchase={"buyer_id": BUYER, "amount_cents": 50_000, "pool_cents": 5000},
        reward={
            "customer_id": f"{place} % {EARNERS} + 1", "number": f"{place} / {EARNERS} + 1",
            "cents": f"case when {place} % {EARNERS} < {SMALL} then 10 else 500 end",
        },
        levels=10,
        is_checked=False,
    )

    def large_run(reference):
        """Has everyone owed again what the last run paid."""
        sql(f"update payout set returned_at = now() where returned_at is null and customer_id > {SMALL}")
        print(reference)
        return {"reference": reference, "minimum_cents": 1000}

    runs = [settle_during(first, large_run("with settlements"), range(1, 201))]

    run = large_run("with repeats")
    repeats = during_a_run(first, run, [("/payout-runs", run)] * 14)
    assert all(reply == repeats[0] for reply in repeats)

    runs += [repeats[0], settle_during(second, large_run("on the other server"), range(201, SMALL + 1))]
    assert all(run["total_cents"] == (EARNERS - SMALL) * 10_000 for run in runs)
