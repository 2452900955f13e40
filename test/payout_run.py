#!/usr/bin/env python3
"""Two copies of the server pay 50,000 customers while purchases, refunds and returns are posted."""
import contextlib
import itertools
import sys
import threading
import time
from concurrent.futures import ThreadPoolExecutor

sys.dont_write_bytecode = True
from support.past import load_past
from support.service import running, sql

EARNERS = 50_000
TRADERS = 12
serials = itertools.count()


@contextlib.contextmanager
def meanwhile(*jobs):
    """Repeats each job on a thread of its own. Every call that they make has to succeed."""
    stop, times = threading.Event(), []

    def repeat(job):
        while not stop.is_set():
            started = time.monotonic()
            job(next(serials))
            times.append(time.monotonic() - started)

    with ThreadPoolExecutor(len(jobs)) as pool:
        repeating = [pool.submit(repeat, job) for job in jobs]
        try:
            yield
        finally:
            stop.set()
        for job in repeating:
            job.result()
    print(f"meanwhile: {len(times)} rounds, of which the slowest took {max(times):.2f} s")


def items(path, field=None):
    after = ""
    while after is not None:
        reply = first.call("GET", f"{path}?after={after}")
        page = reply[field] if field else reply
        yield from page["items"]
        after = page.get("next")


def trade(n):
    """Rewards one of the first few customers, and refunds part of that and of an old purchase."""
    server, old = servers[n % 2], n % TRADERS + 1
    body = {"reference": f"p{n}", "buyer_id": EARNERS + old, "amount_cents": 10_000}
    bought = server.call("POST", "/purchases", body)
    server.call("POST", f"/purchases/{bought['id']}/refunds", {"reference": f"r{n}", "amount_cents": 5000})
    server.call("POST", f"/purchases/{old}/refunds", {"reference": f"late{n}", "amount_cents": 1})


def edit_a_payee(n):
    """If either of these waited for a run, Postgres would run out of predicate locks."""
    servers[n % 2].call("PUT", f"/customers/{TRADERS + 1}/payouts-paused", {"payouts_paused": False})
    servers[n % 2].call("POST", f"/customers/{TRADERS + 1}/token")


def read_balances(n):
    servers[n % 2].call("GET", "/balances")


def pay_and_return(n):
    run = servers[n % 2].call("POST", "/payout-runs", {"reference": f"run{n}", "minimum_cents": 1})
    for payout in itertools.islice(items(f"/payout-runs/{run['id']}/payouts"), 3):
        servers[1 - n % 2].call("POST", f"/payouts/{payout['id']}/return")


def settle(n):
    """Sends a settlement to both servers. The runs may have left it nothing to pay."""
    request = ("POST", f"/customers/{n % TRADERS + 1}/settle", {"reference": f"settle{n}"})
    status, reply = servers[n % 2].send(*request)
    if status == 201:
        assert servers[1 - n % 2].call(*request) == reply
    else:
        assert (status, reply["code"]) == (409, "cannot_settle"), reply


def check_statements(customer, months):
    signs = {"awarded": 0, "released": 1, "paid": -1, "payout_returned": 1, "reversed_after_release": -1}
    owed, numbers = 10_000, []
    for month in months:
        for line in items(f"/customers/{customer}/statements/{month}", "lines"):
            owed += signs[line["kind"]] * line["cents"]
            if line["kind"] == "paid":
                assert owed >= 0, (customer, line, owed)
                numbers.append(line["payout_number"])
    assert owed == 0 and numbers == list(range(1, len(numbers) + 1)), (customer, owed, numbers)


with running(0) as first, running(1) as second:
    servers = [first, second]
    plan = first.set_plan(max_pool_cents=10_000, level_bps=[10_000], monthly_cap_cents=100_000_000)

    # Each earner invited one buyer, whose purchase long ago awarded them 10,000 cents.
    sql(f"""insert into customer (name, referrer_id)
            select 'Customer ' || n, case when n > {EARNERS} then n - {EARNERS} end
            from generate_series(1, 2 * {EARNERS}) n""")
    load_past(
        EARNERS,
        purchase={"buyer_id": f"n + {EARNERS}", "amount_cents": 100_000, "pool_cents": 10_000},
        reward={"customer_id": f"buyer_id - {EARNERS}", "cents": 10_000},
    )
    assert first.timed(200, "GET", "/balances")["owed_cents"] == EARNERS * 10_000

    settled = first.timed(201, "POST", f"/customers/{EARNERS}/settle", {"reference": "one"})
    assert (settled["payout_count"], settled["total_cents"]) == (1, 10_000)
    first.call("POST", "/payouts/1/return")

    with meanwhile(*[trade] * 16, edit_a_payee, read_balances):
        time.sleep(0.5)
        run = first.timed(201, "POST", "/payout-runs", {"reference": "large", "minimum_cents": 1})
    payouts = list(items(f"/payout-runs/{run['id']}/payouts"))
    assert [payout["customer_id"] for payout in payouts] == list(range(1, EARNERS + 1))
    assert all(payout["cents"] == 10_000 for payout in payouts[TRADERS:])
    assert (run["payout_count"], run["total_cents"]) == (EARNERS, sum(payout["cents"] for payout in payouts))

    with meanwhile(*[trade] * 8, *[pay_and_return] * 3, *[settle] * 2):
        time.sleep(5)

    # A last purchase clears any debt, so one more run settles everything.
    for old in range(1, TRADERS + 1):
        first.call("POST", "/purchases", {"reference": f"last{old}", "buyer_id": EARNERS + old, "amount_cents": 100_000})
    last = first.timed(201, "POST", "/payout-runs", {"reference": "last", "minimum_cents": 1})
    balances = first.timed(200, "GET", "/balances")
    assert not balances["customers"]["items"] and balances["owed_cents"] == balances["debt_cents"] == 0
    for customer in range(1, TRADERS + 1):
        check_statements(customer, sorted({plan["set_at"][:7], last["posted_at"][:7]}))
