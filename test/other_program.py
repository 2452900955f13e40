#!/usr/bin/env python3
"""psql reads what a customer is owed, and pays it after the server has settled or refunded it."""
import functools
import os
import subprocess
import sys

sys.dont_write_bytecode = True
from support.service import running


def pay_after(meanwhile, level, customer, number):
    """Returns psql's errors."""
    command = ["psql", os.environ["DATABASE_URL"], "-qXAt", "-v", "ON_ERROR_STOP=1"]
    pipes = dict.fromkeys(["stdin", "stdout", "stderr"], subprocess.PIPE)
    with subprocess.Popen(command, text=True, **pipes) as psql:
        psql.stdin.write(f"""begin isolation level {level};
                             select sum(cents) from reward where customer_id = {customer};\n""")
        psql.stdin.flush()
        assert psql.stdout.readline() == "500\n"
        meanwhile()
        return psql.communicate(f"""
            insert into payout_run (reference, minimum_cents, posted_at) values ('other {customer}', 1, now());
            insert into payout (run_id, paid_at, customer_id, number, cents)
            select id, posted_at, {customer}, {number}, 500 from payout_run where reference = 'other {customer}';
            commit;""", timeout=60)[1]


def add_earner(server):
    """Returns a new customer who is owed 500, and the purchase that earned it."""
    earner = server.enroll("Bo")
    body = {"reference": f"p{earner}", "buyer_id": server.enroll("Cy", earner), "amount_cents": 10_000}
    return earner, server.call("POST", "/purchases", body)["id"]


def settle(server, earner, _purchase):
    run = server.call("POST", f"/customers/{earner}/settle", {"reference": f"last {earner}"})
    assert run["total_cents"] == 500


def refund_and_run(server, earner, purchase):
    server.call("POST", f"/purchases/{purchase}/refunds", {"reference": f"r{earner}", "amount_cents": 10_000})
    run = server.call("POST", "/payout-runs", {"reference": f"run {earner}", "minimum_cents": 1})
    assert run["payout_count"] == 0


with running() as server:
    server.set_plan()
    for level in ["read committed", "repeatable read", "serializable"]:
        for overtake, number in [(settle, 2), (refund_and_run, 1)]:
            earner, purchase = add_earner(server)
            errors = pay_after(functools.partial(overtake, server, earner, purchase), level, earner, number)
            assert "would break the rule" in errors, (level, overtake.__name__, errors)
            assert not server.call("GET", "/balances")["customers"]["items"]

    earner, _ = add_earner(server)
    assert pay_after(lambda: None, "read committed", earner, 1) == ""
    assert not server.call("GET", "/balances")["customers"]["items"]
