#!/usr/bin/env python3
"""Runs README.md's example as it's written, and checks the amounts that it speaks of."""
import json
import os
import pathlib
import re
import subprocess

project = pathlib.Path(__file__).resolve().parent.parent
example = "".join(re.findall(r"```sh\n(.*?)```", (project / "README.md").read_text(), re.DOTALL))

# This folder stands in for the top of the project, after `stet build`.
os.symlink(project / "kit", "kit")
os.mkdir("tmp")
os.symlink(os.environ["PROGRAM"], "tmp/main")

# The trap stops the server if the example fails before it does so itself.
stop_server = "trap 'kill $! 2> /dev/null || true' EXIT\n"
output = subprocess.check_output(["sh", "-ec", stop_server + example], text=True)
print(output)
replies = [json.loads(line) for line in output.splitlines() if line]


def shares(lines):
    return [(line["customer_id"], line["cents"]) for line in lines]


purchase, refund, statement, report = replies[4:8]
assert shares(purchase["rewards"]) == [(2, 500), (1, 300)]
assert shares(refund["reversals"]) == [(2, 125), (1, 75)]
assert statement["closing"] == {"held_cents": 375, "released_cents": 0, "owed_cents": 0}
assert [(line["invitee_name"], line["pending_cents"]) for line in report["items"]] == [("Bo", 7500)]

run, payouts, balances = replies[10:]
assert run["total_cents"] == 800 and shares(payouts["items"]) == [(1, 300), (2, 500)]
assert (balances["held_cents"], balances["owed_cents"]) == (600, 0)
