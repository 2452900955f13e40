#!/usr/bin/env python3
"""Runs README.md's example as it's written, and checks the amounts that it speaks of."""
import json
import os
import pathlib
import subprocess
import sys

sys.dont_write_bytecode = True
from support.service import ADMIN_TOKEN, running

readme = (pathlib.Path(__file__).parent.parent / "README.md").read_text()
example = readme.split("```sh\n")[1].split("```")[0]

with running():
    settings = {**os.environ, "ADMIN_TOKEN": ADMIN_TOKEN}
    output = subprocess.check_output(["sh", "-ec", example], env=settings, text=True)

print(output)
*_, purchase, refund, statement, report = [json.loads(line) for line in output.splitlines() if line]
assert [(line["customer_id"], line["cents"]) for line in purchase["rewards"]] == [(2, 500), (1, 300)]
assert [(line["customer_id"], line["cents"]) for line in refund["reversals"]] == [(2, 125), (1, 75)]
assert statement["closing"] == {"held_cents": 375, "released_cents": 0, "owed_cents": 0}
assert [(line["invitee_name"], line["pending_cents"]) for line in report["items"]] == [("Bo", 7500)]
