#!/usr/bin/env python3
"""Without a good ADMIN_TOKEN, the server stops before it has changed the database."""
import os
import subprocess
import sys

sys.dont_write_bytecode = True
from support.service import sql

settings = {name: value for name, value in os.environ.items() if name != "ADMIN_TOKEN"}
for token in [{}, {"ADMIN_TOKEN": "fifteen-bytes-x"}]:
    ended = subprocess.run([os.environ["PROGRAM"]], env=settings | token, capture_output=True, text=True, timeout=60)
    assert ended.returncode == 2 and "ADMIN_TOKEN" in ended.stderr, ended
    assert sql("select count(*) from pg_stat_user_tables") == "0"
