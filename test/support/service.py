"""Starts copies of the built server on the script's database, and calls them."""
import contextlib
import http.client
import json
import os
import secrets
import subprocess
import time

ADMIN_TOKEN = secrets.token_hex(16)

# A purchase of $100 has a pool of $10, and rewards of $5, $3 and $2 that are released at once.
USUAL_PLAN = {
    "pool_bps": 1000, "max_pool_cents": 5000, "level_bps": [5000, 3000, 2000],
    "monthly_cap_cents": 10_000, "refund_days": 0,
}


class Server:
    def __init__(self, port):
        self.port = port

    def send(self, method, path, body=None, token=ADMIN_TOKEN):
        """Returns the reply's status and its JSON."""
        with contextlib.closing(http.client.HTTPConnection("127.0.0.1", self.port, timeout=60)) as c:
            headers = {"authorization": f"Bearer {token}", "content-type": "application/json"}
            c.request(method, path, None if body is None else json.dumps(body), headers)
            reply = c.getresponse()
            return reply.status, json.loads(reply.read() or "null")

    def call(self, method, path, body=None, token=ADMIN_TOKEN):
        """Returns the JSON of a reply that has to succeed."""
        status, reply = self.send(method, path, body, token)
        assert 200 <= status < 300, (method, path, status, reply)
        return reply

    def timed(self, status, method, path, body=None):
        """Returns the JSON of a reply that has to have `status`, and prints how long it took."""
        started = time.monotonic()
        got, reply = self.send(method, path, body)
        print(f"{method} {path[:60]}: {time.monotonic() - started:.2f} s")
        assert got == status, (method, path, got, reply)
        return reply

    def set_plan(self, **changes):
        """Sets the usual plan, with any of its terms changed."""
        status, plan = self.send("POST", "/plans", {**USUAL_PLAN, **changes})
        assert status == 201, (status, plan)
        return plan

    def enroll(self, name, referrer_id=None):
        return self.call("POST", "/customers", {"name": name, "referrer_id": referrer_id})["id"]

    def wait_until_up(self, process):
        deadline = time.monotonic() + 60
        while process.poll() is None and time.monotonic() < deadline:
            with contextlib.suppress(ConnectionError):
                if self.send("GET", "/plans")[0] == 200:
                    return
            time.sleep(0.1)
        raise AssertionError("the server didn't start")


@contextlib.contextmanager
def running(copy=0):
    server = Server(int(os.environ["PORT"]) + copy)
    settings = {**os.environ, "PORT": str(server.port), "ADMIN_TOKEN": ADMIN_TOKEN}
    with open(f"server-{copy}.log", "w") as log:
        process = subprocess.Popen([os.environ["PROGRAM"]], env=settings, stdout=log, stderr=log)
    try:
        server.wait_until_up(process)
        yield server
    finally:
        process.terminate()
        process.wait(60)


def sql(statement):
    """Returns the rows that psql prints."""
    command = ["psql", os.environ["DATABASE_URL"], "-qXAt", "-v", "ON_ERROR_STOP=1", "-c", statement]
    return subprocess.check_output(command, text=True).strip()
