#!/usr/bin/env python3
"""Slow standings mustn't hold up the rest of the crew. A lock stands in for a long history: it
stalls whatever reads recounts, as the standings do. A scene can't hold one while time passes.
"""
import http.client, json, os, shutil, subprocess, sys, time
from concurrent.futures import ThreadPoolExecutor
from contextlib import contextmanager

ADMIN = "the admin's token for this script"


def call(token, path, body=None, timeout=60):
    connection = http.client.HTTPConnection("127.0.0.1", int(os.environ["PORT"]), timeout=timeout)
    connection.request(
        "GET" if body is None else "POST", path, json.dumps(body) if body else None,
        {"authorization": f"Bearer {token}", "content-type": "application/json"})
    reply = connection.getresponse()
    return reply.status, json.loads(reply.read())


def hire(role):
    account = call(ADMIN, "/accounts", {"name": role, "role": role})[1]["id"]
    return call(ADMIN, f"/accounts/{account}/token", {})[1]["token"]


@contextmanager
def recounts_stalled():
    command = ["psql", "-XqAt", "-v", "ON_ERROR_STOP=1", os.environ["DATABASE_URL"]]
    with subprocess.Popen(command, stdin=subprocess.PIPE, stdout=subprocess.PIPE, text=True) as psql:
        print("begin; lock table recount; select 'locked';", file=psql.stdin, flush=True)
        assert psql.stdout.readline() == "locked\n"
        yield


def read_slowly(readers, path):
    """Returns the readers' statuses, having checked that a write got through while they waited."""
    with ThreadPoolExecutor(len(readers)) as pool, recounts_stalled():
        replies = [pool.submit(call, reader, path) for reader in readers]
        time.sleep(2)
        assert call(ADMIN, "/accounts", {"name": "late", "role": "counter"}, timeout=8)[0] == 201
    return [reply.result()[0] for reply in replies]


def wait_until_up():
    for _ in range(600):
        try:
            return call(ADMIN, "/accounts")
        except OSError:
            time.sleep(0.1)
    sys.exit("The server didn't start.")


if not shutil.which("psql"):
    with open(os.environ["SKIP_FILE"], "w") as reason:
        reason.write("It needs psql.")
    sys.exit()

server = subprocess.Popen([os.environ["PROGRAM"]], env=os.environ | {"ADMIN_TOKEN": ADMIN})
try:
    wait_until_up()
    counters = [hire("counter") for _ in range(40)]
    for path in ["/standings", "/standings/grocery?days=366"]:
        for readers in [counters[:1] * 40, counters]:
            assert read_slowly(readers, path) == [200] * 40

    # This is more than the server runs at once, so some have to be turned away.
    statuses = read_slowly(counters[:1] * 700, "/standings/grocery")
    assert statuses.count(200) >= 100 and set(statuses) <= {200, 429}, statuses
finally:
    server.terminate()
    server.wait()
