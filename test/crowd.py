#!/usr/bin/env python3
"""Slow standings mustn't hold up the rest of the crew. A lock stands in for a long history: it
stalls whatever reads recounts, as the standings do. A scene can't hold one while time passes.
"""
import subprocess, time
from concurrent.futures import ThreadPoolExecutor
from contextlib import contextmanager

from harness import ADMIN, PSQL, connect, hire, running_server, send, skip_without_psql


@contextmanager
def recounts_stalled():
    with subprocess.Popen(PSQL, stdin=subprocess.PIPE, stdout=subprocess.PIPE, text=True) as psql:
        print("begin; lock table recount; select 'locked';", file=psql.stdin, flush=True)
        assert psql.stdout.readline() == "locked\n"
        yield


def read_slowly(readers, path):
    """Returns the readers' statuses, having checked that a write got through while they waited."""
    with ThreadPoolExecutor(len(readers)) as pool, recounts_stalled():
        replies = [pool.submit(send, connect(), reader, path) for reader in readers]
        time.sleep(2)
        assert send(connect(timeout=8), ADMIN, "/accounts", {"name": "late", "role": "counter"})[0] == 201
    return [reply.result()[0] for reply in replies]


skip_without_psql()
with running_server():
    counters = [hire(f"counter {i}", "counter") for i in range(40)]
    for path in ["/standings", "/standings/grocery?days=366"]:
        for readers in [counters[:1] * 40, counters]:
            assert read_slowly(readers, path) == [200] * 40

    # This is more than the server runs at once, so some have to be turned away.
    statuses = read_slowly(counters[:1] * 700, "/standings/grocery")
    assert statuses.count(200) >= 100 and set(statuses) <= {200, 429}, statuses
