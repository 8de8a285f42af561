"""How the scripts here start the built server, and call it. This isn't a script itself."""
import http.client, json, os, random, shutil, subprocess, sys, threading, time
from collections import namedtuple
from contextlib import contextmanager
from fractions import Fraction

Account = namedtuple("Account", "id token")
ADMIN = Account(1, "the admin's token for these scripts")  # The first migration adds this account.
PSQL = ["psql", "-XqAt", "-v", "ON_ERROR_STOP=1", os.environ["DATABASE_URL"]]

ports = []  # of the servers that are running
local = threading.local()


@contextmanager
def running_server(copies=1):
    ports[:] = [int(os.environ["PORT"]) + i for i in range(copies)]
    servers = [
        subprocess.Popen([os.environ["PROGRAM"]], env=os.environ | {"PORT": str(port), "ADMIN_TOKEN": ADMIN.token})
        for port in ports]
    try:
        for port in ports:
            wait_until_up(port)
        yield
    finally:
        for server in servers:
            server.terminate()
            server.wait()


def wait_until_up(port):
    for _ in range(600):
        try:
            connection = http.client.HTTPConnection("127.0.0.1", port)
            connection.request("GET", "/healthz")
            if connection.getresponse().status == 200:
                return
        except OSError:
            pass
        time.sleep(0.1)
    sys.exit("The server didn't start.")


def skip_without_psql():
    if not shutil.which("psql"):
        with open(os.environ["SKIP_FILE"], "w") as reason:
            reason.write("It needs psql.")
        sys.exit()


def connect(timeout=60):
    return http.client.HTTPConnection("127.0.0.1", random.choice(ports), timeout=timeout)


def send(connection, account, path, body=None, **spelling):
    """Sends a GET, or a POST if there's a body, and returns the reply's status and its JSON.

    A body of {} is sent as none. `spelling` is passed to json.dumps.
    """
    connection.request(
        "GET" if body is None else "POST", path, json.dumps(body, **spelling) if body else None,
        {"authorization": f"Bearer {account.token}", "content-type": "application/json"})
    reply = connection.getresponse()
    text = reply.read()
    return reply.status, None if reply.status == 204 else json.loads(text, parse_float=Fraction)


def call(account, path, body=None, status=None, **spelling):
    """Sends a request on this thread's connection, and checks its status, which is 200 or 201 by default."""
    if not hasattr(local, "connection"):
        local.connection = connect()
    answered, reply = send(local.connection, account, path, body, **spelling)
    assert answered == (status or (200 if body is None else 201)), (path, answered, reply)
    return reply


def timed(account, path, body=None, status=None, **spelling):
    """Like `call`, but on a new connection, and it prints how long that took."""
    vars(local).pop("connection", None)  # The server may have closed it while it was idle.
    began = time.monotonic()
    reply = call(account, path, body, status, **spelling)
    print(f"{time.monotonic() - began:6.2f} s  {path}")
    return reply


def hire(name, role):
    id = call(ADMIN, "/accounts", {"name": name, "role": role})["id"]
    return Account(id, call(ADMIN, f"/accounts/{id}/token", {})["token"])
