#!/usr/bin/env python3
"""Takes the database away from the built server, while more uploads wait than it runs at once, and
times its health check. The database is reached through a relay, which hangs up or goes silent."""
import os
import select
import socket
import threading
import time
import urllib.error
import urllib.parse
import urllib.request
from concurrent.futures import ThreadPoolExecutor

from client import add_device, add_household, at, call, token_of, with_server

UPLOADS = 700

# Each of the server's cores reuses its last answer for half of this many seconds.
REUSED_FOR = 0.5

database = urllib.parse.urlsplit(os.environ["DATABASE_URL"])
state = "up"


def relay(near):
    """A connection that has gone silent stays so, as it would after a failover."""
    with near, socket.create_connection((database.hostname, database.port)) as far:
        is_silent = False
        try:
            while state != "down":
                ready = select.select([near, far], [], [], 0.05)[0]
                is_silent |= state == "silent"
                for end in ready:
                    data = end.recv(65536)
                    if not data:
                        return
                    if not is_silent:
                        (far if end is near else near).sendall(data)
        except ConnectionError:
            pass


def listen(listener):
    while True:
        threading.Thread(target=relay, args=[listener.accept()[0]], daemon=True).start()


def health():
    began = time.monotonic()
    try:
        with urllib.request.urlopen(os.environ["URL"] + "/healthz", timeout=60) as reply:
            status = reply.status
    except urllib.error.HTTPError as error:
        status = error.code
    took = time.monotonic() - began
    print(f"{took:.2f} s: {status} while {state}")
    assert took < 5, f"the health check took {took:.1f} s"
    return status


def run():
    global state
    household, home = add_household("ann")
    device = token_of(add_device("T-1", household, home, None))

    def send(minute):
        return call(device, "/readings", {"readings": [{"taken_at": at(minute), "celsius": 20}]})

    for turn, outage in enumerate(["down", "silent"]):
        with ThreadPoolExecutor(UPLOADS) as pool:
            list(pool.map(send, range(30)))
            time.sleep(REUSED_FOR)
            assert health() == 200
            state = outage
            time.sleep(REUSED_FOR)
            for _ in range(UPLOADS):
                pool.submit(send, 0)
            with ThreadPoolExecutor(8) as monitors:
                checks = []
                for _ in range(8):
                    time.sleep(0.5)
                    checks.append(monitors.submit(health))
                assert [check.result() for check in checks] == [503] * 8

            state = "up"
            began = time.monotonic()
            while health() != 200:
                assert time.monotonic() - began < 30, "the health check didn't recover"
                time.sleep(0.5)
            print(f"{time.monotonic() - began:.2f} s: recovered from {outage}")

        time.sleep(REUSED_FOR)
        assert health() == 200
        assert send(100 + turn)["added"] == 1


listener = socket.create_server(("127.0.0.1", 0))
threading.Thread(target=listen, args=[listener], daemon=True).start()
user = database.netloc.rpartition("@")[0]
relayed = database._replace(netloc=f"{user}@127.0.0.1:{listener.getsockname()[1]}")
os.environ["DATABASE_URL"] = relayed.geturl()
with_server(run)
