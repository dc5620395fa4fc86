"""Starts the built server and calls it, for the scripts in this folder."""
import json
import os
import shutil
import subprocess
import time
import urllib.request
from datetime import datetime, timedelta, timezone

ADMIN = "a-token-for-this-script-alone"
START = datetime(2024, 1, 1, tzinfo=timezone.utc)
YEAR, MONTH = 366 * 1440, 31 * 1440


def at(minute):
    return (START + timedelta(minutes=minute)).strftime("%Y-%m-%dT%H:%M:%SZ")


def call(token, path, body=None):
    request = urllib.request.Request(
        os.environ["URL"] + path,
        data=None if body is None else json.dumps(body).encode(),
        headers={"authorization": f"Bearer {token}", "content-type": "application/json"},
    )
    with urllib.request.urlopen(request, timeout=120) as reply:
        return json.load(reply)


def timed(token, path, body=None, is_printed=False):
    """Returns the reply, and how many seconds it took."""
    began = time.monotonic()
    reply = call(token, path, body)
    took = time.monotonic() - began
    if is_printed:
        print(f"{took:.2f} s: {path}")
    return reply, took


def wait_until_up():
    for _ in range(300):
        try:
            return urllib.request.urlopen(os.environ["URL"] + "/healthz").close()
        except OSError:
            time.sleep(0.1)
    raise SystemExit("the server didn't start")


def token_of(account):
    return call(ADMIN, f"/accounts/{account}/token", {})["token"]


def add_household(name):
    household = call(ADMIN, "/accounts", {"name": name, "role": "household"})["id"]
    return household, token_of(household)


def add_device(serial, household, home, room):
    device = call(ADMIN, "/devices", {
        "serial": serial, "household_id": household, "starts_at": at(0), "stale_after_minutes": 1,
    })["id"]
    call(home, f"/devices/{device}/placements", {"room_id": room, "starts_at": at(0)})
    return device


def sale(device, buyer, minute):
    """Returns the path and the body, which the seller sends."""
    return f"/devices/{device}/transfers", {"household_id": buyer, "starts_at": at(minute)}


def missed_sale(device, buyer, minute, reason):
    """Returns the path and the body, which support sends."""
    path, body = sale(device, buyer, minute)
    return f"/support{path}", {**body, "reason": reason}


def upload(device, celsius, minutes):
    token = token_of(device)
    for first in range(0, len(minutes), 1000):
        batch = [{"taken_at": at(m), "celsius": celsius} for m in minutes[first:first + 1000]]
        assert call(token, "/readings", {"readings": batch})["added"] == len(batch)


def with_server(run):
    server = subprocess.Popen([os.environ["PROGRAM"]], env={**os.environ, "ADMIN_TOKEN": ADMIN})
    try:
        wait_until_up()
        run()
    finally:
        server.terminate()
        server.wait()


def sql(statement):
    subprocess.run(["psql", os.environ["DATABASE_URL"], "-qc", statement], check=True)


def with_server_and_psql(run):
    if shutil.which("psql"):
        with_server(run)
    else:
        with open(os.environ["SKIP_FILE"], "w") as reason:
            reason.write("it needs psql")
