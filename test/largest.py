#!/usr/bin/env python3
"""Runs the largest requests through the built server: full batches from two devices at once, and
then the longest history and report, over a year in which every other minute is a gap.
The report is also asked for twelve times at once."""
import json
import os
import subprocess
import time
import urllib.request
from concurrent.futures import ThreadPoolExecutor
from datetime import datetime, timedelta, timezone

ADMIN = "a-token-for-this-script-alone"
START = datetime(2024, 1, 1, tzinfo=timezone.utc)
YEAR, MONTH = 366 * 1440, 31 * 1440


def at(minute):
    return (START + timedelta(minutes=minute)).strftime("%Y-%m-%dT%H:%M:%SZ")


def call(token, path, body=None):
    request = urllib.request.Request(
        os.environ["URL"] + path,
        data=None if body is None else json.dumps(body).encode(),
        headers={"authorization": f"Bearer {token}", "content-type": "application/json"},
    )
    with urllib.request.urlopen(request, timeout=120) as reply:
        return json.load(reply)


def timed(token, path):
    began = time.monotonic()
    reply = call(token, path)
    print(f"{time.monotonic() - began:.2f} s: {path}")
    return reply


def wait_until_up():
    for _ in range(300):
        try:
            return urllib.request.urlopen(os.environ["URL"] + "/healthz").close()
        except OSError:
            time.sleep(0.1)
    raise SystemExit("the server didn't start")


def token_of(account):
    return call(ADMIN, f"/accounts/{account}/token", {})["token"]


def add_device(serial, household, home, room):
    device = call(ADMIN, "/devices", {
        "serial": serial, "household_id": household, "starts_at": at(0), "stale_after_minutes": 1,
    })["id"]
    call(home, f"/devices/{device}/placements", {"room_id": room, "starts_at": at(0)})
    return device


def upload(device, celsius, minutes):
    token = token_of(device)
    for first in range(0, len(minutes), 1000):
        batch = [{"taken_at": at(m), "celsius": celsius} for m in minutes[first:first + 1000]]
        assert call(token, "/readings", {"readings": batch})["added"] == len(batch)


def run():
    household = call(ADMIN, "/accounts", {"name": "ann", "role": "household"})["id"]
    home = token_of(household)
    room = call(home, "/rooms", {"name": "Nursery"})["id"]
    main, spare = (add_device(serial, household, home, room) for serial in ["main", "spare"])
    call(home, f"/rooms/{room}/main-sensors", {"device_id": main, "starts_at": at(0)})

    began = time.monotonic()
    with ThreadPoolExecutor() as pool:
        list(pool.map(upload, [main, spare], [20, 30], [range(0, YEAR, 4), range(0, YEAR, 2)]))
    print(f"{time.monotonic() - began:.2f} s: {YEAR // 4 + YEAR // 2} readings uploaded")

    report = timed(home, f"/rooms/{room}/report?from={at(0)}&until={at(YEAR)}")
    assert report["measured_minutes"] == report["unknown_minutes"] == len(report["gaps"]) == YEAR // 2
    assert report["average_celsius"] == 25
    assert report["hours_outside_comfort"] == YEAR / 4 / 60

    with ThreadPoolExecutor(12) as pool:
        paths = [f"/rooms/{room}/report?from={at(0)}&until={at(YEAR)}"] * 12
        assert all(pool.map(lambda path: call(home, path) == report, paths))

    history = timed(home, f"/rooms/{room}/history?from={at(0)}&until={at(MONTH)}")
    assert [each["celsius"] for each in history["stretches"]] == [20, None, 30, None] * (MONTH // 4)
    assert len(timed(home, f"/devices/{spare}/readings")["items"]) == 1000


server = subprocess.Popen([os.environ["PROGRAM"]], env={**os.environ, "ADMIN_TOKEN": ADMIN})
try:
    wait_until_up()
    run()
finally:
    server.terminate()
    server.wait()
