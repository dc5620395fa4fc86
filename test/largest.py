#!/usr/bin/env python3
"""Runs the largest requests through the built server: full batches from two devices at once, and
then the longest history and report, over a year in which every other minute is a gap.
The report is also asked for twelve times at once."""
import time
from concurrent.futures import ThreadPoolExecutor

from client import MONTH, YEAR, add_device, add_household, at, call, timed, upload, with_server


def run():
    household, home = add_household("ann")
    room = call(home, "/rooms", {"name": "Nursery"})["id"]
    main, spare = (add_device(serial, household, home, room) for serial in ["main", "spare"])
    call(home, f"/rooms/{room}/main-sensors", {"device_id": main, "starts_at": at(0)})

    began = time.monotonic()
    with ThreadPoolExecutor() as pool:
        list(pool.map(upload, [main, spare], [20, 30], [range(0, YEAR, 4), range(0, YEAR, 2)]))
    print(f"{time.monotonic() - began:.2f} s: {YEAR // 4 + YEAR // 2} readings uploaded")

    report = timed(home, f"/rooms/{room}/report?from={at(0)}&until={at(YEAR)}")
    assert report["measured_minutes"] == report["unknown_minutes"] == len(report["gaps"]) == YEAR // 2
    assert report["average_celsius"] == 25
    assert report["hours_outside_comfort"] == YEAR / 4 / 60

    with ThreadPoolExecutor(12) as pool:
        paths = [f"/rooms/{room}/report?from={at(0)}&until={at(YEAR)}"] * 12
        assert all(pool.map(lambda path: call(home, path) == report, paths))

    history = timed(home, f"/rooms/{room}/history?from={at(0)}&until={at(MONTH)}")
    assert [each["celsius"] for each in history["stretches"]] == [20, None, 30, None] * (MONTH // 4)
    assert len(timed(home, f"/devices/{spare}/readings")["items"]) == 1000


with_server(run)
