#!/usr/bin/env python3
"""Runs the largest requests through the built server: full batches from two devices at once, and
then the longest history and report, over a year in which every other minute is a gap.
The report is also asked for twelve times at once, and batches are filled with the longest numbers."""
import random
import time
from concurrent.futures import ThreadPoolExecutor
from decimal import ROUND_HALF_EVEN, Decimal

from client import (
    MONTH, YEAR, add_device, add_household, at, call, timed, token_of, upload, with_server,
)


def send_longest_numbers(household, home):
    """Each batch is nearly 256 KiB, and what's stored is compared with Python's rounding."""
    rng = random.Random(1)

    def number(places):
        rest = rng.choice(["5".ljust(places - 3, "0"), "4".ljust(places - 3, "9")]) + rng.choice("01")
        return f"{rng.randint(-99, 149)}.{rng.randrange(100):02}{rest}"

    for count, places in [(1000, 205), (1, 262_000)]:
        device = add_device(f"fine-{count}", household, home, None)
        numbers = [number(places) for _ in range(count)]
        batch = [{"taken_at": at(m), "celsius": each} for m, each in enumerate(numbers)]
        receipt, took = timed(token_of(device), "/readings", {"readings": batch})
        assert receipt["added"] == count
        print(f"{took:.2f} s: {count} readings with {places} places uploaded")
        stored = [each["celsius"] for each in call(home, f"/devices/{device}/readings")["items"]]
        assert stored == [
            float(Decimal(each).quantize(Decimal("0.01"), ROUND_HALF_EVEN)) for each in numbers
        ]


def run():
    household, home = add_household("ann")
    room = call(home, "/rooms", {"name": "Nursery"})["id"]
    main, spare = (add_device(serial, household, home, room) for serial in ["main", "spare"])
    call(home, f"/rooms/{room}/main-sensors", {"device_id": main, "starts_at": at(0)})

    began = time.monotonic()
    with ThreadPoolExecutor() as pool:
        list(pool.map(upload, [main, spare], [20, 30], [range(0, YEAR, 4), range(0, YEAR, 2)]))
    print(f"{time.monotonic() - began:.2f} s: {YEAR // 4 + YEAR // 2} readings uploaded")

    report, _ = timed(home, f"/rooms/{room}/report?from={at(0)}&until={at(YEAR)}", is_printed=True)
    assert report["measured_minutes"] == report["unknown_minutes"] == len(report["gaps"]) == YEAR // 2
    assert report["average_celsius"] == 25
    assert report["hours_outside_comfort"] == YEAR / 4 / 60

    with ThreadPoolExecutor(12) as pool:
        paths = [f"/rooms/{room}/report?from={at(0)}&until={at(YEAR)}"] * 12
        assert all(pool.map(lambda path: call(home, path) == report, paths))

    history, _ = timed(home, f"/rooms/{room}/history?from={at(0)}&until={at(MONTH)}", is_printed=True)
    assert [each["celsius"] for each in history["stretches"]] == [20, None, 30, None] * (MONTH // 4)
    page, _ = timed(home, f"/devices/{spare}/readings", is_printed=True)
    assert len(page["items"]) == 1000

    send_longest_numbers(household, home)


with_server(run)
