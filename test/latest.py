#!/usr/bin/env python3
"""Times a household's list of devices with a year of readings, whoever's they are, and a full page."""
from concurrent.futures import ThreadPoolExecutor
from datetime import datetime, timedelta, timezone

from client import ADMIN, START, add_household, at, call, sale, timed, upload, with_server

FIRST = (datetime(2026, 1, 1, tzinfo=timezone.utc) - START) // timedelta(minutes=1)
END = FIRST + 525_600


def register(serial, household):
    body = {"serial": serial, "household_id": household, "starts_at": at(FIRST)}
    return call(ADMIN, "/devices", body)["id"]


def listed(home):
    """Returns the latest readings and the best of 20 times, since other scripts run beside this."""
    replies, times = zip(*(timed(home, "/devices") for _ in range(20)))
    items = replies[-1]["items"]
    print(f"{min(times):.3f} s: a list of {len(items)}")
    return [each["latest_reading"] for each in items], min(times)


def reading(minute, celsius):
    return {"taken_at": at(minute).replace("Z", ".000Z"), "celsius": celsius}


def run():
    (ann, anns), (bo, bos), (cy, cys) = (add_household(name) for name in ["ann", "bo", "cy"])
    device = register("T-1", ann)
    shown, when_empty = listed(anns)
    assert shown == [None]

    def expect_at_once(home, expected):
        """Even one quick pass over the year's readings would add more than this allows."""
        shown, took = listed(home)
        assert shown == expected and took < min(2 * when_empty + 0.02, 0.5), (shown, took)

    upload(device, 20, range(FIRST, END))
    expect_at_once(anns, [{"taken_at": "2026-12-31T23:59:00.000Z", "celsius": 20}])

    # Nearly all of them turn out to be Bo's, and lie between Ann's two ownerships.
    call(anns, *sale(device, bo, FIRST + 1))
    call(bos, *sale(device, ann, END))
    expect_at_once(anns, [reading(FIRST, 20)] * 2)
    expect_at_once(bos, [reading(END - 1, 20)])

    devices = [register(f"many-{n}", cy) for n in range(1000)]
    with ThreadPoolExecutor(4) as pool:
        list(pool.map(lambda n: upload(devices[n], n % 100, [FIRST, FIRST + n + 1]), range(1000)))
    shown, took = listed(cys)
    assert shown == [reading(FIRST + n + 1, n % 100) for n in range(1000)] and took < 1


with_server(run)
