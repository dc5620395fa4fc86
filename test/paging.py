#!/usr/bin/env python3
"""Pages through a reading for every 10 seconds, whatever Postgres knows of them and whoever's they
are. There are 60 days of them, unless an argument gives another number."""
import sys

from client import (
    add_device, add_household, at, call, sale, sql, timed, token_of, with_server_and_psql,
)

MINUTES = 1440 * int(sys.argv[1] if sys.argv[1:] else 60)


def times(first, end):
    """Returns the times of the readings in those minutes, as they're listed."""
    minutes = (at(minute)[:-3] for minute in range(first, end))
    return [f"{minute}{tens}0.000Z" for minute in minutes for tens in range(6)]


def send(device, moments):
    token = token_of(device)

    def batch(first):
        readings = [{"taken_at": each, "celsius": 20} for each in moments[first:first + 1000]]
        return call(token, "/readings", {"readings": readings})["added"]

    assert sum(map(batch, range(0, len(moments), 1000))) == len(moments)


def page_through(home, device, expected):
    """Checks that the pages have just those readings. Returns each one's path, and how long it took."""
    pages, after = [], ""
    for first in range(0, len(expected), 1000):
        path = f"/devices/{device}/readings?after={after}"
        page, took = timed(home, path)
        assert [each["taken_at"] for each in page["items"]] == expected[first:first + 1000]
        pages.append((path, took))
        after = page.get("next")
    assert after is None
    return pages


def run():
    (ann, anns), (bo, bos), (cy, cys) = (add_household(name) for name in ["ann", "bo", "cy"])
    small, device = add_device("small", cy, cys, None), add_device("T-1", ann, anns, None)
    send(small, times(0, 200))

    def expect_quick(what, home, expected):
        """Compares the first, the last and the slowest pages with one from a device that has few
        readings. They take turns, and the best times count, since other scripts run beside this."""
        pages = page_through(home, device, expected)
        print(f"{sum(took for _, took in pages):.2f} s: {len(pages)} pages, {what}")
        for path, _ in pages[:2] + pages[-2:] + sorted(pages, key=lambda page: page[1])[-2:]:
            tries = [(timed(home, path)[1], timed(cys, f"/devices/{small}/readings")[1]) for _ in range(10)]
            took, usual = map(min, zip(*tries))
            assert took < 2 * usual + 0.005, f"{what}: a page took {took:.3f} s, against {usual:.3f}"

    sql("alter table reading set (autovacuum_enabled = false)")
    send(device, times(0, MINUTES // 2))
    expect_quick("with no statistics", anns, times(0, MINUTES // 2))
    sql("analyze reading")
    send(device, times(MINUTES // 2, MINUTES))
    expect_quick("with old statistics", anns, times(0, MINUTES))
    sql("analyze reading, ownership")
    expect_quick("with fresh statistics", anns, times(0, MINUTES))

    # Most of them turn out to be Bo's. He then borrows the device for a minute at a time.
    back = MINUTES - 20_000
    call(anns, *sale(device, bo, 100))
    call(bos, *sale(device, ann, back))
    expect_quick("bought back", anns, times(0, 100) + times(back, MINUTES))
    loans = range(back + 200, MINUTES, 200)
    for minute in loans:
        call(anns, *sale(device, bo, minute))
        call(bos, *sale(device, ann, minute + 1))
    his = times(100, back) + [each for minute in loans for each in times(minute, minute + 1)]
    expect_quick("bought 100 times", bos, his)
    expect_quick("sold 100 times", anns, sorted(set(times(0, MINUTES)) - set(his)))


with_server_and_psql(run)
