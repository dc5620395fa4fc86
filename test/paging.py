#!/usr/bin/env python3
"""Pages through a reading for every 10 seconds, straight after their upload. There are 60 days of
them, unless an argument gives another number."""
import sys
import time

from client import add_device, add_household, at, call, token_of, with_server

MINUTES = 1440 * int(sys.argv[1] if sys.argv[1:] else 60)


def times(first, end):
    """Returns the times of the readings in those minutes, as they're listed."""
    minutes = (at(minute)[:-3] for minute in range(first, end))
    return [f"{minute}{tens}0.000Z" for minute in minutes for tens in range(6)]


def send(device, moments):
    token = token_of(device)

    def batch(first):
        readings = [{"taken_at": each, "celsius": 20} for each in moments[first:first + 1000]]
        return call(token, "/readings", {"readings": readings})["added"]

    assert sum(map(batch, range(0, len(moments), 1000))) == len(moments)


def get(home, path):
    began = time.monotonic()
    return call(home, path), time.monotonic() - began


def page_through(home, device, expected):
    """Checks that the pages have just those readings. Returns each one's path, and how long it took."""
    pages, after = [], ""
    for first in range(0, len(expected), 1000):
        path = f"/devices/{device}/readings?after={after}"
        page, took = get(home, path)
        assert [each["taken_at"] for each in page["items"]] == expected[first:first + 1000]
        pages.append((path, took))
        after = page.get("next")
    assert after is None
    return pages


def run():
    (ann, anns), (cy, cys) = add_household("ann"), add_household("cy")
    small, device = add_device("small", cy, cys, None), add_device("T-1", ann, anns, None)
    send(small, times(0, 200))

    def expect_quick(what, home, expected):
        """Compares the first, the last and the slowest pages with one from a device that has few
        readings. They take turns, and the best times count, since other scripts run beside this."""
        pages = page_through(home, device, expected)
        print(f"{sum(took for _, took in pages):.2f} s: {len(pages)} pages, {what}")
        for path, _ in pages[:2] + pages[-2:] + sorted(pages, key=lambda page: page[1])[-2:]:
            tries = [(get(home, path)[1], get(cys, f"/devices/{small}/readings")[1]) for _ in range(10)]
            took, usual = map(min, zip(*tries))
            assert took < 2 * usual + 0.005, f"{what}: a page took {took:.3f} s, against {usual:.3f}"

    send(device, times(0, MINUTES))
    expect_quick("just uploaded", anns, times(0, MINUTES))


with_server(run)
