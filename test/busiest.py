#!/usr/bin/env python3
"""Reads the rooms of households that have recorded all the dates that they may."""
import os
import shutil
import subprocess
import time

from client import MONTH, YEAR, add_device, add_household, at, call, upload, with_server

# Each read takes about a second at most, unless its work grows faster than what's stored.
MOST_SECONDS = 10


def sql(statement):
    subprocess.run(["psql", os.environ["DATABASE_URL"], "-qc", statement], check=True)


def quickly(token, path):
    began = time.monotonic()
    reply = call(token, path)
    took = time.monotonic() - began
    assert took < MOST_SECONDS, f"{path} took {took:.0f} s"
    return reply


def traded():
    """A device is sold and bought back 100 times in a month, and is away for a minute each time."""
    (ann, anns), (bo, bos) = add_household("ann"), add_household("bo")
    room = call(anns, "/rooms", {"name": "Hall"})["id"]
    device = add_device("traded", ann, anns, room)
    upload(device, 20, range(MONTH))
    for back in range(400, 40_001, 400):
        call(anns, f"/devices/{device}/transfers", {"household_id": bo, "starts_at": at(back - 1)})
        call(bos, f"/devices/{device}/transfers", {"household_id": ann, "starts_at": at(back)})
        call(anns, f"/devices/{device}/placements", {"room_id": room, "starts_at": at(back)})

    history = quickly(anns, f"/rooms/{room}/history?from={at(0)}&until={at(MONTH)}")
    assert [each["celsius"] for each in history["stretches"]] == [20, None] * 100 + [20]


def moved():
    """Each of eight devices is put back in its room 10,000 times in a year."""
    cy, cys = add_household("cy")
    room = call(cys, "/rooms", {"name": "Hall"})["id"]
    devices = [add_device(f"moved-{n}", cy, cys, room) for n in range(8)]
    upload(devices[0], 20, range(YEAR - 60, YEAR))
    sql(f"""
        insert into placement (household_id, ownership_id, room_id, starts_at)
        select household_id, id, {room}, starts_at + n * interval '50 minutes'
        from ownership, generate_series(1, 9999) n where household_id = '{cy}'""")

    report = quickly(cys, f"/rooms/{room}/report?from={at(0)}&until={at(YEAR)}")
    assert report["measured_minutes"] == 60


def run():
    traded()
    moved()


if shutil.which("psql"):
    with_server(run)
else:
    with open(os.environ["SKIP_FILE"], "w") as reason:
        reason.write("it needs psql")
