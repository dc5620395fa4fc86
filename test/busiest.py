#!/usr/bin/env python3
"""Fills each quota of dates, and then has every route that reads or corrects them answer quickly."""
from client import (
    ADMIN, MONTH, YEAR, add_device, add_household, at, call, missed_sale, sale, sql, timed, upload,
    with_server_and_psql,
)

# Each read takes about a second at most, unless its work grows faster than what's stored.
MOST_SECONDS = 10


def quickly(token, path, body=None):
    reply, took = timed(token, path, body, is_printed=body is not None)
    assert took < MOST_SECONDS, f"{path} took {took:.0f} s"
    return reply


def read_everything(home, room, device):
    """Tries short and long periods at each end of the dates, with and without fresh statistics."""
    paths = ["/rooms", "/devices", f"/rooms/{room}/main-sensors"]
    paths += [f"/devices/{device}/{name}" for name in ["placements", "readings"]]
    for view, longest in [("history", MONTH), ("report", YEAR)]:
        periods = {(0, 1), (0, longest), (YEAR - longest, YEAR), (YEAR - 1, YEAR)}
        paths += [f"/rooms/{room}/{view}?from={at(a)}&until={at(b)}" for a, b in sorted(periods)]
    staff_paths = [f"/support/devices/{device}/{name}" for name in ["ownerships", "placements"]]
    staff_paths.append(f"/support/rooms/{room}/main-sensors")

    for _ in range(2):
        for path in paths:
            quickly(home, path)
        for path in staff_paths:
            quickly(ADMIN, path)
        sql("analyze ownership, placement, main_sensor, reading")


def traded():
    """A device is sold and bought back 100 times in a month, and is away for a minute each time."""
    (ann, anns), (bo, bos) = add_household("ann"), add_household("bo")
    room = call(anns, "/rooms", {"name": "Hall"})["id"]
    device = add_device("traded", ann, anns, room)
    upload(device, 20, range(MONTH))
    for back in range(400, 40_001, 400):
        call(anns, *sale(device, bo, back - 1))
        call(bos, *sale(device, ann, back))
        call(anns, f"/devices/{device}/placements", {"room_id": room, "starts_at": at(back)})

    history = quickly(anns, f"/rooms/{room}/history?from={at(0)}&until={at(MONTH)}")
    assert [each["celsius"] for each in history["stretches"]] == [20, None] * 100 + [20]
    assert len(quickly(bos, f"/devices/{device}/readings")["items"]) == 100
    read_everything(anns, room, device)
    read_everything(bos, call(bos, "/rooms", {"name": "Hall"})["id"], device)


def moved():
    """Each of eight devices is put back in its room 10,000 times in a year."""
    cy, cys = add_household("cy")
    room = call(cys, "/rooms", {"name": "Hall"})["id"]
    devices = [add_device(f"moved-{n}", cy, cys, room) for n in range(8)]
    upload(devices[0], 20, range(YEAR - 60, YEAR))
    sql(f"""
        insert into placement (household_id, ownership_id, room_id, starts_at)
        select household_id, id, {room}, starts_at + n * interval '50 minutes'
        from ownership, generate_series(1, 9999) n where household_id = '{cy}'""")

    report = quickly(cys, f"/rooms/{room}/report?from={at(0)}&until={at(YEAR)}")
    assert report["measured_minutes"] == 60
    read_everything(cys, room, devices[0])


def chosen():
    """A room's main sensor changes 10,000 times in a year."""
    di, dis = add_household("di")
    room = call(dis, "/rooms", {"name": "Hall"})["id"]
    main, spare = (add_device(serial, di, dis, room) for serial in ["main", "spare"])
    upload(main, 20, range(MONTH))
    upload(spare, 30, range(MONTH))
    sql(f"""
        insert into main_sensor (household_id, room_id, device_id, starts_at)
        select '{di}', {room}, case n % 2 when 0 then uuid '{main}' else '{spare}' end,
          timestamptz '{at(0)}' + n * interval '50 minutes'
        from generate_series(0, 9999) n""")

    history = quickly(dis, f"/rooms/{room}/history?from={at(75)}&until={at(275)}")
    assert [each["celsius"] for each in history["stretches"]] == [30, 20, 30, 20, 30]
    read_everything(dis, room, main)


def placements(token, device):
    found, after = [], ""
    while after is not None:
        page = quickly(token, f"/devices/{device}/placements?after={after}")
        found, after = found + page["items"], page.get("next")
    return found


def corrected():
    """Ownerships that each have 10,000 placements are joined, with half of them clashing, and lost."""
    # Statistics from every row, and not a random sample, leave Postgres sure that a new household has
    # no placements. It then takes any index for them, so a lookup for each one can scan them all.
    sql("set default_statistics_target = 1000; analyze placement")
    homes = [add_household(name) for name in ["ed", "flo", "gus"]]
    (ed, eds), (flo, flos), (gus, _) = homes
    room = call(eds, "/rooms", {"name": "Hall"})["id"]
    device = add_device("corrected", ed, eds, room)
    for seller, buyer, minute in [(eds, flo, 10_000), (flos, ed, 20_000), (eds, gus, 30_000)]:
        call(seller, *sale(device, buyer, minute))
    sql(f"""
        insert into placement (household_id, ownership_id, starts_at)
        select household_id, id, timestamptz '{at(0)}' + (n + 5000 * (starts_at > '{at(0)}')::int) * interval '1 minute'
        from ownership, generate_series(1, 9999) n where device_id = '{device}'""")

    reason = "x" * 1000

    def correct(path, **fields):
        return quickly(ADMIN, f"/support/{path}", {**fields, "reason": reason})

    first, second, _, _ = call(ADMIN, f"/support/devices/{device}/ownerships")["items"]
    correct(f"ownerships/{second['id']}/cancel")
    assert len(placements(eds, device)) == 15_000
    read_everything(eds, room, device)
    entry = quickly(ADMIN, *missed_sale(device, gus, 25_000, reason))
    assert len(placements(homes[2][1], device)) == 9_999
    correct(f"ownerships/{first['id']}/reassign", household_id=flo)
    correct(f"ownerships/{entry['after'][1]['id']}/cancel")
    assert len(placements(flos, device)) == 0


def lent():
    """A late sale gathers 10,000 placements from each of two ownerships, and all of them clash."""
    (hal, hals), (ida, idas) = add_household("hal"), add_household("ida")
    room = call(hals, "/rooms", {"name": "Hall"})["id"]
    device = add_device("lent", hal, hals, room)

    def expect_all_in_last():
        owners = call(ADMIN, f"/support/devices/{device}/ownerships")["items"]
        found = [each["ownership_id"] for each in placements(hals, device)]
        assert found == [owners[0]["id"]] + [owners[-1]["id"]] * 9_999

    for token, buyer, minute in [(hals, ida, 1), (idas, hal, 2), (hals, ida, 3)]:
        quickly(token, *sale(device, buyer, minute))
    sql(f"""
        insert into placement (household_id, ownership_id, starts_at)
        select household_id, id, timestamptz '{at(10)}' + n * interval '1 minute'
        from ownership, generate_series(1, 9999) n where household_id = '{hal}'""")
    quickly(idas, *sale(device, hal, 4))
    expect_all_in_last()
    quickly(ADMIN, *missed_sale(device, ida, 5, "a loan"))
    quickly(ADMIN, *missed_sale(device, hal, 6, "a loan"))
    expect_all_in_last()
    read_everything(hals, room, device)


def run():
    # This is first, or Postgres would keep plans for a tiny table after its rows were put in at once.
    moved()
    traded()
    chosen()
    corrected()
    lent()


with_server_and_psql(run)
