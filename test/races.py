#!/usr/bin/env python3
"""Sends corrections, sales and placements to the built server from 16 callers at once. None may get
a 5xx, each device has to keep one owner at a time, and the log has to have each correction made."""
import json
import random
import time
from collections import Counter
from concurrent.futures import ThreadPoolExecutor
from urllib.error import HTTPError

from client import ADMIN, add_device, add_household, at, call, missed_sale, sale, with_server


def owners_of(device):
    owners = call(ADMIN, f"/support/devices/{device}/ownerships")["items"]
    assert owners[0]["starts_at"].startswith(at(0)[:-1]) and owners[-1]["ends_at"] is None
    for seller, buyer in zip(owners, owners[1:]):
        assert seller["ends_at"] == buyer["starts_at"]
        assert seller["household_id"] != buyer["household_id"]
    return owners


def draw(rng, device, tokens):
    """Returns a request that's based on what's recorded now, and may be out of date when it's sent."""
    owners, home, minute = owners_of(device), rng.choice(list(tokens)), rng.randrange(60)
    some, why = rng.choice(owners), {"reason": "a race"}
    placement = {"room_id": None, "starts_at": at(minute)}
    requests = [
        (ADMIN, f"/support/ownerships/{some['id']}/cancel", why),
        (ADMIN, f"/support/ownerships/{some['id']}/reassign", {"household_id": home, **why}),
        (ADMIN, *missed_sale(device, home, minute, **why)),
        (tokens[owners[-1]["household_id"]], *sale(device, home, minute)),
        (tokens[home], f"/devices/{device}/placements", placement),
        (tokens[some["household_id"]], f"/devices/{device}/placements", {**placement, "starts_at": some["starts_at"]}),
    ]
    for placed in call(ADMIN, f"/support/devices/{device}/placements?limit=1")["items"]:
        requests.append((ADMIN, f"/support/placements/{placed['id']}/cancel", why))
    return rng.choice(requests)


def run():
    tokens = dict(add_household(name) for name in ["ann", "bo", "cy"])
    first = next(iter(tokens))
    devices = [add_device(f"T-{n}", first, tokens[first], None) for n in range(2)]

    def caller(seed):
        rng, entries, refusals = random.Random(seed), [], Counter()
        for _ in range(50):
            token, path, body = draw(rng, rng.choice(devices), tokens)
            try:
                reply = call(token, path, body)
                entries += [reply] * (token == ADMIN)
            except HTTPError as refusal:
                assert refusal.code in (400, 404, 409), (path, refusal.code, refusal.read())
                refusals[refusal.code, json.load(refusal).get("code")] += 1
        return entries, refusals

    began = time.monotonic()
    with ThreadPoolExecutor(16) as pool:
        results = list(pool.map(caller, range(16)))
    entries = [entry for made, _ in results for entry in made]
    refusals = sum((each for _, each in results), Counter())
    print(f"{time.monotonic() - began:.2f} s: {len(entries)} corrections made, and {dict(refusals)}")

    conflicts = {code for status, code in refusals if status == 409}
    assert conflicts <= {
        "first_owner", "same_owner", "minute_taken", "out_of_order", "not_owner", "not_owned_then",
    }
    assert {entry["action"] for entry in entries} == {"cancel", "reassign", "record"}
    assert call(ADMIN, "/support/repairs")["items"] == sorted(entries, key=lambda each: -each["id"])
    for device in devices:
        owners_of(device)


with_server(run)
