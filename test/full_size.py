#!/usr/bin/env python3
"""Runs the built server with a satellite at every quota, and with every warning a concern.

It checks the miss distances against exact fractions, makes every warning a new threat at once, lists
and accepts threats, takes a burn to its go-ahead, and kills the server to see that all of it is on the disk.
"""
import math
import random
import time
from datetime import datetime
from fractions import Fraction

from serving import CASES, CONTACTS, SATELLITE, WARNINGS, call, fill, set_up, stamp, start, timed

LIMIT_M = 1_000_000
NOW = int(time.time())
BURN_AT, DELTA_V = NOW + 36_000, [7, 40, -13]


def random_warning(rng, revision=1):
    return {
        "object": "debris",
        "revision": revision,
        "tracked_at": stamp(NOW - 3600),
        "closest_at": stamp(BURN_AT + rng.randint(1, 600_000)),
        "miss_m": [rng.randint(-5000, 5000) for _ in range(3)],
        "drift": [[rng.randint(-3000, 3000) / 1000 for _ in range(3)] for _ in range(3)],
    }


def exact_square(warning):
    lead = int(datetime.fromisoformat(warning["closest_at"]).timestamp()) - BURN_AT
    total = 0
    for miss, row in zip(warning["miss_m"], warning["drift"]):
        rate = sum(Fraction(str(factor)) * Fraction(push, 1000) for factor, push in zip(row, DELTA_V))
        total += (miss + rate * lead) ** 2
    return total


def raise_limit(predictions):
    """Lowers the limit to 1 m and puts it back, with a new primary at each desk."""
    settings = call("ada", "GET", SATELLITE)
    del settings["name"]
    lowered = dict(settings, limit_m=1)
    lowered.update(navigation=settings["payload"], payload=settings["director"], director=settings["navigation"])
    timed("lowered limit", "ada", "PUT", SATELLITE, lowered)
    timed("raised limit and new primaries", "ada", "PUT", SATELLITE, settings)

    closest = sorted((found["before_m"], found["warning"]) for found in predictions)[:20]
    entries = call("otto", "GET", "/inbox?limit=2")["items"]
    assert [entry["event"]["type"] for entry in entries] == ["uncovered", "threats"]
    for notice in (entry["event"] for entry in entries):
        assert notice["count"] == WARNINGS
        assert [(threat["distance_m"], threat["warning"]) for threat in notice["closest"]] == closest


def list_and_accept(warnings):
    """Reads every page of threats, and accepts the last one."""
    page = timed("/threats", "dora", "GET", "/threats?limit=200")
    listed = page["items"]
    while page["next"]:
        page = call("dora", "GET", f"/threats?limit=200&from={page['next']}")
        listed += page["items"]
    in_order = sorted(warnings, key=lambda id: (warnings[id]["closest_at"], id))
    assert [threat["warning"] for threat in listed] == in_order
    assert all(threat["cover"] == "none" and threat["stage"] == "last_contact" for threat in listed)

    decision = {"revision": 1, "floor_m": 0, "reason": "x" * 2000}
    accepted = timed("acceptance", "dora", "POST", f"{SATELLITE}/warnings/{in_order[-1]}/accept", decision)
    assert call("dora", "GET", "/threats?cover=accepted")["items"] == [accepted]


def run():
    """Returns the path of the case that was sent."""
    set_up(limit_m=LIMIT_M, send_s=120, arm_s=600)
    rng = random.Random(1)
    warnings = {f"{i:080}": random_warning(rng) for i in range(WARNINGS)}
    fill("warnings", warnings)
    contacts = {
        f"c{i}": {"station": "Svalbard", "starts_at": stamp(NOW + i), "ends_at": stamp(NOW + i + 30_000)}
        for i in range(CONTACTS)
    }
    fill("contacts", contacts)

    burn = {"at": stamp(BURN_AT), "delta_v_mm_s": DELTA_V}
    checked = timed("check", "ana", "POST", f"{SATELLITE}/checks", {"burn": burn})
    assert len(checked["predictions"]) == WARNINGS
    for found in checked["predictions"]:
        millimeters = math.isqrt(math.floor(exact_square(warnings[found["warning"]]) * 10**6))
        assert (millimeters - 3) // 1000 <= found["after_m"] <= millimeters // 1000, found

    proposal = {"burn": burn, "emergency": "x" * 2000}
    ids = [call("ana", "POST", f"{SATELLITE}/cases", proposal, 201)["id"] for _ in range(CASES)]
    call("ana", "POST", f"{SATELLITE}/cases", proposal, 409)
    case = f"/cases/{ids[0]}"
    raise_limit(checked["predictions"])
    list_and_accept(warnings)

    first = f"{SATELLITE}/warnings/{0:080}"
    for revision in range(2, 12):
        timed("warning that reopens every case", "otto", "PUT", first, random_warning(rng, revision))
    timed("contact", "otto", "DELETE", f"{SATELLITE}/contacts/c{CONTACTS - 1}", expect=204)
    for path in ["/cases", "/inbox", f"{case}/history", f"{SATELLITE}/warnings"]:
        timed(path, "dora", "GET", f"{path}?limit=200")

    shown = call("dora", "GET", case)
    assert shown["round"] == 12
    for name in ["nina", "pia"]:
        call(name, "POST", f"{case}/approve", {"round": 12})
    accepts = [concern["warning"] for concern in shown["concerns"]]
    timed("authorization", "dora", "POST", f"{case}/approve", {"round": 12, "accepts": accepts})

    # That case makes way for one that's signed in the opposite order.
    call("ana", "POST", f"{case}/withdraw")
    case = f"/cases/{ids[1]}"
    timed("director signs first", "dora", "POST", f"{case}/approve", {"round": 12, "accepts": accepts})
    call("pia", "POST", f"{case}/approve", {"round": 12})
    last = timed("navigation signs last", "nina", "POST", f"{case}/approve", {"round": 12})
    assert last["status"] == "authorized"
    timed("go-ahead", "otto", "POST", f"{case}/send", {"contact": "c0"})
    return case


server = start()
try:
    sent = run()
    server.kill()
    server.wait()
    server = start()
    assert call("otto", "GET", sent)["status"] == "sent"
    server.terminate()
    assert server.wait(30) == 0
finally:
    server.kill()
