#!/usr/bin/env python3
"""Runs the built server with a satellite at every quota, and with every warning a concern.

It checks the miss distances against exact fractions, makes every warning a new threat at once, lists
and accepts threats, takes a burn to its go-ahead, and kills the server to see that all of it is on the disk.
"""
import math
import random
from datetime import datetime
from fractions import Fraction

from serving import (
    CASES, CONTACTS, NOW, SATELLITE, WARNINGS, authorize, call, contact, fill, random_warning,
    running_server, set_up, stamp, threats, timed,
)

LIMIT_M = 1_000_000
BURN_AT, DELTA_V = NOW + 36_000, [7, 40, -13]


def warning_after_burn(rng, revision=1):
    return random_warning(rng, BURN_AT + rng.randint(1, 600_000), revision=revision)


def exact_square(warning):
    lead = int(datetime.fromisoformat(warning["closest_at"]).timestamp()) - BURN_AT
    total = 0
    for miss, row in zip(warning["miss_m"], warning["drift"]):
        rate = sum(Fraction(str(factor)) * Fraction(push, 1000) for factor, push in zip(row, DELTA_V))
        total += (miss + rate * lead) ** 2
    return total


def raise_limit(predictions):
    """Lowers the limit to 1 m and puts it back, with a new primary at each desk."""
    settings = call("ada", "GET", SATELLITE)
    del settings["name"]
    lowered = dict(settings, limit_m=1)
    lowered.update(navigation=settings["payload"], payload=settings["director"], director=settings["navigation"])
    timed("lowered limit", "ada", "PUT", SATELLITE, lowered)
    timed("raised limit and new primaries", "ada", "PUT", SATELLITE, settings)

    closest = sorted((found["before_m"], found["warning"]) for found in predictions)[:20]
    entries = call("otto", "GET", "/inbox?limit=2")["items"]
    assert [entry["event"]["type"] for entry in entries] == ["uncovered", "threats"]
    for notice in (entry["event"] for entry in entries):
        assert notice["count"] == WARNINGS
        assert [(threat["distance_m"], threat["warning"]) for threat in notice["closest"]] == closest


def list_and_accept(warnings):
    """Reads every page of threats, and accepts the last one."""
    listed = threats()
    in_order = sorted(warnings, key=lambda id: (warnings[id]["closest_at"], id))
    assert [threat["warning"] for threat in listed] == in_order
    assert all(threat["cover"] == "none" and threat["stage"] == "last_contact" for threat in listed)

    decision = {"revision": 1, "floor_m": 0, "reason": "x" * 2000}
    accepted = timed("acceptance", "dora", "POST", f"{SATELLITE}/warnings/{in_order[-1]}/accept", decision)
    assert call("dora", "GET", "/threats?cover=accepted")["items"] == [accepted]


def run():
    """Returns the path of the case that was sent."""
    set_up(limit_m=LIMIT_M, send_s=120, arm_s=600)
    rng = random.Random(1)
    warnings = {f"{i:080}": warning_after_burn(rng) for i in range(WARNINGS)}
    fill("warnings", warnings)
    fill("contacts", {f"c{i}": contact(NOW + i) for i in range(CONTACTS)})

    burn = {"at": stamp(BURN_AT), "delta_v_mm_s": DELTA_V}
    checked = timed("check", "ana", "POST", f"{SATELLITE}/checks", {"burn": burn})
    assert len(checked["predictions"]) == WARNINGS
    for found in checked["predictions"]:
        millimeters = math.isqrt(math.floor(exact_square(warnings[found["warning"]]) * 10**6))
        assert (millimeters - 3) // 1000 <= found["after_m"] <= millimeters // 1000, found

    proposal = {"burn": burn, "emergency": "x" * 2000}
    ids = [call("ana", "POST", f"{SATELLITE}/cases", proposal, 201)["id"] for _ in range(CASES)]
    call("ana", "POST", f"{SATELLITE}/cases", proposal, 409)
    case = f"/cases/{ids[0]}"
    raise_limit(checked["predictions"])
    list_and_accept(warnings)

    first = f"{SATELLITE}/warnings/{0:080}"
    for revision in range(2, 12):
        timed("warning that reopens every case", "otto", "PUT", first, warning_after_burn(rng, revision))
    timed("contact", "otto", "DELETE", f"{SATELLITE}/contacts/c{CONTACTS - 1}", expect=204)
    for path in ["/threats", "/cases", "/inbox", f"{case}/history", f"{SATELLITE}/warnings"]:
        timed(path, "dora", "GET", f"{path}?limit=200")

    shown = call("dora", "GET", case)
    assert shown["round"] == 12
    accepts = [concern["warning"] for concern in shown["concerns"]]
    authorize(case, accepts, round=12)

    # That case makes way for one that's signed in the opposite order.
    call("ana", "POST", f"{case}/withdraw")
    case = f"/cases/{ids[1]}"
    authorize(case, accepts, round=12, signers=["dora", "pia", "nina"])
    timed("go-ahead", "otto", "POST", f"{case}/send", {"contact": "c0"})
    return case


with running_server():
    sent = run()

with running_server() as server:
    assert call("otto", "GET", sent)["status"] == "sent"
    server.terminate()
    assert server.wait(30) == 0
