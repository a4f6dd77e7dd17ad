#!/usr/bin/env python3
"""Times each request about a satellite, with all that it can hold. None may take a second.

The satellite is at every quota, with the longest ids. Every warning is an accepted threat and a concern
of every case, and 50 burns have fired since their tracking, or as many as the argument says.

It takes some minutes, so the gate doesn't run it. From an empty folder, run it with PROGRAM and PORT set.
"""
import pathlib
import random
import sys
import time

sys.path.insert(0, str(pathlib.Path(__file__).parent.parent / "test"))
from serving import (
    CASES, CONTACTS, NOW, SATELLITE, WARNINGS, accept_all, authorize, call, contact, fill, fire,
    random_warning, running_server, set_up, stamp, threats, timed, timings,
)

FIRED = int(sys.argv[1]) if sys.argv[1:] else 50
IDS = [f"{i:080}" for i in range(WARNINGS)]
BURN = {"at": stamp(NOW + 36_000), "delta_v_mm_s": [7, 40, -13]}
rng = random.Random(1)


def nth_warning(at, revision=1):
    return random_warning(rng, NOW + 40_000 + at * 100, object="x" * 80, revision=revision)


def nth_contact(at):
    return contact(NOW + at, station="x" * 80)


def propose(burn=BURN):
    proposal = {"burn": burn, "emergency": "x" * 2000}
    return "/cases/" + timed("proposal", "ana", "POST", f"{SATELLITE}/cases", proposal, 201)["id"]


def round_of(case):
    return timed("case", "dora", "GET", case)["round"]


def send(case):
    timed("go-ahead", "otto", "POST", f"{case}/send", {"contact": "c0"})


def revise(label, revision):
    timed(label, "otto", "PUT", f"{SATELLITE}/warnings/{IDS[0]}", nth_warning(0, revision))


def load():
    """Leaves room for one more case, and one more fired burn."""
    set_up(limit_m=1_000_000, send_s=1, arm_s=0)
    fill("warnings", {id: nth_warning(at) for at, id in enumerate(IDS)})
    call("otto", "PUT", f"{SATELLITE}/contacts/first", nth_contact(0), 201)
    accept_all(IDS)
    for _ in range(FIRED - 1):
        fire([rng.choice([-1, 1]) for _ in range(3)], accepts=IDS, contact_id="first")

    call("otto", "DELETE", f"{SATELLITE}/contacts/first", expect=204)
    fill("contacts", {f"c{at}": nth_contact(at) for at in range(CONTACTS)})
    return [propose() for _ in range(CASES - 1)]


def fire_last():
    at = int(time.time()) + 10
    case = propose(dict(BURN, at=stamp(at)))
    authorize(case, IDS, round_of(case))
    send(case)
    time.sleep(max(at + 1 - time.time(), 0))
    revise("warning after a sent burn's time", 2)
    timed("report of firing", "otto", "POST", f"{case}/outcome", {"fired": True})


def change_settings():
    settings = timed("satellite", "ada", "GET", SATELLITE)
    del settings["name"]
    swapped = dict(settings, navigation=settings["payload"], payload=settings["navigation"])
    timed("new limit and primaries", "ada", "PUT", SATELLITE, dict(swapped, limit_m=999_999))
    assert len(threats("cover=accepted")) == WARNINGS
    timed("limit that ends every threat", "ada", "PUT", SATELLITE, dict(settings, limit_m=1))
    timed("limit that brings them back", "ada", "PUT", SATELLITE, swapped)


def run():
    cases = load()
    fire_last()
    cases.append(propose())
    revise("warning that reopens every case", 3)

    authorize(cases[0], IDS, round_of(cases[0]))
    timed("removal of a contact", "otto", "DELETE", f"{SATELLITE}/contacts/c{CONTACTS - 1}", expect=204)
    timed("contact", "otto", "PUT", f"{SATELLITE}/contacts/last", nth_contact(CONTACTS), 201)
    decision = {"revision": 3, "floor_m": 1, "reason": "x" * 2000}
    timed("acceptance", "dora", "POST", f"{SATELLITE}/warnings/{IDS[0]}/accept", decision)
    revise("warning that undoes an authorization", 4)

    authorize(cases[0], IDS, round_of(cases[0]))
    timed("rejection", "pia", "POST", f"{cases[0]}/reject", {"reason": "x" * 2000})
    authorize(cases[1], IDS, round_of(cases[1]))
    timed("withdrawal", "ana", "POST", f"{cases[1]}/withdraw")
    authorize(cases[2], IDS, round_of(cases[2]))
    send(cases[2])
    cases += [propose(), propose()]
    revise("warning after sending", 5)
    timed("report of not firing", "otto", "POST", f"{cases[2]}/outcome", {"fired": False})
    cases.append(propose())

    timed("check", "ana", "POST", f"{SATELLITE}/checks", {"burn": BURN})
    lists = ["/threats", "/cases", "/inbox", f"{cases[3]}/history"]
    for path in lists + [f"{SATELLITE}/warnings", f"{SATELLITE}/contacts"]:
        timed(path, "dora", "GET", f"{path}?limit=200")
    change_settings()

    print("slowest:", max(timings))
    assert max(timings)[0] < 1


with running_server():
    run()
