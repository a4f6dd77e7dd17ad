#!/usr/bin/env python3
"""Blocks an authorized burn, on a satellite with 5,000 accepted threats and some fired burns.

Its argument is how many burns have fired, which is 10 unless it's given.
"""
import sys

from serving import (
    NOW, SATELLITE, WARNINGS, accept_all, authorize, call, contact, fill, fire, running_server, set_up,
    stamp, threats, timed, warning,
)

FIRED = int(sys.argv[1]) if sys.argv[1:] else 10
DRIFT = [[0, 0, 0], [0, -3, -0.1], [0, 0, 0]]  # so that a cross-track burn helps a little


def book(id, starts_at):
    timed("contact", "otto", "PUT", f"{SATELLITE}/contacts/{id}", contact(starts_at, 20_000), 201)


def run():
    set_up(limit_m=1000, send_s=1, arm_s=0)
    book("c1", NOW)
    warnings = {f"w{i + 1}": warning(drift=DRIFT) for i in range(WARNINGS)}
    fill("warnings", warnings)
    for _ in range(FIRED):
        fire([0, 0, 1], accepts=warnings, contact_id="c1")

    proposal = {"burn": {"at": stamp(NOW + 36_000), "delta_v_mm_s": [0, 10, 0]}}
    proposed = call("ana", "POST", f"{SATELLITE}/cases", proposal, 201)
    assert proposed["verdict"] == "clear"
    case = f"/cases/{proposed['id']}"
    authorize(case)
    accept_all(warnings)

    # The authorized burn moves a miss by 1,512 m, and each that fired by 8.64 m.
    in_path = warning(drift=DRIFT, miss_m=[0, 1512 + round(8.64 * FIRED), 0], revision=2)
    timed("warning that blocks the burn", "otto", "PUT", f"{SATELLITE}/warnings/w1", in_path)
    shown = call("ana", "GET", case)
    assert (shown["status"], shown["verdict"]) == ("blocked", "creates_risk")
    for name in ["nina", "otto"]:
        assert call(name, "GET", "/inbox?limit=1")["items"][0]["event"]["type"] == "blocked"

    book("c2", NOW + 20_000)
    rejected = timed("rejection", "pia", "POST", f"{case}/reject", {"reason": "w1"})
    assert rejected["status"] == "rejected"
    assert [threat["cover"] for threat in threats()] == ["accepted"] * (WARNINGS - 1)


with running_server():
    run()
