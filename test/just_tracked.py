#!/usr/bin/env python3
"""Puts warnings that were tracked at the present time, to the microsecond, by the real clock."""
import time

from serving import SATELLITE, call, running_server, set_up, warning


def put(id, ahead_s, expect):
    return call("otto", "PUT", f"{SATELLITE}/warnings/{id}", warning(time.time() + ahead_s), expect)


with running_server():
    set_up(limit_m=1000, send_s=120, arm_s=600)
    for i in range(300):
        put(f"w{i}", ahead_s=0, expect=201)
    assert put("early", ahead_s=2, expect=400)["error"] == "tracked_in_future"
