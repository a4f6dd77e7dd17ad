#!/usr/bin/env python3
"""Puts warnings that were tracked at the present time, to the microsecond, by the real clock."""
import time

from serving import SATELLITE, call, set_up, stamp, start


def put(id, ahead_s, expect):
    warning = {
        "object": "debris",
        "revision": 1,
        "closest_at": stamp(time.time() + 86_400),
        "miss_m": [40, -200, 0],
        "drift": [[0, 0, 0], [0, -3, 0], [0, 0, 0]],
        "tracked_at": stamp(time.time() + ahead_s),
    }
    return call("otto", "PUT", f"{SATELLITE}/warnings/{id}", warning, expect)


server = start()
try:
    set_up(limit_m=1000, send_s=120, arm_s=600)
    for i in range(300):
        put(f"w{i}", ahead_s=0, expect=201)
    assert put("early", ahead_s=2, expect=400)["error"] == "tracked_in_future"
finally:
    server.kill()
