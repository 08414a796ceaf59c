#!/usr/bin/env python3
"""Times manifests in ten years of 301 frames a night, which take about ten minutes to upload.

Start it in an empty folder, with PROGRAM and a free PORT. It needs 5 GB of disk.
"""
import os
import sys
import time
from concurrent.futures import ThreadPoolExecutor

sys.path.insert(0, os.path.join(os.path.dirname(__file__), "..", "test"))
from client import Server

NIGHTS, DAY = 3650, 24 * 60
SCHEDULE = [("bias", range(100), 0), ("dark", range(100, 200), 5), ("flat", range(200, 300), 5)]


def define_kinds(server, status, days):
    near = {"days_apart": days}
    same_length, same_filter = near | {"exposure_seconds_apart": 0}, near | {"same_filter": True}
    server.define("bias", status, needs=[], frames=5, matching=near)
    server.define("dark", status, needs=["bias"], frames=3, matching=same_length)
    server.define("flat", status, needs=["dark", "bias"], frames=3, matching=same_filter)
    server.define("science", status, needs=["flat", "dark", "bias"])


def upload_night(server, night):
    """Returns the science frame's id."""
    operator = server.on_one_connection()
    for kind, minutes, seconds in SCHEDULE:
        for minute in minutes:
            operator.upload(kind, night * DAY + minute, seconds)
    return operator.upload("science", night * DAY + 400, seconds=5)["id"]


def complete_set(server, title, exposures, seconds):
    began = time.monotonic()
    made = server.manifest(title, exposures, prefer="complete")
    assert time.monotonic() - began < seconds and made["complete"]
    return made


with Server() as server:
    define_kinds(server, 201, days=7)
    with ThreadPoolExecutor(32) as pool:
        exposures = list(pool.map(lambda night: upload_night(server, night), range(NIGHTS)))
    ends, most = [exposures[0], exposures[-1]], exposures[:3000:3]

    for days in [None, 7]:
        define_kinds(server, 200, days)
        plain = complete_set(server, f"the first and last, days_apart {days}", ends, 1)
        assert len(plain["files"]) == 24
        nearest = server.manifest("1,000 by the nearest", most)
        assert complete_set(server, "1,000 complete", most, 2)["files"] == nearest["files"]

    odd = server.upload("flat", 399, seconds=9)["id"]
    made = complete_set(server, "a flat passed over", ends, 1)
    assert made["files"] == plain["files"]
    assert made["passed_over"] == [dict(frame=ends[0], kind="flat", reference=odd, lacks=["dark"])]
    assert len(complete_set(server, "every 30th", exposures[::30], 1)["files"]) == 1464

    server.upload_many("flat", [night * DAY + 399 for night in range(3, 3000, 3)], seconds=9)
    for days, seconds in [(7, 2), (None, 20)]:
        define_kinds(server, 200, days)
        made = complete_set(server, f"1,000 flats passed over, days_apart {days}", most, seconds)
        assert made["files"] == nearest["files"] and len(made["passed_over"]) == 1000

    # No bias is ready, so every frame is rated, and that's more than a request could remember.
    define_kinds(server, 200, days=7)
    server.define("arc", needs=[], matching={"days_apart": 7})
    server.define("bias", 200, needs=["arc"], frames=5, matching={"days_apart": 7})
    made = server.manifest("none that are ready", exposures[::4], prefer="complete")
    assert made["files"] == server.manifest("none by the nearest", exposures[::4])["files"]
