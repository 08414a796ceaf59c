#!/usr/bin/env python3
"""Opens the stores that older builds wrote. It needs PROGRAM, and a free PORT.

Each file in stores/ has a data folder, and that build's replies by their paths. It's named for what
that build didn't have yet.
"""
import json
import os
import tarfile
from datetime import datetime, timedelta

from client import FIRST_MINUTE, Server, answer_in, upload_path

STORES = os.path.join(os.path.dirname(__file__), "stores")

# How a manifest's newer fields read if its build didn't store them.
NEWER_FIELDS = {"prefer": "nearest", "exclude": [], "have": [], "passed_over": [], "left_out": []}


def expect_as_before(server, path, reply, interrupted=False, **newer):
    """The reply is the older build's. A manifest also has the fields that have come since."""
    if path.startswith("/manifests/"):
        lacking = [{"interrupted": interrupted} | shortage for shortage in reply["lacking"]]
        reply = NEWER_FIELDS | newer | reply | {"lacking": lacking}
    assert server.json("GET", path) == reply, path


def expect_all_as_before(server, replies):
    for path, reply in replies.items():
        expect_as_before(server, path, reply)


def check_before_prefer(server, replies):
    """Commit a6978f8 wrote this store.

    It has the science frame S, two biases A and A2 with one start, a complete manifest for S, a
    frame with the filter R%00, and a frame and a change in the year 10000.
    """
    expect_all_as_before(server, replies)

    def listed(query):
        frames = server.json("GET", f"/frames?instrument=ccd&{query}")["items"]
        return {frame["name"]: frame["id"] for frame in frames}

    ids = listed("kind=bias") | listed("kind=science")
    for name, id in ids.items():
        assert server.send("GET", f"/frames/{id}/file").read().decode() == f"pixels of {name}"
    assert list(listed("kind=science&filter=R%00")) == ["odd-filter"]
    assert server.manifest("an old store", [ids["S"]])["complete"]

    def refusal_of_third(**more):
        path = upload_path(kind="bias", name="A3", start="2027-01-03T17:00:00Z", **more)
        refusal = answer_in(server.send("POST", path, "pixels of A3"), 409)
        return refusal["error"], refusal["frame"]

    assert refusal_of_third() == ("duplicate", ids["A2"])
    for name in ["A2", "odd-filter", "odd-start"]:
        server.json("POST", f"/frames/{ids[name]}/withdrawal", {"reason": "A mistake"})
    assert refusal_of_third() == ("duplicate", ids["A"])
    assert refusal_of_third(corrects=ids["A2"]) == ("duplicate", ids["A"])
    server.upload("bias", (datetime(2027, 1, 3, 17, 10) - FIRST_MINUTE) // timedelta(minutes=1))


def check_before_have(server, replies):
    """Commit f0eb286 wrote this store, which has two manifests.

    One is short of a dark. The other prefers a complete set, excludes a flat and passes one over.
    """
    expect_all_as_before(server, replies)


def check_before_left_out(server, replies):
    """Commit 7fdb454 wrote this store, when delivery stopped at a frame in `have`.

    One manifest selects S and has its flat F9, below which are D8 and B7. The other selects an
    exposure that a change interrupted.
    """
    (held_path, held), interrupted, listing = replies.items()
    expect_as_before(server, *listing)
    expect_as_before(server, *interrupted, interrupted=True)

    whole = server.json("POST", "/manifests", {"exposures": held["exposures"]}, 201)["files"]
    rest = [{"frame": file["id"], "references": file["references"]} for file in whole[1:]]
    assert held["files"] == whole[:1] and len(rest) == 3
    expect_as_before(server, held_path, held, left_out=rest)


def check_before_frames(server, replies):
    """Commit 25dd166 wrote this store, when the code called `Manifest.frames` by its stored name.

    One manifest is short of a dark. The other passes over one flat, and leaves out another.
    """
    expect_all_as_before(server, replies)


def main():
    for name, check in [
        ("before_prefer", check_before_prefer),
        ("before_have", check_before_have),
        ("before_left_out", check_before_left_out),
        ("before_frames", check_before_frames),
    ]:
        with tarfile.open(f"{STORES}/{name}.tar.gz") as packed:
            packed.extractall(name)
        with open(f"{name}/replies.json") as replies, Server(DATA=f"{name}/data") as server:
            check(server, json.load(replies))


if __name__ == "__main__":
    main()
