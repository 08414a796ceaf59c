#!/usr/bin/env python3
"""Tries the built server on real sockets and files, at its largest sizes.

It needs PROGRAM, and a free PORT. DARKS and FILE_MIB make the archive and its largest file larger,
and YEAR_FRAMES does that for the archive in which complete sets are sought.
"""
import hashlib
import itertools
import json
import os
import time
from concurrent.futures import ThreadPoolExecutor

from client import PASSWORD, Server, StoreIsFull, answer_in, moment

DARKS = int(os.environ.get("DARKS", 3000))
FILE_MIB = int(os.environ.get("FILE_MIB", 64))
YEAR_FRAMES = int(os.environ.get("YEAR_FRAMES", 6000))


def check_large_file(server):
    server.define("science", needs=[])
    sent, received = hashlib.sha256(), hashlib.sha256()

    def pixels():
        for _ in range(FILE_MIB):
            chunk = os.urandom(1 << 20)
            sent.update(chunk)
            yield chunk

    frame = server.upload("science", 0, pixels=pixels())
    server.restart()
    reply = server.send("GET", frame["url"])
    while chunk := reply.read(1 << 20):
        received.update(chunk)
    assert sent.hexdigest() == received.hexdigest() == frame["sha256"]


def check_longest_body(server):
    """The most ids that a request may list, indented, and then padded to the limit and past it."""
    server.define("dark", needs=[])
    server.define("science", needs=["dark"])
    have = server.upload_many("dark", range(500))
    exposures = server.upload_many("science", range(1000))
    body = json.dumps({"exposures": exposures, "have": have}, indent=4)
    for size, status in [(len(body), 201), (262_144, 201), (262_145, 413)]:
        answer_in(server.send_json("POST", "/manifests", body.ljust(size)), status)


def check_having_the_most(server, plain):
    """Asks again for a manifest whose exposures each need darks alone, having 500 of those."""
    have = [file["id"] for file in plain["files"][-500:]]
    made = server.manifest("the most that one can have", plain["exposures"], have=have)
    assert made["complete"] and made["have"] == have and made["files"] == plain["files"][:-500]
    assert sorted(entry["frame"] for entry in made["left_out"]) == sorted(have)
    assert made["total_bytes"] == sum(file["bytes"] for file in made["files"])
    server.restart()
    assert server.json("GET", f"/manifests/{made['id']}") == made
    assert server.json("GET", "/manifests")["items"][0]["file_count"] == len(made["files"])


def check_large_sets(server):
    server.define("bias", needs=[], frames=10)
    server.define("dark", needs=["bias"], frames=5, matching={"exposure_seconds_apart": 0})
    server.define("science", needs=["bias", "dark"])
    span = DARKS * 10
    server.upload_many("bias", range(0, span, span // 1000))
    server.upload_many("dark", range(0, span, 10), seconds=300)
    exposures = server.upload_many("science", range(5, span, span // 1000), seconds=300)

    made = server.manifest("the most exposures", exposures)
    ids = [file["id"] for file in made["files"]]
    assert made["complete"] and len(ids) == len(set(ids)) and ids[:1000] == exposures
    server.restart()
    assert server.json("GET", f"/manifests/{made['id']}") == made

    # Each exposure counts 100, so these just fill a manifest, less the biases themselves.
    server.define("science", 200, needs=["bias"])
    server.define("bias", 200, needs=[], frames=98)
    assert server.manifest("the largest set", exposures[:990])["complete"]
    assert server.manifest("too large a set", exposures, 422)["error"] == "too_large"

    # Given enough darks, no two exposures share one.
    server.define("science", 200, needs=["dark"])
    server.define("dark", 200, needs=[], frames=49)
    most = server.manifest("the most files", exposures)
    assert most["complete"]
    check_having_the_most(server, most)

    # No dark suits these, and there's no limit on age, so each one looks at every dark.
    server.define("dark", 200, needs=[], matching={"exposure_seconds_apart": 0})
    odd = server.upload_many("science", range(7, span, span // 1000), seconds=7)
    assert len(server.manifest("the longest search", odd)["lacking"]) == 1000
    server.stop()


def check_long_log(server):
    """Years of entries that don't concern a manifest's references mustn't hold it up."""
    server.define("dark", needs=[])
    server.define("flat", needs=[], frames=30)
    server.define("science", needs=["flat"])
    server.upload_many("flat", range(30))
    exposures = server.upload_many("science", range(1_000_000, 1_001_000))

    def seconds_for(title):
        began = time.monotonic()
        made = server.manifest(title, exposures)
        assert made["complete"] and server.json("GET", f"/manifests/{made['id']}") == made
        return time.monotonic() - began

    def log(entry):
        change = {"at": moment(100 + 300 * entry), "description": "Refilled the dewar"}
        change["invalidates"] = ["dark"] if entry % 2 else []
        server.json("POST", "/instruments/ccd/changes", change, 201)

    usual = seconds_for("an empty log")
    with ThreadPoolExecutor(16) as pool:
        list(pool.map(log, range(3000)))
    assert seconds_for("a long log") < 5 * usual + 2
    server.stop()


def check_steering_at_size(server):
    """A year of frames, in which few flats have a dark of their length."""
    year, each = 365 * 24 * 60, (YEAR_FRAMES - 2000) // 2

    def spread(count, offset):
        return [offset + n * year // count for n in range(count)]

    def define_kinds(status, days, flats):
        near = {"days_apart": days}
        server.define("bias", status, needs=[], frames=5, matching=near)
        same_length = near | {"exposure_seconds_apart": 0}
        server.define("dark", status, needs=["bias"], frames=5, matching=same_length)
        server.define("flat", status, needs=["dark"], frames=flats, matching=near)
        server.define("science", status, needs=["flat"])

    def preferring_complete(title, exclude=[]):
        began = time.monotonic()
        made = server.manifest(title, exposures, prefer="complete", exclude=exclude)
        assert time.monotonic() - began < 10 and made["exclude"] == exclude
        assert not set(exclude) & {file["id"] for file in made["files"]}
        return made

    define_kinds(201, days=30, flats=5)
    server.upload_many("bias", spread(1000, 0))
    darks = server.upload_many("dark", spread(each, 0), seconds=5)
    ready_flats = server.upload_many("flat", spread(140, 1), seconds=5)
    server.upload_many("flat", spread(each - 140, 0), seconds=7)
    exposures = server.upload_many("science", spread(1000, 3), seconds=300)

    made = preferring_complete("a month apart", darks[:: each // 500][:500])
    assert made["complete"] and [entry["frame"] for entry in made["passed_over"]] == exposures
    server.restart()
    assert server.json("GET", f"/manifests/{made['id']}") == made

    # Each flat that has no dark is now compared with every dark.
    define_kinds(200, days=366, flats=5)
    assert preferring_complete("a year apart")["complete"]

    # With the ready flats excluded, nearly all the others are files, and so are compared again.
    define_kinds(200, days=366, flats=14)
    made = preferring_complete("none that are ready", ready_flats)
    assert len(made["lacking"]) > 0.9 * (each - 140) and made["passed_over"] == []


def check_long_chain(server):
    server.define("k0", needs=[])
    for n in range(1, 1000):
        server.define(f"k{n}", needs=[f"k{n - 1}"])
    days = [24 * 60 * day for day in range(3)]
    middles = [server.upload_many(f"k{n}", days)[1] for n in range(999, 0, -1)]

    began = time.monotonic()
    made = server.manifest("the longest chain", middles[:1], prefer="complete")
    assert time.monotonic() - began < 10
    assert [file["id"] for file in made["files"]] == middles and made["passed_over"] == []
    assert [short["frame"] for short in made["lacking"]] == middles[-1:]

    held = server.manifest("the longest chain, half left out", middles[:1], have=middles[1::2])
    assert [file["id"] for file in held["files"]] == middles[::2] and len(held["left_out"]) == 499
    assert held["lacking"] == made["lacking"] and not held["complete"]

    server.upload("k0", 0)
    made = server.manifest("the longest complete chain", middles[:1], prefer="complete")
    assert made["complete"] and len(made["files"]) == 1000


def check_most_left_out(server):
    """What's delivered has a size of 99,694, and what's left out has 98,000 more."""
    server.define("bias", needs=[], frames=194)
    server.define("flat", needs=["bias"])
    server.define("science", needs=["flat", "bias"])
    biases = server.upload_many("bias", range(194))
    flats = server.upload_many("flat", range(1000, 1500))
    exposures = server.upload_many("science", range(1000, 1500))

    assert server.manifest("too large with none left out", exposures, 422)["error"] == "too_large"
    made = server.manifest("the most left out", exposures, have=flats)
    assert made["complete"] and [file["id"] for file in made["files"]] == exposures + biases[::-1]
    left_out = {entry["frame"]: entry["references"] for entry in made["left_out"]}
    assert left_out == {flat: {"bias": biases[::-1]} for flat in flats}
    assert server.json("GET", f"/manifests/{made['id']}") == made


def count_until_full(add):
    for count in itertools.count():
        try:
            add(count)
        except StoreIsFull:
            return count


def check_full_store(server):
    server.define("bias", needs=[])
    server.define("science", needs=["bias"])
    biases = server.upload_many("bias", range(98))
    exposures = server.upload_many("science", range(1000, 1200))
    operator = server.as_new_member("olu", "operator")

    # This one is small, since the library holds back a large reply when memory is short.
    made = server.json("POST", "/manifests", {"exposures": exposures[:1]}, 201)
    server.define("bias", 200, needs=[], frames=98)

    # Anyone may join, so each of these stays well inside their own quota.
    strangers = [server.as_new_member(f"stranger{n}") for n in range(10)]

    def fill_with(selected):
        body = {"exposures": selected}
        return count_until_full(lambda n: strangers[n % 10].json("POST", "/manifests", body, 201))

    def upload_hundred(n):
        operator.upload_many("science", range(2000 + 100 * n, 2100 + 100 * n))

    # Smaller manifests take up what room the larger ones leave.
    manifests = sum(fill_with(exposures[:count]) for count in [200, 20, 1])
    frames = 100 * count_until_full(upload_hundred)
    print(f"a full store: {manifests} manifests, and then {frames} frames")
    assert frames >= 1000, "manifests have left no room for a night's frames"

    # However full it is, astronomers have to learn that a reference is no longer good.
    operator.json("POST", f"/frames/{biases[-1]}/withdrawal", {"reason": "Light leak"})
    change = {"at": moment(500), "description": "New detector"}
    operator.json("POST", "/instruments/ccd/changes", change, 201)
    kept = server.json("GET", f"/manifests/{made['id']}")
    assert kept["withdrawn"] == biases[-1:]
    assert kept["invalidated"] == [{"frame": exposures[0], "reference": biases[-1]}]


def check_join_code(server):
    def status_of_join(name, headers):
        body = json.dumps({"name": name, "password": PASSWORD})
        return server.send_json("POST", "/join", body, headers).status

    server.token, code = "", server.settings["JOIN_CODE"].encode()
    assert status_of_join("ann", {}) == 403
    assert status_of_join("ann", {"Join-Code": b"\xff"}) == 403
    assert status_of_join("ann", {"Join-Code": "a guess", "join-code": code}) == 403
    assert status_of_join("ann", {"Join-Code": code}) == 200

    # A scene can't unset a setting.
    del server.settings["JOIN_CODE"]
    server.restart()
    assert status_of_join("bo", {}) == status_of_join("cy", {"Join-Code": "a guess"}) == 200


def main():
    # Each check has an empty store of its own.
    for check, settings in [
        (check_large_file, {}),
        (check_longest_body, {}),
        (check_large_sets, {}),
        (check_long_log, {}),
        (check_steering_at_size, {}),
        (check_long_chain, {}),
        (check_most_left_out, {}),
        (check_full_store, {"STET_MEMORY": "200M"}),
        (check_join_code, {"JOIN_CODE": "ciel étoilé"}),
    ]:
        with Server(DATA=check.__name__, **settings) as server:
            check(server)


if __name__ == "__main__":
    main()
