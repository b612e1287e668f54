#!/usr/bin/env python3
"""Sends 2,000 reports at once, whose dumps a store full of small ones has no room for."""
import itertools
import random

from harness import call, crash, dump_count, meanwhile, report, report_all, server, set_limit, store_all, timed, upload

BURST = 2_000
ids = map(str, itertools.count())


def seconds_for(what, site, sizes, reason):
    group = f"/groups/{report(next(ids), [site], 0)['group']}"
    counted, dumps = call("engineer", "GET", group)["reports"], dump_count()
    with timed(f"a burst of {what}") as took:
        answers = report_all([crash(next(ids), [site], size) for size in sizes], connections=BURST)
    assert {answer["reason"] for answer in answers} == {reason}
    assert call("engineer", "GET", group)["reports"] == counted + BURST and dump_count() == dumps
    return took.seconds


def no_room(what, site, sizes):
    assert seconds_for(what, site, sizes, "no_room") < allowed


def fill(name, groups):
    store_all([crash(next(ids), [f"{name}_{i % groups}"], 100, build=str(i // groups)) for i in range(10 * groups)])


def store_another():
    upload(report(next(ids), [f"other_{next(ids)}"], 1), b"x", 1)


def bursts_of_every_kind():
    """Dumps of any size are wanted for each reason in turn, and then for all, while the store keeps changing."""
    set_limit(call("engineer", "GET", "/storage")["used_bytes"] + 1_000_000)
    fill("more", 300)
    # These are spare, and would make room, but the first thousand choices don't reach them.
    store_all([crash(next(ids), ["large_pair"], 345_000, build=build) for build in "12"])
    store_all([crash(next(ids), [site], 1) for site in ["held", "asked_1", "asked_2"]])
    for site in ["asked_1", "asked_2"]:
        call("engineer", "POST", f"/groups/{report(next(ids), [site], 0)['group']}/requests", {"count": 5}, 201)

    kinds = {
        "first_dump": [("new", "1", "air")],
        "new_model": [("held", "1", "pro")],
        "new_build": [("held", "2", "air")],
        "requested": [("asked_1", "1", "air"), ("asked_2", "1", "air")],
    }
    kinds["all of those"] = sum(kinds.values(), [])
    draw = random.Random(1)
    for what, offers in kinds.items():
        crashes = [
            crash(next(ids), [site], draw.randrange(150_000, 300_000), build, model)
            for site, build, model in draw.choices(offers, k=BURST)
        ]
        with timed(f"a burst of {what}, amid uploads") as took, meanwhile("reports and uploads", store_another):
            answers = report_all(crashes, BURST)
        assert {answer["reason"] for answer in answers} == {"no_room"}
        assert took.seconds < allowed


with server():
    set_limit(300_000)
    fill("small", 300)
    # The margin is for a busy machine. A search for each report would take a minute or more.
    allowed = 2 * seconds_for("nothing new", "small_0", [100] * BURST, "nothing_new") + 10
    no_room("one size", "common", [150_000] * BURST)
    no_room("rising sizes", "common", range(150_000, 152_000))

    set_limit(500_000)
    store_all([crash(next(ids), ["large"], 200_000)])
    no_room("one size, beside a large dump", "common", [150_000] * BURST)

    set_limit(550_000)
    assert report(next(ids), ["common"], 150_000)["reason"] == "first_dump"
    assert dump_count() == 2_001
    bursts_of_every_kind()
