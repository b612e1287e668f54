#!/usr/bin/env python3
"""Sends 2,000 reports of one crash at once, whose dump a store full of small ones has no room for."""
import itertools

from harness import call, crash, report, report_all, server, set_limit, store_all, timed

BURST = 2_000
ids = map(str, itertools.count())


def stored():
    return call("engineer", "GET", "/storage")["dumps"]


def seconds_for(what, site, sizes, reason):
    group = f"/groups/{report(next(ids), [site], 0)['group']}"
    counted, dumps = call("engineer", "GET", group)["reports"], stored()
    with timed(f"a burst of {what}") as took:
        answers = report_all([crash(next(ids), [site], size) for size in sizes], connections=BURST)
    assert {answer["reason"] for answer in answers} == {reason}
    assert call("engineer", "GET", group)["reports"] == counted + BURST and stored() == dumps
    return took.seconds


def no_room(what, site, sizes):
    # The margin is for a busy machine. A search for each report would take a minute or more.
    assert seconds_for(what, site, sizes, "no_room") < 2 * usual + 10


with server():
    set_limit(300_000)
    store_all([crash(next(ids), [f"small_{i % 300}"], 100, build=str(i // 300)) for i in range(3_000)])
    usual = seconds_for("nothing new", "small_0", [100] * BURST, "nothing_new")
    no_room("one size", "common", [150_000] * BURST)
    no_room("rising sizes", "common", range(150_000, 152_000))

    set_limit(500_000)
    store_all([crash(next(ids), ["large"], 200_000)])
    no_room("one size, beside a large dump", "common", [150_000] * BURST)

    set_limit(550_000)
    assert report(next(ids), ["common"], 150_000)["reason"] == "first_dump"
    assert stored() == 2_001
