#!/usr/bin/env python3
"""Pages through a build's groups when there are 200,000 and they tie."""
import random
from collections import Counter

from harness import all_groups, crash, report_all, server, timed

GROUPS = 200_000


def ties_of_every_kind():
    """Adds builds whose ties are large or small, and dense or sparse among the others."""
    draw = random.Random(1)
    sites_of = {
        "common": draw.choices(range(GROUPS), k=GROUPS // 2),
        "uncommon": draw.choices(range(GROUPS), k=GROUPS // 30),
        "rare": draw.choices(range(GROUPS), k=300),
        "skewed": [draw.randrange(draw.choice([10, 300, 10_000])) for _ in range(GROUPS // 20)],
    }
    for build, sites in sites_of.items():
        report_all(crash(f"{build}-{i}", [str(site)], 0, build) for i, site in enumerate(sites))

    sites_of["b1"] = range(GROUPS)
    totals = Counter(site for sites in sites_of.values() for site in sites)
    for build, sites in sites_of.items():
        with timed(f"listing those of {build}") as took:
            listed = all_groups(f"build={build}&")
        ranks = [(count, totals[site], ids[site]) for site, count in Counter(sites).items()]
        assert [(it["build_reports"], it["reports"], it["id"]) for it in listed] == sorted(ranks, reverse=True)
        assert took.seconds < allowed


with server():
    with timed(f"{GROUPS} reports"):
        ids = [answer["group"] for answer in report_all(crash(str(i), [str(i)], 0, "b1") for i in range(GROUPS))]
    with timed("listing all groups") as whole:
        assert len(all_groups()) == GROUPS

    # The margin is for a busy machine. Reading a whole tie for each page would take minutes.
    allowed = 4 * whole.seconds + 5
    with timed("listing those of b1") as took:
        listed = all_groups("build=b1&")
    assert [group["id"] for group in listed] == sorted(ids, reverse=True)
    assert took.seconds < allowed
    ties_of_every_kind()
