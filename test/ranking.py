#!/usr/bin/env python3
"""Pages through a build's groups when there are 200,000 and they tie."""
from harness import all_groups, crash, report_all, server, timed

GROUPS = 200_000

with server():
    with timed(f"{GROUPS} reports"):
        ids = [answer["group"] for answer in report_all(crash(str(i), [str(i)], 0, "b1") for i in range(GROUPS))]
    with timed("listing all groups") as whole:
        assert len(all_groups()) == GROUPS

    # The margin is for a busy machine. Reading a whole tie for each page would take minutes.
    allowed = 4 * whole.seconds + 5
    with timed("listing those of b1") as took:
        listed = all_groups("build=b1&")
    assert [group["id"] for group in listed] == sorted(ids, reverse=True)
    assert took.seconds < allowed
