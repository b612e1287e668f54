#!/usr/bin/env python3
"""Retires a build of 300,000 dumps while reports arrive. Storing them takes some minutes.

After `stet build`, run it as: PROGRAM=$PWD/tmp/main PORT=8099 slow/large_build.py
"""
import itertools
import os
import random
import sys
import tempfile
from pathlib import Path

sys.path.insert(0, str(Path(__file__).resolve().parent.parent / "test"))
from harness import call, crash, meanwhile, report, report_all, retire, server, set_limit, store_all, timed, totals

DUMPS = int(os.environ.get("DUMPS", 300_000))
numbers = itertools.count()


def retire_amid_reports(build, dry_run):
    with meanwhile("reports", lambda: report(f"meanwhile-{next(numbers)}", ["meanwhile"], 0, build="new")) as waits:
        with timed(f"{'a dry run of' if dry_run else 'retiring'} {build}"):
            reply = retire(build, dry_run)
    assert max(waits) < 5
    return reply


def listed(build):
    [found] = [it for it in call("engineer", "GET", "/builds")["builds"] if it["build"] == build]
    return found["retired"], found["dumps"]


def check_retiring(build, deleted, emptied):
    expected = totals(deleted, deleted, emptied)
    assert retire_amid_reports(build, dry_run=True) == expected and listed(build) == (False, DUMPS)
    assert retire_amid_reports(build, dry_run=False) == expected and listed(build) == (True, DUMPS - deleted)


def small_groups():
    store_all([crash(str(i), [f"site_{i // 5}"], 1, "b1", f"m{i % 5}") for i in range(DUMPS)])
    check_retiring("b1", deleted=DUMPS, emptied=DUMPS // 5)


def drawn_groups():
    """One group has half of the dumps, and others have from one to thousands. Some are live."""
    draw = random.Random(1)
    sites = [str(draw.randrange(draw.choice([1, 1, 1, 10, 1_000, DUMPS]))) for _ in range(DUMPS)]
    groups = sorted(set(sites))
    live = draw.sample(groups, len(groups) // 3)
    store_all([crash(str(i), [site], 1, "b1", f"m{i}") for i, site in enumerate(sites)])
    report_all(crash(f"new-{site}", [site], 0, "new") for site in live)
    check_retiring("b1", deleted=DUMPS - len(live), emptied=len(groups) - len(live))


for scene in [small_groups, drawn_groups]:
    with tempfile.TemporaryDirectory() as folder:
        os.chdir(folder)
        with server():
            set_limit(DUMPS)
            scene()
