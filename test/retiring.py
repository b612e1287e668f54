#!/usr/bin/env python3
"""Retires a build of 20,000 dumps while reports arrive, and kills the server partway through."""
import itertools
import os
from concurrent.futures import ThreadPoolExecutor

from harness import (
    all_groups, call, dump_count, dump_files, meanwhile, report, retire, server, set_limit, timed, totals, upload,
    wait_for,
)

# Half are in one group, and the rest in groups of two. Half of the small groups are live.
DUMPS = int(os.environ.get("DUMPS", 20_000))
PAIRS = DUMPS // 4
KEPT = PAIRS // 2
numbers = itertools.count()


def add(i):
    site = f"pair_{i % PAIRS}" if i < 2 * PAIRS else "crowded"
    crash = {"id": f"old-{i}", "model": f"m{i}", "build": "old", "calls": [site], "dump_bytes": 1}
    upload(call("laptop", "POST", "/reports", crash, 201), b"x", 1)
    if i < KEPT:
        report(f"new-{i}", [site], 0, build="new")


def report_again():
    """Sends a report with no dump, and returns how many dumps were stored before and after it."""
    before = dump_count()
    report(f"meanwhile-{next(numbers)}", ["meanwhile"], 0, build="new")
    return before, dump_count()


with ThreadPoolExecutor(16) as pool, server():
    set_limit(DUMPS)
    with timed(f"{DUMPS} reports and uploads"):
        list(pool.map(add, range(DUMPS)))
    with timed("paging through their groups, which nearly all tie"):
        ids = [group["id"] for group in all_groups("build=old&")]
    assert len(ids) == len(set(ids)) == PAIRS + 1

    with meanwhile("reports", report_again, callers=8), timed("a dry run"):
        planned = retire("old", dry_run=True)
    assert planned == totals(DUMPS - KEPT, DUMPS - KEPT, PAIRS - KEPT + 1)
    assert dump_count() == DUMPS

    pool.submit(retire, "old")
    wait_for(lambda: dump_count() < DUMPS)

with server():
    left, planned = dump_count(), retire("old", dry_run=True)
    assert call("engineer", "GET", "/builds")["builds"][1]["retired"]
    seen = []
    with meanwhile("reports", lambda: seen.append(report_again()), callers=8):
        with timed(f"finishing, with {left} dumps left"):
            assert retire("old") == planned
    # A report was answered between two batches, unless the kill came so late that few were left.
    assert left < DUMPS // 2 or any(left > before and after > KEPT for before, after in seen)
    assert planned["dumps_deleted"] == left - KEPT
    assert call("engineer", "GET", "/builds")["builds"] == [
        {"build": "new", "retired": False, "reports": KEPT + next(numbers), "dumps": 0, "bytes": 0},
        {"build": "old", "retired": True, "reports": DUMPS, "dumps": KEPT, "bytes": KEPT},
    ]
    with timed("deleting their files"):
        wait_for(lambda: dump_files() == KEPT)
