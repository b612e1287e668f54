#!/usr/bin/env python3
"""Retires a build of 20,000 dumps while reports arrive, and kills the server partway through."""
import itertools
import os
import threading
import time
from concurrent.futures import ThreadPoolExecutor
from contextlib import contextmanager

from harness import all_groups, call, dump_files, report, server, set_limit, timed, upload, wait_for

# Half are in one group, and the rest in groups of two. Half of the small groups are live.
DUMPS = int(os.environ.get("DUMPS", 20_000))
PAIRS = DUMPS // 4
KEPT = PAIRS // 2
numbers = itertools.count()


def add(i):
    site = f"pair_{i % PAIRS}" if i < 2 * PAIRS else "crowded"
    crash = {"id": f"old-{i}", "model": f"m{i}", "build": "old", "calls": [site], "dump_bytes": 1}
    upload(call("laptop", "POST", "/reports", crash, 201), b"x", 1)
    if i < KEPT:
        report(f"new-{i}", [site], 0, build="new")


def retire(dry_run=False):
    return call("admin", "POST", "/builds/retire", {"build": "old", "dry_run": dry_run})


def stored():
    return call("engineer", "GET", "/storage")["dumps"]


@contextmanager
def reports_meanwhile():
    """Eight laptops report without a pause. Yields the dumps stored before and after each report."""
    def send(_):
        while not done.is_set():
            before, sent = stored(), time.monotonic()
            report(f"meanwhile-{next(numbers)}", ["meanwhile"], 0, build="new")
            waits.append(time.monotonic() - sent)
            seen.append((before, stored()))

    done, waits, seen = threading.Event(), [], []
    with ThreadPoolExecutor(8) as pool:
        senders = pool.map(send, range(8))
        try:
            wait_for(lambda: seen)
            yield seen
        finally:
            done.set()
        list(senders)
    print(f"{len(waits)} reports meanwhile, of which the slowest took {max(waits):.2f} s")


with ThreadPoolExecutor(16) as pool, server():
    set_limit(DUMPS)
    with timed(f"{DUMPS} reports and uploads"):
        list(pool.map(add, range(DUMPS)))
    with timed("paging through their groups, which nearly all tie"):
        ids = [group["id"] for group in all_groups("build=old&")]
    assert len(ids) == len(set(ids)) == PAIRS + 1

    with reports_meanwhile(), timed("a dry run"):
        planned = retire(dry_run=True)
    assert planned == {"dumps_deleted": DUMPS - KEPT, "bytes_freed": DUMPS - KEPT, "groups_emptied": PAIRS - KEPT + 1}
    assert stored() == DUMPS

    pool.submit(retire)
    wait_for(lambda: stored() < DUMPS)

with server():
    left, planned = stored(), retire(dry_run=True)
    assert call("engineer", "GET", "/builds")["builds"][1]["retired"]
    with reports_meanwhile() as seen, timed(f"finishing, with {left} dumps left"):
        assert retire() == planned
    # A report was answered between two batches, unless the kill came so late that few were left.
    assert left < DUMPS // 2 or any(left > before and after > KEPT for before, after in seen)
    assert planned["dumps_deleted"] == left - KEPT
    assert call("engineer", "GET", "/builds")["builds"] == [
        {"build": "new", "retired": False, "reports": KEPT + next(numbers), "dumps": 0, "bytes": 0},
        {"build": "old", "retired": True, "reports": DUMPS, "dumps": KEPT, "bytes": KEPT},
    ]
    with timed("deleting their files"):
        wait_for(lambda: dump_files() == KEPT)
