#!/usr/bin/env python3
"""Opens data that was saved before there were counts by build.

That release wrote the archive, from the reports of `with_three_groups` in src/scenes.tests. Only the
store's two files of spare room are left out.
"""
import subprocess
from pathlib import Path

from harness import call, report, request, retire, server, totals


def builds():
    listed = call("engineer", "GET", "/builds")["builds"]
    return [(it["build"], it["retired"], it["reports"], it["dumps"], it["bytes"]) for it in listed]


subprocess.run(["tar", "xzf", Path(__file__).parent / "old_data/before_builds.tar.gz"], check=True)

with server():
    groups = call("engineer", "GET", "/groups")["groups"]
    assert [(it["title"], it["reports"]) for it in groups] == [("c", 5), ("b", 4), ("a", 3)]
    assert report("a1", ["a", "main"], 10, build="b1", status=200)["reason"] == "already_uploaded"
    assert call("engineer", "GET", "/groups")["groups"] == groups
    for group in groups:
        assert call("engineer", "GET", f"/groups/{group['id']}/builds")["builds"] == []
    assert call("engineer", "GET", "/groups?build=b1")["groups"] == []
    assert builds() == [("b1", False, 0, 6, 60), ("b2", False, 0, 1, 10)]

    assert retire("b1", dry_run=True) == totals(6, 60, 2)
    b = report("b5", ["b", "main"], 0, build="b2")["group"]
    assert retire("b1", dry_run=True) == totals(5, 50, 1)
    assert retire("b1") == totals(5, 50, 1)

with server():
    assert builds() == [("b1", True, 0, 1, 10), ("b2", False, 1, 1, 10)]
    [kept] = call("engineer", "GET", f"/groups/{b}/dumps")["dumps"]
    with request("engineer", "GET", f"/dumps/{kept['id']}") as reply:
        assert (kept["model"], reply.read()) == ("pro", b"0123456789")
