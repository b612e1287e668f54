#!/usr/bin/env python3
"""Runs the built server on real sockets and files, with large inputs and many callers at once."""
import hashlib
import http.client
import json
import os
import select
import socket
import threading
import time
from concurrent.futures import ThreadPoolExecutor

from harness import call, dump_files, report, request, server, set_limit, timed, token, upload, wait_for

MIB = 1 << 20
MAX_BYTES = 1 << 50
DUMP_MIB = int(os.environ.get("DUMP_MIB", 256))
SMALL_DUMPS = int(os.environ.get("SMALL_DUMPS", 2_000))


def longest_reports():
    for id, calls in [("many", ["f"] * 262_000), ("most", [""] * 349_000), ("long", ["é" * 174_000])]:
        with timed(f"a report of 1 MiB ({id})"):
            group = report(id, calls, 1)["group"]
            assert call("engineer", "GET", f"/groups/{group}/signatures")["signatures"][0]["calls"] == calls


def crowded_groups():
    """Fills two groups with small dumps, merges them, and then displaces as many as one change may."""
    def add(i):
        answer = report(f"small-{i}", [f"crowded_{i % 2}"], 1, build=str(i))
        report(f"small-{i}", [f"crowded_{i % 2}"], 1, build=str(i), status=200)
        upload(answer, b"x", 1)
        return answer["group"]

    set_limit(SMALL_DUMPS)
    with timed(f"{SMALL_DUMPS} reports, repeats and uploads"), ThreadPoolExecutor(16) as pool:
        source, target = set(pool.map(add, range(SMALL_DUMPS)))
    with timed("merging them"):
        merged = call("engineer", "POST", f"/groups/{source}/merge", {"into": target})
    assert merged["reports"] == merged["dumps"] == SMALL_DUMPS
    with timed("refusing to displace 1001"):
        assert set_limit(SMALL_DUMPS - 1_001, status=409)["error"] == "step_too_large"
    oversized_reports()
    with timed("displacing 1000"):
        assert report("wide", ["wide"], 1_000)["reason"] == "first_dump"


def oversized_reports():
    """In a full store, a dump that's too large is declined as quickly as one that adds nothing."""
    def seconds_for(reason, calls, size):
        began = time.monotonic()
        with timed(f"60 reports at once ({reason})"), ThreadPoolExecutor(60) as pool:
            assert set(pool.map(lambda i: report(f"{reason}-{i}", calls, size)["reason"], range(60))) == {reason}
        return time.monotonic() - began

    call("admin", "PUT", "/storage", {"max_dump_bytes": 1_000})
    usual = seconds_for("nothing_new", ["crowded_0"], 1)
    # The margin is for a busy machine.
    assert seconds_for("too_large", ["oversized"], 1_500) < 2 * usual + 2
    call("admin", "PUT", "/storage", {"max_dump_bytes": MAX_BYTES})


def one_dump_many_times():
    """Sends one dump on many connections, which reach different cores, and counts its files."""
    copies = 16
    begun = threading.Barrier(copies + 1)
    counted = threading.Event()

    def chunks():
        yield b"x"
        begun.wait(60)
        counted.wait(60)
        yield b"y"

    def send(_):
        with request("laptop", "PUT", path, chunks(), {"Content-Length": 2}) as reply:
            return reply.status

    set_limit(2)
    path = f"/dumps/{report('often', ['often'], 2)['dump_id']}"
    with ThreadPoolExecutor(copies) as pool:
        statuses = pool.map(send, range(copies))
        begun.wait(60)
        time.sleep(1)
        arriving = dump_files()
        counted.set()
    assert arriving <= 1, arriving
    assert sorted(statuses) == [204] + [409] * (copies - 1)
    with request("admin", "DELETE", path) as reply:
        assert reply.status == 204
    set_limit(0)


def withdraw(id):
    with request("admin", "DELETE", f"/invitations/{id}") as reply:
        assert reply.status == 204


def correct(id, size):
    assert call("laptop", "PUT", f"/invitations/{id}/size", {"dump_bytes": size})["bytes"] == size


def cut_off_uploads(name, cut_off, refusal):
    """Changes an invitation while one upload of it runs at full speed, and others wait. Returns its id."""
    copies = 8
    size = 2 * DUMP_MIB * MIB
    head = lambda id: (
        f"PUT /dumps/{id} HTTP/1.1\r\nHost: localhost\r\nContent-Length: {size}\r\n"
        f"Authorization: Bearer {token('laptop')}\r\n\r\n"
    ).encode()

    def send(id):
        with socket.create_connection(("127.0.0.1", int(os.environ["PORT"])), timeout=60) as connection:
            connection.sendall(head(id))
            for _ in range(4 * DUMP_MIB):
                readable, writable, _ = select.select([connection], [connection], [], 60)
                if readable or not writable:
                    break
                connection.send(bytes(MIB // 4))
                sent.append(1)
            reply = http.client.HTTPResponse(connection)
            reply.begin()
            return reply.status, json.loads(reply.read())["error"]

    set_limit(size)
    id, sent = report(name, [name], size)["dump_id"], []
    with ThreadPoolExecutor(copies) as pool:
        replies = pool.map(send, [id] * copies)
        wait_for(lambda: dump_files() == 1 and len(sent) > DUMP_MIB)
        with timed(f"cutting off its uploads ({name})"):
            cut_off(id)
            assert list(replies) == [refusal] * copies
    wait_for(lambda: dump_files() == 0)
    return id


def withdrawn_uploads():
    cut_off_uploads("withdrawn", withdraw, (404, "invitation_closed"))
    set_limit(0)


def corrected_uploads():
    id = cut_off_uploads("corrected", lambda id: correct(id, 1), (413, "too_large"))
    set_limit(MAX_BYTES)
    correct(id, MAX_BYTES)
    withdraw(id)
    set_limit(0)


def large_dump():
    block = os.urandom(MIB)
    chunks = lambda: (i.to_bytes(8, "big") + block[8:] for i in range(DUMP_MIB))
    set_limit(SMALL_DUMPS + DUMP_MIB * MIB)
    answer = report("large", ["large"], DUMP_MIB * MIB)
    with timed(f"uploading {DUMP_MIB} MiB"):
        upload(answer, chunks(), DUMP_MIB * MIB)
    return answer["dump_id"], digest(chunks())


def digest(chunks):
    hash = hashlib.sha256()
    for chunk in chunks:
        hash.update(chunk)
    return hash.hexdigest()


with server():
    longest_reports()
    one_dump_many_times()
    withdrawn_uploads()
    corrected_uploads()
    crowded_groups()
    dump_id, sent = large_dump()

with server():
    size = SMALL_DUMPS + DUMP_MIB * MIB
    expected = {
        "limit_bytes": size,
        "max_dump_bytes": MAX_BYTES,
        "used_bytes": size,
        "dumps": SMALL_DUMPS - 999,
        "invitations": 1,
    }
    assert call("engineer", "GET", "/storage") == expected
    with timed("downloading it"), request("engineer", "GET", f"/dumps/{dump_id}") as reply:
        assert digest(iter(lambda: reply.read(MIB), b"")) == sent
