"""Starts the built server and calls it, for the scripts in this folder."""
import asyncio
import http.client
import json
import os
import re
import resource
import subprocess
import threading
import time
from concurrent.futures import ThreadPoolExecutor
from contextlib import closing, contextmanager
from types import SimpleNamespace

ROLES = {"laptop": 0, "engineer": 1, "admin": 2}


def token(name):
    return f"{name}-0123456789abcdef"


@contextmanager
def server():
    """Runs the server until the block ends, and then kills it without warning."""
    with open("tokens", "w") as file:
        file.writelines(f"{name} {role} {token(name)}\n" for name, role in ROLES.items())
    with open("server.log", "ab") as log:
        process = subprocess.Popen(
            [os.environ["PROGRAM"]], env={**os.environ, "TOKENS": "tokens"}, stdout=subprocess.PIPE, stderr=log
        )
    try:
        assert process.stdout.readline(), "the server didn't start"
        yield
    finally:
        process.kill()
        process.wait()


@contextmanager
def request(name, method, path, body=None, headers=None):
    with closing(http.client.HTTPConnection("127.0.0.1", int(os.environ["PORT"]), timeout=300)) as connection:
        connection.request(method, path, body, {"Authorization": f"Bearer {token(name)}", **(headers or {})})
        yield connection.getresponse()


def call(name, method, path, value=None, status=200):
    body = None if value is None else json.dumps(value, separators=(",", ":"))
    with request(name, method, path, body, {"Content-Type": "application/json"}) as reply:
        text = reply.read()
        assert reply.status == status, (method, path, reply.status, text[:200])
        return json.loads(text)


def crash(id, calls, size, build="1", model="air"):
    return {"id": id, "model": model, "build": build, "calls": calls, "dump_bytes": size}


def report(id, calls, size, build="1", status=201):
    return call("laptop", "POST", "/reports", crash(id, calls, size, build), status)


def upload(answer, chunks, size):
    with request("laptop", "PUT", f"/dumps/{answer['dump_id']}", chunks, {"Content-Length": size}) as reply:
        assert reply.status == 204, (reply.status, reply.read())


def call_all(method, paths_and_bodies, status, connections):
    """Makes a laptop's calls on this many connections at once, and returns the replies' bodies in order."""
    waiting, bodies = enumerate(paths_and_bodies), {}

    async def send():
        reader, writer = await asyncio.open_connection("127.0.0.1", int(os.environ["PORT"]))
        for at, (path, body) in waiting:
            writer.write(
                f"{method} {path} HTTP/1.1\r\nHost: localhost\r\nAuthorization: Bearer {token('laptop')}\r\n"
                f"Content-Type: application/json\r\nContent-Length: {len(body)}\r\n\r\n".encode() + body
            )
            head = await reader.readuntil(b"\r\n\r\n")
            length = re.search(rb"content-length: (\d+)", head, re.IGNORECASE)
            bodies[at] = await reader.readexactly(int(length[1]) if length else 0)
            assert int(head.split()[1]) == status, (method, path, head.splitlines()[0], bodies[at])
        writer.close()

    async def send_all():
        await asyncio.gather(*(send() for _ in range(connections)))

    _, most_files = resource.getrlimit(resource.RLIMIT_NOFILE)
    resource.setrlimit(resource.RLIMIT_NOFILE, (most_files, most_files))
    asyncio.run(send_all())
    return [bodies[at] for at in range(len(bodies))]


def report_all(crashes, connections=128):
    calls = (("/reports", json.dumps(each).encode()) for each in crashes)
    return [json.loads(body) for body in call_all("POST", calls, 201, connections)]


def store_all(crashes):
    """Reports a list of crashes, and then uploads all their dumps."""
    invited = zip(report_all(crashes), crashes)
    call_all("PUT", ((f"/dumps/{answer['dump_id']}", b"x" * each["dump_bytes"]) for answer, each in invited), 204, 64)


def all_groups(query=""):
    groups, cursor = [], ""
    while cursor is not None:
        page = call("engineer", "GET", f"/groups?{query}limit=200&from={cursor}")
        groups += page["groups"]
        cursor = page.get("next")
    return groups


def set_limit(size, status=200):
    return call("admin", "PUT", "/storage", {"limit_bytes": size}, status)


def dump_count():
    return call("engineer", "GET", "/storage")["dumps"]


def retire(build, dry_run=False):
    return call("admin", "POST", "/builds/retire", {"build": build, "dry_run": dry_run})


def totals(dumps_deleted, bytes_freed, groups_emptied):
    """What `retire` should reply."""
    return {"dumps_deleted": dumps_deleted, "bytes_freed": bytes_freed, "groups_emptied": groups_emptied}


@contextmanager
def timed(what):
    """Prints how long the block took, and then has that in the `seconds` of what it yields."""
    began, took = time.monotonic(), SimpleNamespace()
    yield took
    took.seconds = time.monotonic() - began
    print(f"{what}: {took.seconds:.2f} s", flush=True)


@contextmanager
def meanwhile(what, act, callers=1):
    """Has each caller repeat `act` without a pause during the block. Yields a list of the seconds that each took."""
    done, waits = threading.Event(), []

    def repeat(_):
        while not done.is_set():
            began = time.monotonic()
            act()
            waits.append(time.monotonic() - began)

    with ThreadPoolExecutor(callers) as pool:
        results = pool.map(repeat, range(callers))
        try:
            wait_for(lambda: waits)
            yield waits
        finally:
            done.set()
        list(results)  # This raises any caller's failure.
    print(f"{len(waits)} {what} meanwhile, of which the slowest took {max(waits):.2f} s")


def dump_files():
    return sum(not name.startswith("-") for name in os.listdir("data/blobs"))


def wait_for(condition):
    deadline = time.monotonic() + 60
    while not condition():
        assert time.monotonic() < deadline
        time.sleep(0.01)
