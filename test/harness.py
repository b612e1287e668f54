"""Starts the built server and calls it, for the scripts in this folder."""
import http.client
import json
import os
import subprocess
import time
from contextlib import closing, contextmanager

ROLES = {"laptop": 0, "engineer": 1, "admin": 2}


def token(name):
    return f"{name}-0123456789abcdef"


@contextmanager
def server():
    """Runs the server until the block ends, and then kills it without warning."""
    with open("tokens", "w") as file:
        file.writelines(f"{name} {role} {token(name)}\n" for name, role in ROLES.items())
    with open("server.log", "ab") as log:
        process = subprocess.Popen(
            [os.environ["PROGRAM"]], env={**os.environ, "TOKENS": "tokens"}, stdout=subprocess.PIPE, stderr=log
        )
    try:
        assert process.stdout.readline(), "the server didn't start"
        yield
    finally:
        process.kill()
        process.wait()


@contextmanager
def request(name, method, path, body=None, headers=None):
    with closing(http.client.HTTPConnection("127.0.0.1", int(os.environ["PORT"]), timeout=300)) as connection:
        connection.request(method, path, body, {"Authorization": f"Bearer {token(name)}", **(headers or {})})
        yield connection.getresponse()


def call(name, method, path, value=None, status=200):
    body = None if value is None else json.dumps(value, separators=(",", ":"))
    with request(name, method, path, body, {"Content-Type": "application/json"}) as reply:
        text = reply.read()
        assert reply.status == status, (method, path, reply.status, text[:200])
        return json.loads(text)


def report(id, calls, size, build="1", status=201):
    crash = {"id": id, "model": "air", "build": build, "calls": calls, "dump_bytes": size}
    return call("laptop", "POST", "/reports", crash, status)


def upload(answer, chunks, size):
    with request("laptop", "PUT", f"/dumps/{answer['dump_id']}", chunks, {"Content-Length": size}) as reply:
        assert reply.status == 204, (reply.status, reply.read())


def set_limit(size, status=200):
    return call("admin", "PUT", "/storage", {"limit_bytes": size}, status)


@contextmanager
def timed(what):
    began = time.monotonic()
    yield
    print(f"{what}: {time.monotonic() - began:.2f} s", flush=True)


def dump_files():
    return sum(not name.startswith("-") for name in os.listdir("data/blobs"))


def wait_for(condition):
    deadline = time.monotonic() + 60
    while not condition():
        assert time.monotonic() < deadline
        time.sleep(0.01)
