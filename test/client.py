"""Starts the built server and calls it, for the scripts in this folder."""
import contextlib
import http.client
import json
import os
import subprocess
import threading
import time
from concurrent.futures import ThreadPoolExecutor

ADMIN = "the-administrators-token"
local = threading.local()


def start(**more):
    settings = {**os.environ, **more, "ADMIN_TOKENS": f"root:{ADMIN}"}
    server = subprocess.Popen(
        [os.environ["PROGRAM"]], env=settings, stdout=subprocess.PIPE, stderr=open("log", "a")
    )
    assert server.stdout.readline(), "the server didn't start"
    local.__dict__.clear()
    return server


def peak_megabytes(server):
    with open(f"/proc/{server.pid}/status") as status:
        return next(int(line.split()[1]) for line in status if line.startswith("VmHWM")) // 1024


def send(method, path, body, token, key=None):
    if not hasattr(local, "connection"):
        local.connection = http.client.HTTPConnection("127.0.0.1", int(os.environ["PORT"]), timeout=60)
    headers = {"authorization": f"Bearer {token}", "content-type": "application/json"}
    if key:
        headers["idempotency-key"] = key
    local.connection.request(method, path, body and json.dumps(body), headers)
    reply = local.connection.getresponse()
    return reply.status, reply.read()


def call(method, path, body=None, token=ADMIN, status=200, key=None):
    got, text = send(method, path, body, token, key)
    assert got == status, (method, path, got, text[:300])
    return json.loads(text) if text else None


@contextlib.contextmanager
def timed(what, limit=None):
    began = time.monotonic()
    yield
    took = time.monotonic() - began
    print(f"{took:6.2f} s  {what}", flush=True)
    assert limit is None or took < limit, f"it took over {limit} s to {what}"


def for_each(count, action):
    with ThreadPoolExecutor(16) as pool:
        return list(pool.map(action, range(count)))


def define(name, labels=None):
    call("PUT", f"/applications/{name}", {"labels": labels or [name], "owners": []}, status=201)


def enroll(name, labels):
    return call("POST", "/hosts", {"name": name, "labels": labels}, status=201)["token"]


def check_in(token, addresses, installed=(), status=200, **more):
    body = {"addresses": addresses, "installed": installed, **more}
    return call("POST", "/check-in", body, token, status)
