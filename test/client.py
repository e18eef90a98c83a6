"""Starts the built server and calls it, for the scripts in this folder."""
import contextlib
import http.client
import json
import os
import subprocess
import threading
import time
from concurrent.futures import ThreadPoolExecutor

ADMIN = "the-administrators-token"
local = threading.local()


@contextlib.contextmanager
def running(**more):
    """Runs the server with these settings, and kills it afterwards."""
    settings = {**os.environ, **more, "ADMIN_TOKENS": f"root:{ADMIN}"}
    server = subprocess.Popen(
        [os.environ["PROGRAM"]], env=settings, stdout=subprocess.PIPE, stderr=open("log", "a")
    )
    try:
        with timed("start the server"):
            assert server.stdout.readline(), "the server didn't start"
        local.__dict__.clear()
        yield server
    finally:
        server.kill()
        server.wait()


def shut_down(server):
    server.terminate()
    assert server.wait(30) == 0


def expect_peak_under(server, megabytes):
    with open(f"/proc/{server.pid}/status") as status:
        peak = next(int(line.split()[1]) for line in status if line.startswith("VmHWM")) // 1024
    assert peak < megabytes, f"the server grew to {peak} MB"


def send(method, path, body, token, key=None):
    if not hasattr(local, "connection"):
        local.connection = http.client.HTTPConnection("127.0.0.1", int(os.environ["PORT"]), timeout=60)
    headers = {"authorization": f"Bearer {token}", "content-type": "application/json"}
    if key:
        headers["idempotency-key"] = key
    local.connection.request(method, path, body and json.dumps(body), headers)
    reply = local.connection.getresponse()
    return reply.status, reply.read()


def call(method, path, body=None, token=ADMIN, status=200, key=None):
    got, text = send(method, path, body, token, key)
    assert got == status, (method, path, got, text[:300])
    return json.loads(text) if text else None


@contextlib.contextmanager
def timed(what, limit=None):
    began = time.monotonic()
    yield
    took = time.monotonic() - began
    print(f"{took:6.2f} s  {what}", flush=True)
    assert limit is None or took < limit, f"it took over {limit} s to {what}"


def for_each(count, action):
    with ThreadPoolExecutor(16) as pool:
        return list(pool.map(action, range(count)))


def meanwhile(action, other, pause):
    """Calls `other(turn)` over and over until `action` ends. Returns the action's result, the
    longest that `other` had to wait, and how long the action took."""
    began, waits = time.monotonic(), []
    with ThreadPoolExecutor(1) as pool:
        result = pool.submit(action)
        while not result.done():
            sent = time.monotonic()
            other(len(waits))
            waits.append(time.monotonic() - sent)
            time.sleep(pause)
    return result.result(), max(waits, default=0), time.monotonic() - began


def define(name, labels=None, owners=(), status=201):
    call("PUT", f"/applications/{name}", {"labels": labels or [name], "owners": owners}, status=status)


def enroll(name, labels):
    return call("POST", "/hosts", {"name": name, "labels": labels}, status=201)["token"]


def relabel(name, labels):
    call("PUT", f"/hosts/{name}/labels", {"labels": labels})


def retire(name):
    call("DELETE", f"/hosts/{name}", status=204)


def check_in(token, addresses, installed=(), status=200, **more):
    body = {"addresses": addresses, "installed": installed, **more}
    return call("POST", "/check-in", body, token, status)


def save_network(name, addresses, left_out=(), gives_way=False, status=201):
    body = {"addresses": addresses, "except": left_out, "gives_way": gives_way}
    return call("PUT", f"/networks/{name}", body, status=status)


def grant(source, ports, protocol="tcp"):
    """The source is an application such as "web", or a network such as "@office"."""
    field = "network" if source.startswith("@") else "from"
    return {field: source.lstrip("@"), "protocol": protocol, "ports": str(ports)}


def allow(application, grants, **more):
    return call("PUT", f"/applications/{application}/policy", {"allow": grants}, **more)


def test_policy(application, grants, **more):
    return call("POST", f"/applications/{application}/policy/test", {"allow": grants}, **more)


def test_and_save(application, what, grants, status=200, run=lambda request: request()):
    """Each of the two requests is passed to `run`, and may take ten seconds."""
    with timed(f"test {what}", limit=10):
        run(lambda: test_policy(application, grants, status=status))
    with timed("save it", limit=10):
        run(lambda: allow(application, grants, status=status))


def connections(sources, ports, protocol="tcp"):
    return [{"source": source, "protocol": protocol, "port": port} for source in sources for port in ports]


def report(token, accepted, status=200):
    """Unless the report is refused, every connection has to be recorded."""
    receipt = call("POST", "/connections", {"connections": accepted}, token, status)
    assert status != 200 or receipt == {"recorded": len(accepted), "unknown_sources": []}
