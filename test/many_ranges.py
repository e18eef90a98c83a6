#!/usr/bin/env python3
"""Tests and saves policies whose networks have about a million ranges between them."""
from ipaddress import ip_address

from client import call, check_in, define, enroll, start, timed

BASE = int(ip_address("11.0.0.0"))


def save(name, blocks, status):
    """Each block is the number of a /24, counting from 11.0.0.0."""
    addresses = [f"{ip_address(BASE + 256 * block)}/24" for block in blocks]
    call("PUT", f"/networks/{name}", {"addresses": addresses}, status=status)


def on_443(names):
    return [{"network": name, "protocol": "tcp", "ports": "443"} for name in names]


def test_and_save(what, grants):
    with timed(f"test {what}", limit=10):
        call("POST", "/applications/web/policy/test", {"allow": grants})
    with timed("save it", limit=10):
        call("PUT", "/applications/web/policy", {"allow": grants})
    assert call("GET", "/applications/web")["allow"] == grants


def take_a_grant_out():
    names = [f"c{i}" for i in range(150)]
    for i, name in enumerate(names):
        save(name, [2 * i], 201)
    call("PUT", "/applications/web/policy", {"allow": on_443(names)})
    for i, name in enumerate(names):
        save(name, [2 * (150 * j + i) for j in range(5000)], 200)
    test_and_save("a policy that has outgrown the limit, without one grant", on_443(names[1:]))


def need_one_rule():
    call("PUT", "/applications/web/policy", {"allow": []})
    names = [f"c{i}" for i in range(300)]
    for i, name in enumerate(names):
        save(name, [300 * j + i for j in range(5000)], 200 if i < 150 else 201)
    test_and_save("a policy whose networks join up", on_443(names))
    with timed("be sent its one rule", limit=10):
        rules = check_in(web1, ["10.0.0.4"])["add"]
    assert rules == [{"protocol": "tcp", "sources": "11.0.0.0-33.227.95.255", "ports": "443"}]


server = start()
try:
    define("web")
    web1 = enroll("web1", ["web"])
    take_a_grant_out()
    need_one_rule()
finally:
    server.kill()
