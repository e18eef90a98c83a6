#!/usr/bin/env python3
"""Tests and saves policies whose networks have about a million ranges between them."""
from ipaddress import ip_address

from client import allow, call, check_in, define, enroll, grant, running, save_network, test_and_save, timed

BASE = int(ip_address("11.0.0.0"))


def ranges_of(blocks):
    """Each block is the number of a /24, counting from 11.0.0.0."""
    return [f"{ip_address(BASE + 256 * block)}/24" for block in blocks]


def on_443(names):
    return [grant(f"@{name}", 443) for name in names]


def expect_to_save(what, grants):
    test_and_save("web", what, grants)
    assert call("GET", "/applications/web")["allow"] == grants


def take_a_grant_out():
    names = [f"c{i}" for i in range(150)]
    for i, name in enumerate(names):
        save_network(name, ranges_of([2 * i]))
    allow("web", on_443(names))
    for i, name in enumerate(names):
        save_network(name, ranges_of([2 * (150 * j + i) for j in range(5000)]), status=200)
    expect_to_save("a policy that has outgrown the limit, without one grant", on_443(names[1:]))


def need_one_rule():
    allow("web", [])
    names = [f"c{i}" for i in range(300)]
    for i, name in enumerate(names):
        save_network(name, ranges_of([300 * j + i for j in range(5000)]), status=200 if i < 150 else 201)
    expect_to_save("a policy whose networks join up", on_443(names))
    with timed("be sent its one rule", limit=10):
        rules = check_in(web1, ["10.0.0.4"])["add"]
    assert rules == [{"protocol": "tcp", "sources": "11.0.0.0-33.227.95.255", "ports": "443"}]


with running():
    define("web")
    web1 = enroll("web1", ["web"])
    take_a_grant_out()
    need_one_rule()
