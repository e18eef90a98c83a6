#!/usr/bin/env python3
"""Tests and saves policies over 1,000 networks that overlap, while hosts are being enrolled."""
import itertools
import random
import time
from concurrent.futures import ThreadPoolExecutor
from ipaddress import ip_address

from client import call, check_in, define, enroll, peak_megabytes, start, timed

FIRST, LAST = int(ip_address("11.0.0.0")), int(ip_address("120.0.0.0"))
numbers = itertools.count()


def save_networks(ranges, status):
    networks = []
    for i in range(1000):
        ends = sorted(draw.sample(range(FIRST, LAST + 1, 256), 2 * ranges))
        addresses = [f"{ip_address(a)}-{ip_address(b - 1)}" for a, b in zip(ends[::2], ends[1::2])]
        call("PUT", f"/networks/n{i}", {"addresses": addresses}, status=status)
        networks.append(addresses)
    return networks


def grant(network, ports):
    return {"network": network, "protocol": "tcp", "ports": str(ports)}


def while_enrolling(action):
    with ThreadPoolExecutor(1) as pool:
        done = pool.submit(action)
        while not done.done():
            enroll(f"new{next(numbers)}", [])
            time.sleep(0.05)
    return done.result()


def test_and_save(what, grants, status=200):
    call("PUT", "/applications/web/policy", {"allow": []})
    for method, path in [("POST", "policy/test"), ("PUT", "policy")]:
        with timed(f"{method} {path}, with {what}", limit=10):
            while_enrolling(lambda: call(method, f"/applications/web/{path}", {"allow": grants}, status=status))
        assert peak_megabytes(server) < 400, f"the server grew to {peak_megabytes(server)} MB"


def expect_rules(wanted):
    with timed(f"be sent {len(wanted)} rules", limit=10):
        rules = while_enrolling(lambda: check_in(web1, ["10.0.0.4"])["add"])
    assert sorted((rule["sources"], rule["ports"]) for rule in rules) == sorted(wanted)


def on_separate_ports(networks):
    test_and_save("separate ports", [grant(f"n{i}", 10_000 + 2 * i) for i in range(1000)])
    expect_rules([(sources, str(10_000 + 2 * i)) for i in range(1000) for sources in networks[i]])


def on_ports_that_meet():
    """However the ports lie, the work goes by the ranges and the rules."""
    apart = [grant(f"n{i}", 10_000 + 2 * i) for i in range(999)]
    call("PUT", "/networks/wide", {"addresses": ["11.0.0.0-99.255.255.255"]}, status=201)
    test_and_save("a wide network on every port", apart + [grant("wide", "1-65535")])
    call("PUT", "/networks/wide", {"addresses": ["11.0.0.0-119.255.255.255"]})
    expect_rules([("11.0.0.0-119.255.255.255", "1-65535")])

    test_and_save("neighboring ports", [grant(f"n{i}", 10_000 + i) for i in range(600)])
    test_and_save("ports within ports", [grant(f"n{i}", f"{10_000 - i}-{10_000 + i}") for i in range(1000)])
    for widest in [1, 5, 50, 5000]:
        starts = [draw.randrange(1, 60_000) for _ in range(1000)]
        ports = [f"{first}-{first + draw.randrange(widest)}" for first in starts]
        test_and_save(f"drawn ranges of up to {widest} ports", [grant(f"n{i}", ports[i]) for i in range(1000)])


def over_the_limit():
    """A policy is refused as cheaply, and a host that it has outgrown still loses access."""
    apart = [grant(f"n{i}", 10_000 + 2 * i) for i in range(1000)]
    call("PUT", "/applications/web/policy", {"allow": apart})
    save_networks(250, 200)
    stale = [{"protocol": "tcp", "sources": "10.0.0.9", "ports": "10000-12000"}]
    with timed("take a rule away while it's over the limit", limit=10):
        changes = while_enrolling(lambda: check_in(web1, ["10.0.0.4"], stale))
    assert changes == {"add": [], "remove": stale, "contested": [], "partial": True}
    test_and_save("too many rules", apart, status=409)


draw = random.Random(1)
server = start(STET_MEMORY="1G")
try:
    define("web")
    web1 = enroll("web1", ["web"])
    networks = save_networks(100, 201)
    on_separate_ports(networks)
    on_ports_that_meet()
    over_the_limit()
finally:
    server.kill()
