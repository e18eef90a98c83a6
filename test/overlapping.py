#!/usr/bin/env python3
"""Tests and saves policies over 1,000 networks that overlap, while hosts are being enrolled."""
import itertools
import random
from ipaddress import ip_address

from client import (
    allow, check_in, define, enroll, expect_peak_under, grant, meanwhile, running, save_network,
    test_and_save, timed,
)

FIRST, LAST = int(ip_address("11.0.0.0")), int(ip_address("120.0.0.0"))
numbers = itertools.count()


def draw_networks(ranges, status):
    networks = []
    for i in range(1000):
        ends = sorted(draw.sample(range(FIRST, LAST + 1, 256), 2 * ranges))
        addresses = [f"{ip_address(a)}-{ip_address(b - 1)}" for a, b in zip(ends[::2], ends[1::2])]
        save_network(f"n{i}", addresses, status=status)
        networks.append(addresses)
    return networks


def while_enrolling(action):
    return meanwhile(action, lambda _: enroll(f"new{next(numbers)}", []), pause=0.05)[0]


def expect_to_be_cheap(what, grants, status=200):
    allow("web", [])
    test_and_save("web", f"a policy with {what}", grants, status, run=while_enrolling)
    expect_peak_under(server, 400)


def expect_rules(wanted):
    with timed(f"be sent {len(wanted)} rules", limit=10):
        rules = while_enrolling(lambda: check_in(web1, ["10.0.0.4"])["add"])
    assert sorted((rule["sources"], rule["ports"]) for rule in rules) == sorted(wanted)


def on_separate_ports(networks):
    expect_to_be_cheap("separate ports", [grant(f"@n{i}", 10_000 + 2 * i) for i in range(1000)])
    expect_rules([(sources, str(10_000 + 2 * i)) for i in range(1000) for sources in networks[i]])


def on_ports_that_meet():
    """However the ports lie, the work goes by the ranges and the rules."""
    apart = [grant(f"@n{i}", 10_000 + 2 * i) for i in range(999)]
    save_network("wide", ["11.0.0.0-99.255.255.255"])
    expect_to_be_cheap("a wide network on every port", apart + [grant("@wide", "1-65535")])
    save_network("wide", ["11.0.0.0-119.255.255.255"], status=200)
    expect_rules([("11.0.0.0-119.255.255.255", "1-65535")])

    expect_to_be_cheap("neighboring ports", [grant(f"@n{i}", 10_000 + i) for i in range(600)])
    expect_to_be_cheap("ports within ports", [grant(f"@n{i}", f"{10_000 - i}-{10_000 + i}") for i in range(1000)])
    for widest in [1, 5, 50, 5000]:
        starts = [draw.randrange(1, 60_000) for _ in range(1000)]
        ports = [f"{first}-{first + draw.randrange(widest)}" for first in starts]
        expect_to_be_cheap(f"drawn ranges of up to {widest} ports", [grant(f"@n{i}", ports[i]) for i in range(1000)])


def over_the_limit():
    """A policy is refused as cheaply, and a host that it has outgrown still loses access."""
    apart = [grant(f"@n{i}", 10_000 + 2 * i) for i in range(1000)]
    allow("web", apart)
    draw_networks(250, 200)
    stale = [{"protocol": "tcp", "sources": "10.0.0.9", "ports": "10000-12000"}]
    with timed("take a rule away while it's over the limit", limit=10):
        changes = while_enrolling(lambda: check_in(web1, ["10.0.0.4"], stale))
    assert changes == {"add": [], "remove": stale, "contested": [], "partial": True}
    expect_to_be_cheap("too many rules", apart, status=409)


draw = random.Random(1)
with running(STET_MEMORY="1G") as server:
    define("web")
    web1 = enroll("web1", ["web"])
    networks = draw_networks(100, 201)
    on_separate_ports(networks)
    on_ports_that_meet()
    over_the_limit()
