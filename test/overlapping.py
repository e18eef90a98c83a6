#!/usr/bin/env python3
"""Tests and saves policies over 1,000 networks that overlap, while hosts are being enrolled."""
import itertools
import random
import time
from concurrent.futures import ThreadPoolExecutor
from ipaddress import ip_address

from client import call, check_in, define, enroll, start, timed

FIRST, LAST = int(ip_address("11.0.0.0")), int(ip_address("120.0.0.0"))
numbers = itertools.count()


def save_networks(ranges, status):
    networks = []
    for i in range(1000):
        ends = sorted(draw.sample(range(FIRST, LAST + 1, 256), 2 * ranges))
        addresses = [f"{ip_address(a)}-{ip_address(b - 1)}" for a, b in zip(ends[::2], ends[1::2])]
        call("PUT", f"/networks/n{i}", {"addresses": addresses}, status=status)
        networks.append(addresses)
    return networks


def grant(network, ports):
    return {"network": network, "protocol": "tcp", "ports": str(ports)}


def while_enrolling(action):
    with ThreadPoolExecutor(1) as pool:
        done = pool.submit(action)
        while not done.done():
            enroll(f"new{next(numbers)}", [])
            time.sleep(0.05)
    return done.result()


def test_and_save(what, grants, status=200):
    for method, path in [("POST", "policy/test"), ("PUT", "policy")]:
        with timed(f"{method} {path}, with {what}", limit=10):
            while_enrolling(lambda: call(method, f"/applications/web/{path}", {"allow": grants}, status=status))


def expect_rules(wanted):
    with timed(f"be sent {len(wanted)} rules", limit=10):
        rules = while_enrolling(lambda: check_in(web1, ["10.0.0.4"])["add"])
    assert sorted((rule["sources"], rule["ports"]) for rule in rules) == sorted(wanted)


def on_separate_ports(networks):
    test_and_save("separate ports", [grant(f"n{i}", 10_000 + 2 * i) for i in range(1000)])
    expect_rules([(sources, str(10_000 + 2 * i)) for i in range(1000) for sources in networks[i]])


draw = random.Random(1)
server = start(STET_MEMORY="1G")
try:
    define("web")
    web1 = enroll("web1", ["web"])
    networks = save_networks(100, 201)
    on_separate_ports(networks)
finally:
    server.kill()
