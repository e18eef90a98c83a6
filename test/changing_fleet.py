#!/usr/bin/env python3
"""Has a host whose rules take long to work out check in, while the fleet keeps changing."""
import time
from concurrent.futures import ThreadPoolExecutor
from ipaddress import ip_address

from client import call, check_in, define, enroll, start, timed

BASE = ip_address("11.0.0.0")


def save(name, addresses, status):
    call("PUT", f"/networks/{name}", {"addresses": addresses}, status=status)


def set_up(ranges=190):
    for i in range(999):
        save(f"n{i}", [str(BASE + i)], 201)
    grants = [{"network": f"n{i}", "protocol": "tcp", "ports": str(10_000 + 2 * i)} for i in range(999)]
    grants.append({"from": "lb", "protocol": "tcp", "ports": "8080"})
    call("PUT", "/applications/web/policy", {"allow": grants})
    for i in range(999):
        starts = [BASE + 2000 * j + i for j in range(ranges)]
        save(f"n{i}", [f"{first}-{first + 999}" for first in starts], 200)


def rule_for(address):
    return {"protocol": "tcp", "sources": address, "ports": "8080"}


def while_changing(what, change, token, installed):
    """Returns the host's instructions. Nobody else has to wait for them."""
    began = time.monotonic()
    with timed(f"take a retired host out of {len(installed)} rules, while {what}", limit=10):
        with ThreadPoolExecutor(1) as pool:
            reply, waits = pool.submit(check_in, token, [], installed), []
            while not reply.done():
                sent = time.monotonic()
                change(len(waits))
                waits.append(time.monotonic() - sent)
                time.sleep(0.1)
            changes = reply.result()
    took = time.monotonic() - began

    # Writing many rules to the disk does hold others up, for a fraction of a second.
    assert max(waits) < (took / 4 if len(installed) < 1000 else 2), f"another request waited {max(waits):.2f} s of {took:.2f}"
    return changes


def move_unlabeled(turn):
    check_in(unlabeled, [f"10.0.1.{turn % 2}"])


def move_allowed(turn):
    check_in(lb2, [f"10.0.2.{2 * turn % 256}"])


def change_network(turn):
    save("spare", [f"192.0.2.{turn % 2}"], 200)


def set_up_few_rules():
    """This host has twice as many ranges to merge, which come to one rule."""
    save("around", ["11.0.0.0/8"], 201)
    for number in range(2):
        define(f"edge{number}", ["edge"])
        ports = [str(10_000 * (number + 1) + 2 * i) for i in range(998)]
        grants = [{"network": f"n{i}", "protocol": "udp", "ports": ports[i]} for i in range(998)]
        grants.append({"network": "around", "protocol": "udp", "ports": "1-65535"})
        grants.append({"from": "lb", "protocol": "tcp", "ports": "8080"})
        call("PUT", f"/applications/edge{number}/policy", {"allow": grants})
    return enroll("edge1", ["edge"])


server = start()
try:
    for name in ["web", "lb"]:
        define(name)
    web1, unlabeled = enroll("web1", ["web"]), enroll("other", [])
    check_in(enroll("lb1", ["lb"]), ["10.0.0.9"])
    set_up()
    edge1 = set_up_few_rules()
    installed = {token: check_in(token, [])["add"] for token in [web1, edge1]}
    assert [len(rules) for rules in installed.values()] == [189_811, 2]
    call("DELETE", "/hosts/lb1", status=204)
    for token, rules in installed.items():
        changes = while_changing("an unrelated host moves", move_unlabeled, token, rules)
        assert changes == {"add": [], "remove": [rule_for("10.0.0.9")], "contested": []}

    lb2 = enroll("lb2", ["lb"])
    save("spare", ["192.0.2.9"], 201)
    for what, change in [("a network changes", change_network), ("a host that it lets in moves", move_allowed)]:
        changes = while_changing(what, change, web1, installed[web1])
        assert changes["remove"] == [rule_for("10.0.0.9")]
        assert [rule["sources"][:7] for rule in changes["add"]] in ([], ["10.0.2."])
finally:
    server.kill()
