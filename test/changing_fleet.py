#!/usr/bin/env python3
"""Has a host whose rules take long to work out check in, while the fleet keeps changing."""
from ipaddress import ip_address

from client import allow, check_in, define, enroll, grant, meanwhile, retire, running, save_network, timed

BASE = ip_address("11.0.0.0")


def set_up(ranges=190):
    for i in range(999):
        save_network(f"n{i}", [str(BASE + i)])
    allow("web", [grant(f"@n{i}", 10_000 + 2 * i) for i in range(999)] + [grant("lb", 8080)])
    for i in range(999):
        starts = [BASE + 2000 * j + i for j in range(ranges)]
        save_network(f"n{i}", [f"{first}-{first + 999}" for first in starts], status=200)


def rule_for(address):
    return {"protocol": "tcp", "sources": address, "ports": "8080"}


def while_changing(what, change, token, installed):
    """Returns the host's instructions. Nobody else has to wait for them."""
    with timed(f"take a retired host out of {len(installed)} rules, while {what}", limit=10):
        changes, waited, took = meanwhile(lambda: check_in(token, [], installed), change, pause=0.1)

    # Writing many rules to the disk does hold others up, for a fraction of a second.
    assert waited < (took / 4 if len(installed) < 1000 else 2), f"another request waited {waited:.2f} s of {took:.2f}"
    return changes


def move_unlabeled(turn):
    check_in(unlabeled, [f"10.0.1.{turn % 2}"])


def move_allowed(turn):
    check_in(lb2, [f"10.0.2.{2 * turn % 256}"])


def change_network(turn):
    save_network("spare", [f"192.0.2.{turn % 2}"], status=200)


def set_up_few_rules():
    """This host has twice as many ranges to merge, which come to one rule."""
    save_network("around", ["11.0.0.0/8"])
    for number in range(2):
        define(f"edge{number}", ["edge"])
        apart = [grant(f"@n{i}", 10_000 * (number + 1) + 2 * i, "udp") for i in range(998)]
        allow(f"edge{number}", apart + [grant("@around", "1-65535", "udp"), grant("lb", 8080)])
    return enroll("edge1", ["edge"])


with running():
    for name in ["web", "lb"]:
        define(name)
    web1, unlabeled = enroll("web1", ["web"]), enroll("other", [])
    check_in(enroll("lb1", ["lb"]), ["10.0.0.9"])
    set_up()
    edge1 = set_up_few_rules()
    installed = {token: check_in(token, [])["add"] for token in [web1, edge1]}
    assert [len(rules) for rules in installed.values()] == [189_811, 2]
    retire("lb1")
    for token, rules in installed.items():
        changes = while_changing("an unrelated host moves", move_unlabeled, token, rules)
        assert changes == {"add": [], "remove": [rule_for("10.0.0.9")], "contested": []}

    lb2 = enroll("lb2", ["lb"])
    save_network("spare", ["192.0.2.9"])
    for what, change in [("a network changes", change_network), ("a host that it lets in moves", move_allowed)]:
        changes = while_changing(what, change, web1, installed[web1])
        assert changes["remove"] == [rule_for("10.0.0.9")]
        assert [rule["sources"][:7] for rule in changes["add"]] in ([], ["10.0.2."])
