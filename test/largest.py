#!/usr/bin/env python3
"""Runs the built server with the largest requests that it allows, and with a fleet of hosts."""
import os

from client import (
    allow, call, check_in, connections, define, enroll, for_each, grant, meanwhile, relabel, report,
    retire, running, shut_down, test_policy, timed,
)

FLEET = int(os.environ.get("FLEET", 2000))
MAX_RULES = 200_000


def long_address(number):
    return f"fd00:ffff:ffff:ffff:ffff:ffff:ffff:{0x1000 + number:x}"


def most_rules():
    """200 addresses and 1000 grants, none of which can be combined."""
    name = "c" * 253
    labels = [f"{i:0100}" for i in range(32)]
    define(name, labels)
    define("wide")
    client, target = enroll("client", labels), enroll("target", ["wide"])
    addresses = [long_address(2 * i) for i in range(256)]
    ports = [10_000 + 3 * i for i in range(1000)]
    grants = [grant(name, f"{p}-{p + 1}") for p in ports]

    check_in(client, addresses)
    assert allow("wide", grants, status=409)["error"] == "too_many_rules"
    check_in(client, addresses[:200])
    with timed("save the largest policy"):
        allow("wide", grants)
    with timed("be sent the most rules"):
        rules = check_in(target, ["10.9.0.1"])["add"]
    assert len(rules) == MAX_RULES
    with timed("confirm them"):
        assert check_in(target, ["10.9.0.1"], rules) == {"add": [], "remove": [], "contested": []}
    with timed("ask whether their client is ready"):
        assert call("GET", "/hosts/client")["ready"]
    with timed("read them"):
        assert call("GET", "/hosts/target/rules") == {"rules": rules, "in_sync": True}
    with timed("replace as many of the longest rules"):
        longest = [{**rule, "sources": f"{rule['sources']}-{long_address(999)}"} for rule in rules]
        assert len(check_in(target, ["10.9.0.1"], longest)["remove"]) == MAX_RULES
    with timed("do that again, after being interrupted before the removals"):
        changes = check_in(target, ["10.9.0.1"], longest + rules)
    assert changes == {"add": [], "remove": longest, "contested": []}

    def batch_of(number):
        numbers = range(1 + number * 2500, 1 + (number + 1) * 2500)
        return connections(addresses[:1], numbers, "tcp") + connections(addresses[:1], numbers, "udp")

    with timed("report the most connections"):
        for number in range(20):
            report(target, batch_of(number))
    report(target, batch_of(20), status=409)
    with timed("test a policy against them"):
        result = test_policy("wide", grants[1:])
    assert (result["checked"], len(result["cut_off"])) == (100_000, 2)
    relabel("target", ["wide", *labels[1:]])
    with timed("test it again, under both old labels and new"):
        result = test_policy("wide", grants[1:])
    assert (result["checked"], len(result["cut_off"])) == (200_000, 2)
    relabel("target", ["wide", *labels[2:]])
    with timed("and under a third set"):
        result = test_policy("wide", grants[1:])
    assert (result["checked"], len(result["cut_off"])) == (300_000, 2)
    define(name, ["green"], status=200)
    define("heir", labels)  # This keeps those three sets apart.
    with timed("and after their source's application has moved"):
        result = test_policy("wide", grants[1:])
    assert (result["checked"], len(result["cut_off"])) == (400_000, 2)
    assert result["cut_off"][0]["from"] == [name]
    call("DELETE", "/applications/heir", status=204)
    define(name, labels, status=200)

    # The fleet can outgrow a policy after it's saved.
    check_in(client, addresses)
    assert check_in(target, ["10.9.0.1"], status=409)["error"] == "too_many_rules"
    assert check_in(target, ["10.9.0.1"], rules, status=409)["error"] == "too_many_rules"

    # The host then gains nothing, but an address that's given up still leaves its rules.
    check_in(client, addresses[1:])
    with timed("take an address out of them while they're over the limit"):
        changes = check_in(target, ["10.9.0.1"], rules)
    gone = [rule for rule in rules if rule["sources"] == addresses[0]]
    assert len(gone) == 1000
    assert changes == {"add": [], "remove": gone, "contested": [], "partial": True}
    allow("wide", [])
    assert check_in(target, ["10.9.0.1"])["add"] == []


def slow_plan():
    """A host that's over the limit reports rules that each have to be cut at 2,000 addresses."""
    for name in ["crowd", "busy"]:
        define(name)
    allow("busy", [grant("crowd", 2 * i + 1) for i in range(100)])
    for number in range(16):
        check_in(enroll(f"crowd{number}", ["crowd"]), [f"10.7.{number}.{2 * i}" for i in range(128)])
    busy, other = enroll("busy1", ["busy"]), enroll("other", [])
    wide = [{"protocol": "udp", "sources": "0.0.0.0/0", "ports": str(1 + i)} for i in range(20_000)]

    def move_other(turn):
        check_in(other, [f"10.6.1.{turn % 2}"])

    # The plan is out of date by the time that it's saved.
    with timed("take them away while the fleet changes"):
        changes, waited, took = meanwhile(lambda: check_in(busy, ["10.6.0.1"], wide), move_other, pause=0.02)
    assert changes["partial"] and len(changes["remove"]) == len(wide)
    assert waited < took / 4, f"another host waited {waited:.2f} s of {took:.2f}"


def fleet():
    """Web hosts that all reach a database, which reaches all of them."""
    for name in ["web", "db"]:
        define(name)
    for name, source in [("web", "db"), ("db", "web")]:
        allow(name, [grant(source, 5432)])
    db = enroll("db1", ["db"])
    check_in(db, ["10.8.0.1"])

    def boot(number):
        token, addresses = enroll(f"web{number}", ["web"]), [f"10.0.{number // 256}.{number % 256}"]
        check_in(token, addresses, check_in(token, addresses)["add"])

    with timed(f"enroll {FLEET} hosts, which each check in twice"):
        for_each(FLEET, boot)
    with timed("combine their addresses"):
        rules = check_in(db, ["10.8.0.1"])["add"]
    assert len(rules) == 1
    check_in(db, ["10.8.0.1"], rules)
    with timed("ask about a host that needs them all"):
        assert call("GET", "/hosts/db1")["ready"]
    assert len(call("GET", "/hosts?limit=1000")["items"]) == 1000

    sources = [f"10.0.{number // 256}.{number % 256}" for number in range(FLEET)]
    with timed("report a connection from each of them on 100 ports"):
        for port in range(5432, 5532):
            for at in range(0, FLEET, 5000):
                report(db, connections(sources[at : at + 5000], [port]))
    define("canary")
    relabel("web7", ["web", "canary"])
    with timed("test a policy against them, with one host relabeled"):
        result = test_policy("db", [])
    assert result["checked"] == 200
    assert [(each["from"], each["source_host"]) for each in result["cut_off"]] == [
        (["web"], f"web{FLEET - 1}"),
        (["canary", "web"], "web7"),
    ]
    retire("web1")
    return db, rules


def mesh(size=1000):
    """Hosts that each accept a connection from the next, and then get a label of their own."""
    define("mesh")
    allow("mesh", [grant("mesh", 1, "udp")])
    addresses = [f"10.5.{number // 256}.{number % 256}" for number in range(size)]
    tokens = for_each(size, lambda n: enroll(f"mesh{n}", ["mesh"]))
    for_each(size, lambda n: check_in(tokens[n], [addresses[n]]))
    for_each(size, lambda n: report(tokens[n], connections([addresses[n - 1]], [1], "udp")))
    for_each(size, lambda n: relabel(f"mesh{n}", ["mesh", f"id={n}"]))
    with timed(f"test a policy between {size} hosts that were each given a label"):
        result = test_policy("mesh", [])
    assert [each["from"] for each in result["cut_off"]] == [["mesh"]]


def longest_application_lists():
    """Two hosts that run 1,000 applications with the longest names, which then all move."""
    names = [f"{number:0253}" for number in range(1000)]
    for_each(len(names), lambda n: define(names[n], ["shared"]))
    allow(names[0], [grant(names[-1], "1-5000")])
    check_in(enroll("shared1", ["shared"]), ["10.4.0.1"])
    target = enroll("shared2", ["shared"])
    accepted = connections(["10.4.0.1"], range(1, 5001))
    with timed("report connections between hosts that run 1,000 applications"):
        report(target, accepted)

    for_each(len(names), lambda n: define(names[n], ["moved"], status=200))
    with timed("report them again after those have moved, and test a policy"):
        report(target, accepted)
        result = test_policy(names[0], [grant(names[-1], "2-5000")])
    assert [(each["from"], each["port"]) for each in result["cut_off"]] == [(names, 1)]


with running():
    mesh()
    most_rules()
    slow_plan()
    db, rules = fleet()

# It starts again after being killed.
with running() as server:
    assert call("GET", "/hosts/web0")["ready"]
    changes = check_in(db, ["10.8.0.1"], rules)
    assert changes["remove"] == rules and changes["add"][0]["sources"] == "10.0.0.0"
    assert changes["add"][1]["sources"].startswith("10.0.0.2-")
    longest_application_lists()
    shut_down(server)
