#!/usr/bin/env python3
"""Runs the built server with the largest requests that it allows, and with a fleet of hosts."""
import os
import time
from concurrent.futures import ThreadPoolExecutor

from client import call, check_in, define, enroll, start, timed

FLEET = int(os.environ.get("FLEET", 2000))
MAX_RULES = 200_000


def long_address(number):
    return f"fd00:ffff:ffff:ffff:ffff:ffff:ffff:{0x1000 + number:x}"


def most_rules():
    """200 addresses and 1000 grants, none of which can be combined."""
    name = "c" * 253
    labels = [f"{i:0100}" for i in range(32)]
    define(name, labels)
    define("wide")
    client, target = enroll("client", labels), enroll("target", ["wide"])
    addresses = [long_address(2 * i) for i in range(256)]
    ports = [10_000 + 3 * i for i in range(1000)]
    policy = {"allow": [{"from": name, "protocol": "tcp", "ports": f"{p}-{p + 1}"} for p in ports]}

    check_in(client, addresses)
    assert call("PUT", "/applications/wide/policy", policy, status=409)["error"] == "too_many_rules"
    check_in(client, addresses[:200])
    with timed("save the largest policy"):
        call("PUT", "/applications/wide/policy", policy)
    with timed("be sent the most rules"):
        rules = check_in(target, ["10.9.0.1"])["add"]
    assert len(rules) == MAX_RULES
    with timed("confirm them"):
        assert check_in(target, ["10.9.0.1"], rules) == {"add": [], "remove": [], "contested": []}
    with timed("ask whether their client is ready"):
        assert call("GET", "/hosts/client")["ready"]
    with timed("read them"):
        assert call("GET", "/hosts/target/rules") == {"rules": rules, "in_sync": True}
    with timed("replace as many of the longest rules"):
        longest = [{**rule, "sources": f"{rule['sources']}-{long_address(999)}"} for rule in rules]
        assert len(check_in(target, ["10.9.0.1"], longest)["remove"]) == MAX_RULES
    with timed("do that again, after being interrupted before the removals"):
        changes = check_in(target, ["10.9.0.1"], longest + rules)
    assert changes == {"add": [], "remove": longest, "contested": []}

    def report(batch, status=200):
        seen = [(("tcp", "udp")[i % 2], 1 + i // 2) for i in range(batch * 5000, (batch + 1) * 5000)]
        body = [{"source": addresses[0], "protocol": protocol, "port": port} for protocol, port in seen]
        call("POST", "/connections", {"connections": body}, target, status)

    with timed("report the most connections"):
        for batch in range(20):
            report(batch)
    report(20, status=409)
    with timed("test a policy against them"):
        result = call("POST", "/applications/wide/policy/test", {"allow": policy["allow"][1:]})
    assert (result["checked"], len(result["cut_off"])) == (100_000, 2)
    call("PUT", "/hosts/target/labels", {"labels": ["wide", *labels[1:]]})
    with timed("test it again, under both old labels and new"):
        result = call("POST", "/applications/wide/policy/test", {"allow": policy["allow"][1:]})
    assert (result["checked"], len(result["cut_off"])) == (200_000, 2)
    call("PUT", "/hosts/target/labels", {"labels": ["wide", *labels[2:]]})
    with timed("and under a third set"):
        result = call("POST", "/applications/wide/policy/test", {"allow": policy["allow"][1:]})
    assert (result["checked"], len(result["cut_off"])) == (300_000, 2)
    call("PUT", f"/applications/{name}", {"labels": ["green"], "owners": []})
    define("heir", labels)  # This keeps those three sets apart.
    with timed("and after their source's application has moved"):
        result = call("POST", "/applications/wide/policy/test", {"allow": policy["allow"][1:]})
    assert (result["checked"], len(result["cut_off"])) == (400_000, 2)
    assert result["cut_off"][0]["from"] == [name]
    call("DELETE", "/applications/heir", status=204)
    call("PUT", f"/applications/{name}", {"labels": labels, "owners": []})

    # The fleet can outgrow a policy after it's saved.
    check_in(client, addresses)
    assert check_in(target, ["10.9.0.1"], status=409)["error"] == "too_many_rules"
    assert check_in(target, ["10.9.0.1"], rules, status=409)["error"] == "too_many_rules"

    # The host then gains nothing, but an address that's given up still leaves its rules.
    check_in(client, addresses[1:])
    with timed("take an address out of them while they're over the limit"):
        changes = check_in(target, ["10.9.0.1"], rules)
    gone = [rule for rule in rules if rule["sources"] == addresses[0]]
    assert len(gone) == 1000
    assert changes == {"add": [], "remove": gone, "contested": [], "partial": True}
    call("PUT", "/applications/wide/policy", {"allow": []})
    assert check_in(target, ["10.9.0.1"])["add"] == []


def slow_plan():
    """A host that's over the limit reports rules that each have to be cut at 2,000 addresses."""
    for name in ["crowd", "busy"]:
        define(name)
    grants = [{"from": "crowd", "protocol": "tcp", "ports": str(2 * i + 1)} for i in range(100)]
    call("PUT", "/applications/busy/policy", {"allow": grants})
    for number in range(16):
        check_in(enroll(f"crowd{number}", ["crowd"]), [f"10.7.{number}.{2 * i}" for i in range(128)])
    busy, other = enroll("busy1", ["busy"]), enroll("other", [])
    wide = [{"protocol": "udp", "sources": "0.0.0.0/0", "ports": str(1 + i)} for i in range(20_000)]

    # Meanwhile another host keeps moving, so the plan is out of date by the time that it's saved.
    with timed("take them away while the fleet changes"), ThreadPoolExecutor(1) as pool:
        began, waits = time.monotonic(), []
        reply = pool.submit(check_in, busy, ["10.6.0.1"], wide)
        while not reply.done():
            sent = time.monotonic()
            check_in(other, [f"10.6.1.{len(waits) % 2}"])
            waits.append(time.monotonic() - sent)
            time.sleep(0.02)
        took = time.monotonic() - began
    assert reply.result()["partial"] and len(reply.result()["remove"]) == len(wide)
    assert max(waits) < took / 4, f"another host waited {max(waits):.2f} s of {took:.2f}"


def fleet():
    """Web hosts that all reach a database, which reaches all of them."""
    for name in ["web", "db"]:
        define(name)
    for name, source in [("web", "db"), ("db", "web")]:
        grant = {"from": source, "protocol": "tcp", "ports": "5432"}
        call("PUT", f"/applications/{name}/policy", {"allow": [grant]})
    db = enroll("db1", ["db"])
    check_in(db, ["10.8.0.1"])

    def boot(number):
        token, addresses = enroll(f"web{number}", ["web"]), [f"10.0.{number // 256}.{number % 256}"]
        check_in(token, addresses, check_in(token, addresses)["add"])

    with timed(f"enroll {FLEET} hosts, which each check in twice"), ThreadPoolExecutor(16) as pool:
        list(pool.map(boot, range(FLEET)))
    with timed("combine their addresses"):
        rules = check_in(db, ["10.8.0.1"])["add"]
    assert len(rules) == 1
    check_in(db, ["10.8.0.1"], rules)
    with timed("ask about a host that needs them all"):
        assert call("GET", "/hosts/db1")["ready"]
    assert len(call("GET", "/hosts?limit=1000")["items"]) == 1000

    sources = [f"10.0.{number // 256}.{number % 256}" for number in range(FLEET)]
    with timed("report a connection from each of them on 100 ports"):
        for port in range(5432, 5532):
            body = [{"source": source, "protocol": "tcp", "port": port} for source in sources]
            for at in range(0, FLEET, 5000):
                call("POST", "/connections", {"connections": body[at : at + 5000]}, db)
    define("canary")
    call("PUT", "/hosts/web7/labels", {"labels": ["web", "canary"]})
    with timed("test a policy against them, with one host relabeled"):
        result = call("POST", "/applications/db/policy/test", {"allow": []})
    assert result["checked"] == 200
    assert [(each["from"], each["source_host"]) for each in result["cut_off"]] == [
        (["web"], f"web{FLEET - 1}"),
        (["canary", "web"], "web7"),
    ]
    call("DELETE", "/hosts/web1", status=204)
    return db, rules


def mesh(size=1000):
    """Hosts that each accept a connection from the next, and then get a label of their own."""
    define("mesh")
    call("PUT", "/applications/mesh/policy", {"allow": [{"from": "mesh", "protocol": "udp", "ports": "1"}]})
    addresses = [f"10.5.{number // 256}.{number % 256}" for number in range(size)]

    def connect(number):
        seen = {"source": addresses[number - 1], "protocol": "udp", "port": 1}
        call("POST", "/connections", {"connections": [seen]}, tokens[number])

    def relabel(number):
        call("PUT", f"/hosts/mesh{number}/labels", {"labels": ["mesh", f"id={number}"]})

    with ThreadPoolExecutor(16) as pool:
        tokens = list(pool.map(lambda number: enroll(f"mesh{number}", ["mesh"]), range(size)))
        list(pool.map(check_in, tokens, [[address] for address in addresses]))
        list(pool.map(connect, range(size)))
        list(pool.map(relabel, range(size)))
    with timed(f"test a policy between {size} hosts that were each given a label"):
        result = call("POST", "/applications/mesh/policy/test", {"allow": []})
    assert [each["from"] for each in result["cut_off"]] == [["mesh"]]


def many_applications():
    """Two hosts that run 1,000 applications with the longest names, which then all move."""
    names = [f"{number:0253}" for number in range(1000)]
    with ThreadPoolExecutor(16) as pool:
        list(pool.map(lambda name: define(name, ["shared"]), names))
    grant = {"from": names[-1], "protocol": "tcp", "ports": "2-5000"}
    call("PUT", f"/applications/{names[0]}/policy", {"allow": [{**grant, "ports": "1-5000"}]})
    check_in(enroll("shared1", ["shared"]), ["10.4.0.1"])
    target = enroll("shared2", ["shared"])
    body = [{"source": "10.4.0.1", "protocol": "tcp", "port": port} for port in range(1, 5001)]
    with timed("report connections between hosts that run 1,000 applications"):
        call("POST", "/connections", {"connections": body}, target)

    def move(name):
        call("PUT", f"/applications/{name}", {"labels": ["moved"], "owners": []})

    with ThreadPoolExecutor(16) as pool:
        list(pool.map(move, names))
    with timed("report them again after those have moved, and test a policy"):
        call("POST", "/connections", {"connections": body}, target)
        result = call("POST", f"/applications/{names[0]}/policy/test", {"allow": [grant]})
    assert [(each["from"], each["port"]) for each in result["cut_off"]] == [(names, 1)]


server = start()
try:
    mesh()
    most_rules()
    slow_plan()
    db, rules = fleet()
    server.kill()
    server.wait()
    with timed("start again after a kill"):
        server = start()
    assert call("GET", "/hosts/web0")["ready"]
    changes = check_in(db, ["10.8.0.1"], rules)
    assert changes["remove"] == rules and changes["add"][0]["sources"] == "10.0.0.0"
    assert changes["add"][1]["sources"].startswith("10.0.0.2-")
    many_applications()
    server.terminate()
    assert server.wait(30) == 0
finally:
    server.kill()
