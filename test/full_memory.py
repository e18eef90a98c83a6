#!/usr/bin/env python3
"""Runs the built server with its store full, which a simulated one's never is."""
import itertools

from client import call, check_in, define, enroll, send, start, timed

batches = itertools.count()


def fill(reporters):
    """Hosts report connections until the store has no room for more."""
    for batch in batches:
        ports = range(1 + batch % 100 * 500, 1 + (batch % 100 + 1) * 500)
        body = [{"source": "10.9.0.1", "protocol": "tcp", "port": port} for port in ports]
        status, text = send("POST", "/connections", {"connections": body}, reporters[batch // 100])
        if status != 200:
            break
    assert status == 507, (status, text)


def set_up(number, size):
    """A database has confirmed `size` rules, each for the same three web hosts."""
    web, db = f"web-{size}", f"db-{size}"
    ports = [str(5432 + 2 * i) for i in range(size)]
    define(web)
    for at in range(0, size, 1000):  # That's as many grants as one policy may have.
        define(f"{db}-{at}", [db])
        grants = [{"from": web, "protocol": "tcp", "ports": port} for port in ports[at : at + 1000]]
        call("PUT", f"/applications/{db}-{at}/policy", {"allow": grants})
    for i in [1, 2, 3]:
        check_in(enroll(f"{web}-{i}", [web]), [f"10.0.{number}.{i}"])
    token, fourth = enroll(db, [db]), enroll(f"{web}-4", [web])
    rules = check_in(token, [f"10.1.{number}.1"])["add"]
    assert len(rules) == size
    check_in(token, [f"10.1.{number}.1"], rules)
    assert call("GET", f"/hosts/{web}-1")["ready"]
    return token, fourth, rules


def retire_the_middle_host(number, token, fourth, rules):
    web, db = f"web-{len(rules)}", f"db-{len(rules)}"
    call("DELETE", f"/hosts/{web}-2", status=204)
    changes = check_in(token, [f"10.1.{number}.1"], rules)
    assert changes["remove"] == rules
    assert changes["add"] == [{**rule, "sources": f"10.0.{number}.{i}"} for rule in rules for i in [1, 3]]

    check_in(fourth, [f"10.0.{number}.2"])
    status = call("GET", f"/hosts/{web}-4")
    assert (status["ready"], status["waiting_for"]) == (False, [db])


server = start(STET_MEMORY="300M")
try:
    check_in(enroll("source", []), ["10.9.0.1"])
    reporters = [enroll(f"reporter{number}", [f"id={number}"]) for number in range(40)]
    fleets = [set_up(number, size) for number, size in enumerate([1, 100, 1000, 10_000])]
    for number, (token, fourth, rules) in enumerate(fleets):
        fill(reporters)
        with timed(f"take a retired address out of {len(rules)} rules"):
            retire_the_middle_host(number, token, fourth, rules)
finally:
    server.kill()
