#!/usr/bin/env python3
"""Runs the built server with its store full, which a simulated one's never is."""
import itertools
import random

from client import (
    allow, call, check_in, connections, define, enroll, grant, retire, running, save_network, send,
    shut_down, timed,
)

MANY_ADDRESSES = [f"fd00::{i + 1:x}" for i in range(256)]
batches = itertools.count()


def fill(reporters):
    """Hosts report connections until the store has no room for more."""
    for batch in batches:
        ports = range(1 + batch % 100 * 500, 1 + (batch % 100 + 1) * 500)
        body = {"connections": connections(["10.9.0.1"], ports)}
        status, text = send("POST", "/connections", body, reporters[batch // 100])
        if status != 200:
            break
    assert status == 507, (status, text)


def overfill():
    """A report is refused a little before the store is full, since it takes memory itself. Small
    check-ins may use the reserve, so these take up that slack."""
    rules = [{"protocol": "tcp", "sources": "10.9.0.1", "ports": str(1 + i)} for i in range(100)]
    for number in range(300):
        check_in(enroll(f"ballast{number}", []), [], rules)


def set_up(number, size):
    """A database has confirmed `size` rules, each for the same three web hosts."""
    web, db = f"web-{size}", f"db-{size}"
    ports = [str(5432 + 2 * i) for i in range(size)]
    define(web)
    for at in range(0, size, 1000):  # That's as many grants as one policy may have.
        define(f"{db}-{at}", [db])
        allow(f"{db}-{at}", [grant(web, port) for port in ports[at : at + 1000]])
    for i in [1, 2, 3]:
        check_in(enroll(f"{web}-{i}", [web]), [f"10.0.{number}.{i}"])
    token, fourth = enroll(db, [db]), enroll(f"{web}-4", [web])
    rules = check_in(token, [f"10.1.{number}.1"])["add"]
    assert len(rules) == size
    check_in(token, [f"10.1.{number}.1"], rules)
    assert call("GET", f"/hosts/{web}-1")["ready"]
    return token, fourth, rules


def retire_the_middle_host(number, token, fourth, rules):
    web, db = f"web-{len(rules)}", f"db-{len(rules)}"
    retire(f"{web}-2")
    changes = check_in(token, [f"10.1.{number}.1"], rules)
    assert changes["remove"] == rules
    assert changes["add"] == [{**rule, "sources": f"10.0.{number}.{i}"} for rule in rules for i in [1, 3]]

    check_in(fourth, [f"10.0.{number}.2"])
    status = call("GET", f"/hosts/{web}-4")
    assert (status["ready"], status["waiting_for"]) == (False, [db])


class Drawn:
    """A database's numbered check-ins, while its clients come and go and it loses or gains rules."""

    PORTS = [str(2 * i + 1) for i in range(1000)]

    def __init__(self):
        for name in ["client", "drawn"]:
            define(name)
        allow("drawn", [grant("client", port) for port in self.PORTS])
        self.clients = {i: enroll(f"client{i}", ["client"]) for i in range(1, 8)}
        self.token, self.numbers = enroll("drawn1", ["drawn"]), itertools.count(1)
        self.present, self.rules = set(), []
        for i in self.clients:
            self.toggle(i)
        self.sync()

    def toggle(self, i):
        self.present ^= {i}
        check_in(self.clients[i], [f"10.2.0.{i}"] if i in self.present else [])

    def admitted(self):
        found = set()
        for rule in self.rules:
            ends = [int(end.split(".")[3]) for end in rule["sources"].split("-")]
            found |= {(i, rule["ports"]) for i in range(ends[0], ends[-1] + 1)}
        return found

    def expect_nobody_ready_too_soon(self):
        admitted = self.admitted()
        for i in self.present:
            if call("GET", f"/hosts/client{i}")["ready"]:
                assert all((i, port) in admitted for port in self.PORTS), i

    def check_in(self):
        number = next(self.numbers)
        changes = check_in(self.token, ["10.2.1.1"], self.rules, sequence=number)
        self.expect_nobody_ready_too_soon()
        reported, removed = self.rules, {str(rule) for rule in changes["remove"]}
        self.rules = [rule for rule in reported if str(rule) not in removed] + changes["add"]
        assert self.admitted() == set(itertools.product(self.present, self.PORTS))
        if call("GET", "/hosts/drawn1/rules")["in_sync"]:
            assert self.rules == reported
        assert check_in(self.token, [], reported, 409, sequence=number)["error"] == "superseded"

    def sync(self):
        for _ in range(2):
            self.check_in()
        assert all(call("GET", f"/hosts/client{i}")["ready"] for i in self.present)

    def take_step(self, draw):
        step = draw.choice(["toggle", "toggle", "lose", "gain", "stay"])
        if step == "toggle":
            self.toggle(draw.choice(list(self.clients)))
            self.expect_nobody_ready_too_soon()
        elif step == "lose":
            self.rules = draw.sample(self.rules, draw.randint(0, len(self.rules)))
        elif step == "gain":
            stray = range(10_000, 10_000 + draw.choice([10, 1000, 10_000]))
            self.rules = self.rules[1:] + [
                {"protocol": "tcp", "sources": "10.2.0.9", "ports": str(port)} for port in stray
            ]
        self.check_in()

    def lose_rules_and_gain_addresses(self):
        """Forgetting its rules makes room for the addresses."""
        self.rules, number = self.rules[1:], next(self.numbers)
        check_in(self.token, MANY_ADDRESSES, self.rules, sequence=number)
        host = call("GET", "/hosts/drawn1")
        assert (host["addresses"], host["sequence"]) == (MANY_ADDRESSES, number)
        self.expect_nobody_ready_too_soon()


def be_refused_for_its_addresses(token, rules):
    """Its number isn't used up, but the loss of its one rule counts."""
    for installed, is_ready in [(rules, True), ([], False)]:
        check_in(token, MANY_ADDRESSES, installed, 507, sequence=1)
        host = call("GET", "/hosts/db-1")
        assert host["addresses"] == ["10.1.0.1"] and "sequence" not in host
        assert call("GET", "/hosts/web-1-1")["ready"] == is_ready


def set_up_public():
    """A network gives way to a host that has the most addresses."""
    save_network("cloud", ["2600::-2600::101"], gives_way=True)
    define("edge")
    allow("edge", [grant("@cloud", 443)])
    check_in(enroll("public1", []), [f"2600::{i + 1:x}" for i in range(256)])
    return enroll("edge1", ["edge"])


def retire_the_public_host(token):
    retire("public1")
    assert [rule["sources"] for rule in check_in(token, [])["add"]] == ["2600::", "2600::101"]


def set_up_owned():
    token = call("POST", "/owners", {"name": "ann"}, status=201)["token"]
    define("owned", owners=["ann"])
    grants = [grant("owned", 1 + i) for i in range(1000)]
    allow("owned", grants, token=token)
    return token, grants


def take_grants_out(token, grants):
    """Each request's key takes more room than one grant frees."""
    for size in [999, 998, 500, 1, 0]:
        allow("owned", grants[:size], token=token, key=f"down-to-{size}")


def set_up_reporters():
    check_in(enroll("source", []), ["10.9.0.1"])
    return [enroll(f"reporter{number}", [f"id={number}"]) for number in range(100)]


def retire_more_than_can_be_remembered(count=1000):
    """Remembering all of their addresses would use up the reserve that check-ins need."""
    reporters = set_up_reporters()
    for number in range(count):
        check_in(enroll(f"job{number}", []), [f"fd01::{number + 1:x}:{i + 1:x}" for i in range(256)])
    fill(reporters)
    overfill()
    for number in range(count):
        retire(f"job{number}")
        stale = [{"protocol": "tcp", "sources": f"fd01::{number + 1:x}:1", "ports": "5432"}]
        assert check_in(reporters[number % 100], [], stale)["remove"] == stale


with running(STET_MEMORY="100M", DATA="small"):
    with timed("retire hosts that have the most addresses"):
        retire_more_than_can_be_remembered()

with running(STET_MEMORY="300M") as server:
    reporters = set_up_reporters()
    fleets = [set_up(number, size) for number, size in enumerate([1, 100, 1000, 10_000])]
    drawn, edge1, owned = Drawn(), set_up_public(), set_up_owned()
    fill(reporters)
    overfill()
    be_refused_for_its_addresses(fleets[0][0], fleets[0][2])
    retire_the_public_host(edge1)
    take_grants_out(*owned)
    drawn.lose_rules_and_gain_addresses()
    for number, (token, fourth, rules) in enumerate(fleets):
        fill(reporters)
        with timed(f"take a retired address out of {len(rules)} rules"):
            retire_the_middle_host(number, token, fourth, rules)

    with timed("take drawn steps"):
        draw = random.Random(1)
        for _ in range(60):
            fill(reporters)
            drawn.take_step(draw)
    shut_down(server)

with running(STET_MEMORY="2G"):
    with timed("confirm its rules again once there's room"):
        drawn.sync()
