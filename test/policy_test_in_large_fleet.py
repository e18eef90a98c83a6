#!/usr/bin/env python3
"""Tests policies in a fleet of 10,000 differently labeled hosts and 2,000 applications."""
from ipaddress import ip_address

from client import (
    allow, check_in, connections, define, enroll, for_each, grant, report, running, save_network,
    test_policy, timed,
)

HOSTS, APPLICATIONS = 10_000, 2000
ADDRESSES = [str(ip_address("10.1.0.0") + k) for k in range(HOSTS)]


def boot(k):
    token = enroll(f"h{k}", ["prod", f"app={k % APPLICATIONS}", f"id={k}"])
    check_in(token, [ADDRESSES[k]])
    return token


def test_empty_policy(name, what):
    with timed(f"test an empty policy {what}", limit=10):
        return test_policy(name, [])["cut_off"]


def expect_each_host_once(entries, count=HOSTS):
    assert len(entries) == count
    assert {each["source_host"]: each["from"] for each in entries} == {
        f"h{k}": [f"a{k % APPLICATIONS}", "prod"] for k in range(count)
    }


def from_every_host():
    for at in range(0, HOSTS, 5000):
        report(db1, connections(ADDRESSES[at : at + 5000], [5432]))
    expect_each_host_once(test_empty_policy("db", "against a connection from each host"))


def to_many_hosts(count=APPLICATIONS):
    """Each is reached by another of them, and from an address of its own in a network."""
    save_network("office", ["11.0.0.0/8"])
    unused = [grant(f"a{i}", 1 + i, "udp") for i in range(998)]
    allow("prod", unused + [grant("prod", 22), grant("@office", 22)])

    def reach(k):
        report(tokens[k], connections([ADDRESSES[(k + 1) % count], str(ip_address("11.0.0.0") + k)], [22]))

    for_each(count, reach)
    entries = test_empty_policy("prod", "of 1,000 grants against connections to many hosts")
    expect_each_host_once([each for each in entries if "source_host" in each], count)
    assert sorted(each["target_host"] for each in entries if "source" in each) == sorted(f"h{k}" for k in range(count))


def after_moving():
    """The connections are found by the applications that made them."""
    define("prod", ["green"], status=200)
    expect_each_host_once(test_empty_policy("db", "after the hosts' application has moved"))


with running():
    for name in ["prod", "db"]:
        define(name)
    for_each(APPLICATIONS, lambda i: define(f"a{i}", ["prod", f"app={i}"]))
    tokens = for_each(HOSTS, boot)
    db1 = enroll("db1", ["db"])
    check_in(db1, ["10.0.1.1"])
    allow("db", [grant("prod", 5432)])
    for_each(APPLICATIONS, lambda i: allow(f"a{i}", [grant(f"a{(i + j + 1) % APPLICATIONS}", 1000 + 2 * j) for j in range(20)]))
    from_every_host()
    to_many_hosts()
    after_moving()
