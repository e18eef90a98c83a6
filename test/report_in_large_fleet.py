#!/usr/bin/env python3
"""Reports connections from 5,000 differently labeled hosts, in a fleet with 10,000 applications."""
from client import (
    check_in, connections, define, enroll, for_each, grant, report, retire, running, test_policy,
    timed,
)

ADDRESSES = [f"10.1.{number // 256}.{number % 256}" for number in range(5000)]


def report_when(what, labels_of, status):
    for_each(10_000, lambda n: define(f"a{n}", labels_of(n), status=status))
    with timed(f"report them when {what}"):
        report(db, connections(ADDRESSES, [5432]))


with running():
    for name in ["web", "db"]:
        define(name)
    db = enroll("db1", ["db"])
    for_each(5000, lambda n: check_in(enroll(f"web{n}", ["web", f"x={n}"]), [ADDRESSES[n]]))
    report_when("no host runs those applications", lambda n: [f"unused={n}"], 201)
    report_when("each runs one, and they share a label", lambda n: ["web", f"x={n}"], 200)
    report_when("each runs them all", lambda n: ["web"], 200)
    with timed("test a policy against them", limit=10):
        result = test_policy("db", [grant("web", 5432)])
    assert result["checked"] >= 5000 and result["cut_off"] == []
    for_each(5000, lambda n: retire(f"web{n}"))
    report_when("they've been retired, and each ran one", lambda n: ["web", f"x={n}"], 200)
