#!/usr/bin/env python3
"""Reports connections from 5,000 differently labeled hosts, in a fleet with 10,000 applications."""
from client import call, check_in, define, enroll, for_each, start, timed

ADDRESSES = [f"10.1.{number // 256}.{number % 256}" for number in range(5000)]


def report_when(what, labels_of, status):
    for_each(10_000, lambda n: call("PUT", f"/applications/a{n}", {"labels": labels_of(n), "owners": []}, status=status))
    body = [{"source": source, "protocol": "tcp", "port": 5432} for source in ADDRESSES]
    with timed(f"report them when {what}"):
        receipt = call("POST", "/connections", {"connections": body}, db)
    assert receipt == {"recorded": 5000, "unknown_sources": []}


server = start()
try:
    for name in ["web", "db"]:
        define(name)
    db = enroll("db1", ["db"])
    for_each(5000, lambda n: check_in(enroll(f"web{n}", ["web", f"x={n}"]), [ADDRESSES[n]]))
    report_when("no host runs those applications", lambda n: [f"unused={n}"], 201)
    report_when("each runs one, and they share a label", lambda n: ["web", f"x={n}"], 200)
    report_when("each runs them all", lambda n: ["web"], 200)
    with timed("test a policy against them", limit=10):
        result = call("POST", "/applications/db/policy/test", {"allow": [{"from": "web", "protocol": "tcp", "ports": "5432"}]})
    assert result["checked"] >= 5000 and result["cut_off"] == []
    for_each(5000, lambda n: call("DELETE", f"/hosts/web{n}", status=204))
    report_when("they've been retired, and each ran one", lambda n: ["web", f"x={n}"], 200)
finally:
    server.kill()
