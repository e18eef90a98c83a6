#!/usr/bin/env python3
"""Saves a policy that lets in 496 applications, which all run on hosts with 51,200 addresses."""
import itertools

from client import allow, check_in, define, enroll, expect_peak_under, grant, running, timed

LABELS = [f"l{i}" for i in range(32)]

with running(STET_MEMORY="1G") as server:
    grants = []
    for pair in itertools.combinations(LABELS, 2):
        define("-".join(pair), pair)
        grants.append(grant("-".join(pair), 5432))
    for number in range(200):
        check_in(enroll(f"h{number}", LABELS), [f"10.{number}.{i}.1" for i in range(256)])
    define("db")
    with timed("save it, and be sent its rules", limit=10):
        allow("db", grants)
        assert len(check_in(enroll("db1", ["db"]), [])["add"]) == 51_200
    expect_peak_under(server, 400)
