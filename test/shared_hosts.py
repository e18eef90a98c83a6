#!/usr/bin/env python3
"""Saves a policy that lets in 496 applications, which all run on hosts with 51,200 addresses."""
import itertools

from client import call, check_in, define, enroll, peak_megabytes, start, timed

LABELS = [f"l{i}" for i in range(32)]

server = start(STET_MEMORY="1G")
try:
    grants = []
    for pair in itertools.combinations(LABELS, 2):
        define("-".join(pair), pair)
        grants.append({"from": "-".join(pair), "protocol": "tcp", "ports": "5432"})
    for number in range(200):
        check_in(enroll(f"h{number}", LABELS), [f"10.{number}.{i}.1" for i in range(256)])
    define("db")
    with timed("save it, and be sent its rules", limit=10):
        call("PUT", "/applications/db/policy", {"allow": grants})
        assert len(check_in(enroll("db1", ["db"]), [])["add"]) == 51_200
    assert peak_megabytes(server) < 400, f"the server grew to {peak_megabytes(server)} MB"
finally:
    server.kill()
