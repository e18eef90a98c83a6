#!/usr/bin/env python3
"""Runs the built server with the most networks that give way, and the most addresses left out."""
from ipaddress import ip_address

from client import call, check_in, define, enroll, start, timed

FIRST, LAST = ip_address("2600::"), ip_address("2600::ff:ffff")


def save(name, addresses=f"{FIRST}-{LAST}", status=201):
    call("PUT", f"/networks/{name}", {"addresses": [addresses], "gives_way": True}, status=status)


def allow(networks):
    grants = [{"network": name, "protocol": "tcp", "ports": "443"} for name in networks]
    call("PUT", "/applications/edge/policy", {"allow": grants})


def boot(number):
    """The host has the most addresses, and none is next to another."""
    addresses = [str(FIRST + 512 * number + 2 * i + 1) for i in range(256)]
    assert check_in(enroll(f"public{number}", []), addresses)["contested"] == []


def expect_gaps(token, hosts):
    gaps = [str(FIRST + 2 * i) for i in range(256 * hosts)] + [f"{FIRST + 512 * hosts}-{LAST}"]
    assert [rule["sources"] for rule in check_in(token, [])["add"]] == gaps


def most_that_give_way(edge1):
    names = [f"cloud{number:04}" for number in range(1000)]
    for name in names:
        save(name)
    allow(names)
    with timed("be given 256 addresses by 1,000 networks"):
        boot(0)
    expect_gaps(edge1, 1)
    with timed("be retired with them"):
        call("DELETE", "/hosts/public0", status=204)
    expect_gaps(edge1, 1)
    allow([])
    for name in names:
        call("DELETE", f"/networks/{name}", status=204)


def most_left_out(edge1, hosts=781):
    """That's as many hosts as the limit on rules has room for."""
    save("cloud")
    for number in range(hosts):
        boot(number)
    with timed(f"allow a network that gives way for {256 * hosts} addresses"):
        allow(["cloud"])
    with timed("be sent its rules"):
        expect_gaps(edge1, hosts)
    for number in range(1, hosts):
        call("DELETE", f"/hosts/public{number}", status=204)
    expect_gaps(edge1, hosts)
    with timed("forget the addresses of those that were retired"):
        save("cloud", str(FIRST), status=200)
    save("cloud", status=200)
    expect_gaps(edge1, 1)


server = start()
try:
    define("edge")
    edge1 = enroll("edge1", ["edge"])
    most_that_give_way(edge1)
    most_left_out(edge1)
finally:
    server.kill()
