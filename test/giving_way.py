#!/usr/bin/env python3
"""Runs the built server with the most networks that give way, and the most addresses left out."""
from ipaddress import ip_address

from client import allow, call, check_in, define, enroll, grant, retire, running, save_network, timed

FIRST, LAST = ip_address("2600::"), ip_address("2600::ff:ffff")
CLOUD = [f"{FIRST}-{LAST}"]


def boot(number):
    """The host has the most addresses, and none is next to another."""
    addresses = [str(FIRST + 512 * number + 2 * i + 1) for i in range(256)]
    assert check_in(enroll(f"public{number}", []), addresses)["contested"] == []


def expect_gaps(token, hosts):
    gaps = [str(FIRST + 2 * i) for i in range(256 * hosts)] + [f"{FIRST + 512 * hosts}-{LAST}"]
    assert [rule["sources"] for rule in check_in(token, [])["add"]] == gaps


def most_that_give_way(edge1):
    names = [f"cloud{number:04}" for number in range(1000)]
    for name in names:
        save_network(name, CLOUD, gives_way=True)
    allow("edge", [grant(f"@{name}", 443) for name in names])
    with timed("be given 256 addresses by 1,000 networks"):
        boot(0)
    expect_gaps(edge1, 1)
    with timed("be retired with them"):
        retire("public0")
    expect_gaps(edge1, 1)
    allow("edge", [])
    for name in names:
        call("DELETE", f"/networks/{name}", status=204)


def most_left_out(edge1, hosts=781):
    """That's as many hosts as the limit on rules has room for."""
    save_network("cloud", CLOUD, gives_way=True)
    for number in range(hosts):
        boot(number)
    with timed(f"allow a network that gives way for {256 * hosts} addresses"):
        allow("edge", [grant("@cloud", 443)])
    with timed("be sent its rules"):
        expect_gaps(edge1, hosts)
    for number in range(1, hosts):
        retire(f"public{number}")
    expect_gaps(edge1, hosts)
    with timed("forget the addresses of those that were retired"):
        save_network("cloud", [str(FIRST)], gives_way=True, status=200)
    save_network("cloud", CLOUD, gives_way=True, status=200)
    expect_gaps(edge1, 1)


with running():
    define("edge")
    edge1 = enroll("edge1", ["edge"])
    most_that_give_way(edge1)
    most_left_out(edge1)
