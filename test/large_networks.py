#!/usr/bin/env python3
"""Runs the built server with the largest networks, and with a million addresses from the public."""
from ipaddress import ip_address

from client import (
    allow, call, check_in, connections, define, enroll, grant, report, running, save_network,
    test_policy, timed,
)


def listed(cursor=""):
    page = call("GET", f"/networks?limit=1000&from={cursor}")
    return [item["name"] for item in page["items"]] + (listed(page["next"]) if page["next"] else [])


def on_443(networks):
    return [grant(f"@{name}", 443) for name in networks]


def sources_cut_off(application, networks):
    """Tests a policy that allows just these networks."""
    entries = test_policy(application, on_443(networks))["cut_off"]
    return sorted((entry.get("source", "rest"), entry["networks"]) for entry in entries)


def the_public():
    define("web")
    web1 = enroll("web1", ["web"])
    check_in(web1, ["10.0.0.4"])
    save_network("office", ["192.0.2.0/28"])
    save_network("internet", ["0.0.0.0/0"], ["10.0.0.0/8"])
    allow("web", on_443(["internet", "office"]))

    report(web1, connections(["192.0.2.7"], [443]))
    with timed("report connections from a million addresses"):
        for batch in range(200):
            sources = [str(ip_address("11.0.0.0") + batch * 5000 + i) for i in range(5000)]
            report(web1, connections(sources, [443]))
    latest = [(source, ["internet"]) for source in sources[-100:] + ["rest"]]
    assert sources_cut_off("web", ["office"]) == sorted(latest)
    assert sources_cut_off("web", []) == sorted(latest + [("192.0.2.7", ["internet", "office"])])


def long_address(number):
    return str(ip_address("2001:ffff:ffff:ffff:ffff:ffff:1000:1000") + number)


def longest_lists(count=20):
    """Each exception splits an entry in two, and no two networks' ranges touch."""
    define("wide")
    wide1 = enroll("wide1", ["wide"])
    names = [f"wide{number}" for number in range(count + 1)]
    for number, name in enumerate(names):
        starts = [8 * (5000 * number + i) for i in range(5000)]
        addresses = [f"{long_address(at)}-{long_address(at + 5)}" for at in starts]
        left_out = [f"{long_address(at + 2)}-{long_address(at + 3)}" for at in starts]
        assert len(save_network(name, addresses, left_out)["addresses"]) == 10_000
    save_network("longer", addresses + ["192.0.2.1"], status=400)
    save_network("longer", addresses, left_out + ["192.0.2.1"], status=400)
    with timed("list networks of 10,000 ranges"):
        assert listed() == sorted(names + ["internet", "office"])

    assert allow("wide", on_443(names), status=409)["error"] == "too_many_rules"
    with timed("allow as many of them as a host has rules for"):
        allow("wide", on_443(names[:count]))
    with timed("be sent those rules, and confirm them"):
        rules = check_in(wide1, ["10.0.0.5"])["add"]
        assert check_in(wide1, ["10.0.0.5"], rules) == {"add": [], "remove": [], "contested": []}
    assert len(rules) == 200_000
    with timed("report connections from all over them"):
        report(wide1, connections([long_address(8 * count * i) for i in range(5000)], [443]))
    assert len(sources_cut_off("wide", names[1:count])) == 101


def most_grants():
    """Each grant names a network of its own, and they all overlap."""
    define("busy")
    busy1 = enroll("busy1", ["busy"])
    names = [f"busy{number:04}" for number in range(1000)]
    for number, name in enumerate(names):
        save_network(name, ["12.0.0.0/16", f"13.0.{number // 256}.{number % 256}"])
    with timed("allow 1,000 networks that overlap"):
        allow("busy", on_443(names))
    changes = check_in(busy1, [f"12.0.0.{i}" for i in range(256)])
    assert [rule["sources"] for rule in changes["add"]] == ["12.0.0.0-12.0.255.255", "13.0.0.0-13.0.3.231"]
    assert len(changes["contested"]) == 256

    # Each connection costs time for each network that holds it, so these don't fit in one report.
    with timed("report connections from addresses that they all hold"):
        for batch in range(20):
            report(busy1, connections([f"12.0.{batch}.{i}" for i in range(250)], [443]))
    with timed("test a policy against them"):
        assert sources_cut_off("busy", names[-1:]) == []
        assert [networks for _, networks in sources_cut_off("busy", [])] == [names + ["internet"]] * 101


with running():
    the_public()
    longest_lists()
    most_grants()
