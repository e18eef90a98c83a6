import tasks
import server/scenarios { as_user }
import ./scenes {
  add_owner, admin, allow, boot, define, enroll, in_words, report, rules_at, with_server,
}

with scenarios

test "a host's addresses are kept in one spelling, and replace its earlier ones" {
  with_server(() => {
    web1 = enroll("web1", [])
    expect report(web1, ["10.0.0.9"]).status() == 200
    expect report(web1, ["FD00:0::1", "::ffff:10.0.0.1", "10.0.0.1"]).status() == 200
    expect admin().get("/hosts").json_at("items.0.addresses") == `["10.0.0.1","fd00::1"]`
  })
}

test "an address that doesn't identify one host is refused" {
  with_server(() => {
    web1 = enroll("web1", [])
    for address in [
      "0.0.0.0", "127.0.0.1", "::ffff:127.0.0.1", "fe80::1", "224.0.0.1", "10.0.0.0/8",
    ] {
      expect report(web1, [address]).status() == 400
    }
  })
}

test "only a host with a current token can check in" {
  with_server(() => {
    web1 = enroll("web1", [])
    for person in [admin(), add_owner("web1")] { expect report(person, []).status() == 403 }

    renewed = as_user("web1").with_login(admin().post("/hosts/web1/token", ""))
    expect report(web1, []).status() == 401
    expect report(renewed, []).status() == 200

    expect admin().delete("/hosts/web1").status() == 204
    _ = enroll("web1", [])
    expect report(renewed, []).status() == 401
  })
}

test "a host can't take another's address, but two can swap" {
  with_server(() => {
    (a, b) = (enroll("a", []), enroll("b", []))
    _ = (report(a, ["10.0.0.1"]), report(b, ["10.0.0.2"]))
    expect report(a, ["::ffff:10.0.0.2"]).json_at("contested") == `["10.0.0.2"]`
    expect admin().get("/hosts").json_at("items.0.addresses") == "[]"
    expect report(b, ["10.0.0.1"]).json_at("contested") == "[]"
    expect report(a, ["10.0.0.2"]).json_at("contested") == "[]"
  })
}

test "of two hosts that report one address at once, only one gets it" {
  with_server(() => {
    hosts = [enroll("a", []), enroll("b", [])]
    contested = simulate(only: [], () => tasks.map_index(2, i => {
      report(hosts[i], ["10.0.0.1"]).int_at("contested.size")
    }))

    expect contested.sorted() == [0, 1]
  })
}

test "a host is sent only what it has to add and remove" {
  with_server(() => {
    for name in ["web", "db"] { define(name) }
    allow("db", ["web tcp 5432"])
    _ = (boot("web1", ["web"], ["10.0.0.1"]), boot("web9", ["web"], ["10.0.0.9"]))
    var db1 = boot("db1", ["db"], ["10.0.1.1"])
    expect admin().get("/hosts/db1/rules").json_at("in_sync") == "false"
    db1.check_in()
    expect admin().get("/hosts/db1/rules").json_at("in_sync") == "true"

    _ = boot("web2", ["web"], ["10.0.0.2"])
    reply = report(db1.client, db1.addresses, db1.installed)
    expect in_words(rules_at(reply, "add")) == ["tcp 10.0.0.1-10.0.0.2 5432"]
    expect in_words(rules_at(reply, "remove")) == ["tcp 10.0.0.1 5432"]
  })
}

test "a rule is known by what it admits, and one that nobody asked for is removed" {
  with_server(() => {
    define("web")
    allow("web", ["web tcp 80"])
    reply = enroll("web1", ["web"]).post(
      "/check-in",
      `{"addresses":["10.0.0.2","10.0.0.3"],"installed":[`
        + `{"protocol":"tcp","sources":"10.0.0.2/31","ports":"80-80"},`
        + `{"protocol":"tcp","sources":"::/0","ports":"22"}]}`,
    )

    expect reply.json_at("add") == "[]"
    expect in_words(rules_at(reply, "remove"))
      == ["tcp ::-ffff:ffff:ffff:ffff:ffff:ffff:ffff:ffff 22"]
  })
}

test "a check-in that races with its host's retirement doesn't bring the address back" {
  with_server(() => {
    for name in ["web", "db"] { define(name) }
    allow("db", ["web tcp 5432"])
    var db1 = boot("db1", ["db"], ["10.0.1.1"])
    web1 = boot("web1", ["web"], ["10.0.0.1"])
    db1.sync()
    _ = simulate(
      only: [],
      () => tasks.all(
        () => report(web1.client, ["10.0.0.1", "10.0.0.2"]),
        () => admin().delete("/hosts/web1"),
      ),
    )

    db1.check_in()
    expect db1.installed.is_empty()
  })
}
