import tasks
import server/scenarios { Reply, as_user, kill, start, wait }
import ./scenes {
  add_owner, admin, allow, boot, define, desired, enroll, in_words, report, retire, rules_at,
  with_server, with_web_and_db,
}

with scenarios

test "a host's addresses are kept in one spelling, and replace its earlier ones" {
  with_server(() => {
    web1 = enroll("web1", [])
    expect report(web1, ["10.0.0.9"]).status() == 200
    expect report(web1, ["FD00:0::1", "::ffff:10.0.0.1", "10.0.0.1"]).status() == 200
    expect admin().get("/hosts").json_at("items.0.addresses") == `["10.0.0.1","fd00::1"]`
  })
}

test "an address that doesn't identify one host is refused" {
  with_server(() => {
    web1 = enroll("web1", [])
    for address in [
      "0.0.0.0", "127.0.0.1", "::ffff:127.0.0.1", "fe80::1", "224.0.0.1", "10.0.0.0/8",
    ] {
      expect report(web1, [address]).status() == 400
    }
  })
}

test "only a host with a current token can check in" {
  with_server(() => {
    web1 = enroll("web1", [])
    for person in [admin(), add_owner("web1")] { expect report(person, []).status() == 403 }

    renewed = as_user("web1").with_login(admin().post("/hosts/web1/token", ""))
    expect report(web1, []).status() == 401
    expect report(renewed, []).status() == 200

    retire("web1")
    _ = enroll("web1", [])
    expect report(renewed, []).status() == 401
  })
}

test "a host can't take another's address, but two can swap" {
  with_server(() => {
    (a, b) = (enroll("a", []), enroll("b", []))
    _ = (report(a, ["10.0.0.1"]), report(b, ["10.0.0.2"]))
    expect report(a, ["::ffff:10.0.0.2"]).json_at("contested") == `["10.0.0.2"]`
    expect admin().get("/hosts").json_at("items.0.addresses") == "[]"
    expect report(b, ["10.0.0.1"]).json_at("contested") == "[]"
    expect report(a, ["10.0.0.2"]).json_at("contested") == "[]"
  })
}

test "of two hosts that report one address at once, only one gets it" {
  with_server(() => {
    hosts = [enroll("a", []), enroll("b", [])]
    contested = simulate(only: [], () => tasks.map_index(2, i => {
      report(hosts[i], ["10.0.0.1"]).int_at("contested.size")
    }))

    expect contested.sorted() == [0, 1]
  })
}

test "a host is sent only what it has to add and remove" {
  with_web_and_db(() => {
    _ = (boot("web1", ["web"], ["10.0.0.1"]), boot("web9", ["web"], ["10.0.0.9"]))
    var db1 = boot("db1", ["db"], ["10.0.1.1"])
    expect admin().get("/hosts/db1/rules").json_at("in_sync") == "false"
    db1.check_in()
    expect admin().get("/hosts/db1/rules").json_at("in_sync") == "true"

    _ = boot("web2", ["web"], ["10.0.0.2"])
    reply = report(db1.client, db1.addresses, db1.installed)
    expect in_words(rules_at(reply, "add")) == ["tcp 10.0.0.1-10.0.0.2 5432"]
    expect in_words(rules_at(reply, "remove")) == ["tcp 10.0.0.1 5432"]
  })
}

test "a rule is known by what it admits, and one that nobody asked for is removed" {
  with_server(() => {
    define("web")
    allow("web", ["web tcp 80"])
    reply = enroll("web1", ["web"]).post(
      "/check-in",
      `{"addresses":["10.0.0.2","10.0.0.3"],"installed":[`
        + `{"protocol":"tcp","sources":"10.0.0.2/31","ports":"80-80"},`
        + `{"protocol":"tcp","sources":"::/0","ports":"22"}]}`,
    )

    expect reply.json_at("add") == "[]"
    expect in_words(rules_at(reply, "remove"))
      == ["tcp ::-ffff:ffff:ffff:ffff:ffff:ffff:ffff:ffff 22"]
  })
}

test "a check-in that races with its host's retirement doesn't bring the address back" {
  with_web_and_db(() => {
    var db1 = boot("db1", ["db"], ["10.0.1.1"])
    web1 = boot("web1", ["web"], ["10.0.0.1"])
    db1.sync()
    _ = simulate(
      only: [],
      () => tasks.all(
        () => report(web1.client, ["10.0.0.1", "10.0.0.2"]),
        () => admin().delete("/hosts/web1"),
      ),
    )

    db1.check_in()
    expect db1.installed.is_empty()
  })
}

fn is_conflict(reply: Reply, code: Str) -> Bool {
  reply.status() == 409 and reply.text_at("error") == code
}

test "a check-in that arrives after a later one doesn't make a host ready by a rule that's gone" {
  with_web_and_db(() => {
    _ = boot("web1", ["web"], ["10.0.0.4"])
    db1 = enroll("db1", ["db"])
    rules = rules_at(report(db1, ["10.0.1.1"], sequence: 1), "add")
    expect in_words(rules) == ["tcp 10.0.0.4 5432"]
    retire("web1")
    expect rules_at(report(db1, ["10.0.1.1"], rules, sequence: 3), "remove") == rules

    _ = boot("web2", ["web"], ["10.0.0.4"])
    for sequence in [2, 3] {
      expect is_conflict(report(db1, ["10.0.1.1"], rules, sequence), "superseded")
    }

    status = admin().get("/hosts/web2")
    expect status.json_at("ready") == "false" and status.json_at("waiting_for") == `["db1"]`
    expect rules_at(report(db1, ["10.0.1.1"], sequence: 4), "add") == rules
    expect report(db1, ["10.0.1.1"], rules, sequence: 5).status() == 200
    expect admin().get("/hosts/web2").json_at("ready") == "true"
  })
}

test "a late check-in doesn't bring back an old address, even after a restart" {
  with_web_and_db(() => {
    _ = boot("db1", ["db"], ["10.0.1.1"])
    web1 = boot("web1", ["web"], ["10.0.0.4"]).client
    expect report(web1, ["10.0.0.9"], sequence: 20).status() == 200
    before = web1.get("/hosts/web1")
    expect before.json_at("addresses") == `["10.0.0.9"]` and before.int_at("sequence") == 20

    kill()
    start([])
    wait(1s)
    expect is_conflict(report(web1, ["10.0.0.4"], sequence: 19), "superseded")
    expect is_conflict(report(web1, ["10.0.0.4"]), "sequence_needed")
    expect web1.get("/hosts/web1").body == before.body
    expect desired("db1") == ["tcp 10.0.0.9 5432"]
  })
}

test "a check-in's number has to be whole and in range, and one that gets 400 isn't used up" {
  with_server(() => {
    web1 = enroll("web1", [])
    for number in ["0", "-1", "1.5", `"7"`, "9007199254740992", "null", "true"] {
      body = `{"addresses":["10.0.0.4"],"installed":[],"sequence":` + number + "}"
      expect web1.post("/check-in", body).status() == 400
    }

    expect report(web1, ["127.0.0.1"], sequence: 50).status() == 400
    for sequence in [50, 9_007_199_254_740_991] {
      expect report(web1, ["10.0.0.4"], [], sequence).status() == 200
      expect admin().get("/hosts/web1").int_at("sequence") == sequence
    }
  })
}

test "a new token, or a new host with an old name, starts without a number" {
  with_server(() => {
    web1 = enroll("web1", [])
    expect report(web1, ["10.0.0.4"], sequence: 9_007_199_254_740_991).status() == 200
    renewed = if each(true, false) {
      as_user("web1").with_login(admin().post("/hosts/web1/token", ""))
    } else {
      retire("web1")
      enroll("web1", [])
    }

    expect not admin().get("/hosts/web1").contains("sequence")
    expect report(renewed, ["10.0.0.4"]).status() == 200
    expect report(renewed, ["10.0.0.4"], sequence: 1).status() == 200
  })
}

test "of numbered check-ins that are sent at once, the highest is answered and kept" {
  with_server(() => {
    web1 = enroll("web1", [])
    replies = simulate(only: [], () => tasks.map_index(3, i => {
      report(web1, ["10.0.0.{i + 1}"], sequence: i + 1)
    }))

    expect replies[2].status() == 200
    for reply in replies {
      expect reply.status() == 200 or is_conflict(reply, "superseded")
    }

    status = admin().get("/hosts/web1")
    expect status.json_at("addresses") == `["10.0.0.3"]` and status.int_at("sequence") == 3
  })
}
