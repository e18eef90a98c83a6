import server/scenarios
import ./scenes {
  admin, allow, boot, define, desired, enroll, in_words, policy, put_network, relabel, report,
  retire, with_networks, with_server,
}

test "rules follow addresses, labels and retirements" with scenarios {
  with_server(() => {
    for name in ["web", "db"] { define(name) }
    allow("db", ["web tcp 5432", "web tcp 5433"])
    _ = enroll("db1", ["db"])
    webs = List.filled_by(3, i => enroll("web{i + 1}", ["web"]))
    for i, web in webs { _ = report(web, ["10.0.0.{i + 1}"]) }
    expect desired("db1") == ["tcp 10.0.0.1-10.0.0.3 5432-5433"]
    expect desired("web1").is_empty()

    retire("web2")
    expect desired("db1") == ["tcp 10.0.0.1 5432-5433", "tcp 10.0.0.3 5432-5433"]

    _ = report(webs[0], ["fd00::1"])
    relabel("web3", [])
    expect desired("db1") == ["tcp fd00::1 5432-5433"]
  })
}

test "a host runs an application only if it has all of its labels" with scenarios {
  with_server(() => {
    _ = admin().put("/applications/web", `{"labels":["web","env=prod"],"owners":[]}`)
    define("db")
    allow("db", ["web udp 53"])
    _ = enroll("db1", ["db"])
    _ = report(enroll("live", ["web", "env=prod", "rack=1"]), ["10.0.0.1"])
    _ = report(enroll("trial", ["web", "env=test"]), ["10.0.0.2"])
    _ = report(enroll("other", ["env=prod"]), ["10.0.0.3"])
    expect desired("db1") == ["udp 10.0.0.1 53"]
  })
}

test "2,048 neighbors on 100 ports take 100 rules, and the first can be retired" with scenarios {
  with_server(() => {
    for name in ["web", "api", "db"] { define(name) }
    ports = List.filled_by(100, i => 1000 + 2 * i)
    allow("db", ports.map(port => "web tcp {port}") + ports.map(port => "api tcp {port}"))
    _ = boot("first", ["web"], ["10.100.0.1"])
    var db1 = boot("db1", ["db"], ["10.200.0.1"])

    // Either they're all web's, or the two applications take turns.
    other = each("web", "api")
    for i in 0..16 {
      addresses = List.filled_by(128, at => "10.0.{i / 2}.{2 * at + i % 2}")
      _ = boot("h{i}", if i % 2 == 0 { ["web"] } else { [other] }, addresses)
    }

    retire("first")
    db1.check_in()
    expect in_words(db1.installed) == ports.map(port => "tcp 10.0.0.0-10.0.7.255 {port}")
  })
}

test "a policy lets in networks, which may overlap" with scenarios {
  with_networks((web1, _) => {
    allow("web", ["@internet tcp 443", "@office tcp 22", "@office tcp 443"])
    expect admin().get("/applications/web").json_at("allow.0")
      == `{"network":"internet","protocol":"tcp","ports":"443"}`
    web1.check_in()
    expect in_words(web1.installed) == [
      "tcp 192.0.2.0-192.0.2.15 22",
      "tcp 0.0.0.0-9.255.255.255 443",
      "tcp 11.0.0.0-255.255.255.255 443",
    ]

    expect admin().delete("/networks/office").text_at("error") == "in_use"
    allow("web", ["@internet tcp 443"])
    expect admin().delete("/networks/office").status() == 204
  })
}

test "a grant names just one application or network, which has to exist" with scenarios {
  with_networks((_, _) => {
    sources: List<Text> = [
      `"from":"web","network":"office",`,
      "",
      `"network":"web",`,
      `"from":"office",`,
      `"from":null,"network":"office",`,
    ]

    for source in sources {
      body = `{"allow":[{` + source + `"protocol":"tcp","ports":"22"}]}`
      expect admin().put("/applications/web/policy", body).status() == 400
      expect admin().post("/applications/web/policy/test", body).status() == 400
    }
  })
}

test "a network is combined with hosts, and its changes reach them" with scenarios {
  with_networks((_, db1) => {
    _ = put_network("lb", ["10.0.0.5-10.0.0.6"])
    allow("db", ["web tcp 5432", "@lb tcp 5432"])
    allow("web", ["@lb tcp 443"])  // This holds nobody up, though web1 never confirms it.
    expect admin().get("/hosts/web1").json_at("ready") == "false"
    db1.sync()
    expect in_words(db1.installed) == ["tcp 10.0.0.4-10.0.0.6 5432"]
    expect admin().get("/hosts/web1").json_at("ready") == "true"

    retire("web1")
    db1.sync()
    expect in_words(db1.installed) == ["tcp 10.0.0.5-10.0.0.6 5432"]

    expect put_network("lb", ["10.0.0.6"]).status() == 200
    expect admin().get("/hosts/db1/rules").json_at("in_sync") == "false"
    db1.check_in()
    expect in_words(db1.installed) == ["tcp 10.0.0.6 5432"]
  })
}

test "a retired host's address goes even if a network has grown past the limit on rules"
    with scenarios {
  with_networks((_, db1) => {
    office = List.filled_by(41, i => "@office udp {2 * i + 1}")
    allow("db", office + ["web tcp 5432"])
    db1.sync()
    expect put_network("office", List.filled_by(5000, i => "11.{i / 256}.{i % 256}.1")).status()
      == 200
    wider = policy(office + ["@internet udp 1"])
    expect admin().put("/applications/db/policy", wider).text_at("error") == "too_many_rules"

    retire("web1")
    expect db1.report().json_at("partial") == "true"
    db1.check_in()
    expect db1.installed.is_empty()
  })
}
