import server/scenarios
import ./scenes { admin, allow, boot, define, desired, enroll, in_words, report, with_server }

test "rules follow addresses, labels and retirements" with scenarios {
  with_server(() => {
    for name in ["web", "db"] { define(name) }
    allow("db", ["web tcp 5432", "web tcp 5433"])
    _ = enroll("db1", ["db"])
    webs = List.filled_by(3, i => enroll("web{i + 1}", ["web"]))
    for i, web in webs { _ = report(web, ["10.0.0.{i + 1}"]) }
    expect desired("db1") == ["tcp 10.0.0.1-10.0.0.3 5432-5433"]
    expect desired("web1").is_empty()

    expect admin().delete("/hosts/web2").status() == 204
    expect desired("db1") == ["tcp 10.0.0.1 5432-5433", "tcp 10.0.0.3 5432-5433"]

    _ = report(webs[0], ["fd00::1"])
    expect admin().put("/hosts/web3/labels", `{"labels":[]}`).status() == 200
    expect desired("db1") == ["tcp fd00::1 5432-5433"]
  })
}

test "a host runs an application only if it has all of its labels" with scenarios {
  with_server(() => {
    _ = admin().put("/applications/web", `{"labels":["web","env=prod"],"owners":[]}`)
    define("db")
    allow("db", ["web udp 53"])
    _ = enroll("db1", ["db"])
    _ = report(enroll("live", ["web", "env=prod", "rack=1"]), ["10.0.0.1"])
    _ = report(enroll("trial", ["web", "env=test"]), ["10.0.0.2"])
    _ = report(enroll("other", ["env=prod"]), ["10.0.0.3"])
    expect desired("db1") == ["udp 10.0.0.1 53"]
  })
}

test "2,048 neighbors on 100 ports take 100 rules, and the first can be retired" with scenarios {
  with_server(() => {
    for name in ["web", "api", "db"] { define(name) }
    ports = List.filled_by(100, i => 1000 + 2 * i)
    allow("db", ports.map(port => "web tcp {port}") + ports.map(port => "api tcp {port}"))
    _ = boot("first", ["web"], ["10.100.0.1"])
    var db1 = boot("db1", ["db"], ["10.200.0.1"])

    // Either they're all web's, or the two applications take turns.
    other = each("web", "api")
    for i in 0..16 {
      addresses = List.filled_by(128, at => "10.0.{i / 2}.{2 * at + i % 2}")
      _ = boot("h{i}", if i % 2 == 0 { ["web"] } else { [other] }, addresses)
    }

    expect admin().delete("/hosts/first").status() == 204
    db1.check_in()
    expect in_words(db1.installed) == ports.map(port => "tcp 10.0.0.0-10.0.7.255 {port}")
  })
}
