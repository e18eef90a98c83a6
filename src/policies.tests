import server/scenarios
import ./scenes { admin, allow, define, desired, enroll, report, with_server }

test "rules follow addresses, labels and retirements" with scenarios {
  with_server(() => {
    for name in ["web", "db"] { define(name) }
    allow("db", ["web tcp 5432", "web tcp 5433"])
    _ = enroll("db1", ["db"])
    webs = List.filled_by(3, i => enroll("web{i + 1}", ["web"]))
    for i, web in webs { _ = report(web, ["10.0.0.{i + 1}"]) }
    expect desired("db1") == ["tcp 10.0.0.1-10.0.0.3 5432-5433"]
    expect desired("web1").is_empty()

    expect admin().delete("/hosts/web2").status() == 204
    expect desired("db1") == ["tcp 10.0.0.1 5432-5433", "tcp 10.0.0.3 5432-5433"]

    _ = report(webs[0], ["fd00::1"])
    expect admin().put("/hosts/web3/labels", `{"labels":[]}`).status() == 200
    expect desired("db1") == ["tcp fd00::1 5432-5433"]
  })
}

test "a host runs an application only if it has all of its labels" with scenarios {
  with_server(() => {
    _ = admin().put("/applications/web", `{"labels":["web","env=prod"],"owners":[]}`)
    define("db")
    allow("db", ["web udp 53"])
    _ = enroll("db1", ["db"])
    _ = report(enroll("live", ["web", "env=prod", "rack=1"]), ["10.0.0.1"])
    _ = report(enroll("trial", ["web", "env=test"]), ["10.0.0.2"])
    _ = report(enroll("other", ["env=prod"]), ["10.0.0.3"])
    expect desired("db1") == ["udp 10.0.0.1 53"]
  })
}
