import server/scenarios { Reply, day, kill, move_clock, start, wait }
import ./scenes {
  Machine, add_owner, admin, allow, boot, define, desired, enroll, move_to, policy, put_network,
  relabel, report, retire, test_policy, with_networks, with_server,
}

with scenarios

fn try_policy(grants: [Text]) -> Reply { test_policy("db", grants) }

// Moves an application and its one host to a new label.
fn rename_label(name: Str) {
  relabel("{name}1", ["app={name}"])
  move_to(name, "app={name}")
}

// web and batch may both reach db, and have done.
fn with_traffic(scene: fn(Machine)) {
  with_server(() => {
    for name in ["web", "batch", "db", "monitored"] { define(name) }
    allow("db", ["web tcp 5432", "batch tcp 5432"])
    _ = (boot("web1", ["web"], ["10.0.0.1"]), boot("batch1", ["batch"], ["10.0.0.2"]))
    db1 = boot("db1", ["db", "monitored"], ["10.0.1.1"])
    for source in ["10.0.0.1", "10.0.0.2"] { _ = db1.accept(source, 5432) }
    scene(db1)
  })
}

test "a test names the application that would be cut off, and changes nothing" {
  with_traffic(_ => {
    reply = try_policy(["web tcp 5000-6000", "batch udp 5432"])
    expect reply.int_at("checked") == 2 and reply.int_at("cut_off.size") == 1
    expect reply.json_at("cut_off.0.from") == `["batch"]`
    expect reply.text_at("cut_off.0.source_host") == "batch1"
      and reply.int_at("cut_off.0.port") == 5432
    expect reply.int_at("revision") == 1 and admin().get("/applications/db").int_at("revision") == 1
    expect desired("db1") == ["tcp 10.0.0.1-10.0.0.2 5432"]
    expect add_owner("bo").post("/applications/db/policy/test", policy([])).status() == 403
  })
}

test "a connection that another application's policy allows isn't cut off" {
  with_traffic(_ => {
    allow("monitored", ["batch tcp 1-65535"])
    expect try_policy(["web tcp 5432"]).int_at("cut_off.size") == 0
  })
}

test "a connection counts for a week, even after its source is retired and its address is reused" {
  with_traffic(_ => {
    retire("batch1")
    _ = boot("web2", ["web"], ["10.0.0.2"])
    move_clock(day * 7 - 1m)
    expect try_policy(["web tcp 5432"]).json_at("cut_off.0.from") == `["batch"]`
    move_clock(1m)
    expect try_policy([]).int_at("checked") == 0
  })
}

test "a working connection that no policy allows yet is listed apart" {
  with_traffic(db1 => {
    _ = db1.accept("10.0.0.1", 22)
    reply = try_policy(["web tcp 5432", "batch tcp 5432"])
    expect reply.int_at("cut_off.size") == 0 and reply.int_at("never_allowed.0.port") == 22
    expect try_policy(["web tcp 22"]).int_at("never_allowed.size") == 0
  })
}

test "a connection still counts after its hosts and their applications get new labels" {
  with_traffic(_ => {
    for name in ["batch", "db"] { rename_label(name) }
    reply = try_policy(["web tcp 5432"])
    expect reply.int_at("cut_off.size") == 1 and reply.json_at("cut_off.0.from") == `["batch"]`
  })
}

test "a connection is listed once after its source gets one more label" {
  with_traffic(_ => {
    relabel("batch1", ["batch", "rack=1"])
    expect try_policy(["web tcp 5432"]).int_at("cut_off.size") == 1
  })
}

test "a new host doesn't take over the connections of a retired one with its name" {
  with_traffic(_ => {
    define("reports")
    allow("db", ["web tcp 5432", "batch tcp 5432", "reports tcp 5432"])
    retire("web1")
    _ = boot("web1", ["reports"], ["10.0.0.1"])
    expect try_policy(["web tcp 5432", "batch tcp 5432"]).json_at("cut_off") == "[]"
    expect try_policy(["batch tcp 5432"]).json_at("cut_off.0.from") == `["web"]`

    // Nor does a new target.
    retire("db1")
    _ = boot("db1", ["reports"], ["10.0.1.1"])
    expect test_policy("reports", []).int_at("checked") == 0
  })
}

test "a connection follows each host that made it, and not only the latest" {
  with_traffic(db1 => {
    define("canary")
    allow("db", ["web tcp 5432", "batch tcp 5432", "canary tcp 5432"])
    _ = boot("web2", ["web"], ["10.0.0.3"])
    move_clock(day)
    _ = db1.accept("10.0.0.3", 5432)
    relabel("web1", ["canary"])

    without_canary: List<Text> = ["web tcp 5432", "batch tcp 5432"]
    reply = try_policy(without_canary)
    expect reply.int_at("cut_off.size") == 1 and reply.json_at("cut_off.0.from") == `["canary"]`
    expect reply.text_at("cut_off.0.source_host") == "web1"

    // web2's connection doesn't make web1's last any longer.
    move_clock(day * 6)
    expect try_policy(without_canary).json_at("cut_off") == "[]"
    expect try_policy([]).text_at("cut_off.0.source_host") == "web2"
  })
}

test "a connection follows each host that accepted it" {
  with_traffic(_ => {
    define("archive")
    allow("archive", ["web tcp 5432"])
    _ = boot("db2", ["db", "monitored"], ["10.0.1.2"]).accept("10.0.0.1", 5432)
    relabel("db1", ["archive"])
    reply = test_policy("archive", [])
    expect reply.int_at("cut_off.size") == 1 and reply.text_at("cut_off.0.target_host") == "db1"
  })
}

test "a connection still counts after its application gets a new label, and then a new host" {
  with_traffic(_ => {
    name = each("batch", "db")
    rename_label(name)
    _ = boot("{name}2", ["app={name}"], ["10.0.2.1"])
    if each(true, false) { relabel("{name}1", ["draining"]) }
    retire("{name}1")
    expect try_policy(["web tcp 5432"]).json_at("cut_off.0.from") == `["batch"]`
  })
}

test "a connection still counts after one end gets a new label, and the other a new job" {
  with_traffic(_ => {
    rename_label("db")
    _ = boot("batch2", ["batch"], ["10.0.2.1"])
    relabel("batch1", ["spare"])
    expect try_policy(["web tcp 5432"]).json_at("cut_off.0.from") == `["batch"]`
  })
}

test "a connection isn't tested with labels that its source gave up before making it" {
  with_traffic(db1 => {
    _ = boot("web2", ["batch"], ["10.0.0.3"])
    relabel("web2", ["web"])
    wait(1s)
    allow("db", ["web tcp 80", "batch tcp 80"])
    _ = db1.accept("10.0.0.3", 80)
    expect try_policy(["web tcp 80"]).json_at("cut_off") == "[]"
  })
}

fn expect_web_to_need_its_grant() {
  reply = try_policy([])
  expect reply.int_at("cut_off.size") == 1 and reply.int_at("checked") > 0
  expect reply.json_at("cut_off.0.from") == `["web"]`
  expect reply.text_at("cut_off.0.protocol") == "tcp" and reply.int_at("cut_off.0.port") == 5432
  expect reply.text_at("cut_off.0.source_host") == "web1"
  expect reply.text_at("cut_off.0.target_host") == "db1"
  expect try_policy(["web tcp 5432"]).json_at("cut_off") == "[]"
}

test "a connection follows its applications to new hosts, for a week from its report" {
  with_server(() => {
    for name in ["web", "db"] {
      define(name)
      move_to(name, "{name}-blue")
    }

    allow("db", ["web tcp 5432"])
    _ = boot("web1", ["web-blue"], ["10.0.0.4"])
    db1 = boot("db1", ["db-blue"], ["10.0.1.1"])
    _ = db1.accept("10.0.0.4", 5432)
    for name in ["web", "db"] {
      move_to(name, "{name}-green")
      expect_web_to_need_its_grant()
    }

    move_clock(day)
    expect db1.accept("10.0.0.4", 5432).int_at("recorded") == 1
    expect_web_to_need_its_grant()
    for name in ["web1", "db1"] { retire("{name}") }
    expect_web_to_need_its_grant()
    kill()
    start([])
    expect_web_to_need_its_grant()

    move_clock(day * 6 - 1m)
    expect_web_to_need_its_grant()
    move_clock(1m)
    expect try_policy([]).json_at("cut_off") == "[]"
  })
}

test "an application that has moved hides no warning about one that stayed on its host" {
  with_server(() => {
    for name in ["web", "batch", "db"] { define(name) }
    allow("db", ["web tcp 5432", "batch tcp 5432"])
    _ = boot("web1", ["web", "batch"], ["10.0.0.4"])
    _ = boot("db1", ["db"], ["10.0.1.1"]).accept("10.0.0.4", 5432)
    move_to("web", "web-green")

    reply = try_policy(["web tcp 5432"])
    expect reply.int_at("cut_off.size") == 1 and reply.json_at("cut_off.0.from") == `["batch"]`
    expect try_policy(["batch tcp 5432"]).json_at("cut_off") == "[]"
  })
}

test "an application that's removed and made again keeps its connections" {
  with_traffic(_ => {
    expect admin().delete("/applications/db").status() == 204
    define("db")
    move_to("db", "db-green")
    expect try_policy([]).int_at("never_allowed.size") == 2
    allow("db", ["web tcp 5432", "batch tcp 5432"])
    expect try_policy(["web tcp 5432"]).json_at("cut_off.0.from") == `["batch"]`
  })
}

// batch may reach db too. Its host has been retired with this address, and db1 has reported
// nothing yet.
fn with_retired_batch(address: Text, scene: fn(Machine)) {
  with_networks((_, db1) => {
    _ = put_network("internet", ["0.0.0.0/0"], except: ["10.0.0.0/8"], gives_way: true)
    define("batch")
    allow("db", ["web tcp 5432", "batch tcp 5432"])
    _ = boot("batch1", ["batch"], [address])
    retire("batch1")
    scene(db1)
  })
}

const one_recorded = `{"recorded":1,"unknown_sources":[]}`

fn is_unknown(reply: Reply, address: Text) -> Bool {
  reply.int_at("recorded") == 0 and reply.json_at("unknown_sources") == "[\"{address}\"]"
}

fn cuts_off_only(reply: Reply, application: Text, host: Text) -> Bool {
  reply.int_at("cut_off.size") == 1
    and reply.json_at("cut_off.0.from") == "[\"{application}\"]"
    and reply.text_at("cut_off.0.source_host") == host
}

test "a connection that's reported in the week after its source was retired counts as that host's" {
  address: Text = each("10.0.2.1", "203.0.113.9")
  with_retired_batch(address, db1 => {
    kill()
    start([])
    _ = enroll("batch1", ["web"])
    expect db1.accept(address, 5432).body == one_recorded
    expect cuts_off_only(try_policy(["web tcp 5432"]), "batch", "batch1")
    expect desired("db1") == ["tcp 10.0.0.4 5432"]

    move_clock(day * 7 - 1m)
    expect db1.accept("::ffff:{address}", 5432).body == one_recorded
    move_clock(each(1m, day + 1m))
    expect is_unknown(db1.accept(address, 5432), address)
    expect cuts_off_only(try_policy(["web tcp 5432"]), "batch", "batch1")
  })
}

test "a connection from a retired host's address is a network's, while that holds it" {
  with_retired_batch("203.0.113.9", db1 => {
    _ = db1.accept("203.0.113.9", 5432)
    expect put_network("lab", ["203.0.113.9"]).status() == 201
    expect db1.accept("203.0.113.9", 22).body == one_recorded
    reply = try_policy(["web tcp 5432"])
    expect cuts_off_only(reply, "batch", "batch1")
    expect reply.int_at("never_allowed.size") == 1 and reply.int_at("never_allowed.0.port") == 22
    expect reply.text_at("never_allowed.0.source") == "203.0.113.9"
    expect reply.json_at("never_allowed.0.networks") == `["lab"]`
    expect not reply.json_at("never_allowed.0").contains("source_host")

    expect admin().delete("/networks/lab").status() == 204
    _ = db1.accept("203.0.113.9", 23)
    expect try_policy([]).text_at("never_allowed.0.source_host") == "batch1"
  })
}

test "a retired host's address stops counting as its own once another host gets it" {
  with_retired_batch("10.0.2.1", db1 => {
    web2 = enroll("web2", ["web"])
    expect report(web2, ["10.0.2.1"]).json_at("contested") == "[]"
    _ = db1.accept("10.0.2.1", 5432)
    expect cuts_off_only(try_policy([]), "web", "web2")
    _ = report(web2, ["10.0.0.5"])
    expect is_unknown(db1.accept("10.0.2.1", 5432), "10.0.2.1")
  })
}

test "an address that a retired host only had as contested doesn't count as its own" {
  with_networks((web1, db1) => {
    web2 = enroll("web2", ["web"])
    expect report(web2, ["10.0.0.4", "10.0.0.5"]).json_at("contested") == `["10.0.0.4"]`
    retire("web2")
    _ = report(web1.client, ["10.0.0.6"])
    expect db1.accept_all(["10.0.0.4", "10.0.0.5"], 5432).body
      == `{"recorded":1,"unknown_sources":["10.0.0.4"]}`
    expect cuts_off_only(try_policy([]), "web", "web2")
  })
}

test "an address counts as the last host's that was retired with it, by that one's last labels" {
  with_networks((_, db1) => {
    define("batch")
    allow("db", ["web tcp 5432", "batch tcp 5432"])
    retire("web1")
    _ = boot("job1", ["web"], ["10.0.0.4"])
    relabel("job1", ["batch"])
    retire("job1")
    _ = db1.accept("10.0.0.4", 5432)
    reply = try_policy([])
    expect reply.int_at("checked") == 1 and cuts_off_only(reply, "batch", "job1")
  })
}

test "connections are listed by their labels, then by their applications, and then from networks" {
  with_networks((_, db1) => {
    define("batch")
    _ = boot("batch1", ["batch"], ["10.0.2.1"])
    allow("db", ["web tcp 5432", "batch tcp 5432", "@office tcp 5432"])
    _ = db1.accept_all(["192.0.2.7", "10.0.2.1", "10.0.0.4"], 5432)
    move_to("batch", "green")

    reply = try_policy([])
    expect reply.int_at("checked") == 4 and reply.int_at("cut_off.size") == 3
    expect is_from(reply, "cut_off.0", "web1", `["web"]`)
    expect is_from(reply, "cut_off.1", "batch1", `["batch"]`)
    expect reply.text_at("cut_off.2.source") == "192.0.2.7"
    expect reply.int_at("never_allowed.size") == 1
    expect is_from(reply, "never_allowed.0", "batch1", "[]")
  })
}

fn is_from(reply: Reply, entry: Str, host: Str, applications: Str) -> Bool {
  reply.text_at("{entry}.source_host") == host and reply.json_at("{entry}.from") == applications
}
