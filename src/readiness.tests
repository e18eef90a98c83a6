import tasks
import server/scenarios { set_disk_fault, wait }
import ./scenes {
  admin, allow, boot, define, enroll, in_words, report, retire, rules_at, with_web_and_db,
}

with scenarios

fn is_ready(name: Str) -> Bool { admin().get("/hosts/{name}").json_at("ready") == "true" }
fn waiting_for(name: Str) -> Text { admin().get("/hosts/{name}").json_at("waiting_for") }

test "a new host is ready once every host that it needs has confirmed" {
  with_web_and_db(() => {
    var db1 = boot("db1", ["db"], ["10.0.1.1"])
    var db2 = scenes.Machine { client: enroll("db2", ["db"]), addresses: ["10.0.1.2"] }
    web1 = boot("web1", ["web"], ["10.0.0.1"])
    expect waiting_for("web1") == `["db1","db2"]`

    // Being sent a rule isn't confirming it.
    db1.check_in()
    expect waiting_for("web1") == `["db1","db2"]`
    db1.check_in()
    expect waiting_for("web1") == `["db2"]` and not is_ready("web1")
    db2.sync()
    expect web1.client.get("/hosts/web1").json_at("ready") == "true"
    expect web1.client.get("/hosts/db1").status() == 403

    // db1 restarts, and has lost its rules.
    _ = report(db1.client, db1.addresses, [])
    expect waiting_for("web1") == `["db1"]`
    retire("db1")
    expect is_ready("web1")
  })
}

test "a host stays ready while its rule is being combined with a new neighbor's" {
  with_web_and_db(() => {
    _ = boot("web1", ["web"], ["10.0.0.1"])
    var db1 = boot("db1", ["db"], ["10.0.1.1"])
    db1.check_in()
    _ = boot("web2", ["web"], ["10.0.0.2"])
    db1.check_in()
    expect is_ready("web1") and not is_ready("web2")
  })
}

test "a rule that's being removed doesn't make the next host with that address ready" {
  with_web_and_db(() => {
    _ = boot("old", ["web"], ["10.0.0.1"])
    var db1 = boot("db1", ["db"], ["10.0.1.1"])
    db1.check_in()
    retire("old")
    db1.check_in()  // It reports the rule, and then removes it.

    _ = boot("new", ["web"], ["10.0.0.1"])
    expect waiting_for("new") == `["db1"]`
    db1.sync()
    expect is_ready("new")
  })
}

test "a host isn't ready without an application, or without all of its addresses" {
  with_web_and_db(() => {
    _ = enroll("silent", ["web"])
    _ = boot("unlabeled", [], ["10.0.0.1"])
    _ = boot("second", ["web"], ["10.0.0.1", "10.0.0.2"])
    for name in ["silent", "unlabeled", "second"] {
      expect waiting_for(name) == "[]" and not is_ready(name)
    }
  })
}

// On a slow disk, there's time for another host's report between the two changes of a check-in.
test "a host that's ready keeps its rule, if it takes a retired one's address during a check-in" {
  with_web_and_db(() => {
    _ = boot("old", ["web"], ["10.0.0.1"])
    var db1 = boot("db1", ["db"], ["10.0.1.1"])
    db1.check_in()
    retire("old")
    new = enroll("new", ["web"])

    delay = each(0ms, 500ms, 1500ms, 2500ms)
    set_disk_fault(:slow(1s))
    (reply, _, was_ready) = tasks.all(
      () => report(db1.client, db1.addresses, db1.installed),
      () => {
        wait(delay)
        report(new, ["10.0.0.1"])
      },
      () => List.filled_by(24, _ => {
        wait(250ms)
        is_ready("new")
      }),
    )

    is_kept = reply.json_at("remove") == "[]"
    expect was_ready.has(true) == is_kept and is_ready("new") == is_kept
    if delay < 1s { expect is_kept }
  })
}

test "a host that's ready keeps its rule in the same race, if the target is over the limit" {
  set_time_limit(5m)
  with_web_and_db(() => {
    _ = (boot("old", ["web"], ["10.0.0.1"]), boot("stays", ["web"], ["10.0.0.3"]))
    var db1 = boot("db1", ["db"], ["10.0.1.1"])
    define("crowd")
    allow("db", List.filled_by(1000, i => if i == 0 {
      "web tcp 5432"
    } else {
      "crowd udp {2 * i}"
    }))

    _ = boot("crowd1", ["crowd"], List.filled_by(256, i => "10.1.{i}.1"))
    retire("old")
    (new, mover) = (enroll("new", ["web"]), enroll("mover", []))

    delay = each(500ms, 1500ms, 2500ms, 3500ms)
    set_disk_fault(:slow(1s))
    (reply, _, _, was_ready) = tasks.all(
      () => report(db1.client, db1.addresses, db1.installed),
      () => {
        wait(250ms)
        report(mover, ["10.0.0.9"])  // This makes db1's first plan stale.
      },
      () => {
        wait(delay)
        report(new, ["10.0.0.1"])
      },
      () => List.filled_by(32, _ => {
        wait(250ms)
        is_ready("new")
      }),
    )

    // It gets the error only if it has nothing to remove.
    is_kept = reply.status() != 200
    if is_kept {
      expect reply.text_at("error") == "too_many_rules"
    } else {
      expect in_words(rules_at(reply, "remove")) == ["tcp 10.0.0.1 5432"]
    }

    expect was_ready.has(true) == is_kept and is_ready("new") == is_kept
    expect is_ready("stays")
    if delay < 1s { expect is_kept }
  })
}

test "hosts that are ready keep their rules, however the fleet changes during a check-in" {
  set_time_limit(5m)
  with_web_and_db(() => {
    _ = (boot("old", ["web"], ["10.0.0.1", "10.0.0.5"]), boot("stays", ["web"], ["10.0.0.3"]))
    var db1 = boot("db1", ["db"], ["10.0.1.1"])
    db1.check_in()
    retire("old")
    (a, b, mover) = (enroll("a", ["web"]), enroll("b", ["web"]), enroll("mover", ["web"]))

    // These two take the retired host's addresses, and the last delay is after the check-in.
    (delay_a, delay_b) = (each(500ms, 1500ms, 20s), each(500ms, 1500ms, 2500ms, 3500ms, 20s))
    set_disk_fault(:slow(1s))
    (reply, _, _, seen) = tasks.all(
      () => report(db1.client, db1.addresses, db1.installed),
      () => tasks.map_index(2, i => {
        wait(if i == 0 { delay_a } else { delay_b })
        if i == 0 { report(a, ["10.0.0.1"]) } else { report(b, ["10.0.0.5"]) }
      }),
      () => tasks.map_index(12, i => {
        wait(250ms + 1s * i)
        report(mover, ["10.0.2.{i}"])
      }),
      () => List.filled_by(48, _ => {
        wait(250ms)
        (is_ready("a"), is_ready("b"), is_ready("stays"))
      }),
    )

    removed = in_words(rules_at(reply, "remove"))
    (keeps_a, keeps_b) =
      (not removed.has("tcp 10.0.0.1 5432"), not removed.has("tcp 10.0.0.5 5432"))
    expect seen.any(each => each.0) == keeps_a and is_ready("a") == keeps_a
    expect seen.any(each => each.1) == keeps_b and is_ready("b") == keeps_b
    expect is_ready("stays")

    // db1's confirmations are withdrawn only if both of its drafts took an allowed address away.
    if delay_a == 20s or delay_b == 20s or delay_a == delay_b { expect seen.all(each => each.2) }
  })
}
