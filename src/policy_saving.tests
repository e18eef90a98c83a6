import tasks
import server/scenarios { Reply, TestClient }
import ./scenes {
  add_owner, admin, allow, boot, define, in_words, policy, put_network, rules_at, with_networks,
  with_server,
}

with scenarios

test "only an application's owners set its policy" {
  with_server(() => {
    (ann, bo) = (add_owner("ann"), add_owner("bo"))
    define("db", ["ann"])
    define("web", ["bo"])
    wanted = policy(["web tcp 5432"])
    expect bo.put("/applications/db/policy", wanted).text_at("error") == "not_owner"
    expect bo.put("/applications/db", `{"labels":["db"],"owners":["bo"]}`).status() == 403
    expect ann.put("/applications/db/policy", wanted).int_at("revision") == 1

    // A new owner takes over the policy as it is.
    define("db", ["bo"])
    expect bo.get("/applications/db").text_at("allow.0.ports") == "5432"
    expect ann.put("/applications/db/policy", wanted).status() == 403
  })
}

// Returns the status and the error, which have to be the same for saving the policy and testing it.
fn refusal(client: TestClient, name: Str, body: Str) -> (Int, Text) {
  saved = client.put("/applications/{name}/policy", body)
  tested = client.post("/applications/{name}/policy/test", body)
  expect tested.status() == saved.status() and tested.body == saved.body
  (saved.status(), saved.text_at("error"))
}

test "a policy is refused for its application, its caller, its revision and then each grant" {
  with_networks((_, _) => {
    (ann, bo) = (add_owner("ann"), add_owner("bo"))
    define("db", ["ann"])
    grants = policy(["@nowhere tcp 1", "nobody tcp 1"]).trim_suffix("}")
    (past, current) = (grants + `,"revision":0}`, grants + `,"revision":1}`)
    expect refusal(bo, "nothing", past).0 == 404
    expect refusal(bo, "db", past) == (403, "not_owner")
    expect refusal(ann, "db", past) == (409, "policy_changed")
    expect refusal(ann, "db", current) == (400, "unknown_network")
    expect admin().get("/applications/db").int_at("revision") == 1
  })
}

test "of two policies that replace the same revision at once, only one is saved" {
  with_server(() => {
    define("db")
    statuses = simulate(only: [], () => tasks.map_index(2, _ => {
      admin().put("/applications/db/policy", `{"allow":[],"revision":0}`).status()
    }))

    expect statuses.sorted() == [200, 409]
  })
}

test "of policies that are saved at once without a revision, each is saved" {
  with_server(() => {
    define("db")
    grants: List<Text> = ["db tcp 1", "db tcp 3", "db tcp 5"]
    allow("db", grants)

    // Each only takes grants out, until another has been saved.
    revisions = simulate(only: [], () => tasks.map_index(3, i => {
      keyed = admin().with_header("idempotency-key", "save-{i}")
      keyed.put("/applications/db/policy", policy([grants[i]])).int_at("revision")
    }))

    expect revisions.sorted() == [2, 3, 4]
  })
}

test "a save that's repeated with its key gets its first reply, though its revision is past" {
  with_server(() => {
    define("db")
    keyed = admin().with_header("idempotency-key", "once")
    body = `{"allow":[{"from":"db","protocol":"tcp","ports":"1"}],"revision":0}`
    for _ in 0..2 {
      expect keyed.put("/applications/db/policy", body).int_at("revision") == 1
    }
  })
}

test "a policy that the fleet has outgrown can lose access, but can't gain any" {
  with_server(() => {
    for name in ["db", "web", "crowd"] { define(name) }
    crowd = List.filled_by(999, i => "crowd udp {2 * i + 1}")
    allow("db", crowd + ["web tcp 5432-5433"])
    _ = boot("web1", ["web"], ["10.0.0.1"])
    var db1 = boot("db1", ["db"], ["10.0.1.1"])
    _ = boot("crowd1", ["crowd"], List.filled_by(256, i => "10.1.{i}.1"))

    for wider in ["web tcp 5431-5433", "web tcp 5432-5434", "web udp 5432", "db tcp 5432"] {
      reply = admin().put("/applications/db/policy", policy(crowd + [wider]))
      expect reply.text_at("error") == "too_many_rules"
    }

    allow("db", crowd + ["web tcp 5432"])
    db1.check_in()
    expect in_words(db1.installed) == ["tcp 10.0.0.1 5432"]
    allow("db", crowd)
    db1.check_in()
    expect db1.installed.is_empty()
  })
}

test "a policy that fits can't be cut into more rules than a host may have" {
  with_server(() => {
    for name in ["db", "crowd"] { define(name) }
    allow("db", ["crowd udp 1-2000"])
    _ = boot("crowd1", ["crowd"], List.filled_by(256, i => "10.1.{i}.1"))
    narrower = policy(List.filled_by(1000, i => "crowd udp {2 * i + 1}"))
    expect admin().put("/applications/db/policy", narrower).text_at("error") == "too_many_rules"
  })
}

test "a grant can be taken out, even if the rules that are left no longer combine" {
  with_server(() => {
    ann = add_owner("ann")
    define("db", ["ann"])
    _ = put_network("scattered", List.filled_by(201, i => "11.0.{i}.1"))
    _ = put_network("around", ["11.0.0.0/16"])
    rest = List.filled_by(999, i => "@scattered udp {2 * i + 1}")
    allow("db", rest + ["@around udp 1-2000"])
    expect ann.post("/applications/db/policy/test", policy(rest)).status() == 200
    expect ann.put("/applications/db/policy", policy(rest)).int_at("allow.size") == 999
  })
}

test "a host that's taken over the limit by taking a grant out is still told to remove its rule" {
  set_time_limit(5m)
  with_networks((web1, _) => {
    _ = put_network("scattered", List.filled_by(201, i => "11.0.{i}.1"))
    _ = put_network("around", ["11.0.0.0/16"])
    rest = List.filled_by(999, i => "@scattered tcp {2 * i + 1}")
    allow("web", rest + ["@around tcp 1-2000"])
    web1.check_in()
    expect in_words(web1.installed) == ["tcp 11.0.0.0-11.0.255.255 1-2000"]

    allow("web", rest)
    refused = admin().get("/hosts/web1/rules")
    expect refused.status() == 409 and refused.text_at("error") == "too_many_rules"
    reply = web1.report()
    expect reply.status() == 200 and reply.json_at("partial") == "true"
    expect rules_at(reply, "remove") == web1.installed and reply.int_at("add.size") == 200_000
  })
}
