// Tests of the whole server.
import tasks
import server/access_test { Customer }
import server/request_search
import server/scenarios { anonymous, kill, power_loss, start }
import server/two_worlds
import ./scenes {
  add_owner, admin, allow, boot, define, desired, enroll, policy, put_network, report, with_server,
  with_web_and_db,
}

test "only an administrator enrolls a host, and its name stays taken after a crash" with scenarios {
  with_server(() => {
    expect anonymous().post("/hosts", `{"name":"web1"}`).status() == 401
    expect admin().post("/hosts", `{"name":"Web 1"}`).status() == 400
    _ = enroll("web1", ["web"])
    kill()
    start([])
    expect admin().post("/hosts", `{"name":"web1"}`).text_at("error") == "name_taken"
  })
}

test "whatever fails, an acknowledged retirement holds, and a host isn't ready too soon"
    with scenarios {
  with_web_and_db(() => {
    _ = boot("old", ["web"], ["10.0.0.1"])
    var db1 = boot("db1", ["db"], ["10.0.1.1"])
    db1.check_in()

    (retired, checked_in) = simulate(() => {
      (admin().delete("/hosts/old"), report(db1.client, db1.addresses, db1.installed))
    })

    power_loss()
    start([])
    if retired.end is :status(204) { expect desired("db1").is_empty() }

    // If db1 was told to remove the rule, that's remembered when the address is used again.
    if checked_in.end is :status(200) and checked_in.int_at("remove.size") == 1 {
      _ = boot("new", ["web"], ["10.0.0.1"])
      expect admin().get("/hosts/new").json_at("waiting_for") == `["db1"]`
    }
  })
}

test "when a host's check-ins overlap, the latest is answered" with scenarios {
  with_server(() => {
    web1 = enroll("web1", [])
    replies = simulate(only: [], () => tasks.map_index(2, i => report(web1, ["10.0.0.{i + 1}"])))
    kept = admin().get("/hosts/web1").text_at("addresses.0")
    for i, reply in replies {
      is_latest = kept == "10.0.0.{i + 1}"
      expect reply.status() == 200 or (not is_latest and reply.text_at("error") == "superseded")
    }
  })
}

// A team has an owner, and an application with one host that talks to itself.
fn set_up_team(name: Str) -> Customer {
  owner = add_owner(name)
  define(name, [name])
  subnet = access_test.names.find_where(each => each == name) else panic("it's one of those names")
  address = "10.0.{subnet}.1"
  _ = put_network("{name}-office", ["192.0.2.{subnet}"])
  _ = owner.put("/applications/{name}/policy", policy(["{name} tcp 80", "@{name}-office tcp 22"]))
  var host = boot("{name}1", [name], [address, "10.0.{subnet}.2"])
  host.check_in()
  _ = host.accept_all([address, "192.0.2.{subnet}"], 80)
  _ = owner.post("/applications/{name}/policy/test", policy([]))
  Customer {
    people: [owner, host.client],
    staff: [admin()],
    staff_only: [
      "POST PUT DELETE /hosts/*",
      "POST DELETE /owners/*",
      "PUT DELETE /applications/:name",
      "PUT DELETE /networks/:name",
    ],
    refused: [
      (host.client, "/* except /check-in /connections /hosts/:name /healthz"),
      (owner, "/check-in"),
      (owner, "/connections"),
    ],
  }
}

// Owners may read about every host, application and network, but can change only their own.
test "each route refuses those that it isn't for" with scenarios {
  set_time_limit(5m)
  access_test.run(with_server, set_up_team, [
    :shared("GET /owners"),
    :shared("GET /hosts/*"),
    :shared("GET /applications/*"),
    :shared("GET /networks/*"),

    // A policy exists to let other teams' applications in, and any network.
    :shared_input("PUT /applications/:name/policy", "from"),
    :shared_input("POST /applications/:name/policy/test", "from"),
    :shared_input("PUT /applications/:name/policy", "network"),
    :shared_input("POST /applications/:name/policy/test", "network"),

    // So a host may have rules for any team's addresses, and be reached from them.
    :shared_input("POST /check-in", "sources"),
    :shared_input("POST /connections", "source"),
  ])
}

test "no sequence of requests breaks a rule or gets a 500" (seed: request_search.Seed)
    with scenarios {
  request_search.run(with_server, seed, set_up_team)
}

test "nobody else is sent anything that depends on a host's or an owner's token" with scenarios {
  set_time_limit(5m)
  is_host = each(true, false)
  two_worlds.run(with_server, worlds => {
    (ann, bo) = (add_owner("ann"), add_owner("bo"))
    define("web", ["ann", "bo"])
    allow("web", ["web tcp 80"])
    (web1, web2) = (boot("web1", ["web"], ["10.0.0.1"]), boot("web2", ["web"], ["10.0.0.2"]))
    _ = worlds.secretly(
      owner: if is_host { web1.client } else { ann },
      outsiders: [bo, web2.client, anonymous()],
      () => admin().post(if is_host { "/hosts/web1/token" } else { "/owners/ann/token" }, ""),
    )
  })
}
