import tasks
import server/scenarios { Reply, kill, start }
import ./scenes {
  Machine, add_owner, admin, allow, boot, desired, enroll, in_words, put_network, report, retire,
  rules_at, test_policy, with_networks,
}

with scenarios

test "a network is saved as the fewest ranges, and outlasts a crash" {
  with_networks((_, _) => {
    given: List<Text> = ["2001:db8::/126", "198.51.100.128/25", "198.51.100.0-198.51.100.127"]
    saved = put_network("vpn", given, except: ["198.51.100.7"])
    expect saved.status() == 201
    expect saved.body
      == `{"name":"vpn","addresses":["198.51.100.0-198.51.100.6","198.51.100.8-198.51.100.255",`
        + `"2001:db8::-2001:db8::3"]}`

    kill()
    start([])
    expect admin().get("/networks/vpn").body == saved.body
    expect put_network("vpn", ["198.51.100.7"]).status() == 200
    expect admin().get("/networks/vpn").json_at("addresses") == `["198.51.100.7"]`
    for status in [204, 404] { expect admin().delete("/networks/vpn").status() == status }
  })
}

test "owners can only read networks, and hosts can't" {
  with_networks((web1, _) => {
    ann = add_owner("ann")
    for path in ["/networks", "/networks/office"] {
      expect ann.get(path).status() == 200 and web1.client.get(path).status() == 403
    }

    expect ann.put("/networks/office", `{"addresses":["192.0.2.1"]}`).status() == 403
    expect ann.delete("/networks/office").status() == 403
  })
}

test "bad networks are refused" {
  with_networks((_, _) => {
    mapped: List<Text> = ["::ffff:192.0.2.1", "::ffff:0:0/96", "::1-::ffff:0:1", "::ffff:0:1-1::"]
    for entry in mapped + ["192.0.2.1/24", "192.0.2.9-192.0.2.1", "192.0.2.1-::1", ""] {
      expect put_network("vpn", [entry]).status() == 400
      expect put_network("vpn", ["198.51.100.1"], except: [entry]).status() == 400
    }

    expect put_network("vpn", []).status() == 400
    expect put_network("vpn", ["192.0.2.1"], except: ["192.0.2.0/24"]).status() == 400
    expect admin().get("/networks/vpn").status() == 404
  })
}

test "networks are listed in pages, and are named apart from applications" {
  with_networks((_, _) => {
    expect put_network("web", ["198.51.100.1"]).status() == 201
    first = admin().get("/networks?limit=2")
    expect first.text_at("items.0.name") == "internet" and first.int_at("items.size") == 2
    expect admin().get("/networks?from={first.text_at("next")}").body
      == `{"items":[{"name":"web","addresses":["198.51.100.1"]}],"next":null}`
    expect admin().delete("/networks/web").status() == 204
    expect admin().get("/applications/web").status() == 200
  })
}

test "a network can't take a host's address, and a host can't take a network's" {
  with_networks((_, _) => {
    refused = put_network("lab", ["10.0.0.0/24"])
    expect refused.status() == 409 and refused.text_at("error") == "address_in_use"
    expect refused.text_at("message").contains("web1")
    expect admin().get("/networks/lab").status() == 404
    expect put_network("lab", ["10.0.0.0/24"], except: ["10.0.0.4"]).status() == 201

    web2 = boot("web2", ["web"], ["10.0.0.9", each("8.8.8.8", "::ffff:8.8.8.8")])
    expect web2.report().json_at("contested") == `["8.8.8.8","10.0.0.9"]`
    expect admin().get("/hosts/web2").json_at("ready") == "false"
    expect desired("db1") == ["tcp 10.0.0.4 5432"]

    expect admin().delete("/networks/lab").status() == 204
    expect web2.report().json_at("contested") == `["8.8.8.8"]`
    expect admin().get("/hosts/web2").json_at("addresses") == `["10.0.0.9"]`
  })
}

test "an IPv6 network holds no IPv4 address" {
  with_networks((web1, _) => {
    expect put_network("six", ["::/0"]).status() == 201
    expect report(web1.client, ["::ffff:10.0.0.4", "fd00::1"]).json_at("contested") == `["fd00::1"]`
  })
}

test "when a host and a network ask for an address at once, just one gets it" {
  with_networks((_, _) => {
    web2 = enroll("web2", ["web"])
    (saved, checked_in) = simulate(only: [], () => {
      tasks.all(() => put_network("lab", ["10.0.0.9"]), () => report(web2, ["10.0.0.9"]))
    })

    expect (saved.status(), checked_in.int_at("contested.size")) is (201, 1) | (409, 0)
  })
}

// ## Giving way

// web allows the internet, which gives way, and edge1 hasn't checked in.
fn with_edge(scene: fn(edit Machine, edit Machine, edit Machine)) {
  with_networks((web1, db1) => {
    expect save_internet().status() == 200
    allow("web", ["@internet tcp 443"])
    var edge1 = Machine { client: enroll("edge1", ["web"]), addresses: ["203.0.113.9"] }
    scene(edit web1, edit db1, edit edge1)
  })
}

fn save_internet() -> Reply {
  put_network("internet", ["0.0.0.0/0"], except: ["10.0.0.0/8"], gives_way: true)
}

fn on_port(number: Int, sources: [Text]) -> List<Text> {
  sources.map(source => "tcp {source} {number}")
}

const around_edge1: List<Text> = [
  "0.0.0.0-9.255.255.255", "11.0.0.0-203.0.113.8", "203.0.113.10-255.255.255.255",
]

test "a host gets an address that a network gives way for, and keeps it after a crash" {
  with_edge((_, db1, edge1) => {
    expect edge1.report().json_at("contested") == "[]"
    expect admin().get("/hosts/edge1").json_at("ready") == "false"
    db1.sync()
    if each(false, true) {
      kill()
      start([])
    }

    expect desired("db1") == on_port(5432, ["10.0.0.4", "203.0.113.9"])
    expect admin().get("/hosts/edge1").json_at("ready") == "true"
    expect desired("web1") == on_port(443, around_edge1)

    internet = `{"name":"internet","addresses":["0.0.0.0-9.255.255.255",`
      + `"11.0.0.0-255.255.255.255"],"gives_way":true}`
    office = `{"name":"office","addresses":["192.0.2.0-192.0.2.15"]}`
    expect admin().get("/networks/internet").body == internet
    expect admin().get("/networks/office").body == office
    expect admin().get("/networks").json_at("items") == "[{internet},{office}]"
    expect save_internet().body == internet
  })
}

test "an address that a host gives up is the network's again" {
  with_edge((web1, _, edge1) => {
    edge1.check_in()
    web1.sync()
    expect admin().get("/hosts/web1/rules").json_at("in_sync") == "true"
    _ = report(edge1.client, ["203.0.113.20"])
    expect admin().get("/hosts/web1/rules").json_at("in_sync") == "false"
    reply = web1.report()
    expect in_words(rules_at(reply, "remove")) == on_port(443, around_edge1[1..])
    expect in_words(rules_at(reply, "add"))
      == on_port(443, ["11.0.0.0-203.0.113.19", "203.0.113.21-255.255.255.255"])
  })
}

test "an address is contested if another host has it, or one of its networks doesn't give way" {
  with_edge((web1, db1, edge1) => {
    expect report(edge1.client, ["192.0.2.7", "192.0.2.16"]).json_at("contested") == `["192.0.2.7"]`
    db1.sync()
    status = admin().get("/hosts/edge1")
    expect status.json_at("addresses") == `["192.0.2.16"]` and status.json_at("ready") == "false"
    expect report(web1.client, ["10.0.0.4", "192.0.2.16"]).json_at("contested") == `["192.0.2.16"]`
  })
}

test "a network may be saved with hosts' addresses only while it gives way" {
  with_edge((_, _, _) => {
    expect put_network("all", ["0.0.0.0/0"]).text_at("error") == "address_in_use"
    expect put_network("all", ["0.0.0.0/0"], gives_way: true).status() == 201
    allow("db", ["web tcp 5432", "@all tcp 22"])
    expect desired("db1")
      == on_port(22, ["0.0.0.0-10.0.0.3", "10.0.0.5-10.0.1.0", "10.0.1.2-255.255.255.255"])
        + on_port(5432, ["10.0.0.4"])

    for ending in [`,"gives_way":false}`, "}"] {
      reply = admin().put("/networks/all", `{"addresses":["0.0.0.0/0"]` + ending)
      expect reply.status() == 409 and reply.text_at("error") == "address_in_use"
    }

    for value in [`"yes"`, `"true"`, "null", "1"] {
      body = `{"addresses":["0.0.0.0/0"],"gives_way":` + value + "}"
      expect admin().put("/networks/all", body).status() == 400
    }

    expect admin().get("/networks/all").json_at("gives_way") == "true"
    expect not put_network("all", ["11.0.0.0/8"]).contains("gives_way")
  })
}

test "a host's address is let in by its application, and combined with the network's" {
  with_edge((_, _, edge1) => {
    edge1.check_in()
    allow("web", ["@internet tcp 443", "web tcp 443"])
    expect desired("web1")
      == on_port(443, ["0.0.0.0-9.255.255.255", "10.0.0.4", "11.0.0.0-255.255.255.255"])
  })
}

test "a connection from an address that a network gave way for is the host's" {
  with_edge((web1, _, edge1) => {
    edge1.check_in()
    expect web1.accept_all(["203.0.113.9", "8.8.8.8"], 443).int_at("recorded") == 2
    reply = test_policy("web", [])
    expect reply.int_at("cut_off.size") == 1 and reply.int_at("never_allowed.size") == 1
    expect reply.text_at("cut_off.0.source") == "8.8.8.8"
    expect reply.json_at("cut_off.0.networks") == `["internet"]`
    expect reply.json_at("never_allowed.0.from") == `["web"]`
    expect reply.text_at("never_allowed.0.source_host") == "edge1"
  })
}

test "an earlier connection is still tried as from the network, once a host has its address" {
  with_edge((web1, _, edge1) => {
    _ = web1.accept("203.0.113.9", 443)
    edge1.check_in()
    reply = test_policy("web", [])
    expect reply.int_at("cut_off.size") == 1 and reply.int_at("never_allowed.size") == 1
    expect reply.json_at("cut_off.0.networks") == `["internet"]`
    expect reply.json_at("never_allowed.0.networks") == "[]"
  })
}

test "a network may give way for its only address" {
  with_edge((_, _, edge1) => {
    expect put_network("spare", ["2001:db8::1"], gives_way: true).status() == 201
    allow("db", ["web tcp 5432", "@spare tcp 22"])
    with_spare: List<Text> = ["tcp 2001:db8::1 22", "tcp 10.0.0.4 5432"]
    expect desired("db1") == with_spare
    expect report(edge1.client, ["2001:db8::1"]).json_at("contested") == "[]"
    expect desired("db1") == on_port(5432, ["10.0.0.4", "2001:db8::1"])
    expect put_network("spare", ["2001:db8::1"], gives_way: true).status() == 200
    _ = report(edge1.client, [])
    expect desired("db1") == with_spare
  })
}

const whole_internet: List<Text> = ["0.0.0.0-9.255.255.255", "11.0.0.0-255.255.255.255"]

// edge1 has been retired with 203.0.113.9.
fn with_retired_edge(scene: fn(Machine)) {
  with_edge((web1, _, edge1) => {
    edge1.check_in()
    retire("edge1")
    scene(web1)
  })
}

test "a retired host's address is in nobody's rules, though a network gave way for it" {
  with_retired_edge(web1 => {
    kill()
    start([])
    expect desired("web1") == on_port(443, around_edge1)
    expect desired("db1") == ["tcp 10.0.0.4 5432"]
    expect web1.accept("203.0.113.9", 443).int_at("recorded") == 1
    reply = test_policy("web", [])
    expect reply.json_at("cut_off") == "[]" and reply.int_at("never_allowed.size") == 1
    expect reply.text_at("never_allowed.0.source_host") == "edge1"

    // Neither of these is meant to let it back in.
    _ = boot("edge1", ["web"], [])
    expect save_internet().status() == 200
    expect desired("web1") == on_port(443, around_edge1)
  })
}

test "another host may have a retired one's address, and give it back to the network" {
  with_retired_edge(_ => {
    edge2 = boot("edge2", ["web"], ["203.0.113.9"])
    expect desired("db1") == on_port(5432, ["10.0.0.4", "203.0.113.9"])
    _ = report(edge2.client, [])
    retire("edge2")
    expect desired("web1") == on_port(443, whole_internet)
  })
}

test "a network that doesn't give way may be saved with a retired host's address" {
  with_retired_edge(web1 => {
    expect put_network("partner", ["203.0.113.9"]).status() == 201
    allow("web", ["@internet tcp 443", "@partner tcp 22"])
    expect desired("web1") == ["tcp 203.0.113.9 22"] + on_port(443, around_edge1)
    expect report(web1.client, ["203.0.113.9"]).json_at("contested") == `["203.0.113.9"]`
  })
}

test "a retired host's address is forgotten once no network gives way for it" {
  with_retired_edge(_ => {
    _ = put_network("cloud", ["203.0.113.0/24"], gives_way: true)
    _ = put_network("internet", ["11.0.0.0/8"], gives_way: true)
    is_removed = each(true, false)
    if is_removed { expect admin().delete("/networks/cloud").status() == 204 }
    _ = save_internet()
    expect desired("web1") == on_port(443, if is_removed { whole_internet } else { around_edge1 })
  })
}

test "a retired host's address is given back by saving the network with it in except, and again" {
  with_edge((web1, _, _) => {
    _ = boot("guest", [], ["203.0.113.9"])
    retire("guest")
    expect desired("web1") == on_port(443, around_edge1)
    except: List<Text> = ["10.0.0.0/8", "203.0.113.9"]
    expect put_network("internet", ["0.0.0.0/0"], except, gives_way: true).status() == 200
    expect save_internet().status() == 200
    expect desired("web1") == on_port(443, whole_internet)

    _ = web1.accept("203.0.113.9", 443)
    reply = test_policy("web", [])
    expect reply.int_at("cut_off.size") == 1 and reply.text_at("cut_off.0.source") == "203.0.113.9"
    expect reply.json_at("cut_off.0.networks") == `["internet"]`
    expect not reply.json_at("cut_off.0").contains("source_host")
  })
}

test "a network's only address is given back by turning gives_way off and on" {
  with_networks((_, _) => {
    only: List<Text> = ["2001:db8::1"]
    expect put_network("spare", only, gives_way: true).status() == 201
    allow("web", ["@spare tcp 22"])
    _ = boot("guest", [], only)
    retire("guest")
    expect desired("web1").is_empty()

    refused = put_network("spare", only, except: only, gives_way: true)
    expect refused.status() == 400 and refused.text_at("error") == "empty_network"
    for gives_way in [false, true] {
      expect put_network("spare", only, [], gives_way).status() == 200
    }

    expect desired("web1") == on_port(22, only)
  })
}

test "a check-in that races with its host's retirement leaves its address in nobody's rules" {
  with_edge((_, _, edge1) => {
    edge1.check_in()
    _ = simulate(only: [], () => {
      tasks.all(() => edge1.report(), () => admin().delete("/hosts/edge1"))
    })

    expect desired("web1") == on_port(443, around_edge1)
  })
}

test "when a network stops giving way as a host asks for an address, just one gets it" {
  with_edge((_, _, edge1) => {
    (saved, checked_in) = simulate(only: [], () => {
      tasks.all(() => put_network("internet", ["203.0.113.0/24"]), () => edge1.report())
    })

    expect (saved.status(), checked_in.int_at("contested.size")) is (200, 1) | (409, 0)
  })
}
