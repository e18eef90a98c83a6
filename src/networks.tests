import tasks
import server/scenarios { kill, start }
import ./scenes { add_owner, admin, boot, desired, enroll, put_network, report, with_networks }

with scenarios

test "a network is saved as the fewest ranges, and outlasts a crash" {
  with_networks((_, _) => {
    given: List<Text> = ["2001:db8::/126", "198.51.100.128/25", "198.51.100.0-198.51.100.127"]
    saved = put_network("vpn", given, except: ["198.51.100.7"])
    expect saved.status() == 201
    expect saved.body
      == `{"name":"vpn","addresses":["198.51.100.0-198.51.100.6","198.51.100.8-198.51.100.255",`
        + `"2001:db8::-2001:db8::3"]}`

    kill()
    start([])
    expect admin().get("/networks/vpn").body == saved.body
    expect put_network("vpn", ["198.51.100.7"]).status() == 200
    expect admin().get("/networks/vpn").json_at("addresses") == `["198.51.100.7"]`
    for status in [204, 404] { expect admin().delete("/networks/vpn").status() == status }
  })
}

test "owners can only read networks, and hosts can't" {
  with_networks((web1, _) => {
    ann = add_owner("ann")
    for path in ["/networks", "/networks/office"] {
      expect ann.get(path).status() == 200 and web1.client.get(path).status() == 403
    }

    expect ann.put("/networks/office", `{"addresses":["192.0.2.1"]}`).status() == 403
    expect ann.delete("/networks/office").status() == 403
  })
}

test "bad networks are refused" {
  with_networks((_, _) => {
    mapped: List<Text> = ["::ffff:192.0.2.1", "::ffff:0:0/96", "::1-::ffff:0:1", "::ffff:0:1-1::"]
    for entry in mapped + ["192.0.2.1/24", "192.0.2.9-192.0.2.1", "192.0.2.1-::1", ""] {
      expect put_network("vpn", [entry]).status() == 400
      expect put_network("vpn", ["198.51.100.1"], except: [entry]).status() == 400
    }

    expect put_network("vpn", []).status() == 400
    expect put_network("vpn", ["192.0.2.1"], except: ["192.0.2.0/24"]).status() == 400
    expect admin().get("/networks/vpn").status() == 404
  })
}

test "networks are listed in pages, and are named apart from applications" {
  with_networks((_, _) => {
    expect put_network("web", ["198.51.100.1"]).status() == 201
    first = admin().get("/networks?limit=2")
    expect first.text_at("items.0.name") == "internet" and first.int_at("items.size") == 2
    expect admin().get("/networks?from={first.text_at("next")}").body
      == `{"items":[{"name":"web","addresses":["198.51.100.1"]}],"next":null}`
    expect admin().delete("/networks/web").status() == 204
    expect admin().get("/applications/web").status() == 200
  })
}

test "a network can't take a host's address, and a host can't take a network's" {
  with_networks((_, _) => {
    refused = put_network("lab", ["10.0.0.0/24"])
    expect refused.status() == 409 and refused.text_at("error") == "address_in_use"
    expect refused.text_at("message").contains("web1")
    expect admin().get("/networks/lab").status() == 404
    expect put_network("lab", ["10.0.0.0/24"], except: ["10.0.0.4"]).status() == 201

    web2 = boot("web2", ["web"], ["10.0.0.9", each("8.8.8.8", "::ffff:8.8.8.8")])
    expect web2.report().json_at("contested") == `["8.8.8.8","10.0.0.9"]`
    expect admin().get("/hosts/web2").json_at("ready") == "false"
    expect desired("db1") == ["tcp 10.0.0.4 5432"]

    expect admin().delete("/networks/lab").status() == 204
    expect web2.report().json_at("contested") == `["8.8.8.8"]`
    expect admin().get("/hosts/web2").json_at("addresses") == `["10.0.0.9"]`
  })
}

test "an IPv6 network holds no IPv4 address" {
  with_networks((web1, _) => {
    expect put_network("six", ["::/0"]).status() == 201
    expect report(web1.client, ["::ffff:10.0.0.4", "fd00::1"]).json_at("contested") == `["fd00::1"]`
  })
}

test "when a host and a network ask for an address at once, just one gets it" {
  with_networks((_, _) => {
    web2 = enroll("web2", ["web"])
    (saved, checked_in) = simulate(only: [], () => {
      tasks.all(() => put_network("lab", ["10.0.0.9"]), () => report(web2, ["10.0.0.9"]))
    })

    expect (saved.status(), checked_in.int_at("contested.size")) is (201, 1) | (409, 0)
  })
}
