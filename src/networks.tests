import server/scenarios { kill, start }
import ./scenes { add_owner, admin, define, enroll, put_network, with_networks }

with scenarios

test "a network is saved as the fewest ranges, and outlasts a crash" {
  with_networks((_, _) => {
    given: List<Text> = ["2001:db8::/126", "198.51.100.128/25", "198.51.100.0-198.51.100.127"]
    saved = put_network("vpn", given, except: ["198.51.100.7"])
    expect saved.status() == 201
    expect saved.body
      == `{"name":"vpn","addresses":["198.51.100.0-198.51.100.6","198.51.100.8-198.51.100.255",`
        + `"2001:db8::-2001:db8::3"]}`

    kill()
    start([])
    expect admin().get("/networks/vpn").body == saved.body
    expect put_network("vpn", ["198.51.100.7"]).status() == 200
    expect admin().get("/networks/vpn").json_at("addresses") == `["198.51.100.7"]`
    for status in [204, 404] { expect admin().delete("/networks/vpn").status() == status }
  })
}

test "owners can only read networks, and hosts can't" {
  with_networks((web1, _) => {
    ann = add_owner("ann")
    for path in ["/networks", "/networks/office"] {
      expect ann.get(path).status() == 200 and web1.client.get(path).status() == 403
    }

    expect ann.put("/networks/office", `{"addresses":["192.0.2.1"]}`).status() == 403
    expect ann.delete("/networks/office").status() == 403
  })
}

test "bad networks are refused" {
  with_networks((_, _) => {
    mapped: List<Text> = ["::ffff:192.0.2.1", "::ffff:0:0/96", "::1-::ffff:0:1", "::ffff:0:1-1::"]
    for entry in mapped + ["192.0.2.1/24", "192.0.2.9-192.0.2.1", "192.0.2.1-::1", ""] {
      expect put_network("vpn", [entry]).status() == 400
      expect put_network("vpn", ["198.51.100.1"], except: [entry]).status() == 400
    }

    expect put_network("vpn", []).status() == 400
    expect put_network("vpn", ["192.0.2.1"], except: ["192.0.2.0/24"]).status() == 400
    expect admin().get("/networks/vpn").status() == 404
  })
}

test "networks are listed in pages, and are named apart from applications" {
  with_networks((_, _) => {
    expect put_network("web", ["198.51.100.1"]).status() == 201
    first = admin().get("/networks?limit=2")
    expect first.text_at("items.0.name") == "internet" and first.int_at("items.size") == 2
    expect admin().get("/networks?from={first.text_at("next")}").body
      == `{"items":[{"name":"web","addresses":["198.51.100.1"]}],"next":null}`
    expect admin().delete("/networks/web").status() == 204
    expect admin().get("/applications/web").status() == 200
  })
}
