import json { Json }
import server/scenarios { day, kill, move_clock, start }
import ./scenes {
  Machine, admin, allow, boot, define, move_to, public_addresses, put_network, relabel, retire,
  test_policy, with_networks,
}

with scenarios

data Entry is Json { source: Text = "rest", networks: List<Text>, target_host: Text }

// Tests a policy, and returns one list of the reply.
fn entries_in(list: Str, grants: List<Text> = [], application: Str = "web") -> List<Entry> {
  reply = test_policy(application, grants)
  json.try_decode<List<Entry>>(reply.json_at(list)) else panic("those are not entries")
}

// Writes each entry as "192.0.2.7 internet,office web1".
fn listed(list: Str, grants: List<Text> = [], application: Str = "web") -> List<Text> {
  entries_in(list, grants, application)
    .map(entry => "{entry.source} {entry.networks.join(",")} {entry.target_host}")
}

// web allows only the office on port 22, but has been reached from the internet too.
fn with_visits(scene: fn(Machine)) {
  with_networks((web1, _) => {
    allow("web", ["@office tcp 22"])
    expect web1.accept_all(["192.0.2.7", "8.8.8.8", "10.9.9.9"], 22).body
      == `{"recorded":2,"unknown_sources":["10.9.9.9"]}`
    scene(web1)
  })
}

const from_office: Text = "192.0.2.7 internet,office web1"

test "a connection is allowed if any of its networks is" {
  with_visits(_ => {
    reply = test_policy("web", [])
    expect reply.int_at("checked") == 2
    expect reply.json_at("cut_off.0").starts_with(
      `{"from":[],"source":"192.0.2.7","networks":["internet","office"],`
        + `"protocol":"tcp","port":22,"target_host":"web1","last_seen":"2027-03-01T`
    )

    expect listed("cut_off") == [from_office]
    expect listed("never_allowed") == ["8.8.8.8 internet web1"]
    for list in ["cut_off", "never_allowed"] {
      expect listed(list, ["@internet tcp 22"]).is_empty()
    }
  })
}

test "a connection counts for a week, whatever is done to its networks and its target" {
  with_visits(_ => {
    _ = put_network("office", ["203.0.113.0/28"])
    expect listed("cut_off") == [from_office]
    expect listed("never_allowed").sorted() == ["192.0.2.7 internet web1", "8.8.8.8 internet web1"]

    _ = put_network("dns", ["8.8.8.8"])
    allow("web", ["@office tcp 22", "@dns tcp 22"])
    both: List<Text> = [from_office, "8.8.8.8 dns,internet web1"]
    expect listed("cut_off").sorted() == both
    move_to("web", "green")
    expect listed("cut_off").sorted() == both
    retire("web1")
    kill()
    start([])
    move_clock(day * 7 - 1m)
    expect listed("cut_off").sorted() == both
    move_clock(1m)
    expect listed("cut_off").is_empty()
  })
}

test "a removed network is known by its name" {
  with_visits(_ => {
    allow("web", [])
    for name in ["office", "internet"] { expect admin().delete("/networks/{name}").status() == 204 }
    expect listed("never_allowed").sorted()
      == ["192.0.2.7  web1", from_office, "8.8.8.8  web1", "8.8.8.8 internet web1"]
    _ = put_network("office", ["203.0.113.0/28"])
    allow("web", ["@office tcp 22"])
    expect listed("cut_off") == [from_office]
  })
}

test "all but the latest 100 addresses give one entry, and crowd out no other kind" {
  with_networks((web1, _) => {
    allow("web", ["@internet tcp 443", "@office tcp 443"])
    _ = web1.accept("192.0.2.7", 443)
    _ = web1.accept_all(public_addresses(0, 100) + public_addresses(0, 100), 443)
    expect listed("cut_off", ["@office tcp 443"]).size == 100

    last = public_addresses(1, 300)
    _ = web1.accept_all(last, 443)
    expected = (last[200..] + ["rest"]).map<Text>(source => "{source} internet web1")
    expect listed("cut_off", ["@office tcp 443"]) == expected
    expect listed("cut_off").sorted() == (expected + [from_office]).sorted()
  })
}

type Small = Int where 0 <= it <= 2

// A flood is 60 addresses in 11.N.0.0/24, which the office may be moved to.
type Event = flood(Small, is_to_web1: Bool) | move_office(Small) | wait_three_days

data Seen { source: Text, networks: List<Text>, day: Int }

test "whatever follows, a recent connection is tested as from the networks that held it" (
  events: List<Event>,
) {
  set_time_limit(5m)
  with_networks((web1, _) => {
    web2 = boot("web2", ["web"], ["10.0.0.5"])
    allow("web", ["@internet tcp 443", "@office tcp 443"])
    var seen = List<Seen>(), office: Int? = none, today = 0
    opening: List<Event> = [:flood(0, true), :flood(1, true)]
    for event in opening + events {
      match event {
        :flood(batch, is_to_web1) => {
          sources = public_addresses(batch, 60)
          expect (if is_to_web1 { web1 } else { web2 }).accept_all(sources, 443).status() == 200
          networks: List<Text> = if office == batch { ["internet", "office"] } else { ["internet"] }
          seen.append(sources.map(source => Seen { source, networks, day: today }))
        }
        :move_office(batch) => {
          expect put_network("office", ["11.{batch}.0.0/24"]).status() == 200
          office = batch
        }
        :wait_three_days => {
          move_clock(day * 3)
          today += 3
        }
      }
    }

    recent = seen.filter(each => today - each.day < 7)
    cut_off = entries_in("cut_off")
    expect cut_off.is_empty() == recent.is_empty()
    for each in recent {
      expect cut_off.any(entry => {
        (entry.source == each.source and each.networks.all(name => entry.networks.has(name)))
          or (entry.source == "rest" and entry.networks == each.networks)
      })
    }
  })
}

test "a host is followed to its new labels after others have taken its traffic" {
  with_visits(_ => {
    web2 = boot("web2", ["web"], ["10.0.0.5"])
    _ = web2.accept_all(["192.0.2.7", "192.0.2.8"] + public_addresses(0, 200), 22)
    define("api")
    allow("api", ["@internet tcp 22"])
    relabel("web1", ["api"])
    retire("web1")
    expect listed("cut_off", application: "api").sorted() == [from_office, "rest internet web1"]
  })
}

test "labels that a host gave up before it last accepted a connection don't count" {
  with_visits(web1 => {
    web2 = boot("web2", ["web"], ["10.0.0.5"])
    define("api")
    for label in ["api", "web"] { relabel("web1", [label]) }
    if each(true, false) {
      _ = admin().put("/applications/cache", `{"labels":["web"],"owners":[]}`)
    }

    move_clock(1m)
    _ = web2.accept_all(["192.0.2.7", "8.8.8.8"], 22)
    expect listed("never_allowed", application: "api").size == 2
    _ = web1.accept_all(["192.0.2.7", "8.8.8.8"], 22)
    expect listed("never_allowed", application: "api").is_empty()
  })
}

test "an entry isn't repeated, though its address is in two kinds" {
  with_visits(web1 => {
    _ = put_network("desk", ["192.0.2.7"])
    move_clock(day)
    _ = web1.accept("192.0.2.7", 22)
    expect listed("cut_off") == ["192.0.2.7 desk,internet,office web1"]
    reply = test_policy("web", [])
    expect reply.text_at("cut_off.0.last_seen").starts_with("2027-03-02")
  })
}
