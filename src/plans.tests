import ./sample_rules { parse_rules }
import ./names { Labels }
import ./ranges { Ports }
import ./state { Application, Grant, Host }

// Each of these hosts may reach the others on ports 80 and 443.
fn fleet(numbers: [u32]) -> State {
  var state = State {}
  allow = [80, 443].map(port => {
    Grant { from: "web", protocol: :tcp, ports: Ports { first: port, last: port } }
  })

  state.applications.put("web", Application { labels: ["web"], owners: [], allow, revision: 1 })
  for number in numbers {
    labels = Frozen.of<Labels>(["web"])
    state.hosts.put("h{number}", Host { token_hash: "{number}", labels, addresses: [:v4(number)] })
  }

  state
}

test "a host that's over the limit loses a retired address, and keeps its neighbors" {
  installed = parse_rules("tcp 0.0.0.1-0.0.0.3 80, tcp 0.0.0.1-0.0.0.3 443")
  state = fleet([1, 3, 5, 7])
  expect of(state, ["web"], installed, limit: 8).is_whole

  plan = of(state, ["web"], installed, limit: 7)
  expect not plan.is_whole and plan.changes.remove == installed
  expect plan.changes.add
    == parse_rules("tcp 0.0.0.1 80, tcp 0.0.0.3 80, tcp 0.0.0.1 443, tcp 0.0.0.3 443")
  expect of(state, ["web"], plan.rules, limit: 7).changes == Changes { add: [], remove: [] }
}

test "a retired address goes even if what's left doesn't fit" {
  installed = parse_rules("tcp 0.0.0.1-0.0.0.3 80, tcp 0.0.0.1-0.0.0.3 443")
  expect of(fleet([1, 3]), ["web"], installed, limit: 3).rules
    == parse_rules("tcp 0.0.0.1 80, tcp 0.0.0.3 80, tcp 0.0.0.1 443")
}

test "a rule that's left of two that overlapped is added once" {
  installed = parse_rules("tcp 0.0.0.1-0.0.0.3 80, tcp 0.0.0.1-0.0.0.4 80")
  expect of(fleet([1, 3, 5, 7]), ["web"], installed, limit: 7).changes.add
    == parse_rules("tcp 0.0.0.1 80, tcp 0.0.0.3 80")
}

test "a plan goes stale only if it takes access away and the fleet has changed since" {
  installed = parse_rules("tcp 0.0.0.2-0.0.0.3 80, tcp 0.0.0.2-0.0.0.3 443")
  (grown, shrunk) = (fleet([1, 2, 3, 4]), fleet([1, 2]))
  later = State { ..fleet([1, 2]), edition: 1 }
  expect not of(grown, ["web"], installed).is_stale(later)
  expect not of(shrunk, ["web"], installed).is_stale(shrunk)
  expect of(shrunk, ["web"], installed).is_stale(later)
}

test "a stale plan still holds, unless it takes away an address that has been allowed since" {
  installed = parse_rules("tcp 0.0.0.1-0.0.0.3 80, tcp 0.0.0.1-0.0.0.3 443")
  plan = of(fleet([1, 3]), ["web"], installed)
  expect plan.still_holds(fleet(each<List<u32>>([1, 3], [1], [1, 3, 4], [0, 1, 9], [])), ["web"])
  expect not plan.still_holds(fleet(each<List<u32>>([1, 2, 3], [2])), ["web"])
}

test "a host that was interrupted between its additions and removals loses nothing that fits" {
  installed = parse_rules(
    "tcp 0.0.0.1-0.0.0.3 80, tcp 0.0.0.1 80, tcp 0.0.0.3 80, "
      + "tcp 0.0.0.1-0.0.0.3 443, tcp 0.0.0.1 443, tcp 0.0.0.3 443"
  )

  expect of(fleet([1, 3, 5, 7]), ["web"], installed, limit: 5).changes
    == Changes { add: [], remove: parse_rules("tcp 0.0.0.1-0.0.0.3 80, tcp 0.0.0.1-0.0.0.3 443") }
}
