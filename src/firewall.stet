// Firewall rules, and how to combine them. A rule admits inbound packets, and a host denies any
// packet that none of its rules admits.
import addr { Addr }
import json { Json }
import ./ranges { Addresses, Port, Ports, is_at_most, is_just_before, position, sort_key }

pub type Protocol = tcp | udp

pub data Rule { protocol: Protocol, sources: Addresses, ports: Ports }
pub Rule is Json

pub data Packet { protocol: Protocol, source: Addr, port: Port }

pub spec fn Rule.admits(self, packet: Packet) -> Bool {
  @protocol == packet.protocol
    and position(@sources.first) <= position(packet.source) <= position(@sources.last)
    and @ports.first <= packet.port <= @ports.last
}

pub spec fn admits(rules: [Rule], packet: Packet) -> Bool {
  any rule in rules { rule.admits(packet) }
}

// Joins each source's neighboring ports, and then the neighboring sources that have the same ports.
// If each rule given has one source, no two in the result overlap or could be joined, and the
// result depends only on what's admitted. So rewording a policy doesn't disturb any host.
pub fn combine(take rules: List<Rule>) -> List<Rule> {
  claim every packet: Packet { admits(result, packet) == admits(old rules, packet) }

  rules.sort_by(rule => (Int(rule.protocol), sort_key(rule.sources.first), rule.ports.first))
  var by_source = join_runs(rules, :ports)
  by_source.sort_by(rule => {
    (Int(rule.protocol), rule.ports.first, rule.ports.last, sort_key(rule.sources.first))
  })

  join_runs(by_source, :sources)
}

type Axis = ports | sources

// Joins each rule to the one before it, where it can.
fn join_runs(rules: [Rule], axis: Axis) -> List<Rule> {
  claim every packet: Packet { admits(result, packet) == admits(rules, packet) }

  var joined = List<Rule>()
  for rule in rules {
    if joined.last() is some(previous) and join(previous, rule, axis) is some(wider) {
      joined[joined.size - 1] = wider
    } else {
      joined.push(rule)
    }
  }

  joined
}

// Returns one rule in place of two, if they differ only along `axis`, and the second starts inside
// the first or just after it.
fn join(a: Rule, b: Rule, axis: Axis) -> Rule? {
  claim if result is some(wider) {
    every packet: Packet {
      wider.admits(packet) == (a.admits(packet) or b.admits(packet))
    }
  }

  if a.protocol != b.protocol { return none }
  match axis {
    :ports => {
      if a.sources != b.sources { return none }
      if not (a.ports.first <= b.ports.first <= a.ports.last + 1) { return none }
      Rule { ..a, ports: Ports { first: a.ports.first, last: max(a.ports.last, b.ports.last) } }
    }
    :sources => {
      if a.ports != b.ports or not is_just_before(a.sources.last, b.sources.first) { return none }
      Rule { ..a, sources: Addresses { first: a.sources.first, last: b.sources.last } }
    }
  }
}

pub data Changes { add: List<Rule>, remove: List<Rule> }

// Returns what a host has to do to get from one set of rules to the other.
pub fn changes(installed: [Rule], desired: [Rule]) -> Changes {
  claim every rule: Rule {
    desired.has(rule)
      == ((installed.has(rule) or result.add.has(rule)) and not result.remove.has(rule))
  }

  // It's never asked to add a rule that it has, or to remove one that it lacks.
  claim every rule in result.add { not installed.has(rule) }
  claim every rule in result.remove { installed.has(rule) }

  (present, wanted) = (Set.of(installed), Set.of(desired))
  Changes {
    add: desired.filter(rule => not present.has(rule)),
    remove: installed.filter(rule => not wanted.has(rule)),
  }
}

// The rules that apply to one source, in the order of their first ports.
pub type Openings { rules: List<Rule> }
  claim every i in 0..@rules.size {
    every j in i..@rules.size { @rules[i].ports.first <= @rules[j].ports.first }
  }

pub spec fn Openings.has(self, protocol: Protocol, port: Int) -> Bool {
  any rule in @rules {
    rule.protocol == protocol and rule.ports.first <= port <= rule.ports.last
  }
}

pub fn openings_for(rules: [Rule], source: Addr) -> Openings {
  claim every packet: Packet {
    if packet.source == source {
      result.has(packet.protocol, packet.port) == admits(rules, packet)
    }
  }

  Openings {
    rules: rules.filter(rule => rule.sources.has(source)).sorted_by(rule => rule.ports.first),
  }
}

// Returns none if all of the ports are open, even if that takes several rules.
pub fn Openings.first_closed(self, protocol: Protocol, ports: Ports) -> Port? {
  claim if result is some(port) {
    ports.has(port) and not @has(protocol, port)
  } else {
    every port in ports.first..=ports.last { @has(protocol, port) }
  }

  var next: Int = ports.first
  for at, rule in @rules {
    // One pass is enough, since the rules are in order and so none that's been passed has `next`.
    invariant every done in @rules[..at] {
      not (done.protocol == protocol and done.ports.has(next))
    }

    if rule.protocol == protocol and rule.ports.has(next) { next = rule.ports.last + 1 }
  }

  if next <= ports.last { next } else { none }
}
