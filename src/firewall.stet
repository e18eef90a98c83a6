// Firewall rules. A rule admits inbound packets, and a host denies any packet that none of its
// rules admits.
import addr { Addr }
import json { Json }
import ./ranges { Addresses, Port, Ports, position }

pub type Protocol = tcp | udp

pub data Rule { protocol: Protocol, sources: Addresses, ports: Ports }
pub Rule is Json

pub data Packet { protocol: Protocol, source: Addr, port: Port }

pub spec fn Rule.admits(self, packet: Packet) -> Bool {
  @protocol == packet.protocol
    and position(@sources.first) <= position(packet.source) <= position(@sources.last)
    and @ports.first <= packet.port <= @ports.last
}

pub fn Rule.overlap(self, other: Rule) -> Rule? {
  claim every packet: Packet {
    (result is some(both) and both.admits(packet)) == (@admits(packet) and other.admits(packet))
  }

  if @protocol != other.protocol { return none }
  ports = try @ports.overlap(other.ports)
  Rule { protocol: @protocol, sources: try @sources.overlap(other.sources), ports }
}

pub spec fn admits(rules: [Rule], packet: Packet) -> Bool {
  any rule in rules { rule.admits(packet) }
}

pub spec fn has_no_repeats(rules: [Rule]) -> Bool {
  every i in 0..rules.size {
    every j in i + 1..rules.size { rules[i] != rules[j] }
  }
}

// The order in which a host's rules are listed.
pub fn Rule.sort_key(self) -> (Int, Int, Int, (Bool, u64, u64)) {
  (Int(@protocol), @ports.first, @ports.last, ranges.sort_key(@sources.first))
}

pub data Changes { add: List<Rule>, remove: List<Rule> }

// Returns what a host has to do to get from one set of rules to the other.
pub fn changes(installed: [Rule], desired: [Rule]) -> Changes {
  claim every rule: Rule {
    desired.has(rule)
      == ((installed.has(rule) or result.add.has(rule)) and not result.remove.has(rule))
  }

  // It's never asked to add a rule that it has, or to remove one that it lacks.
  claim every rule in result.add { not installed.has(rule) }
  claim every rule in result.remove { installed.has(rule) }
  claim result.add.size <= desired.size

  (present, wanted) = (Set.of(installed), Set.of(desired))
  Changes {
    add: wanted.filter(rule => not present.has(rule)).keys(),
    remove: installed.filter(rule => not wanted.has(rule)),
  }
}

// The rules that apply to one source, in the order of their first ports.
pub type Openings { rules: List<Rule> }
  claim every i in 0..@rules.size {
    every j in i..@rules.size { @rules[i].ports.first <= @rules[j].ports.first }
  }

pub spec fn Openings.has(self, protocol: Protocol, port: Int) -> Bool {
  any rule in @rules {
    rule.protocol == protocol and rule.ports.first <= port <= rule.ports.last
  }
}

pub fn openings_for(rules: [Rule], source: Addr) -> Openings {
  claim every packet: Packet {
    if packet.source == source {
      result.has(packet.protocol, packet.port) == admits(rules, packet)
    }
  }

  Openings {
    rules: rules.filter(rule => rule.sources.has(source)).sorted_by(rule => rule.ports.first),
  }
}

// Returns none if all of the ports are open, even if that takes several rules.
pub fn Openings.first_closed(self, protocol: Protocol, ports: Ports) -> Port? {
  claim if result is some(port) {
    ports.has(port) and not @has(protocol, port)
  } else {
    every port in ports.first..=ports.last { @has(protocol, port) }
  }

  var next: Int = ports.first
  for at, rule in @rules {
    // One pass is enough, since the rules are in order and so none that's been passed has `next`.
    invariant every done in @rules[..at] {
      not (done.protocol == protocol and done.ports.has(next))
    }

    if rule.protocol == protocol and rule.ports.has(next) { next = rule.ports.last + 1 }
  }

  if next <= ports.last { next } else { none }
}
