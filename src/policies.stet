// What the policies allow, and the rules that each host should therefore have.
import addr { Addr }
import error
import ./firewall { Packet, Protocol, Rule, admits }
import ./names { Label, Labels }
import ./ranges { Addresses, Port, Ports }
import ./state { Application, Selector, State }

// ## What the policies mean

pub spec fn runs(labels: [Label], application: Application) -> Bool {
  every label in application.labels { labels.has(label) }
}

// Whether this application's policy lets in a host with the labels `source`.
pub spec fn grants(
  state: State,
  application: Application,
  source: [Label],
  protocol: Protocol,
  port: Int,
) -> Bool {
  any grant in application.allow {
    grant.protocol == protocol
      and grant.ports.first <= port <= grant.ports.last
      and state.applications.row(grant.from) is some(client)
      and runs(source, client)
  }
}

// Whether some policy lets a host with the labels `source` reach one with the labels `target`.
pub spec fn allows(
  state: State,
  source: [Label],
  target: [Label],
  protocol: Protocol,
  port: Int,
) -> Bool {
  any name: Text {
    state.applications.row(name) is some(application)
      and runs(target, application)
      and grants(state, application, source, protocol, port)
  }
}

// ## Applying them

pub fn picks(selector: [Label], labels: [Label]) -> Bool {
  claim result == every label in selector { labels.has(label) }

  selector.all(label => labels.has(label))
}

// The names of the applications that a host with these labels runs.
pub fn applications_of(state: State, labels: [Label]) -> List<Text> {
  claim every name: Text {
    result.has(name)
      == (state.applications.row(name) is some(application) and runs(labels, application))
  }

  var found = List<Text>()
  for row in state.applications.all() {
    if row.read(application => picks(application.labels, labels)) { found.push(row.key()) }
  }

  found
}

// The names of the hosts that have all of the selector's labels.
pub fn hosts_of(state: State, selector: Selector) -> List<Text> {
  claim every name: Text {
    result.has(name) == (state.hosts.row(name) is some(host) and picks(selector, host.labels))
  }

  rarest = selector.min_by(label => state.hosts.count_by(it => it.label, label))
    else panic("a selector has a label")
  var found = List<Text>()
  for row in state.hosts.all_with_key(it => it.label, rarest) {
    if row.read(host => picks(selector, host.labels)) { found.push(row.key()) }
  }

  found
}

// A grant, with the labels of the application that it's for in place of that one's name.
pub data Permit { from: Selector, protocol: Protocol, ports: Ports }

pub spec fn Permit.allows(self, source: [Label], protocol: Protocol, port: Int) -> Bool {
  @protocol == protocol
    and @ports.first <= port <= @ports.last
    and every label in @from { source.has(label) }
}

pub fn permits_of(state: State, application: Application) -> List<Permit> {
  claim every source: Labels, protocol: Protocol, port: Port {
    result.any(permit => permit.allows(source, protocol, port))
      == grants(state, application, source, protocol, port)
  }

  application.allow.map(grant => {
    client =
      state.applications.get(grant.from) else panic("a policy names only applications that exist")
    Permit { from: client.labels, protocol: grant.protocol, ports: grant.ports }
  })
}

// Everything that's allowed to reach a host with these labels.
pub fn permits_to(state: State, target: [Label]) -> List<Permit> {
  claim every source: Labels, protocol: Protocol, port: Port {
    result.any(permit => permit.allows(source, protocol, port))
      == allows(state, source, target, protocol, port)
  }

  var permits = List<Permit>()
  running = applications_of(state, target)
  for at, name in running {
    invariant every source: Labels, protocol: Protocol, port: Port {
      permits.any(permit => permit.allows(source, protocol, port)) == any done in running[..at] {
        state.applications.row(done) is some(earlier)
          and grants(state, earlier, source, protocol, port)
      }
    }

    application = state.applications.get(name) else panic("it was just found")
    permits.append(permits_of(state, application))
  }

  permits
}

fn addresses_of(state: State, selector: Selector) -> List<Addr> {
  claim every address: Addr {
    result.has(address) == any name: Text {
      state.hosts.row(name) is some(host)
        and picks(selector, host.labels)
        and host.addresses.has(address)
    }
  }

  var addresses = List<Addr>()
  members = hosts_of(state, selector)
  for at, name in members {
    invariant every address: Addr {
      addresses.has(address) == any done in members[..at] {
        state.hosts.row(done) is some(earlier) and earlier.addresses.has(address)
      }
    }

    host = state.hosts.get(name) else panic("it was just found")
    addresses.extend(host.addresses)
  }

  addresses
}

fn Permit.rules_for(self, addresses: [Addr]) -> List<Rule> {
  claim every packet: Packet {
    admits(result, packet)
      == (addresses.has(packet.source)
        and @protocol == packet.protocol
        and @ports.first <= packet.port <= @ports.last)
  }

  addresses.map(address => {
    Rule {
      protocol: @protocol,
      sources: Addresses { first: address, last: address },
      ports: @ports,
    }
  })
}

// The most rules that one host may have before they're combined. It bounds the work of a check-in,
// and lets any host's rules fit in its next report.
pub const max_rules = 200_000

spec fn Permit.admits(self, state: State, packet: Packet) -> Bool {
  any name: Text {
    state.hosts.row(name) is some(host)
      and host.addresses.has(packet.source)
      and @allows(host.labels, packet.protocol, packet.port)
  }
}

// Returns a rule for each permit and each address that it's for.
pub fn spell_out(state: State, permits: [Permit]) -> List<Rule> {
  claim if succeeds {
    every packet: Packet {
      admits(result, packet) == permits.any(permit => permit.admits(state, packet))
    }
  }

  var rules = List<Rule>()
  for permit in permits {
    addresses = addresses_of(state, permit.from)
    if rules.size + addresses.size > max_rules {
      fail error.conflict("A host would need over {max_rules} rules.", code: "too_many_rules")
    }

    rules.append(permit.rules_for(addresses))
  }

  rules
}

// The rules that a host with these labels should have. They're never stored, so an address that no
// host has any longer is gone from them at once.
pub fn desired_rules(state: State, labels: [Label]) -> List<Rule> {
  claim if succeeds {
    every packet: Packet {
      admits(result, packet) == any name: Text {
        state.hosts.row(name) is some(host)
          and host.addresses.has(packet.source)
          and allows(state, host.labels, labels, packet.protocol, packet.port)
      }
    }
  }

  // Whatever the policies say, an address that belongs to no enrolled host isn't let in.
  claim if succeeds {
    every packet: Packet {
      if admits(result, packet) {
        any name: Text {
          state.hosts.row(name) is some(host) and host.addresses.has(packet.source)
        }
      }
    }
  }

  firewall.combine(spell_out(state, permits_to(state, labels)))
}
