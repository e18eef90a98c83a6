// Whether a host can reach everything that the policies say it may.
import addr { Addr }
import ./firewall { Packet, admits }
import ./policies { Permit, allows }
import ./state { Application, Host, RuleSets, State }

// A host has confirmed that it admits a packet if it reported a rule for it, and the reply didn't
// take that away. Without the second half, a new host that's given a retired one's address would be
// ready on the strength of a rule that's being removed.
pub spec fn has_confirmed(state: State, name: Str, packet: Packet) -> Bool {
  saved_rules_admit(state.installed, name, packet) and saved_rules_admit(state.sent, name, packet)
}

pub spec fn saved_rules_admit(saved: RuleSets, name: Str, packet: Packet) -> Bool {
  saved.row(name) is some(rules) and admits(rules, packet)
}

// Whether the policies let `host` send the packet to the host called `name`.
pub spec fn needs(state: State, host: Host, name: Str, packet: Packet) -> Bool {
  host.addresses.has(packet.source)
    and state.hosts.row(name) is some(target)
    and allows(state, host.labels, target.labels, packet.protocol, packet.port)
}

pub data Readiness { is_ready: Bool, applications: List<Text>, waiting_for: List<Text> }

pub fn of(state: State, host: Host) -> Readiness {
  claim if result.is_ready {
    every name: Text, packet: Packet {
      if needs(state, host, name, packet) { has_confirmed(state, name, packet) }
    }
  }

  claim every name: Text {
    result.waiting_for.has(name) == any packet: Packet {
      needs(state, host, name, packet) and not has_confirmed(state, name, packet)
    }
  }

  // Nothing else holds it back.
  claim result.is_ready
    == (result.waiting_for.is_empty()
      and not host.addresses.is_empty()
      and host.contested.is_empty()
      and any name: Text {
        state.applications.row(name) is some(application)
          and policies.runs(host.labels, application)
      })

  // Until a host has its addresses and its labels, it needs nobody, but it isn't ready either.
  applications = policies.applications_of(state, host.labels)
  is_set_up =
    not host.addresses.is_empty() and host.contested.is_empty() and not applications.is_empty()
  waiting_for = unconfirmed_hosts(state, host).keys().sorted()
  Readiness { is_ready: is_set_up and waiting_for.is_empty(), applications, waiting_for }
}

fn unconfirmed_hosts(state: State, host: Host) -> Set<Text> {
  claim every name: Text {
    result.has(name) == any packet: Packet {
      needs(state, host, name, packet) and not has_confirmed(state, name, packet)
    }
  }

  var unconfirmed = Set<Text>()
  applications = state.applications.all().values()
  for at, application in applications {
    invariant every name: Text {
      unconfirmed.has(name) == any done in applications[..at] { holds_up(state, host, done, name) }
    }

    unconfirmed.extend(unconfirmed_in(state, host, application))
  }

  unconfirmed
}

// Whether the host called `name` runs this application, and has yet to confirm something that its
// policy grants to `host`.
spec fn holds_up(state: State, host: Host, application: Application, name: Str) -> Bool {
  state.hosts.row(name) is some(target)
    and policies.runs(target.labels, application)
    and any packet: Packet {
      host.addresses.has(packet.source)
        and policies.grants(state, application, host.labels, packet.protocol, packet.port)
        and not has_confirmed(state, name, packet)
    }
}

fn unconfirmed_in(state: State, host: Host, application: Application) -> List<Text> {
  claim every name: Text { result.has(name) == holds_up(state, host, application, name) }

  permits = policies.permits_of(state, application)
    .filter(permit => policies.picks(permit.from, host.labels))
  if permits.is_empty() or host.addresses.is_empty() { return [] }
  policies.hosts_of(state, application.labels).filter(name => {
    not (lets_in(state.installed, name, host.addresses, permits)
      and lets_in(state.sent, name, host.addresses, permits))
  })
}

// Whether a host's saved rules admit each of the addresses on every port of every permit.
fn lets_in(saved: RuleSets, name: Str, addresses: [Addr], permits: [Permit]) -> Bool {
  claim result == every packet: Packet {
    if addresses.has(packet.source) and is_for(permits, packet) {
      saved_rules_admit(saved, name, packet)
    }
  }

  rules = saved.get(name) else []
  for address in addresses {
    open = firewall.openings_for(rules, address)
    for permit in permits {
      port = open.first_closed(permit.protocol, permit.ports) else continue
      prove not admits(rules, Packet { protocol: permit.protocol, source: address, port })
      return false
    }
  }

  true
}

spec fn is_for(permits: [Permit], packet: Packet) -> Bool {
  permits.any(permit => permit.protocol == packet.protocol and permit.ports.has(packet.port))
}
