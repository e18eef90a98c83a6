// What the policies allow, and the rules that each host should therefore have.
import addr { Addr }
import error
import ./address_sets { AddressSet }
import ./combining { is_compact }
import ./firewall { Packet, Protocol, Rule, admits }
import ./layers { Layer, Layers }
import ./names { Label, Labels }
import ./networks
import ./ranges { Port, Ports }
import ./services { Service, Services, join_ports, serves }
import ./state { Application, Grant, Host, Selector, State }

// ## What the policies mean

pub spec fn runs(labels: [Label], application: Application) -> Bool {
  every label in application.labels { labels.has(label) }
}

// Whether this application's policy lets in a host with the labels `source`.
pub spec fn grants(
  state: State,
  application: Application,
  source: [Label],
  protocol: Protocol,
  port: Int,
) -> Bool {
  any grant in application.allow { lets_in(state, grant, source, protocol, port) }
}

spec fn lets_in(
  state: State,
  grant: Grant,
  source: [Label],
  protocol: Protocol,
  port: Int,
) -> Bool {
  grant.protocol == protocol
    and grant.ports.first <= port <= grant.ports.last
    and grant.from is some(from)
    and state.applications.row(from) is some(client)
    and runs(source, client)
}

// Whether some policy lets a host with the labels `source` reach one with the labels `target`.
pub spec fn allows(
  state: State,
  source: [Label],
  target: [Label],
  protocol: Protocol,
  port: Int,
) -> Bool {
  any name: Text {
    state.applications.row(name) is some(application)
      and runs(target, application)
      and grants(state, application, source, protocol, port)
  }
}

// Whether this grant lets the packet in by a network that holds its source.
spec fn opens_to(state: State, grant: Grant, packet: Packet) -> Bool {
  grant.protocol == packet.protocol
    and grant.ports.first <= packet.port <= grant.ports.last
    and grant.network is some(network)
    and networks.holds(state, network, packet.source)
}

// Whether some policy lets a network send this packet to a host with the labels `target`.
pub spec fn allows_from_network(state: State, target: [Label], packet: Packet) -> Bool {
  any name: Text {
    state.applications.row(name) is some(application)
      and runs(target, application)
      and any grant in application.allow { opens_to(state, grant, packet) }
  }
}

// ## Applying them

pub fn picks(selector: [Label], labels: [Label]) -> Bool {
  claim result == every label in selector { labels.has(label) }

  selector.all(label => labels.has(label))
}

// The names of the applications that a host with these labels runs.
pub fn applications_of(state: State, labels: [Label]) -> List<Text> {
  claim every name: Text {
    result.has(name)
      == (state.applications.row(name) is some(application) and runs(labels, application))
  }

  var found = List<Text>()
  for row in state.applications.all() {
    if row.read(application => picks(application.labels, labels)) { found.push(row.key()) }
  }

  found
}

// The names of the hosts that have all of the selector's labels.
pub fn hosts_of(state: State, selector: Selector) -> List<Text> {
  claim every name: Text {
    result.has(name) == (state.hosts.row(name) is some(host) and picks(selector, host.labels))
  }

  var found = List<Text>()
  for row in state.hosts.all_with_key(it => it.label, rarest_label(state, selector)) {
    if row.read(host => picks(selector, host.labels)) { found.push(row.key()) }
  }

  found
}

fn rarest_label(state: State, selector: Selector) -> Label {
  claim selector.has(result)

  selector.min_by(label => state.hosts.count_by(it => it.label, label))
    else panic("a selector has a label")
}

// A grant, with the labels of the application that it's for in place of that one's name.
pub data Permit { from: Selector, protocol: Protocol, ports: Ports }

pub spec fn Permit.allows(self, source: [Label], protocol: Protocol, port: Int) -> Bool {
  @protocol == protocol
    and @ports.first <= port <= @ports.last
    and every label in @from { source.has(label) }
}

pub fn permits_of(state: State, application: Application) -> List<Permit> {
  claim every source: Labels, protocol: Protocol, port: Port {
    result.any(permit => permit.allows(source, protocol, port))
      == grants(state, application, source, protocol, port)
  }

  permits_in(state, application.allow)
}

// It leaves out the grants to networks.
fn permits_in(state: State, allow: [Grant]) -> List<Permit> {
  claim every source: Labels, protocol: Protocol, port: Port {
    result.any(permit => permit.allows(source, protocol, port))
      == any grant in allow { lets_in(state, grant, source, protocol, port) }
  }

  allow.filter_map(grant => {
    client = state.applications.get(try grant.from)
      else panic("a policy names only applications that exist")
    Permit { from: client.labels, protocol: grant.protocol, ports: grant.ports }
  })
}

// The grants of all the applications that a host with these labels runs.
fn policies_of(state: State, target: [Label]) -> List<Grant> {
  claim every grant: Grant {
    result.has(grant) == any name: Text {
      state.applications.row(name) is some(application)
        and runs(target, application)
        and application.allow.has(grant)
    }
  }

  claim every source: Labels, protocol: Protocol, port: Port {
    allows(state, source, target, protocol, port)
      == any grant in result { lets_in(state, grant, source, protocol, port) }
  }

  applications_of(state, target)
    .filter_map(name => state.applications.get(name))
    .flat_map(application => application.allow)
}

spec fn is_permitted(permits: [Permit], source: [Label], protocol: Protocol, port: Int) -> Bool {
  permits.any(permit => permit.allows(source, protocol, port))
}

// What the permits let a host with these labels reach.
fn services_for(permits: [Permit], source: [Label]) -> Services {
  claim every protocol: Protocol, port: Int {
    serves(result.items, protocol, port) == is_permitted(permits, source, protocol, port)
  }

  join_ports(permits
    .filter(permit => picks(permit.from, source))
    .map(permit => Service { protocol: permit.protocol, ports: permit.ports }))
}

spec fn is_permitted_from(state: State, permits: [Permit], name: Str, packet: Packet) -> Bool {
  state.hosts.row(name) is some(host)
    and host.addresses.has(packet.source)
    and is_permitted(permits, host.labels, packet.protocol, packet.port)
}

// The packets that the permits let in from the addresses that hosts have now. Each host is in just
// one layer, which it shares with those that differ only in labels that no permit asks for.
fn layers_of_hosts(state: State, permits: [Permit]) -> List<Layer> {
  claim every packet: Packet {
    (any layer in result { layer.has(packet) })
      == any name: Text { is_permitted_from(state, permits, name, packet) }
  }

  var found = List<Layer>()
  groups = group_hosts(state, Set.of(permits.map(permit => permit.from)).keys())
  for labels, addresses in groups.addresses {
    invariant every packet: Packet {
      (any layer in found { layer.has(packet) }) == any done: List<Label> {
        not _rest.has(done)
          and groups.has(done, packet.source)
          and is_permitted(permits, done, packet.protocol, packet.port)
      }
    }

    found.push(Layer {
      sources: Frozen.of(AddressSet.of_each(addresses)),
      services: Frozen.of(services_for(permits, labels)),
    })
  }

  prove every host: Host, protocol: Protocol, port: Int {
    is_permitted(permits, groups.key_of(host), protocol, port)
      == is_permitted(permits, host.labels, protocol, port)
  }

  found
}

// The addresses of the hosts in `names`, by those of their labels that are asked for.
type Groups {
  asked_for: Set<Label>,
  names: Set<Text> = Set(),
  addresses: Map<List<Label>, List<Addr>> = Map(),
}

fn Groups.key_of(self, host: Host) -> List<Label> {
  host.labels.filter(label => @asked_for.has(label))
}

spec fn Groups.has(self, labels: List<Label>, address: Addr) -> Bool {
  @addresses.get(labels) is some(group) and group.has(address)
}

spec fn Groups.is_for(self, state: State) -> Bool {
  every labels: List<Label>, address: Addr {
    @has(labels, address) == any name: Text {
      @names.has(name)
        and state.hosts.row(name) is some(host)
        and host.addresses.has(address)
        and @key_of(host) == labels
    }
  }
}

spec fn is_picked(state: State, selector: Selector, name: Str) -> Bool {
  state.hosts.row(name) is some(host) and picks(selector, host.labels)
}

fn group_hosts(state: State, selectors: [Selector]) -> Groups {
  claim result.is_for(state)
  claim every selector in selectors {
    (every label in selector { result.asked_for.has(label) }) and every name: Text {
      if is_picked(state, selector, name) { result.names.has(name) }
    }
  }

  var groups = Groups { asked_for: Set.of(selectors.flat_map(selector => selector)) }
  spec asked_for = groups.asked_for
  for selector in selectors {
    invariant groups.is_for(state) and identical(groups.asked_for, asked_for)

    groups.add(state, selector)
  }

  groups
}

// Adds the hosts that the selector picks, unless they've been added.
fn Groups.add(edit self, state: State, selector: Selector) {
  proved require @is_for(state)
  claim @is_for(state) and identical(@asked_for, old @asked_for)
  claim every name: Text {
    if (old @names).has(name) or is_picked(state, selector, name) { @names.has(name) }
  }

  for row in state.hosts.all_with_key(it => it.label, rarest_label(state, selector)) {
    invariant @is_for(state) and identical(@asked_for, old @asked_for)
    invariant every name: Text {
      if (old @names).has(name) or is_picked(state, selector, name) {
        @names.has(name) or (is_picked(state, selector, name) and _rest.rows_left().has(name))
      }
    }

    (name, host) = (row.key(), row.value())
    if picks(selector, host.labels) and not @names.has(name) {
      @names.add(name)
      labels = @key_of(host)
      @addresses.get_or_insert(labels, []).extend(host.addresses)
    }
  }
}

fn gives_way(state: State, grant: Grant) -> Bool {
  grant.network is some(name) and networks.is_giving_way(state, name)
}

// Whether this grant would let the packet in, if its network didn't give way.
spec fn opens_as_saved(state: State, grant: Grant, packet: Packet) -> Bool {
  grant.protocol == packet.protocol
    and grant.ports.first <= packet.port <= grant.ports.last
    and grant.network is some(network)
    and networks.includes(state, network, packet.source)
}

fn layers_of_networks(state: State, allow: [Grant]) -> List<Layer> {
  claim every packet: Packet {
    (any layer in result { layer.has(packet) })
      == any grant in allow { opens_as_saved(state, grant, packet) }
  }

  var found = List<Layer>()
  by_network = allow.group_by(grant => grant.network)
  for network, given in by_network {
    invariant every packet: Packet {
      (any layer in found { layer.has(packet) }) == any grant in allow {
        not _rest.has(grant.network) and opens_as_saved(state, grant, packet)
      }
    }

    prove every grant: Grant {
      given.has(grant) == (allow.has(grant) and grant.network == network)
    }

    if network is some(name) { found.push(layer_of_network(state, name, given)) }
  }

  found
}

fn layer_of_network(state: State, name: Str, allow: [Grant]) -> Layer {
  claim every packet: Packet {
    result.has(packet)
      == (networks.includes(state, name, packet.source) and any grant in allow {
        grant.protocol == packet.protocol and grant.ports.first <= packet.port <= grant.ports.last
      })
  }

  network = state.networks.get(name) else panic("a policy names only networks that exist")
  services = allow.map(grant => Service { protocol: grant.protocol, ports: grant.ports })
  Layer { sources: network.addresses, services: Frozen.of(join_ports(services)) }
}

fn allowed_by(state: State, allow: [Grant]) -> Layers {
  claim every packet: Packet {
    result.has(packet)
      == ((any grant in allow { opens_to(state, grant, packet) }) or any name: Text {
        state.hosts.row(name) is some(host)
          and host.addresses.has(packet.source)
          and any grant in allow {
            lets_in(state, grant, host.labels, packet.protocol, packet.port)
          }
      })
  }

  from_hosts = layers_of_hosts(state, permits_in(state, allow))
  firm = layers_of_networks(state, allow.filter(grant => not gives_way(state, grant)))
  yielding = layers_of_networks(state, allow.filter(grant => gives_way(state, grant)))
  taken = if yielding.is_empty() { AddressSet.of([]) } else { networks.taken(state) }
  Layers { firm: from_hosts + firm, yielding, taken }
}

// The packets that a host with these labels should admit.
pub fn allowed_to(state: State, target: [Label]) -> Layers {
  claim every packet: Packet { result.has(packet) == should_admit(state, target, packet) }

  allowed_by(state, policies_of(state, target))
}

// ## A host's rules

// The most rules that one host may have.
pub const max_rules = 200_000

pub fn too_many_rules() -> error.Error {
  error.conflict("A host would need over {max_rules} rules.", code: "too_many_rules")
}

// Whether a host that ran only this application would be within the limit.
pub fn fits(state: State, application: Application) -> Bool {
  allowed_by(state, application.allow).rules(max_rules).size <= max_rules
}

// Whether the policies let a network or an enrolled host send this packet to a host with the labels
// `target`.
pub spec fn should_admit(state: State, target: [Label], packet: Packet) -> Bool {
  allows_from_network(state, target, packet) or any name: Text {
    state.hosts.row(name) is some(host)
      and host.addresses.has(packet.source)
      and allows(state, host.labels, target, packet.protocol, packet.port)
  }
}

// Whether what the policies allow takes over `limit` rules, even when they're fully combined.
pub spec fn needs_over(state: State, target: [Label], limit: Int) -> Bool {
  any allowed: Layers, rules: List<Rule> {
    rules.size > limit
      and allowed.begin_with(rules)
      and every packet: Packet { allowed.has(packet) == should_admit(state, target, packet) }
  }
}

// The rules that a host with these labels should have, or none if that's over the limit. They're
// never stored, so an address that no host has any longer is gone from them at once.
pub fn desired_rules(state: State, labels: [Label], limit: Size = max_rules) -> List<Rule>? {
  claim if result is some(rules) {
    every packet: Packet { admits(rules, packet) == should_admit(state, labels, packet) }
  }

  // Whatever the policies say, an address that belongs to no enrolled host or network isn't let in.
  claim if result is some(rules) {
    every packet: Packet {
      if admits(rules, packet) {
        any name: Text {
          (state.hosts.row(name) is some(host) and host.addresses.has(packet.source))
            or networks.holds(state, name, packet.source)
        }
      }
    }
  }

  // A network that gives way doesn't let in a host, even a retired one.
  claim if result is some(rules) {
    every packet: Packet {
      if admits(rules, packet)
          and networks.is_taken(state, packet.source)
          and networks.is_open_to_hosts(state, packet.source) {
        any name: Text {
          state.hosts.row(name) is some(host)
            and host.addresses.has(packet.source)
            and allows(state, host.labels, labels, packet.protocol, packet.port)
        }
      }
    }
  }

  claim if result is some(rules) { rules.size <= limit and is_compact(rules) }

  // They're refused only if there are too many even when they're combined.
  claim if result is none { needs_over(state, labels, limit) }

  allowed = allowed_to(state, labels)
  rules = allowed.rules(limit)

  // Even if these stop early, they're right as far as they go, which is what justifies a refusal.
  prove allowed.begin_with(rules)
  if rules.size > limit { return none }
  rules.sorted_by(rule => rule.sort_key())
}
