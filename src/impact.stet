// What a new policy would do to the connections that hosts have recently reported.
import ./catalog { Catalog }
import ./firewall { Protocol }
import ./flows { Flow }
import ./names { Label, Labels }
import ./parties { Party, Side, Sighting }
import ./policies { Permit, allows, picks }
import ./ranges { Port }
import ./state { Connection, ConnectionKey, Selector, State, expiry }

// `cut_off` are allowed now and wouldn't be. `never_allowed` aren't allowed either way, but were
// accepted all the same, as happens before a host first installs its rules.
pub data Impact<T> { checked: Int = 0, cut_off: List<T> = [], never_allowed: List<T> = [] }

spec fn is_allowed(state: State, connection: Connection) -> Bool {
  allows(
    state, connection.source_labels, connection.target_labels, connection.protocol, connection.port,
  )
}

// Whether the host was on this side of this kind of connection in the last week, when it had the
// labels `then`, and had `labels` at that time or at any since.
spec fn took_part(
  state: State,
  key: ConnectionKey,
  side: Side,
  party: Party,
  then: Labels,
  labels: Labels,
  now: Moment,
) -> Bool {
  parties.seen_at(state, key, side, party) is some(last_seen)
    and now < last_seen + 168h
    and (labels == then or parties.has_had(state, party, labels, last_seen))
}

// Whether this is the stored connection, or is one between any of its hosts with later labels.
// A host that's relabeled may have been given another job or may be doing the same one, and a
// needless warning is better than a missed one.
spec fn comes_from(state: State, key: ConnectionKey, each: Connection, now: Moment) -> Bool {
  (source, target) = (parties.latest(each, :source), parties.latest(each, :target))
  state.connections.row(key) is some(stored)
    and now < stored.last_seen + 168h
    and (each == stored
      or (each.protocol == stored.protocol
        and each.port == stored.port
        and took_part(state, key, :source, source, stored.source_labels, each.source_labels, now)
        and took_part(state, key, :target, target, stored.target_labels, each.target_labels, now)))
}

spec fn was_seen(state: State, connection: Connection, now: Moment) -> Bool {
  any key: ConnectionKey { comes_from(state, key, connection, now) }
}

// Whether hosts with these labels run the same applications, so that no policy can tell them apart.
spec fn are_alike(state: State, a: [Label], b: [Label]) -> Bool {
  every name: Text {
    if state.applications.row(name) is some(application) {
      policies.runs(a, application) == policies.runs(b, application)
    }
  }
}

// One connection may stand for others between hosts that are alike.
spec fn lists(state: State, listed: [Connection], connection: Connection) -> Bool {
  any each in listed {
    are_alike(state, each.source_labels, connection.source_labels)
      and are_alike(state, each.target_labels, connection.target_labels)
      and each.protocol == connection.protocol
      and each.port == connection.port
  }
}

// Whether these are just the recent connections, to any host, that are allowed before and not
// after.
pub spec fn are_cut_off(listed: [Connection], before: State, after: State, now: Moment) -> Bool {
  (every each in listed { is_cut_off(each, before, after, now) }) and every each: Connection {
    if is_cut_off(each, before, after, now) { lists(before, listed, each) }
  }
}

spec fn is_cut_off(each: Connection, before: State, after: State, now: Moment) -> Bool {
  was_seen(before, each, now) and is_allowed(before, each) and not is_allowed(after, each)
}

spec fn is_never_allowed(
  each: Connection,
  before: State,
  after: State,
  name: Str,
  now: Moment,
) -> Bool {
  was_seen(before, each, now)
    and before.applications.row(name) is some(application)
    and policies.runs(each.target_labels, application)
    and not is_allowed(before, each)
    and not is_allowed(after, each)
}

// Whether the two have the same applications, apart from the policy of this one.
spec fn differ_in_policy(current: State, proposed: State, name: Str) -> Bool {
  current.applications.row(name) is some(a)
    and proposed.applications.row(name) is some(b)
    and a.labels == b.labels
    and every other: Text {
      other == name or current.applications.row(other) == proposed.applications.row(other)
    }
}

// Whether these are just the recent connections between applications that are allowed before and
// not after, apart from those that one in `by_labels` stands for.
pub spec fn are_flows_cut_off(
  listed: [Flow],
  by_labels: [Connection],
  before: State,
  after: State,
  now: Moment,
) -> Bool {
  (every flow in listed { is_flow_cut_off(flow, before, after, now) }) and every flow: Flow {
    if is_flow_cut_off(flow, before, after, now) {
      listed.has(flow) or any each in by_labels { flows.stands_for(before, each, flow) }
    }
  }
}

spec fn is_flow_cut_off(flow: Flow, before: State, after: State, now: Moment) -> Bool {
  (any key: ConnectionKey { flows.comes_from(before, key, flow, now) })
    and flows.is_allowed(before, flow)
    and not flows.is_allowed(after, flow)
}

// What `flows.moved` leaves out, `of` finds.
pub proof fn no_flow_is_missed(
  by_labels: [Connection],
  moved: [Flow],
  before: State,
  after: State,
  name: Text,
  now: Moment,
) {
  require differ_in_policy(before, after, name) and identical(before.workloads, after.workloads)
  require are_cut_off(by_labels, before, after, now)
  require every flow: Flow {
    moved.has(flow)
      == (flows.has_moved(before, name, flow, now)
        and flows.is_allowed(before, flow)
        and not flows.is_allowed(after, flow))
  }

  claim are_flows_cut_off(moved, by_labels, before, after, now)

  prove every key: ConnectionKey, stored: Connection, flow: Flow {
    if flows.comes_from(before, key, flow, now)
        and flows.is_allowed(before, flow)
        and not flows.is_allowed(after, flow)
        and before.connections.row(key) == stored
        and flows.stands_for(before, stored, flow) {
      any each in by_labels { flows.stands_for(before, each, flow) }
    }
  } by {
    // The stored connection is cut off just as the flow is, so it's listed by its labels.
    prove flows.stands_for(after, stored, flow)
    prove is_allowed(before, stored) and not is_allowed(after, stored)
  }
}

// Compares two states that differ in the policy of the application `name`.
pub fn of(
  current: State,
  proposed: State,
  edit catalog: Catalog,
  name: Str,
  now: Moment,
) -> Impact<Connection> {
  proved require differ_in_policy(current, proposed, name) and catalog.is_for(current)
  claim catalog.is_for(current)
  claim are_cut_off(result.cut_off, current, proposed, now)
  claim every each in result.never_allowed { is_never_allowed(each, current, proposed, name, now) }
  claim every each: Connection {
    if is_never_allowed(each, current, proposed, name, now) {
      lists(current, result.never_allowed, each)
    }
  }

  // A policy has no say over the hosts that don't run its application.
  selector = current.applications.get(name)?.labels else panic("the caller has found it")
  prove every each: Connection {
    if is_allowed(current, each) and not picks(selector, each.target_labels) {
      is_allowed(proposed, each)
    }
  }

  recent = recent_connections(current, catalog, selector, now)
  (_, refused) = split_by_allowed(proposed, edit catalog, recent)
  (cut_off, never_allowed) = split_by_allowed(current, edit catalog, refused)
  prove every each in recent {
    cut_off.has(each) == (is_allowed(current, each) and not is_allowed(proposed, each))
      and never_allowed.has(each)
        == (not is_allowed(current, each) and not is_allowed(proposed, each))
  }

  prove every a: Connection, b: Connection {
    if are_alike(current, a.source_labels, b.source_labels)
        and are_alike(current, a.target_labels, b.target_labels)
        and a.protocol == b.protocol
        and a.port == b.port {
      is_allowed(current, a) == is_allowed(current, b)
        and is_allowed(proposed, a) == is_allowed(proposed, b)
    }
  }

  Impact { checked: recent.size, cut_off, never_allowed }
}

spec fn is_selector(state: State, selector: Selector) -> Bool {
  any name: Text { state.applications.row(name)?.labels == selector }
}

fn recent_connections(
  state: State,
  catalog: Catalog,
  selector: Selector,
  now: Moment,
) -> List<Connection> {
  proved require catalog.is_for(state) and is_selector(state, selector)
  claim every each in result {
    was_seen(state, each, now) and picks(selector, each.target_labels)
  }

  claim every key: ConnectionKey, each: Connection {
    if comes_from(state, key, each, now) and picks(selector, each.target_labels) {
      lists(state, result, each)
    }
  }

  var as_made = List<Connection>(), relabeled = List<Connection>()
  for row in state.connections.all() {
    invariant every key: ConnectionKey, each: Connection {
      if comes_from(state, key, each, now) and picks(selector, each.target_labels) {
        _rest.rows_left().has(key) or lists(state, as_made, each) or lists(state, relabeled, each)
      }
    }

    invariant every each in as_made + relabeled {
      was_seen(state, each, now) and picks(selector, each.target_labels)
    }

    (key, stored) = (row.key(), row.value())
    if stored.expires_at() <= now { continue }
    relabeled.append(with_new_labels(state, catalog, key, stored, selector, now))
    if picks(selector, stored.target_labels) { as_made.push(stored) }
  }

  // `split_by_allowed` is slow unless those with one target are together, as the stored ones are.
  relabeled.sort_by(connection => connection.target_labels.value[..])
  as_made.append(relabeled)
  as_made
}

// Returns the connection again for each other pair of labels that its hosts have had.
fn with_new_labels(
  state: State,
  catalog: Catalog,
  key: ConnectionKey,
  stored: Connection,
  selector: Selector,
  now: Moment,
) -> List<Connection> {
  proved require state.connections.row(key) == stored and now < stored.last_seen + 168h
  proved require catalog.is_for(state) and is_selector(state, selector)
  claim every each in result {
    comes_from(state, key, each, now) and picks(selector, each.target_labels)
  }

  claim every each: Connection {
    if comes_from(state, key, each, now) and picks(selector, each.target_labels) {
      lists(state, [stored], each) or lists(state, result, each)
    }
  }

  targets = ends(state, catalog, key, stored, :target, stored.target_labels, now)
    .filter(end => picks(selector, end.labels))
  if targets.is_empty() { return [] }
  sources = ends(state, catalog, key, stored, :source, stored.source_labels, now)
  other_pairs(sources, targets, stored)
}

fn other_pairs(sources: [End], targets: [End], stored: Connection) -> List<Connection> {
  claim every each in result {
    any source in sources {
      any target in targets { each == between(source, target, stored) }
    }
  }

  claim every source in sources {
    every target in targets {
      (source.labels == stored.source_labels and target.labels == stored.target_labels)
        or result.has(between(source, target, stored))
    }
  }

  var found = List<Connection>()
  for target in targets {
    for source in sources {
      if source.labels != stored.source_labels or target.labels != stored.target_labels {
        found.push(between(source, target, stored))
      }
    }
  }

  found
}

// A host at one end of a connection, with labels that it had then or has had since.
data End { party: Party, labels: Frozen<Labels>, last_seen: Moment }

fn between(source: End, target: End, stored: Connection) -> Connection {
  Connection {
    source_labels: source.labels,
    target_labels: target.labels,
    protocol: stored.protocol,
    port: stored.port,
    source_host: source.party.name,
    target_host: target.party.name,
    last_seen: min(source.last_seen, target.last_seen),
    source_serial: source.party.serial,
    target_serial: target.party.serial,
    ran: none,  // These two may never have met.
  }
}

// Returns one host for each set of labels that those on this side have had. Only the labels in use
// count, or giving each host one of its own would make a pair of every source and every target.
fn ends(
  state: State,
  catalog: Catalog,
  key: ConnectionKey,
  stored: Connection,
  side: Side,
  then: Frozen<Labels>,
  now: Moment,
) -> List<End> {
  proved require state.connections.row(key) == stored and now < stored.last_seen + 168h
  proved require catalog.is_for(state)
  claim every end in result {
    took_part(state, key, side, end.party, then, end.labels, now)
  }

  claim every party: Party, labels: Labels {
    if took_part(state, key, side, party, then, labels, now) {
      result.any(end => are_alike(state, end.labels, labels))
    }
  }

  first = End { party: parties.latest(stored, side), labels: then, last_seen: stored.last_seen }
  var found: List<End> = [first], known = Set.of([catalog.used(then)])
  sightings = parties.of(state, key, stored, side)
  for at, sighting in sightings {
    invariant known.has(catalog.used(then))
    invariant every each in known { found.any(end => catalog.used(end.labels) == each) }
    invariant every done in sightings[..at] {
      expiry(done.last_seen) <= now or every labels: Labels {
        if parties.has_had(state, done.party, labels, done.last_seen) {
          known.has(catalog.used(labels))
        }
      }
    }

    Sighting { party, last_seen } = sighting
    if expiry(last_seen) <= now { continue }
    had = parties.labels_since(state, party, last_seen)
    spec before = known
    for count, labels in had {
      invariant every each in before { known.has(each) }
      invariant every each in had[..count] { known.has(catalog.used(each)) }

      if labels == then or known.has(catalog.used(labels)) { continue }
      known.add(catalog.used(labels))
      found.push(End { party, labels, last_seen })
    }
  }

  prove every a: Labels, b: Labels {
    if catalog.used(a) == catalog.used(b) { are_alike(state, a, b) }
  }

  prove every party: Party {
    if parties.seen_at(state, key, side, party) is some(last_seen) {
      sightings.has(Sighting { party, last_seen })
    }
  }

  found
}

// Returns the connections that the policies allow, and then the rest. A target's permits are
// looked up once for all of its connections that are next to each other.
fn split_by_allowed(
  state: State,
  edit catalog: Catalog,
  connections: [Connection],
) -> (List<Connection>, List<Connection>) {
  proved require catalog.is_for(state)
  claim catalog.is_for(state)
  claim every each: Connection {
    result.0.has(each) == (connections.has(each) and is_allowed(state, each))
  }

  claim every each: Connection {
    result.1.has(each) == (connections.has(each) and not is_allowed(state, each))
  }

  var allowed = List<Connection>(), refused = List<Connection>()
  var cache = PermitCache {}
  var target: Labels = [], by_policy = cache.permits_to(state, edit catalog, target)
  for at, connection in connections {
    invariant catalog.is_for(state)
      and cache.is_for(state)
      and are_permits_to(state, target, by_policy)
    invariant every each: Connection {
      allowed.has(each) == (connections[..at].has(each) and is_allowed(state, each))
    }

    invariant every each: Connection {
      refused.has(each) == (connections[..at].has(each) and not is_allowed(state, each))
    }

    if connection.target_labels.value != target {
      target = connection.target_labels.value
      by_policy = cache.permits_to(state, edit catalog, target)
    }

    if by_policy.any(permits => permits.any(permit => is_for(permit, connection))) {
      allowed.push(connection)
    } else {
      refused.push(connection)
    }
  }

  (allowed, refused)
}

fn is_for(permit: Permit, connection: Connection) -> Bool {
  permit.protocol == connection.protocol
    and permit.ports.has(connection.port)
    and picks(permit.from, connection.source_labels)
}

// Each application's permits, which are looked up just once however many targets run it.
type PermitCache { known: Map<Text, Frozen<List<Permit>>> = Map() }

spec fn PermitCache.is_for(self, state: State) -> Bool {
  every name, permits in @known { are_permits_of(state, name, permits) }
}

spec fn are_permits_of(state: State, name: Text, permits: [Permit]) -> Bool {
  every source: Labels, protocol: Protocol, port: Port {
    permits.any(permit => permit.allows(source, protocol, port))
      == lets_in(state, name, source, protocol, port)
  }
}

spec fn lets_in(state: State, name: Text, source: Labels, protocol: Protocol, port: Port) -> Bool {
  state.applications.row(name) is some(application)
    and policies.grants(state, application, source, protocol, port)
}

spec fn are_permits_to(state: State, target: Labels, by_policy: [Frozen<List<Permit>>]) -> Bool {
  every source: Labels, protocol: Protocol, port: Port {
    by_policy.any(permits => permits.any(permit => permit.allows(source, protocol, port)))
      == allows(state, source, target, protocol, port)
  }
}

// The permits of each application that a host with these labels runs, if it has any.
fn PermitCache.permits_to(
  edit self,
  state: State,
  edit catalog: Catalog,
  target: Labels,
) -> List<Frozen<List<Permit>>> {
  proved require catalog.is_for(state) and @is_for(state)
  claim catalog.is_for(state) and @is_for(state) and are_permits_to(state, target, result)

  var found = List<Frozen<List<Permit>>>()
  names = catalog.applications_of(state, target)
  for at, name in names {
    invariant every source: Labels, protocol: Protocol, port: Port {
      found.any(permits => permits.any(permit => permit.allows(source, protocol, port)))
        == any done in names[..at] { lets_in(state, done, source, protocol, port) }
    }

    permits = @permits_of(state, name)
    if not permits.is_empty() { found.push(permits) }
  }

  found
}

fn PermitCache.permits_of(edit self, state: State, name: Text) -> Frozen<List<Permit>> {
  proved require @is_for(state)
  claim @is_for(state) and are_permits_of(state, name, result)

  if @known.get(name) is some(permits) { return permits }
  application = state.applications.get(name) else panic("the catalog has just found it")
  permits = Frozen.of(policies.permits_of(state, application))
  @known[name] = permits
  permits
}
