// What a new policy would do to the connections that hosts have recently reported.
import ./firewall { Protocol }
import ./ranges { Port }
import ./names { Labels }
import ./policies { Permit, allows, picks }
import ./state { Connection, ConnectionKey, Selector, State }

// `cut_off` are allowed now and wouldn't be. `never_allowed` aren't allowed either way, but were
// accepted all the same, as happens before a host first installs its rules.
pub data Impact { checked: Int, cut_off: List<Connection>, never_allowed: List<Connection> }

spec fn is_allowed(state: State, connection: Connection) -> Bool {
  allows(
    state, connection.source_labels, connection.target_labels, connection.protocol, connection.port,
  )
}

// Whether `labels` are those of a host that had `then`. It keeps them once it's retired, whatever
// another host with its name has.
spec fn are_labels_of(state: State, name: Str, serial: Int, then: Labels, labels: Labels) -> Bool {
  if state.hosts.row(name) is some(host) and host.serial == serial {
    labels == host.labels.value
  } else {
    labels == then
  }
}

fn labels_today(state: State, name: Str, serial: Int, then: Frozen<Labels>) -> Frozen<Labels> {
  claim are_labels_of(state, name, serial, then, result)

  if state.hosts.get(name) is some(host) and host.serial == serial { host.labels } else { then }
}

// Returns the connection with the labels that its hosts have now.
fn relabeled(state: State, made: Connection) -> Connection {
  Connection {
    ..made,
    source_labels: labels_today(state, made.source_host, made.source_serial, made.source_labels),
    target_labels: labels_today(state, made.target_host, made.target_serial, made.target_labels),
  }
}

// Whether this connection was made in the last week, to a host that the selector picks. It counts
// with its hosts' old labels and with their new ones. A host that's relabeled may have been given
// another job or may be doing the same one, and a needless warning is better than a missed one.
spec fn was_seen(state: State, selector: Selector, connection: Connection, now: Moment) -> Bool {
  picks(selector, connection.target_labels) and any key: ConnectionKey {
    state.connections.row(key) is some(stored)
      and now < stored.last_seen + 168h
      and (connection == stored or connection == relabeled(state, stored))
  }
}

// Compares two states that differ in the policy of the application whose labels are `selector`.
pub fn of(current: State, proposed: State, selector: Selector, now: Moment) -> Impact {
  claim every connection: Connection {
    result.cut_off.has(connection)
      == (was_seen(current, selector, connection, now)
        and is_allowed(current, connection)
        and not is_allowed(proposed, connection))
  }

  claim every connection: Connection {
    result.never_allowed.has(connection)
      == (was_seen(current, selector, connection, now)
        and not is_allowed(current, connection)
        and not is_allowed(proposed, connection))
  }

  recent = recent_connections(current, selector, now)
  (_, refused) = split_by_allowed(proposed, recent)
  (cut_off, never_allowed) = split_by_allowed(current, refused)
  Impact { checked: recent.size, cut_off, never_allowed }
}

fn recent_connections(state: State, selector: Selector, now: Moment) -> List<Connection> {
  claim every connection: Connection {
    result.has(connection) == was_seen(state, selector, connection, now)
  }

  rows = candidates(state, selector, now)
    .map(key => { state.connections.get(key) else panic("it was just found") })

  with_new_labels(state, rows).filter(each => picks(selector, each.target_labels))
}

// Adds each connection again at the end, if its hosts' labels have changed.
fn with_new_labels(state: State, connections: [Connection]) -> List<Connection> {
  claim every each: Connection {
    result.has(each)
      == any given in connections { each == given or each == relabeled(state, given) }
  }

  var both = copy connections
  for connection in connections {
    today = relabeled(state, connection)
    if today != connection { both.push(today) }
  }

  both
}

fn candidates(state: State, selector: Selector, now: Moment) -> List<ConnectionKey> {
  claim every key: ConnectionKey {
    result.has(key)
      == (state.connections.row(key) is some(each) and is_candidate(state, selector, each, now))
  }

  var keys = List<ConnectionKey>()
  for row in state.connections.all() {
    if row.read(each => is_candidate(state, selector, each, now)) { keys.push(row.key()) }
  }

  keys
}

fn is_candidate(state: State, selector: Selector, connection: Connection, now: Moment) -> Bool {
  now < connection.expires_at()
    and (picks(selector, connection.target_labels)
      or picks(selector, relabeled(state, connection).target_labels))
}

// Returns the connections that the policies allow, and then the rest. Those with the same target
// are stored next to each other, so its permits are looked up once for them all.
fn split_by_allowed(
  state: State,
  connections: [Connection],
) -> (List<Connection>, List<Connection>) {
  claim every each: Connection {
    result.0.has(each) == (connections.has(each) and is_allowed(state, each))
  }

  claim every each: Connection {
    result.1.has(each) == (connections.has(each) and not is_allowed(state, each))
  }

  var allowed = List<Connection>(), refused = List<Connection>()
  var target: Labels = [], permits = policies.permits_to(state, target)
  for at, connection in connections {
    invariant every source: Labels, protocol: Protocol, port: Port {
      permits.any(permit => permit.allows(source, protocol, port))
        == allows(state, source, target, protocol, port)
    }

    invariant every each: Connection {
      allowed.has(each) == (connections[..at].has(each) and is_allowed(state, each))
    }

    invariant every each: Connection {
      refused.has(each) == (connections[..at].has(each) and not is_allowed(state, each))
    }

    if connection.target_labels.value != target {
      target = connection.target_labels.value
      permits = policies.permits_to(state, target)
    }

    if permits.any(permit => is_for(permit, connection)) {
      allowed.push(connection)
    } else {
      refused.push(connection)
    }
  }

  (allowed, refused)
}

fn is_for(permit: Permit, connection: Connection) -> Bool {
  permit.protocol == connection.protocol
    and permit.ports.has(connection.port)
    and picks(permit.from, connection.source_labels)
}
