// The hosts that have made or accepted each kind of connection. Its two sides are kept apart, so
// this grows with the number of hosts, and not with the number of pairs.
import ./keys
import ./names { Labels }
import ./state { Connection, ConnectionKey, FormerKey, FormerLabels, Host, PartyKey, Ran, State }
import ./workloads { last_report }

pub type Side = source | target

pub data Party { name: Text, serial: Int }

pub fn latest(connection: Connection, side: Side) -> Party {
  match side {
    :source => Party { name: connection.source_host, serial: connection.source_serial }
    :target => Party { name: connection.target_host, serial: connection.target_serial }
  }
}

fn key_of(key: ConnectionKey, side: Side, party: Party) -> PartyKey {
  keys.with_3(key, side.name, party.name, party.serial)
}

// When the host was last reported on this side of this kind of connection.
pub spec fn seen_at(state: State, key: ConnectionKey, side: Side, party: Party) -> Moment? {
  if state.connections.row(key) is some(connection) and latest(connection, side) == party {
    connection.last_seen
  } else {
    state.earlier_parties.row(key_of(key, side, party))
  }
}

// Saves a connection, and forgets none of the hosts or the workloads that were seen before.
pub fn remember(edit state: State, key: ConnectionKey, connection: Connection) {
  claim state.connections.differs_only_at(old state.connections, key)
  claim state.connections.row(key) == connection
  claim identical(state, State {
    ..old state,
    connections: state.connections,
    earlier_parties: state.earlier_parties,
    earlier_reports: state.earlier_reports,
  })

  claim every asked: ConnectionKey, side: Side, party: Party {
    seen_at(state, asked, side, party)
      == if asked == key and party == latest(connection, side) {
        connection.last_seen
      } else {
        seen_at(old state, asked, side, party)
      }
  }

  claim every asked: ConnectionKey, ran: Ran {
    last_report(state, asked, ran)
      == if asked == key and connection.ran == ran {
        connection.report()
      } else {
        last_report(old state, asked, ran)
      }
  }

  if state.connections.get(key) is some(earlier) {
    if earlier.ran is some(ran) and ran != connection.ran {
      state.earlier_reports.put(workloads.key_of(key, ran), earlier.report())
    }

    (source, target) = (latest(earlier, :source), latest(earlier, :target))
    if source != latest(connection, :source) {
      state.earlier_parties.put(key_of(key, :source, source), earlier.last_seen)
    }

    if target != latest(connection, :target) {
      state.earlier_parties.put(key_of(key, :target, target), earlier.last_seen)
    }
  }

  state.connections.put(key, connection)
}

pub data Sighting { party: Party, last_seen: Moment }

// The hosts that have been on one side of a stored connection, starting with the latest.
pub fn of(state: State, key: ConnectionKey, connection: Connection, side: Side) -> List<Sighting> {
  proved require state.connections.row(key) == connection
  claim every each: Sighting {
    result.has(each) == (seen_at(state, key, side, each.party) == each.last_seen)
  }

  newest = latest(connection, side)
  var found: List<Sighting> = [Sighting { party: newest, last_seen: connection.last_seen }]
  for row in state.earlier_parties.all().under(keys.with_1<Text>(key, side.name)) {
    invariant every each: Sighting {
      found.has(each)
        == (seen_at(state, key, side, each.party) == each.last_seen
          and (each.party == newest or not _rest.rows_left().has(key_of(key, side, each.party))))
    }

    (.., name, serial) = row.key()
    party = Party { name, serial }
    if party != newest { found.push(Sighting { party, last_seen: row.value() }) }
  }

  found
}

// Call this before a host is relabeled or retired.
pub fn keep_labels(edit state: State, name: Str, host: Host, now: Moment) {
  state.former_labels.put(former_key(name, host), FormerLabels { labels: host.labels, until: now })
}

pub fn former_key(name: Str, host: Host) -> FormerKey {
  (name, host.serial, names.digest(host.labels))
}

// Whether the host has had these labels at some time from `since` on. Another with its name
// doesn't count.
pub spec fn has_had(state: State, party: Party, labels: Labels, since: Moment) -> Bool {
  has_now(state, party, labels) or any hash: [u8; 32] { gave_up(state, party, hash, labels, since) }
}

spec fn has_now(state: State, party: Party, labels: Labels) -> Bool {
  state.hosts.row(party.name) is some(host)
    and host.serial == party.serial
    and host.labels.value == labels
}

spec fn gave_up(state: State, party: Party, hash: [u8; 32], labels: Labels, since: Moment) -> Bool {
  state.former_labels.row((party.name, party.serial, hash)) is some(former)
    and former.labels.value == labels
    and since <= former.until
}

pub fn labels_since(state: State, party: Party, since: Moment) -> List<Frozen<Labels>> {
  claim every labels: Labels {
    result.any(each => each.value == labels) == has_had(state, party, labels, since)
  }

  var found = List<Frozen<Labels>>()
  if state.hosts.get(party.name) is some(host) and host.serial == party.serial {
    found.push(host.labels)
  }

  for row in state.former_labels.all().under((party.name, party.serial)) {
    invariant every labels: Labels {
      found.any(each => each.value == labels)
        == (has_now(state, party, labels) or any hash: [u8; 32] {
          gave_up(state, party, hash, labels, since)
            and not _rest.rows_left().has((party.name, party.serial, hash))
        })
    }

    former = row.value()
    if since <= former.until { found.push(former.labels) }
  }

  found
}
