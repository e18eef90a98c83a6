// The hosts that have made or accepted each kind of connection. Its two sides are kept apart, so
// this grows with the number of hosts, and not with the number of pairs.
import ./state { Connection, ConnectionKey, PartyKey, State }

pub type Side = source | target

pub data Party { name: Text, serial: Int }

pub fn latest(connection: Connection, side: Side) -> Party {
  match side {
    :source => Party { name: connection.source_host, serial: connection.source_serial }
    :target => Party { name: connection.target_host, serial: connection.target_serial }
  }
}

fn key_of(key: ConnectionKey, side: Side, party: Party) -> PartyKey {
  (key.0, key.1, key.2, key.3, side.name, party.name, party.serial)
}

// When the host was last reported on this side of this kind of connection.
pub spec fn seen_at(state: State, key: ConnectionKey, side: Side, party: Party) -> Moment? {
  if state.connections.row(key) is some(connection) and latest(connection, side) == party {
    connection.last_seen
  } else {
    state.earlier_parties.row(key_of(key, side, party))
  }
}

// Saves a connection, and forgets none of the hosts that were seen before.
pub fn remember(edit state: State, key: ConnectionKey, connection: Connection) {
  claim state.connections.differs_only_at(old state.connections, key)
  claim state.connections.row(key) == connection
  claim identical(state, State {
    ..old state,
    connections: state.connections,
    earlier_parties: state.earlier_parties,
  })

  claim every asked: ConnectionKey, side: Side, party: Party {
    seen_at(state, asked, side, party)
      == if asked == key and party == latest(connection, side) {
        connection.last_seen
      } else {
        seen_at(old state, asked, side, party)
      }
  }

  if state.connections.get(key) is some(earlier) {
    (source, target) = (latest(earlier, :source), latest(earlier, :target))
    if source != latest(connection, :source) {
      state.earlier_parties.put(key_of(key, :source, source), earlier.last_seen)
    }

    if target != latest(connection, :target) {
      state.earlier_parties.put(key_of(key, :target, target), earlier.last_seen)
    }
  }

  state.connections.put(key, connection)
}

pub data Sighting { party: Party, last_seen: Moment }

// The hosts that have been on one side of a stored connection, starting with the latest.
pub fn of(state: State, key: ConnectionKey, connection: Connection, side: Side) -> List<Sighting> {
  proved require state.connections.row(key) == connection
  claim every each: Sighting {
    result.has(each) == (seen_at(state, key, side, each.party) == each.last_seen)
  }

  newest = latest(connection, side)
  var found: List<Sighting> = [Sighting { party: newest, last_seen: connection.last_seen }]
  for row in state.earlier_parties.all().under((key.0, key.1, key.2, key.3, side.name)) {
    invariant every each: Sighting {
      found.has(each)
        == (seen_at(state, key, side, each.party) == each.last_seen
          and (each.party == newest or not _rest.rows_left().has(key_of(key, side, each.party))))
    }

    (_, _, _, _, _, name, serial) = row.key()
    party = Party { name, serial }
    if party != newest { found.push(Sighting { party, last_seen: row.value() }) }
  }

  found
}
