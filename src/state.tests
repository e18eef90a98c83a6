// These tests break each of `State.rules` on purpose. The routes never do, so nothing else would
// notice if one were weakened.

data User { id: Text, role: Int }

const root = User { id: "root", role: access.admin_role }
const ann = User { id: "owner:ann", role: access.owner_role }
const bo = User { id: "owner:bo", role: access.owner_role }
const web1 = User { id: "host:web1", role: access.host_role }
const db1 = User { id: "host:db1", role: access.host_role }

const key: ConnectionKey = ([1; 32], [2; 32], "tcp", 5432)
const party_key: PartyKey = ([1; 32], [2; 32], "tcp", 5432, "source", "web0", 0)

fn grant_to(from: Name) -> Grant {
  Grant { from, protocol: :tcp, ports: Ports { first: 1, last: 1 } }
}

fn grant_to_network(network: Name) -> Grant { Grant { ..grant_to("web"), from: none, network } }

fn connection_to(target_host: Str) -> Connection {
  Connection {
    source_labels: Frozen.of<Labels>(["web"]),
    target_labels: Frozen.of<Labels>(["db"]),
    protocol: :tcp,
    port: 5432,
    source_host: "web1",
    target_host,
    last_seen: Moment.epoch(),
    ran: Ran { source: 1, target: 2 },
  }
}

const swapped = Ran { source: 2, target: 1 }

fn workload_of(name: Text) -> Workload {
  Workload { applications: Frozen.of<List<Text>>([name]), last_seen: Moment.epoch() }
}

fn network_of(address: Addr) -> Network {
  Network {
    addresses: Frozen.of(AddressSet.of([ranges.Addresses { first: address, last: address }])),
  }
}

fn giving_way(address: Addr) -> Network { Network { ..network_of(address), gives_way: true } }

fn add_visit(edit state: State, last_seen: Moment) {
  kind = visits.Kind {
    target_labels: Frozen.of<Labels>(["db"]),
    networks: Frozen.of<List<Text>>(["office"]),
    protocol: :tcp,
    port: 5432,
  }

  target = parties.Party { name: "db1", serial: 0 }
  state.visits.remember(key, kind, :v4(9), visits.Visit { target, workload: 2, last_seen })
}

// Ann owns db, which web and vpn may reach, and db1 has checked in and reported a connection.
fn is_allowed(user: User, make_edit: fn(edit State)) -> Bool {
  var before = State {}
  for name in ["ann", "bo"] { before.owners.put(name, Owner { token_hash: name }) }
  for name in ["web1", "db1"] {
    before.hosts.put(name, Host { token_hash: name, labels: Frozen.of<Labels>([]) })
  }

  before.applications.put("web", Application {
    labels: ["web"],
    owners: [],
    allow: [],
    revision: 0,
  })

  before.applications.put("db", Application {
    labels: ["db"],
    owners: ["ann"],
    allow: [grant_to("web"), grant_to_network("vpn")],
    revision: 1,
  })

  before.networks.put("vpn", network_of(:v4(9)))
  before.networks.put("office", network_of(:v4(9)))
  before.networks.put("cloud", giving_way(:v4(7)))
  before.networks.put("spare", giving_way(:v4(5)))
  before.kept_out.put(sort_key(:v4(5)), :v4(5))
  _ = before.hosts.update("db1", host => { host.sequence = 5 })
  _ = before.hosts.update("db1", host => { host.addresses = [:v4(7)] })
  before.retired_senders.put(sort_key(:v4(6)), as_sender(before, "web1"))
  before.installed.put("db1", [])
  before.connections.put(key, connection_to("db1"))
  before.earlier_parties.put(party_key, Moment.epoch())
  for at, name in ["web", "db"] { before.workloads.put(at + 1, workload_of(name)) }
  before.earlier_reports.put(workloads.key_of(key, swapped), connection_to("db0").report())
  keep_labels(edit before, "db1")
  add_visit(edit before, Moment.epoch())

  var after = copy before, tx = saved_state.fake_tx(user.id, Moment.epoch(), user.role)
  make_edit(edit after)
  saved_state.run_rules(before, after, edit tx)
  tx.broken_rule is none
}

fn may_edit_web1(user: User, make_edit: fn(edit Host)) -> Bool {
  is_allowed(user, state => { _ = state.hosts.update("web1", make_edit) })
}

fn keep_labels(edit state: State, name: Str) {
  host = state.hosts.get(name) else panic("there's such a host")
  parties.keep_labels(edit state, name, host, Moment.epoch())
}

fn as_sender(state: State, name: Str) -> RetiredSender {
  host = state.hosts.get(name) else panic("there's such a host")
  RetiredSender { former_key: parties.former_key(name, host), retired_at: Moment.epoch() }
}

fn relabel_web1(edit state: State) {
  keep_labels(edit state, "web1")
  _ = state.hosts.update("web1", host => { host.labels = Frozen.of<Labels>(["db"]) })
}

fn may_edit_db(user: User, make_edit: fn(edit Application)) -> Bool {
  is_allowed(user, state => { _ = state.applications.update("db", make_edit) })
}

test "a host changes only what it reports about itself" {
  expect may_edit_web1(web1, host => { host.addresses = [:v4(1)] })
  expect not may_edit_web1(db1, host => { host.addresses = [:v4(1)] })
  expect is_allowed(root, relabel_web1)
  expect not is_allowed(each(web1, ann), relabel_web1)
}

test "a numbered report gives way only to a later one" {
  sequence: Sequence? = each(none, 4, 5, 6)
  rule = Rule {
    protocol: :tcp,
    sources: ranges.Addresses { first: :v4(1), last: :v4(1) },
    ports: Ports { first: 1, last: 1 },
  }

  expect (sequence == 6) == is_allowed(db1, state => {
    _ = state.hosts.update("db1", host => { host.sequence = sequence })
    if each(true, false) {
      state.installed.put("db1", [rule])
    } else {
      _ = state.hosts.update("db1", host => { host.addresses = [:v4(1)] })
    }
  })
}

test "the labels that a host gives up are kept until they expire" {
  expect not may_edit_web1(root, host => { host.labels = Frozen.of<Labels>(["db"]) })
  expect not is_allowed(root, state => state.hosts.remove("web1"))
  expect not is_allowed(root, state => state.former_labels.clear())
  expect not is_allowed(web1, state => keep_labels(edit state, "web1"))
}

test "only a host confirms its rules, and they go when it's retired" {
  expect is_allowed(web1, state => state.installed.put("web1", []))
  expect not is_allowed(each(root, db1), state => state.installed.put("web1", []))
  expect not is_allowed(db1, state => state.sent.put("web1", []))
  expect is_allowed(db1, state => state.installed.remove("db1"))
  expect not is_allowed(each(web1, ann), state => state.installed.remove("db1"))
  expect not is_allowed(root, state => state.hosts.remove("db1"))
}

test "an owner changes only their own policies" {
  expect may_edit_db(ann, row => { row.allow = [] })
  expect not may_edit_db(each(bo, db1), row => { row.allow = [] })
  expect not may_edit_db(ann, row => { row.labels = ["web"] })
  expect not may_edit_db(ann, row => { row.owners = ["bo"] })
  expect not is_allowed(ann, state => state.owners.remove("bo"))
}

test "an application names only what exists" {
  expect not may_edit_db(root, row => { row.allow = [grant_to("nothing")] })
  expect not may_edit_db(root, row => { row.owners = ["nobody"] })
  expect not is_allowed(root, state => state.applications.remove("web"))
  expect not is_allowed(root, state => state.owners.remove("ann"))
  expect not may_edit_db(root, row => { row.allow = [grant_to_network("web")] })
  expect not is_allowed(root, state => state.networks.remove("vpn"))
}

test "a connection is reported by its target, and kept until it expires" {
  expect is_allowed(web1, state => state.connections.put(key, connection_to("web1")))
  expect not is_allowed(db1, state => state.connections.put(key, connection_to("web1")))
  expect not is_allowed(root, state => state.connections.remove(key))
}

test "a host keeps its serial, which no earlier host had" {
  expect not may_edit_web1(each(root, web1), host => { host.serial = 1 })
  expect not is_allowed(root, state => { state.last_serial -= 1 })
  for serial in 0..=2 {
    expect (serial == 1) == is_allowed(root, state => {
      state.last_serial = 1
      state.hosts.put("new", Host { token_hash: "new", labels: Frozen.of<Labels>([]), serial })
    })
  }
}

test "a connection's earlier hosts are kept in the same way" {
  expect is_allowed(db1, state => state.earlier_parties.put(party_key, Moment.epoch() + 1s))
  expect not is_allowed(
    each(root, web1),
    state => state.earlier_parties.put(party_key, Moment.epoch() + 1s),
  )
  expect not is_allowed(each(root, db1), state => state.earlier_parties.remove(party_key))
}

test "the applications that made a connection are kept until they expire" {
  moved = Connection { ..connection_to("db1"), ran: swapped }
  expect is_allowed(db1, state => parties.remember(edit state, key, moved))
  expect not is_allowed(db1, state => state.connections.put(key, moved))

  outlives_workloads = Connection { ..connection_to("db1"), last_seen: Moment.epoch() + 1s }
  expect not is_allowed(db1, state => state.connections.put(key, outlives_workloads))
  expect not is_allowed(db1, state => state.workloads.put(1, workload_of("batch")))
  expect not is_allowed(root, state => state.workloads.clear())
  expect not is_allowed(root, state => state.earlier_reports.clear())
  expect not is_allowed(db1, state => {
    state.earlier_reports.put(workloads.key_of(key, swapped), connection_to("db2").report())
  })
}

test "only an administrator manages networks" {
  user = each(root, ann, web1)
  expect (user == root) == is_allowed(user, state => state.networks.put("lab", network_of(:v4(8))))
  expect (user == root) == is_allowed(user, state => state.networks.remove("office"))
}

test "no address is both a host's and a network's" {
  expect not may_edit_web1(web1, host => { host.addresses = [:v4(9)] })
  expect not is_allowed(root, state => state.networks.put("lab", network_of(:v4(7))))
}

test "a host may have an address only if every network that includes it gives way" {
  expect is_allowed(root, state => state.networks.put("lab", giving_way(:v4(7))))
  expect may_edit_web1(web1, host => { host.addresses = [:v4(5)] })
  expect not is_allowed(root, state => {
    state.networks.put("vpn", giving_way(:v4(9)))
    _ = state.hosts.update("web1", host => { host.addresses = [:v4(9)] })
  })

  expect not is_allowed(root, state => state.networks.put("cloud", network_of(:v4(7))))
}

test "a retired host's address doesn't pass to a network that gave way" {
  is_kept = each(true, false)
  expect is_kept == is_allowed(root, state => {
    keep_labels(edit state, "db1")
    state.hosts.remove("db1")
    state.installed.remove("db1")
    if is_kept { state.kept_out.put(sort_key(:v4(7)), :v4(7)) }
  })

  expect not is_allowed(each(root, web1), state => state.kept_out.clear())
  expect not is_allowed(web1, state => state.kept_out.put(sort_key(:v4(8)), :v4(8)))
}

test "an address counts as a retired host's until that expires or another host gets it" {
  (name, address, is_retired) = (each("db1", "web1"), each(Addr.v4(7), :v4(8)), each(true, false))
  expect (name == "db1" and address == :v4(7) and is_retired) == is_allowed(root, state => {
    state.retired_senders.put(sort_key(address), as_sender(state, name))
    if not is_retired { return }
    state.hosts.remove("db1")
    state.installed.remove("db1")
    state.kept_out.put(sort_key(:v4(7)), :v4(7))
  })

  expect not is_allowed(root, state => state.retired_senders.clear())
  expect not may_edit_web1(web1, host => { host.addresses = [:v4(6)] })
  expect is_allowed(web1, state => {
    _ = state.hosts.update("web1", host => { host.addresses = [:v4(6)] })
    state.retired_senders.clear()
  })
}

test "a connection from a network is reported by a host, and kept until it expires" {
  expect is_allowed(db1, state => add_visit(edit state, Moment.epoch() + 1s))
  expect not is_allowed(each(root, ann), state => add_visit(edit state, Moment.epoch() + 1s))
  expect not is_allowed(db1, state => state.visits.kinds.clear())
  expect not is_allowed(db1, state => state.visits.visitors.clear())
}
