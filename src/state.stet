// The stored data, and the rules that every change to it has to follow.
import addr { Addr }
import error
import json { Json }
import server/saved_state { Tx }
import server/store
import ./access
import ./address_sets { AddressSet }
import ./blocks { Block }
import ./firewall { Packet, Protocol, Rule }
import ./last_holders { LastHolder, LastHolders }
import ./names { Labels, Name }
import ./networks
import ./parties
import ./policies
import ./ranges { AddressKey, Port, Ports, sort_key }
import ./retired { Retired }
import ./visits { Visits }
import ./workloads

// The number that an agent gives a check-in. JavaScript can hold each of these exactly.
pub type Sequence = Int where 1 <= it <= 9_007_199_254_740_991

pub data Host {
  token_hash: Text,
  labels: Frozen<Labels>,  // Its connections share these.
  addresses: List<Addr> = [],
  contested: List<Addr> = [],  // It reported these too, but other hosts or networks had them.
  checked_in_at: Moment? = none,
  check_ins: Int = 0,
  serial: Int = 0,             // This tells it from earlier hosts with its name.
  sequence: Sequence? = none,  // of the check-in that `addresses` came from
}

pub data HostIndexes {
  token: store.Index<Text>,
  address: store.Index<AddressKey>,
  label: store.Index<Text>,
}

pub HostIndexes is store.Indexes<Text, Host> {
  fn add_keys(edit self, _name: Text, host: Host) {
    claim every label: Text {
      @label.has(label) == ((old @label).has(label) or any given in host.labels { given == label })
    }

    claim every key: AddressKey {
      @address.has(key)
        == ((old @address).has(key) or any held in host.addresses { sort_key(held) == key })
    }

    @token.add_unique(host.token_hash)
    for label in host.labels { @label.add(label) }
    for address in host.addresses { @address.add_unique(sort_key(address)) }
  }
}

// Someone who may be put in charge of applications.
pub data Owner { token_hash: Text }

pub data OwnerIndexes { token: store.Index<Text> }

pub OwnerIndexes is store.Indexes<Text, Owner> {
  fn add_keys(edit self, _name: Text, owner: Owner) { @token.add_unique(owner.token_hash) }
}

// Addresses outside the fleet. If it gives way, they may include some that hosts have, which it
// doesn't hold meanwhile.
pub data Network { addresses: Frozen<AddressSet>, gives_way: Bool = false }

pub data NetworkIndexes { block: store.Index<Block> }

pub NetworkIndexes is store.Indexes<Text, Network> {
  fn add_keys(edit self, _name: Text, network: Network) {
    claim every block: Block {
      @block.has(block)
        == ((old @block).has(block)
          or any range in network.addresses.ranges { blocks.holding(range) == block })
    }

    for range in network.addresses.ranges { @block.add(blocks.holding(range)) }
  }
}

// Lets the hosts of the application `from`, or the addresses of a network, reach some ports.
pub data Grant { from: Name?, network: Name? = none, protocol: Protocol, ports: Ports }
  where (from is none) != (network is none), "must have either from or network"

pub Grant is Json { null_is_none = false }

pub type Grants = List<Grant> where it.size <= 1000, "must have at most 1000 grants"
pub type OwnerNames = List<Name> where it.size <= 100, "must have at most 100 owners"

// Picks the hosts that have all of these labels. An empty one would pick every host.
pub type Selector = Labels where it.size >= 1, "must have a label"

// `allow` is the application's policy, and `revision` counts the times that it has been set.
pub data Application { labels: Selector, owners: OwnerNames, allow: Grants, revision: Int }

pub data ApplicationIndexes {
  label: store.Index<Text>,
  owner: store.Index<Text>,
  source: store.Index<Text>,
  network: store.Index<Text>,
}

pub ApplicationIndexes is store.Indexes<Text, Application> {
  fn add_keys(edit self, _name: Text, application: Application) {
    for label in application.labels { @label.add(label) }
    for owner in application.owners { @owner.add(owner) }
    for grant in application.allow {
      if grant.from is some(from) { @source.add(from) }
      if grant.network is some(network) { @network.add(network) }
    }
  }
}

// A connection is remembered by the labels that its two ends had, so it still speaks for their
// applications after those hosts are replaced. The hosts' names are from its latest report.
pub data Connection {
  source_labels: Frozen<Labels>,  // A policy's test copies many rows, which share these.
  target_labels: Frozen<Labels>,
  protocol: Protocol,
  port: Port,
  source_host: Text,
  target_host: Text,
  last_seen: Moment,
  source_serial: Int = 0,
  target_serial: Int = 0,
  ran: Ran? = none,  // An earlier release didn't save this.
}

// The numbers of the workloads at a connection's two ends.
pub data Ran { source: Int, target: Int }

pub data Report { source_host: Text, target_host: Text, last_seen: Moment }

pub fn Connection.report(self) -> Report {
  Report { source_host: @source_host, target_host: @target_host, last_seen: @last_seen }
}

pub fn Connection.expires_at(self) -> Moment { expiry(@last_seen) }

pub fn expiry(last_seen: Moment) -> Moment { last_seen + 7 * 24h }

// Hashes of the target's labels and of the source's, and then the protocol and the port.
pub type ConnectionKey = ([u8; 32], [u8; 32], Text, Int)

pub data ConnectionIndexes { expiry: store.Due }

pub ConnectionIndexes is store.Indexes<ConnectionKey, Connection> {
  fn add_keys(edit self, _key: ConnectionKey, connection: Connection) {
    @expiry.add(connection.expires_at())
  }
}

// When a connection's latest report names another host, the one that it replaces is kept, since
// that may be relabeled later. This is the connection's key, and then the side that the host was
// on, its name and its serial. The row is when it was last seen there.
pub type PartyKey = ([u8; 32], [u8; 32], Text, Int, Text, Text, Int)

pub data PartyIndexes { expiry: store.Due }

pub PartyIndexes is store.Indexes<PartyKey, Moment> {
  fn add_keys(edit self, _key: PartyKey, last_seen: Moment) { @expiry.add(expiry(last_seen)) }
}

// Labels that a host had until it was relabeled or retired. Its connections are tested with these
// too. The key is its name, its serial and their hash.
pub data FormerLabels { labels: Frozen<Labels>, until: Moment }
pub type FormerKey = (Text, Int, [u8; 32])

pub data FormerIndexes { expiry: store.Due }

pub FormerIndexes is store.Indexes<FormerKey, FormerLabels> {
  fn add_keys(edit self, _key: FormerKey, former: FormerLabels) {
    @expiry.add(expiry(former.until))
  }
}

// The applications that a host ran when a connection was reported. There may be many, so each such
// list is stored once, under a number.
pub data Workload { applications: Frozen<List<Text>>, last_seen: Moment }

pub data WorkloadIndexes { digest: store.Index<[u8; 32]>, expiry: store.Due }

pub WorkloadIndexes is store.Indexes<Int, Workload> {
  fn add_keys(edit self, _number: Int, workload: Workload) {
    @digest.add_unique(names.digest(workload.applications))
    @expiry.add(expiry(workload.last_seen))
  }
}

// When a connection's latest report has other workloads, the one that it replaces is kept. This is
// the connection's key, and then the numbers of its source's workload and its target's.
pub type ReportKey = ([u8; 32], [u8; 32], Text, Int, Int, Int)

pub data ReportIndexes { expiry: store.Due }

pub ReportIndexes is store.Indexes<ReportKey, Report> {
  fn add_keys(edit self, _key: ReportKey, report: Report) { @expiry.add(expiry(report.last_seen)) }
}

// A list of rules for each host. They're long and seldom change, so they aren't in the host's row.
pub type RuleSets = store.Table<Text, List<Rule>>

// A key that's a Text is a name.
pub type State {
  pub hosts: store.Table<Text, Host, store.InMemory, HostIndexes> = store.Table(),
  pub installed: RuleSets = store.Table(),  // what each host last said that it has
  pub sent: RuleSets = store.Table(),       // what it was last told to have
  pub owners: store.Table<Text, Owner, store.InMemory, OwnerIndexes> = store.Table(),
  pub applications: store.Table<Text, Application, store.InMemory, ApplicationIndexes> =
    store.Table(),
  pub networks: store.Table<Text, Network, store.InMemory, NetworkIndexes> = store.Table(),
  pub retired: Retired = store.Table(),
  pub last_holders: LastHolders = store.Table(),
  pub connections: store.Table<ConnectionKey, Connection, store.InMemory, ConnectionIndexes> =
    store.Table(),
  pub earlier_parties: store.Table<PartyKey, Moment, store.InMemory, PartyIndexes> = store.Table(),
  pub former_labels: store.Table<FormerKey, FormerLabels, store.InMemory, FormerIndexes> =
    store.Table(),
  pub workloads: store.Table<Int, Workload, store.InMemory, WorkloadIndexes> = store.Table(),
  pub earlier_reports: store.Table<ReportKey, Report, store.InMemory, ReportIndexes> =
    store.Table(),
  pub visits: Visits = Visits {},
  pub last_serial: Int = 0,
  pub last_workload: Int = 0,
  pub edition: Int = 0,  // It goes up with each change that could alter a host's desired rules.
}

pub State is store.Tables

pub const database = saved_state.Database<State>.new()

pub fn is_out_of_room(e: error.Error) -> Bool { e.status == 507 and e.had_no_effect() }

pub fn State.holder_of(self, address: Addr) -> (Text, Host)? {
  claim every name: Text {
    (result is some((holder, _)) and holder == name)
      == (@hosts.row(name) is some(host) and host.addresses.has(address))
  }

  @hosts.find(it => it.address, sort_key(address))
}

pub State is saved_state.Stored {
  fn check_caller(self, user: saved_state.AppUser, _now: Moment) {
    access.check_not_revoked(self, user)
  }

  fn add_to_change(before: State, edit after: State, edit _tx: Tx) {
    after.edition = next_edition(before, after)
  }

  // The routes refuse all of these themselves. This is for the day that one has a bug.
  fn rules(before: State, after: State, edit tx: Tx) {
    State { hosts, installed, sent, owners, applications, connections, .. } = after
    is_admin = tx.role == access.admin_role

    only_own_report = hosts.all_changes(before.hosts, (name, was, now) => {
      access.is_host(tx.user_id, tx.role, name)
        and was is some(a)
        and now is some(b)
        and a.labels == b.labels
        and a.token_hash == b.token_hash
    })

    tx.guard_rule("a host changes only what it reports about itself", is_admin or only_own_report)

    only_own_rules =
      only_own_changed(before.installed, installed, tx) and only_own_changed(before.sent, sent, tx)
    tx.guard_rule("only a host confirms its rules", only_own_rules)

    hosts_in_order = hosts.all_changes(before.hosts, (name, was, now) => {
      was == now or is_in_order(before, after, name)
    })

    rules_in_order = installed.all_changes(before.installed, (name, _, now) => {
      now is none or is_in_order(before, after, name)
    })

    in_order = hosts_in_order and rules_in_order
    tx.guard_rule("a numbered report gives way only to a later one", is_admin or in_order)

    leaves_nothing = hosts.all_changes(before.hosts, (name, _, now) => {
      now is not none or not (installed.has(name) or sent.has(name))
    })

    kept_leaves_nothing =
      tx.keeps_rule("a retired host's rules don't pass to the next with its name", leaves_nothing)
    proved require kept_leaves_nothing

    own_serials = after.last_serial >= before.last_serial
      and hosts.all_changes(before.hosts, (_, was, now) => match (was, now) {
        (some(a), some(b)) => a.serial == b.serial
        (none, some(new)) => before.last_serial < new.serial <= after.last_serial
        (_, none) => true
      })

    kept_own_serials =
      tx.keeps_rule("a host keeps its serial, which no earlier host had", own_serials)
    proved require kept_own_serials

    honest_connections = connections.all_changes(before.connections, (_, was, now) => match now {
      some(connection) => access.is_host(tx.user_id, tx.role, connection.target_host)
      none => was is some(connection) and connection.expires_at() <= tx.now
    })

    tx.guard_rule(
      "a connection is reported by its target, and kept until it expires",
      honest_connections,
    )

    honest_parties = after.earlier_parties.all_changes(before.earlier_parties, (key, was, now) => {
      if now is none {
        return was is some(last_seen) and expiry(last_seen) <= tx.now
      }

      connections.get((key.0, key.1, key.2, key.3)) is some(connection)
        and access.is_host(tx.user_id, tx.role, connection.target_host)
    })

    tx.guard_rule("a connection's earlier hosts are kept in the same way", honest_parties)

    keeps_labels = hosts.all_changes(before.hosts, (name, was, now) => {
      host = was else return true
      now?.labels == host.labels
        or after.former_labels.get((name, host.serial, names.digest(host.labels)))
          == FormerLabels { labels: host.labels, until: tx.now }
    })
      and after.former_labels.all_changes(before.former_labels, (_, was, now) => {
        if now is none { was is some(former) and expiry(former.until) <= tx.now } else { is_admin }
      })

    tx.guard_rule("the labels that a host gives up are kept until they expire", keeps_labels)

    tx.guard_rule(
      "an address counts as a retired host's until that expires or another host gets it",
      keeps_last_holders(before, after, tx.now),
    )

    tx.guard_rule(
      "the applications that made a connection are kept until they expire",
      keeps_workloads(before, after, tx),
    )

    tx.guard_rule(
      "a connection from a network is reported by a host, and kept until it expires",
      after.visits.keeps_recent(before.visits, tx.role == access.host_role, tx.now),
    )

    same_owners = owners.all_changes(before.owners, (_, was, now) => was == now)
    tx.guard_rule("only an administrator manages owners", is_admin or same_owners)

    same_networks = after.networks.all_changes(before.networks, (_, was, now) => was == now)
    tx.guard_rule("only an administrator manages networks", is_admin or same_networks)
    tx.guard_rule("no address is both a host's and a network's", shares_no_address(before, after))
    tx.guard_rule(
      "a retired host's address doesn't pass to a network that gave way",
      keeps_retired_out(before, after, is_admin),
    )

    only_own_policy = applications.all_changes(before.applications, (_, was, now) => {
      was is some(a)
        and now is some(b)
        and a.labels == b.labels
        and a.owners == b.owners
        and access.may_set_policy(tx.user_id, tx.role, a)
    })

    tx.guard_rule("an owner changes only their own policies", is_admin or only_own_policy)

    // Otherwise, whatever took a removed name next would inherit its rights.
    sources_exist = applications.all_changes(before.applications, (name, _, now) => {
      application = now else return applications.count_by(it => it.source, name) == 0
      application.allow.all(grant => grant.from is not some(from) or applications.has(from))
    })

    tx.guard_rule("a policy names only applications that exist", sources_exist)

    networks_exist = applications.all_new_values(
      before.applications,
      row => row.allow,
      allow => allow.all(grant => grant.network is not some(name) or after.networks.has(name)),
    )
      and after.networks.all_changes(before.networks, (name, _, now) => {
        now is not none or applications.count_by(it => it.network, name) == 0
      })

    tx.guard_rule("a policy names only networks that exist", networks_exist)

    owners_exist = applications.all_new_values(
      before.applications,
      row => row.owners,
      listed => listed.all(name => owners.has(name)),
    )
      and owners.all_changes(before.owners, (name, _, now) => {
        now is not none or applications.count_by(it => it.owner, name) == 0
      })

    tx.guard_rule("an application's owners exist", owners_exist)
  }
}

fn next_edition(before: State, after: State) -> Int {
  claim result >= before.edition
  claim if result == before.edition and is_one_change(before, after) {
    every name: Text, packet: Packet {
      would_admit(before, name, packet) == would_admit(after, name, packet)
    }
  }

  same_hosts = after.hosts.all_changes(before.hosts, (_, was, now) => {
    was is some(a) and now is some(b) and a.labels == b.labels and a.addresses == b.addresses
  })

  same_applications =
    after.applications.all_changes(before.applications, (_, was, now) => was == now)
  same_networks = after.networks.all_changes(before.networks, (_, was, now) => was == now)
  same_retired = after.retired.all_changes(before.retired, (_, was, now) => was == now)
  if same_hosts and same_applications and same_networks and same_retired {
    before.edition
  } else {
    before.edition + 1
  }
}

spec fn is_one_change(before: State, after: State) -> Bool {
  after.hosts.has_same_origin(before.hosts)
    and after.applications.has_same_origin(before.applications)
    and after.networks.has_same_origin(before.networks)
    and after.retired.has_same_origin(before.retired)
}

spec fn would_admit(state: State, name: Str, packet: Packet) -> Bool {
  state.hosts.row(name) is some(host) and policies.should_admit(state, host.labels, packet)
}

fn is_in_order(before: State, after: State, name: Str) -> Bool {
  last = before.hosts.get(name)?.sequence else return true
  after.hosts.get(name)?.sequence is some(next) and next > last
}

fn shares_no_address(before: State, after: State) -> Bool {
  after.hosts.all_new_values(
    before.hosts,
    host => host.addresses,
    held => held.all(address => networks.all_give_way(after, address)),
  )
    and after.networks.all_changes(before.networks, (_, _, now) => {
      now is not some(network) or network.gives_way or networks.host_in(after, network) is none
    })
}

fn keeps_retired_out(before: State, after: State, is_admin: Bool) -> Bool {
  leaves_out = after.hosts.all_changes(before.hosts, (_, was, now) => match (was, now) {
    (some(host), none) => host.addresses.all(address => networks.holding(after, address).is_empty())
    else => true
  })

  var forgotten = List<Addr>()
  honest = after.retired.all_changes(before.retired, (_, was, now) => {
    if was is some(address) and now is none {
      if after.holder_of(address) is not none { return true }
      forgotten.push(address)
    }

    is_admin
  })

  leaves_out and honest and networks.outside_giving_way(after, forgotten) == forgotten
}

fn keeps_last_holders(before: State, after: State, now: Moment) -> Bool {
  honest = after.last_holders.all_changes(before.last_holders, (address, was, new) => match new {
    some(holder) => before.hosts.find(it => it.address, address) is some((name, host))
      and not after.hosts.has(name)
      and holder == LastHolder { host: parties.former_key(name, host), retired_at: now }
    none => after.hosts.count_by(it => it.address, address) > 0
      or (was is some(holder) and expiry(holder.retired_at) <= now)
  })

  honest
    and after.hosts.all_new_values(
      before.hosts,
      host => host.addresses,
      held => held.all(address => last_holders.of(after.last_holders, address) is none),
    )
}

fn keeps_workloads(before: State, after: State, tx: Tx) -> Bool {
  keeps_lists = after.workloads.all_changes(before.workloads, (_, was, now) => match (was, now) {
    (some(a), some(b)) => a.applications == b.applications and a.last_seen <= b.last_seen
    (some(a), none) => expiry(a.last_seen) <= tx.now
    (none, _) => true
  })

  honest_connections = after.connections.all_changes(before.connections, (key, was, now) => {
    connection = now else return true
    ran = connection.ran else return false
    [ran.source, ran.target].all(number => {
      after.workloads.get(number) is some(workload) and connection.last_seen <= workload.last_seen
    })
      and (was?.ran is not some(then)
        or then == ran
        or after.earlier_reports.get(workloads.key_of(key, then)) == was?.report())
  })

  honest_reports = after.earlier_reports.all_changes(before.earlier_reports, (key, was, now) => {
    if now is none {
      return was is some(report) and expiry(report.last_seen) <= tx.now
    }

    now == before.connections.get((key.0, key.1, key.2, key.3))?.report()
  })

  keeps_lists and honest_connections and honest_reports
}

fn only_own_changed(before: RuleSets, after: RuleSets, tx: Tx) -> Bool {
  after.all_changes(before, (name, _, now) => {
    access.is_host(tx.user_id, tx.role, name) or (now is none and tx.role == access.admin_role)
  })
}
