// The stored data. This file has the fleet and its policies, history.stet has the recent
// connections, and state_rules.stet has the rules that every change has to follow.
part history, state_rules

import addr { Addr }
import error
import json { Json }
import server/saved_state { Tx }
import server/store
import ./access
import ./address_sets { AddressSet }
import ./blocks { Block }
import ./firewall { Packet, Protocol, Rule }
import ./kept_out { KeptOut }
import ./keys
import ./names { Labels, Name }
import ./networks
import ./parties
import ./policies
import ./ranges { AddressKey, Port, Ports, sort_key }
import ./retired_senders { RetiredSender, RetiredSenders }
import ./visits { Visits }
import ./workloads

// The number that an agent gives a check-in. JavaScript can hold each of these exactly.
pub type Sequence = Int where 1 <= it <= 9_007_199_254_740_991

pub data Host {
  token_hash: Text,
  labels: Frozen<Labels>,  // Its connections share these.
  addresses: List<Addr> = [],
  contested: List<Addr> = [],  // It reported these too, but other hosts or networks had them.
  checked_in_at: Moment? = none,
  check_ins: Int = 0,
  serial: Int = 0,             // This tells it from earlier hosts with its name.
  sequence: Sequence? = none,  // of the check-in that `addresses` came from
}

pub data HostIndexes {
  token: store.Index<Text>,
  address: store.Index<AddressKey>,
  label: store.Index<Text>,
}

pub HostIndexes is store.Indexes<Text, Host> {
  fn add_keys(edit self, _name: Text, host: Host) {
    claim every label: Text {
      @label.has(label) == ((old @label).has(label) or any given in host.labels { given == label })
    }

    claim every key: AddressKey {
      @address.has(key)
        == ((old @address).has(key) or any held in host.addresses { sort_key(held) == key })
    }

    @token.add_unique(host.token_hash)
    for label in host.labels { @label.add(label) }
    for address in host.addresses { @address.add_unique(sort_key(address)) }
  }
}

// Someone who may be put in charge of applications.
pub data Owner { token_hash: Text }

pub data OwnerIndexes { token: store.Index<Text> }

pub OwnerIndexes is store.Indexes<Text, Owner> {
  fn add_keys(edit self, _name: Text, owner: Owner) { @token.add_unique(owner.token_hash) }
}

// Addresses outside the fleet. If it gives way, they may include some that hosts have, which it
// doesn't hold meanwhile.
pub data Network { addresses: Frozen<AddressSet>, gives_way: Bool = false }

pub data NetworkIndexes { block: store.Index<Block> }

pub NetworkIndexes is store.Indexes<Text, Network> {
  fn add_keys(edit self, _name: Text, network: Network) {
    claim every block: Block {
      @block.has(block)
        == ((old @block).has(block)
          or any range in network.addresses.ranges { blocks.holding(range) == block })
    }

    for range in network.addresses.ranges { @block.add(blocks.holding(range)) }
  }
}

// Lets the hosts of the application `from`, or the addresses of a network, reach some ports.
pub data Grant { from: Name?, network: Name? = none, protocol: Protocol, ports: Ports }
  where (from is none) != (network is none), "must have either from or network"

pub Grant is Json { null_is_none = false }

pub type Grants = List<Grant> where it.size <= 1000, "must have at most 1000 grants"
pub type OwnerNames = List<Name> where it.size <= 100, "must have at most 100 owners"

// Picks the hosts that have all of these labels. An empty one would pick every host.
pub type Selector = Labels where it.size >= 1, "must have a label"

// `allow` is the application's policy, and `revision` counts the times that it has been set.
pub data Application { labels: Selector, owners: OwnerNames, allow: Grants, revision: Int }

pub data ApplicationIndexes {
  label: store.Index<Text>,
  owner: store.Index<Text>,
  source: store.Index<Text>,
  network: store.Index<Text>,
}

pub ApplicationIndexes is store.Indexes<Text, Application> {
  fn add_keys(edit self, _name: Text, application: Application) {
    for label in application.labels { @label.add(label) }
    for owner in application.owners { @owner.add(owner) }
    for grant in application.allow {
      if grant.from is some(from) { @source.add(from) }
      if grant.network is some(network) { @network.add(network) }
    }
  }
}

// A list of rules for each host. They're long and seldom change, so they aren't in the host's row.
pub type RuleSets = store.Table<Text, List<Rule>>

// A key that's a Text is a name.
pub type State {
  pub hosts: store.Table<Text, Host, store.InMemory, HostIndexes> = store.Table(),
  pub installed: RuleSets = store.Table(),  // what each host last said that it has
  pub sent: RuleSets = store.Table(),       // what it was last told to have
  pub owners: store.Table<Text, Owner, store.InMemory, OwnerIndexes> = store.Table(),
  pub applications: store.Table<Text, Application, store.InMemory, ApplicationIndexes> =
    store.Table(),
  pub networks: store.Table<Text, Network, store.InMemory, NetworkIndexes> = store.Table(),

  // The addresses of retired hosts. The first table bears on rules, and the second on reports.
  pub kept_out: KeptOut = store.Table(),
  pub retired_senders: RetiredSenders = store.Table(),

  // Recent connections, as history.stet explains.
  pub connections: store.Table<ConnectionKey, Connection, store.InMemory, ConnectionIndexes> =
    store.Table(),
  pub earlier_parties: store.Table<PartyKey, Moment, store.InMemory, PartyIndexes> = store.Table(),
  pub former_labels: store.Table<FormerKey, FormerLabels, store.InMemory, FormerIndexes> =
    store.Table(),
  pub workloads: store.Table<Int, Workload, store.InMemory, WorkloadIndexes> = store.Table(),
  pub earlier_reports: store.Table<ReportKey, ConnectionReport, store.InMemory, ReportIndexes> =
    store.Table(),
  pub visits: Visits = Visits {},

  pub last_serial: Int = 0,
  pub last_workload: Int = 0,
  pub edition: Int = 0,  // It goes up with each change that could alter a host's desired rules.
}

// These two keep the names that they were first stored under.
pub State is store.Tables {
  kept_out as "retired"
  retired_senders as "last_holders"
}

pub const database = saved_state.Database<State>.new()

pub fn is_out_of_room(e: error.Error) -> Bool { e.status == 507 and e.had_no_effect() }

// Makes a change, or returns none if the store has no room for it.
pub fn if_room<T>(change: fn() -> T fails error.Error) -> T? {
  change() catch e {
    if is_out_of_room(e) { return none }
    fail e
  }
}

pub fn State.holder_of(self, address: Addr) -> (Text, Host)? {
  claim every name: Text {
    (result is some((holder, _)) and holder == name)
      == (@hosts.row(name) is some(host) and host.addresses.has(address))
  }

  @hosts.find(it => it.address, sort_key(address))
}

pub State is saved_state.Stored {
  fn check_caller(self, user: saved_state.AppUser, _now: Moment) {
    access.check_not_revoked(self, user)
  }

  fn add_to_change(before: State, edit after: State, edit _tx: Tx) {
    after.edition = next_edition(before, after)
  }

  // The routes refuse all of these themselves. This is for the day that one has a bug.
  fn rules(before: State, after: State, edit tx: Tx) {
    check_host_rules(before, after, edit tx)
    check_history_rules(before, after, edit tx)
    check_network_rules(before, after, edit tx)
    check_application_rules(before, after, edit tx)

    // These two are also proved of every route, which the prover does only for lines in here.
    kept_leaves_no_rules = tx.keeps_rule(
      "a retired host's rules don't pass to the next with its name",
      leaves_no_rules(before, after),
    )
    proved require kept_leaves_no_rules

    kept_own_serials = tx.keeps_rule(
      "a host keeps its serial, which no earlier host had",
      has_own_serials(before, after),
    )
    proved require kept_own_serials
  }
}

fn next_edition(before: State, after: State) -> Int {
  claim result >= before.edition
  claim if result == before.edition and is_one_change(before, after) {
    every name: Text, packet: Packet {
      would_admit(before, name, packet) == would_admit(after, name, packet)
    }
  }

  same_hosts = after.hosts.all_changes(before.hosts, (_, was, now) => {
    was is some(a) and now is some(b) and a.labels == b.labels and a.addresses == b.addresses
  })

  same_applications =
    after.applications.all_changes(before.applications, (_, was, now) => was == now)
  same_networks = after.networks.all_changes(before.networks, (_, was, now) => was == now)
  same_kept_out = after.kept_out.all_changes(before.kept_out, (_, was, now) => was == now)
  if same_hosts and same_applications and same_networks and same_kept_out {
    before.edition
  } else {
    before.edition + 1
  }
}

spec fn is_one_change(before: State, after: State) -> Bool {
  after.hosts.has_same_origin(before.hosts)
    and after.applications.has_same_origin(before.applications)
    and after.networks.has_same_origin(before.networks)
    and after.kept_out.has_same_origin(before.kept_out)
}

spec fn would_admit(state: State, name: Str, packet: Packet) -> Bool {
  state.hosts.row(name) is some(host) and policies.should_admit(state, host.labels, packet)
}
