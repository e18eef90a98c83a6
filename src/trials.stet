// What a new policy would do to recent connections from networks.
import addr { Addr }
import ./catalog { Catalog }
import ./firewall { Protocol }
import ./impact { Impact }
import ./networks
import ./parties
import ./policies
import ./ranges { Port }
import ./state { Selector, State, expiry }
import ./visits { Kind, KindKey, Reached, Traffic, Visit, Visitor, visitor_key }
import ./workloads

// A host that accepted a connection, with the applications that it's tried as running.
pub data Target { host: Text, applications: Frozen<List<Text>>, last_seen: Moment }

// One way of trying a connection. It has no `source` if it stands for the rest of a kind's
// addresses.
pub data Trial {
  source: Addr?,
  networks: Frozen<List<Text>>,
  protocol: Protocol,
  port: Port,
  target: Target,
}

// The application whose policy is being tested.
data Tested { name: Text, selector: Selector }

// Compares two states that differ in the policy of the application `name`.
pub fn of(
  current: State,
  proposed: State,
  edit catalog: Catalog,
  name: Text,
  now: Moment,
) -> Impact<Trial> {
  proved require catalog.is_for(current)
  claim catalog.is_for(current)

  selector = current.applications.get(name)?.labels else panic("the caller has found it")
  tested = Tested { name, selector }
  var tried = Impact<Trial> {}
  for row in current.visits.kinds.all() {
    for trial in trials_of(current, edit catalog, row.key(), row.value(), tested, now) {
      tried.checked += 1
      if is_let_in(proposed, trial) { continue }
      if is_let_in(current, trial) {
        tried.cut_off.push(trial)
      } else {
        tried.never_allowed.push(trial)
      }
    }
  }

  tried
}

fn is_let_in(state: State, trial: Trial) -> Bool {
  trial.target.applications.any(name => {
    state.applications.read(name, application => application.allow.any(grant => {
      grant.protocol == trial.protocol
        and grant.ports.has(trial.port)
        and grant.network is some(network)
        and trial.networks.has(network)
    })) == true
  })
}

// The ways to try one kind's recent connections to the application.
fn trials_of(
  state: State,
  edit catalog: Catalog,
  key: KindKey,
  traffic: Traffic,
  tested: Tested,
  now: Moment,
) -> List<Trial> {
  proved require catalog.is_for(state)
  claim catalog.is_for(state)

  kind = traffic.kind
  earlier = targets_of(state, edit catalog, kind, state.visits.replaced(key), tested, now)
  var found = List<Trial>()
  for source in traffic.addresses.map<Addr?>(address => address) + [none] {
    visitor = state.visits.visitors.get(visitor_key(key, source)) else continue
    reached = Reached { hosts: [visitor.latest], workloads: [visitor.latest] }
    latest = targets_of(state, edit catalog, kind, reached, tested, now)
    targets = distinct(latest + reached_by(visitor, earlier, now))
    found.append(trials_from(state, kind, source, targets))
  }

  found
}

// Which of its kind's earlier targets a visitor reached isn't stored, so if it reached any, they
// all count. A needless warning is better than a missed one.
fn reached_by(visitor: Visitor, earlier: [Target], now: Moment) -> List<Target> {
  last_seen = visitor.elsewhere_at else return []
  if expiry(last_seen) <= now { return [] }
  earlier.map(target => Target { ..target, last_seen: min(target.last_seen, last_seen) })
}

fn trials_from(state: State, kind: Kind, source: Addr?, targets: [Target]) -> List<Trial> {
  if targets.is_empty() { return [] }
  networks_to_try(state, kind, source).flat_map(holders => targets.map(target => {
    Trial { source, networks: holders, protocol: kind.protocol, port: kind.port, target }
  }))
}

fn networks_to_try(state: State, kind: Kind, source: Addr?) -> List<Frozen<List<Text>>> {
  // It's tried as from those that hold it now, and as from those and the ones that held it.
  claim every tried in result {
    is_as_now(state, source, tried) or is_as_both(state, kind, source, tried)
  }

  claim any tried in result { is_as_both(state, kind, source, tried) }
  claim source is none or any tried in result { is_as_now(state, source, tried) }

  holders = networks.holding(state, source else return [kind.networks])
  if holders == kind.networks.value { return [kind.networks] }
  together = Set.of(holders + kind.networks.value).keys().sorted()
  if together == holders { [Frozen.of(holders)] } else { [Frozen.of(holders), Frozen.of(together)] }
}

spec fn is_as_now(state: State, source: Addr?, tried: [Text]) -> Bool {
  source is some(address)
    and every name: Text { tried.has(name) == networks.holds(state, name, address) }
}

spec fn is_as_both(state: State, kind: Kind, source: Addr?, tried: [Text]) -> Bool {
  every name: Text {
    tried.has(name)
      == (kind.networks.has(name)
        or (source is some(address) and networks.holds(state, name, address)))
  }
}

// ## Following a target

// The recent targets that run the application, starting with the latest. A host counts with its
// labels then, with any that it has had since, and with its workload then.
fn targets_of(
  state: State,
  edit catalog: Catalog,
  kind: Kind,
  reached: Reached,
  tested: Tested,
  now: Moment,
) -> List<Target> {
  proved require catalog.is_for(state)
  claim catalog.is_for(state)

  var found = List<Target>()
  for visit in reached.hosts {
    had = [kind.target_labels] + parties.labels_since(state, visit.target, visit.last_seen)
    for labels in had {
      if not policies.picks(tested.selector, labels) { continue }
      found.push(running(visit, catalog.applications_of(state, labels)))
    }
  }

  for visit in reached.workloads {
    found.push(running(visit, workloads.applications_in(state, visit.workload)))
  }

  found.retain(target => now < expiry(target.last_seen))
  found.sort_by(target => now - target.last_seen)
  distinct(found).filter(target => target.applications.has(tested.name))
}

fn running(visit: Visit, applications: Frozen<List<Text>>) -> Target {
  Target { host: visit.target.name, applications, last_seen: visit.last_seen }
}

// The first host stands for any others that run the same applications.
fn distinct(targets: [Target]) -> List<Target> {
  var found = List<Target>(), known = Set<Frozen<List<Text>>>()
  for target in targets {
    if known.has(target.applications) { continue }
    known.add(target.applications)
    found.push(target)
  }

  found
}
