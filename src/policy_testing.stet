// The route by which an owner finds out what a new policy would cut off.
import addr { Addr }
import error
import json { Json }
import server/http { Request }
import server/verbs { Verbs }
import ./access { Person }
import ./catalog { Catalog }
import ./firewall { Protocol }
import ./flows { Flow }
import ./impact { Impact }
import ./names { Name }
import ./policy_saving { NewPolicy, measure_and_save }
import ./state { database, Connection, Grants, ConnectionReport, State }
import ./trials { Trial }
import ./workloads

pub fn add_routes(edit router: http.Router<Text>) {
  router.with(http.Options { slow: :cut, cpu: 5s }, group => {
    group.read("POST /applications/:name/policy/test", test_policy)
  })
}

// `from` is the applications that a host with the source's labels runs, or that the source ran.
// One from a network has `networks`, and usually `source`, in place of `source_host`.
data ConnectionView is Json {
  from: List<Text>,
  source: Addr? = none,
  networks: Frozen<List<Text>>? = none,
  protocol: Protocol,
  port: Int,
  source_host: Text?,
  target_host: Text,
  last_seen: Moment,
}

// `revision` is that of the policy which the new one was compared with.
data TestResult is Json {
  revision: Int,
  checked: Int,
  cut_off: List<ConnectionView>,
  never_allowed: List<ConnectionView>,
}

fn test_policy(person: Person, request: Request, name: Name, new: NewPolicy) -> TestResult {
  now = Clock.now()
  database.read(request, state => {
    Findings { by_labels, by_applications, from_networks } =
      try_policy(state, person.caller.id, person.caller.role, name, new, now)
    var catalog = Catalog(state)
    cut_off = view_connections(state, edit catalog, by_labels.cut_off, by_applications.cut_off)
    never_allowed =
      view_connections(state, edit catalog, by_labels.never_allowed, by_applications.never_allowed)
    TestResult {
      revision: error.found(state.applications.get(name)).revision,
      checked: by_labels.checked + by_applications.checked + from_networks.checked,
      cut_off: cut_off + view_trials(from_networks.cut_off),
      never_allowed: never_allowed + view_trials(from_networks.never_allowed),
    }
  })
}

fn view_connections(
  state: State,
  edit catalog: Catalog,
  connections: [Connection],
  moved: [Flow],
) -> List<ConnectionView> {
  proved require catalog.is_for(state)
  claim catalog.is_for(state)

  // One connection can be found under its old labels, its new ones and its applications.
  var distinct = Set<ConnectionView>()
  for connection in connections {
    Connection { source_labels, protocol, port, source_host, target_host, last_seen, .. } =
      connection
    from = catalog.applications_of(state, source_labels).value
    distinct.add(ConnectionView { from, protocol, port, source_host, target_host, last_seen })
  }

  for flow in moved { distinct.add(view_flow(state, flow)) }
  distinct.keys()
}

fn view_flow(state: State, flow: Flow) -> ConnectionView {
  ConnectionReport { source_host, target_host, last_seen } = flow.report
  from = workloads.applications_in(state, flow.ran.source).value
  ConnectionView {
    from,
    protocol: flow.protocol,
    port: flow.port,
    source_host,
    target_host,
    last_seen,
  }
}

// Of the trials that would differ only in `last_seen`, it lists the latest.
fn view_trials(tried: [Trial]) -> List<ConnectionView> {
  var views = List<ConnectionView>()
  var listed_at = Map<(Addr?, Frozen<List<Text>>, Protocol, Int, Text), Size>()
  for trial in tried {
    Trial { source, networks, protocol, port, target } = trial
    at = listed_at.get_or_insert((source, networks, protocol, port, target.host), views.size)
    if at < views.size {
      views[at].last_seen = max(views[at].last_seen, target.last_seen)
      continue
    }

    views.push(ConnectionView {
      from: [],
      source,
      networks,
      protocol,
      port,
      source_host: none,
      target_host: target.host,
      last_seen: target.last_seen,
    })
  }

  views
}

// A connection between hosts is tested by their labels, and again by the applications that they ran
// if those have moved. One from outside the fleet is tested by its networks.
data Findings {
  by_labels: Impact<Connection>,
  by_applications: Impact<Flow>,
  from_networks: Impact<Trial>,
}

// Saves the policy in a copy of the state, and compares the two.
fn try_policy(
  state: State,
  user_id: Str,
  role: Int,
  name: Str,
  new: NewPolicy,
  now: Moment,
) -> Findings {
  var proposed = copy state

  // allow(lost-edit): a test mustn't save the policy.
  _ = measure_and_save(edit proposed, user_id, role, name, new)
  var catalog = Catalog(state)
  Findings {
    by_labels: impact.of(state, proposed, edit catalog, name, now),
    by_applications: flows.moved(state, proposed, edit catalog, name, now),
    from_networks: trials.of(state, proposed, edit catalog, name, now),
  }
}

// Nothing calls this. It tests a policy and then saves it, to prove that either both are refused,
// or the test lists just the connections that saving cuts off.
pub fn test_foretells_saving(
  edit state: State,
  user_id: Str,
  role: Int,
  name: Str,
  allow: Grants,
  revision: Int?,
  now: Moment,
) -> ProofOnly<Bool> fails nothing {
  claim result

  new = NewPolicy { allow, revision }
  spec before = state
  tested: Findings? = try_policy(state, user_id, role, name, new, now) catch _ { none }

  _ = measure_and_save(edit state, user_id, role, name, new) catch _ {
    return proof_only(tested is none)
  }

  found = tested else return proof_only(false)
  (connections, moved) = (found.by_labels.cut_off, found.by_applications.cut_off)
  proof impact.no_flow_is_missed(connections, moved, before, state, name, now)
  proof_only(
    impact.are_cut_off(connections, before, state, now)
      and impact.are_flows_cut_off(moved, connections, before, state, now)
  )
}
