// The routes for applications, which administrators define, and for their policies.
import addr { Addr }
import error
import json { Json }
import server/http { Request, Response }
import server/verbs { Verbs }
import ./access { Admin, Person }
import ./catalog { Finder }
import ./firewall { Protocol }
import ./flows { Flow, Moved }
import ./impact { Impact }
import ./names { Name }
import ./paging { Page, Wanted }
import ./policies
import ./state {
  database, Application, Connection, Grant, Grants, OwnerNames, Report, Selector, State,
}
import ./trials { Trial, Tried }
import ./workloads

pub fn add_routes(edit router: http.Router<Text>) {
  router.read("GET /applications", list)
  router.read("GET /applications/:name", show)
  router.write("PUT /applications/:name", put)
  router.write("DELETE /applications/:name", remove)
  router.with(http.Options { cpu: 5s }, group => {
    group.write("PUT /applications/:name/policy", set_policy)
  })

  router.with(http.Options { slow: :cut, cpu: 5s }, group => {
    group.read("POST /applications/:name/policy/test", test_policy)
  })
}

data ApplicationView is Json {
  name: Text,
  labels: Selector,
  owners: OwnerNames,
  allow: Grants,
  revision: Int,
}

fn view(name: Str, application: Application) -> ApplicationView {
  Application { labels, owners, allow, revision } = application
  ApplicationView { name, labels, owners, allow, revision }
}

fn list(_: Person, request: Request, wanted: Wanted) -> Page<ApplicationView> {
  database.read(request, state => {
    page = state.applications.all().page(wanted.from, wanted.limit, (name, row) => view(name, row))
    Page { items: page.items, next: page.next }
  })
}

fn show(_: Person, name: Name) -> ApplicationView {
  view(name, error.found(database.state().applications.get(name)))
}

data Definition is Json { labels: Selector, owners: OwnerNames }

// Creates an application, or changes its labels and owners and keeps its policy.
fn put(admin: Admin, request: Request, name: Name, new: Definition) -> Response {
  database.write(request, admin, (state, _) => {
    is_known = new.owners.all(owner => state.owners.has(owner))
    error.check(is_known, "One of those owners doesn't exist.", code: "unknown_owner")

    existing = state.applications.get(name)
    application = Application {
      labels: names.normalized(new.labels),
      owners: new.owners,
      allow: existing?.allow else [],
      revision: existing?.revision else 0,
    }

    state.applications.put(name, application)
    http.json_of(if existing is none { 201 } else { 200 }, view(name, application))
  })
}

// A grant can't outlive the application that it names, or the next to take that name would get it.
fn remove(admin: Admin, request: Request, name: Name) -> Response {
  database.write(request, admin, (state, _) => {
    if not state.applications.has(name) { fail error.not_found() }
    state.applications.remove(name)
    if state.applications.count_by(it => it.source, name) > 0 {
      fail error.conflict("Another application's policy names this one.", code: "in_use")
    }

    http.empty(204)
  })
}

// `revision` is that of the policy which this one is meant to replace.
data NewPolicy is Json { allow: Grants, revision: Int? }

// The policy is measured first, since other writers would have to wait for that. It's measured
// again if the answer depended on a policy that has been replaced meanwhile.
fn set_policy(person: Person, request: Request, name: Name, new: NewPolicy) -> Response {
  loop {
    size = read_size(person, request, name, new)
    response = database.write(request, person.caller, (state, tx) => {
      if state.applications.read(name, current => new.allow.size < current.allow.size) == true {
        tx.allow_when_full()
      }

      saved = save_policy(edit state, tx.user_id, tx.role, name, new, size) else {
        tx.rollback()
        return http.empty(measure_again)
      }

      http.json_of(200, view(name, saved))
    })

    if response.status != measure_again { return response }
  }
}

const measure_again = 428  // This status is never sent.

fn read_size(person: Person, request: Request, name: Name, new: NewPolicy) -> PolicySize {
  database.read(request, state => measure(state, person.caller.id, person.caller.role, name, new))
}

// `from` is the applications that a host with the source's labels runs, or that the source ran.
// One from a network has `networks`, and usually `source`, in place of `source_host`.
data ConnectionView is Json {
  from: List<Text>,
  source: Addr? = none,
  networks: Frozen<List<Text>>? = none,
  protocol: Protocol,
  port: Int,
  source_host: Text?,
  target_host: Text,
  last_seen: Moment,
}

// `revision` is that of the policy which the new one was compared with.
data TestResult is Json {
  revision: Int,
  checked: Int,
  cut_off: List<ConnectionView>,
  never_allowed: List<ConnectionView>,
}

fn test_policy(person: Person, request: Request, name: Name, new: NewPolicy) -> TestResult {
  now = Clock.now()
  database.read(request, state => {
    (found, moved, tried) = try_policy(state, person.caller.id, person.caller.role, name, new, now)
    TestResult {
      revision: error.found(state.applications.get(name)).revision,
      checked: found.checked + moved.checked + tried.checked,
      cut_off: view_connections(state, found.cut_off, moved.cut_off) + view_trials(tried.cut_off),
      never_allowed: view_connections(state, found.never_allowed, moved.never_allowed)
        + view_trials(tried.never_allowed),
    }
  })
}

fn view_connections(
  state: State,
  connections: [Connection],
  moved: [Flow],
) -> List<ConnectionView> {
  // One connection can be found under its old labels, its new ones and its applications.
  var distinct = Set<ConnectionView>(), finder = Finder(state)
  for connection in connections {
    Connection { source_labels, protocol, port, source_host, target_host, last_seen, .. } =
      connection
    from = finder.applications_of(state, source_labels).value
    distinct.add(ConnectionView { from, protocol, port, source_host, target_host, last_seen })
  }

  for flow in moved { distinct.add(view_flow(state, flow)) }
  distinct.keys()
}

fn view_flow(state: State, flow: Flow) -> ConnectionView {
  Report { source_host, target_host, last_seen } = flow.report
  from = workloads.applications_in(state, flow.ran.source).value
  ConnectionView {
    from,
    protocol: flow.protocol,
    port: flow.port,
    source_host,
    target_host,
    last_seen,
  }
}

// Of the trials that would differ only in `last_seen`, it lists the latest.
fn view_trials(tried: [Trial]) -> List<ConnectionView> {
  var views = List<ConnectionView>()
  var listed_at = Map<(Addr?, Frozen<List<Text>>, Protocol, Int, Text), Size>()
  for trial in tried {
    Trial { source, networks, protocol, port, target } = trial
    at = listed_at.get_or_insert((source, networks, protocol, port, target.host), views.size)
    if at < views.size {
      views[at].last_seen = max(views[at].last_seen, target.last_seen)
      continue
    }

    views.push(ConnectionView {
      from: [],
      source,
      networks,
      protocol,
      port,
      source_host: none,
      target_host: target.host,
      last_seen: target.last_seen,
    })
  }

  views
}

// Saves the policy in a copy of the state, and compares the two.
fn try_policy(
  state: State,
  user_id: Str,
  role: Int,
  name: Str,
  new: NewPolicy,
  now: Moment,
) -> (Impact, Moved, Tried) {
  var proposed = copy state

  // allow(lost-edit): a test mustn't save the policy.
  _ = measure_and_save(edit proposed, user_id, role, name, new)
  (
    impact.of(state, proposed, name, now),
    flows.moved(state, proposed, name, now),
    trials.of(state, proposed, name, now),
  )
}

// Nothing calls this. It tests a policy and then saves it, to prove that either both are refused,
// or the test lists just the connections that saving cuts off.
pub fn test_foretells_saving(
  edit state: State,
  user_id: Str,
  role: Int,
  name: Str,
  allow: Grants,
  revision: Int?,
  now: Moment,
) -> ProofOnly<Bool> fails nothing {
  claim result

  new = NewPolicy { allow, revision }
  spec before = state
  tested: (Impact, Moved, Tried)? = try_policy(state, user_id, role, name, new, now) catch _ {
    none
  }

  _ = measure_and_save(edit state, user_id, role, name, new) catch _ {
    return proof_only(tested is none)
  }

  (found, moved, _) = tested else return proof_only(false)
  proof impact.no_flow_is_missed(found.cut_off, moved.cut_off, before, state, name, now)
  proof_only(
    impact.are_cut_off(found.cut_off, before, state, now)
      and impact.are_flows_cut_off(moved.cut_off, found.cut_off, before, state, now)
  )
}

// What `set_policy` does if nothing changes between its two steps.
fn measure_and_save(
  edit state: State,
  user_id: Str,
  role: Int,
  name: Str,
  new: NewPolicy,
) -> Application {
  claim succeeds
    == ((old state).applications.row(name) is some(current)
      and access.may_set_policy(user_id, role, current)
      and (new.revision else current.revision) == current.revision
      and new.allow.all(grant => has_source(old state, grant))
      and (new.allow.all(grant => current.allow.has(grant))
        or policies.fits(old state, Application { ..current, allow: new.allow })
        or (adds_nothing(new.allow, current.allow) and not policies.fits(old state, current))))

  claim if succeeds { has_policy(state, old state, name, new.allow, result) }

  size = measure(state, user_id, role, name, new)
  saved = save_policy(edit state, user_id, role, name, new, size)

  // So `set_policy` goes around again only if something has changed.
  prove saved is not none
  saved else panic("it has just been measured")
}

// Whether the application has been given this policy, and is all that has changed.
spec fn has_policy(
  state: State,
  before: State,
  name: Str,
  allow: Grants,
  saved: Application,
) -> Bool {
  identical(state, State { ..before, applications: state.applications })
    and state.applications.differs_only_at(before.applications, name)
    and state.applications.row(name) == saved
    and before.applications.row(name) is some(current)
    and saved.allow == allow
    and saved.labels == current.labels
    and saved.owners == current.owners
    and saved.revision == current.revision + 1
}

// How a new policy stands with the limit on rules. One that's over it is excused if it narrows a
// current one that is too, since refusing it would only keep access open.
type PolicySize = unmeasured | fits | over(current: Grants, is_excused: Bool)

// It leaves a policy unmeasured if its size makes no difference.
fn measure(state: State, user_id: Str, role: Int, name: Str, new: NewPolicy) -> PolicySize {
  current = check_request(state, user_id, role, name, new) catch _ { return :unmeasured }
  if only_takes_out(new.allow, current.allow) { return :unmeasured }
  if policies.fits(state, Application { ..current, allow: new.allow }) { return :fits }
  :over(current.allow, adds_nothing(new.allow, current.allow) and not policies.fits(state, current))
}

// Returns the application as it's saved, or none if the policy has to be measured again.
fn save_policy(
  edit state: State,
  user_id: Str,
  role: Int,
  name: Str,
  new: NewPolicy,
  size: PolicySize,
) -> Application? {
  claim if succeeds {
    (old state).applications.row(name) is some(current)
      and access.may_set_policy(user_id, role, current)
  }

  // An owner can take any grants out of any policy, whether or not it could be measured.
  claim if (old state).applications.row(name) is some(current)
      and access.may_set_policy(user_id, role, current)
      and (new.revision else current.revision) == current.revision
      and new.allow.all(grant => current.allow.has(grant) and has_source(old state, grant)) {
    succeeds and result is not none
  }

  claim if succeeds and result is some(saved) {
    has_policy(state, old state, name, new.allow, saved)
  } else {
    identical(state, old state)
  }

  var application = check_request(state, user_id, role, name, new)
  if not only_takes_out(new.allow, application.allow) {
    match size {
      :fits => {}
      :over(current, is_excused) if current == application.allow => if not is_excused {
        fail policies.too_many_rules()
      }
      else => return none
    }
  }

  application.allow = new.allow
  application.revision += 1
  state.applications.put(name, application)
  application
}

// Returns the application as it is now, unless the policy is refused for something besides its
// size.
fn check_request(state: State, user_id: Str, role: Int, name: Str, new: NewPolicy) -> Application {
  application = error.found(state.applications.get(name))
  if not access.may_set_policy(user_id, role, application) {
    fail error.forbidden("You don't own this application.", code: "not_owner")
  }

  if new.revision is some(revision) and revision != application.revision {
    fail error.conflict(
      "The policy is now at revision {application.revision}.",
      code: "policy_changed",
    )
  }

  for at, grant in new.allow {
    if grant.from is some(from) and not state.applications.has(from) {
      fail error.bad_request("allow[{at}].from isn't an application.", code: "unknown_application")
    }

    if grant.network is some(network) and not state.networks.has(network) {
      fail error.bad_request("allow[{at}].network isn't a network.", code: "unknown_network")
    }
  }

  application
}

spec fn has_source(state: State, grant: Grant) -> Bool {
  (grant.from is some(from) and state.applications.has(from))
    or (grant.network is some(network) and state.networks.has(network))
}

fn only_takes_out(new: Grants, current: Grants) -> Bool {
  present = Set.of(current)
  new.all(grant => present.has(grant))
}

// Whether each of the new grants lies within one of the current ones.
fn adds_nothing(new: Grants, current: Grants) -> Bool {
  new.all(grant => current.any(wider => {
    wider.ports.first <= grant.ports.first
      and grant.ports.last <= wider.ports.last
      and wider.protocol == grant.protocol
      and wider.from == grant.from
      and wider.network == grant.network
  }))
}
