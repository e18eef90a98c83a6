// What a new policy would do to recent connections between the applications that made them,
// whatever labels those have been given since.
import ./catalog { Catalog }
import ./firewall { Protocol }
import ./impact { Impact }
import ./names { Labels }
import ./ranges { Port }
import ./state { Connection, ConnectionKey, Grant, Ran, ConnectionReport, State, expiry }
import ./workloads { describes, includes, last_report }

// A connection from one workload to another.
pub data Flow { ran: Ran, protocol: Protocol, port: Port, report: ConnectionReport }

// Whether the policy of an application that the target ran lets in one that the source ran.
pub spec fn is_allowed(state: State, flow: Flow) -> Bool {
  any name: Text {
    includes(state, flow.ran.target, name)
      and state.applications.row(name) is some(application)
      and any grant in application.allow { lets_in(state, grant, flow) }
  }
}

spec fn lets_in(state: State, grant: Grant, flow: Flow) -> Bool {
  grant.protocol == flow.protocol
    and grant.ports.first <= flow.port <= grant.ports.last
    and grant.from is some(client)
    and state.applications.row(client) is not none
    and includes(state, flow.ran.source, client)
}

// Whether this kind of connection was reported between these workloads in the last week.
pub spec fn comes_from(state: State, key: ConnectionKey, flow: Flow, now: Moment) -> Bool {
  state.connections.row(key) is some(stored)
    and now < stored.last_seen + 168h
    and flow.protocol == stored.protocol
    and flow.port == stored.port
    and last_report(state, key, flow.ran) == flow.report
    and now < flow.report.last_seen + 168h
}

// Whether the connection's labels pick just these workloads, so that it's tested in the same way.
pub spec fn stands_for(state: State, connection: Connection, flow: Flow) -> Bool {
  describes(state, flow.ran.source, connection.source_labels)
    and describes(state, flow.ran.target, connection.target_labels)
    and connection.protocol == flow.protocol
    and connection.port == flow.port
}

// Whether it's a recent connection to the application `name`, which its labels no longer stand for.
pub spec fn has_moved(state: State, name: Text, flow: Flow, now: Moment) -> Bool {
  includes(state, flow.ran.target, name) and any key: ConnectionKey {
    comes_from(state, key, flow, now)
      and state.connections.row(key) is some(stored)
      and not stands_for(state, stored, flow)
  }
}

// Compares two states that differ in the policy of the application `name`. It leaves out the
// connections that `impact.of` finds by their labels.
pub fn moved(
  current: State,
  proposed: State,
  edit catalog: Catalog,
  name: Text,
  now: Moment,
) -> Impact<Flow> {
  proved require catalog.is_for(current)
  claim catalog.is_for(current)
  claim every flow: Flow {
    result.cut_off.has(flow)
      == (has_moved(current, name, flow, now)
        and is_allowed(current, flow)
        and not is_allowed(proposed, flow))
  }

  claim every flow: Flow {
    result.never_allowed.has(flow)
      == (has_moved(current, name, flow, now)
        and not is_allowed(current, flow)
        and not is_allowed(proposed, flow))
  }

  // `split_by_allowed` is slow unless those with one target are together.
  var recent = recent_flows(current, edit catalog, name, now)
  recent.sort_by_int(flow => flow.ran.target)
  (_, refused) = split_by_allowed(proposed, recent)
  (cut_off, never_allowed) = split_by_allowed(current, refused)
  Impact { checked: recent.size, cut_off, never_allowed }
}

fn recent_flows(state: State, edit catalog: Catalog, name: Text, now: Moment) -> List<Flow> {
  proved require catalog.is_for(state)
  claim catalog.is_for(state)
  claim every flow: Flow { result.has(flow) == has_moved(state, name, flow, now) }

  targets = workloads.with_application(state, name)
  var found = List<Flow>(), compared = Comparisons {}
  for row in state.connections.all() {
    invariant every flow in found { has_moved(state, name, flow, now) }
    invariant every key: ConnectionKey, flow: Flow {
      if comes_from(state, key, flow, now)
          and includes(state, flow.ran.target, name)
          and state.connections.row(key) is some(stored)
          and not stands_for(state, stored, flow) {
        _rest.rows_left().has(key) or found.has(flow)
      }
    }

    found.append(
      moved_from(state, edit catalog, edit compared, targets, row.key(), row.value(), now)
    )
  }

  found
}

// Returns the connection's recent flows to these workloads that it no longer stands for.
fn moved_from(
  state: State,
  edit catalog: Catalog,
  edit compared: Comparisons,
  targets: Set<Int>,
  key: ConnectionKey,
  stored: Connection,
  now: Moment,
) -> List<Flow> {
  proved require state.connections.row(key) == stored
  proved require catalog.is_for(state) and compared.are_for(state)
  claim catalog.is_for(state) and compared.are_for(state)
  claim every flow: Flow {
    result.has(flow)
      == (comes_from(state, key, flow, now)
        and targets.has(flow.ran.target)
        and not stands_for(state, stored, flow))
  }

  if stored.expires_at() <= now { return [] }
  var found = List<Flow>()
  reports = workloads.reports_of(state, key, stored)
  for at, (ran, report) in reports {
    invariant every flow: Flow {
      found.has(flow)
        == (reports[..at].has((flow.ran, flow.report))
          and comes_from(state, key, flow, now)
          and targets.has(flow.ran.target)
          and not stands_for(state, stored, flow))
    }

    if expiry(report.last_seen) <= now or not targets.has(ran.target) { continue }
    if compared.matches(state, edit catalog, ran.source, stored.source_labels)
        and compared.matches(state, edit catalog, ran.target, stored.target_labels) {
      continue
    }

    found.push(Flow { ran, protocol: stored.protocol, port: stored.port, report })
  }

  found
}

// Whether each workload is still what some labels pick. Many connections share both, and the lists
// that are compared can be long.
type Comparisons { known: Map<(Int, Frozen<Labels>), Bool> = Map() }

spec fn Comparisons.are_for(self, state: State) -> Bool {
  every asked, answer in @known { answer == describes(state, asked.0, asked.1) }
}

fn Comparisons.matches(
  edit self,
  state: State,
  edit catalog: Catalog,
  number: Int,
  labels: Frozen<Labels>,
) -> Bool {
  proved require catalog.is_for(state) and @are_for(state)
  claim catalog.is_for(state) and @are_for(state) and result == describes(state, number, labels)

  if @known.get((number, labels)) is some(answer) { return answer }
  proof catalog.is_exact(state, labels)
  used = Frozen.of<Labels>(catalog.used(labels))
  answer = @known.get((number, used))
    else workloads.has_just(state, number, catalog.applications_of(state, used))
  @known[(number, used)] = answer
  @known[(number, labels)] = answer
  answer
}

// Returns the flows that the policies allow, and then the rest.
fn split_by_allowed(state: State, flows: [Flow]) -> (List<Flow>, List<Flow>) {
  claim every flow: Flow {
    result.0.has(flow) == (flows.has(flow) and is_allowed(state, flow))
  }

  claim every flow: Flow {
    result.1.has(flow) == (flows.has(flow) and not is_allowed(state, flow))
  }

  var allowed = List<Flow>(), refused = List<Flow>()
  var target = 0, grants = grants_to(state, target)
  for at, flow in flows {
    invariant every each: Flow {
      if each.ran.target == target {
        grants.any(grant => lets_in(state, grant, each)) == is_allowed(state, each)
      }
    }

    invariant every each: Flow {
      allowed.has(each) == (flows[..at].has(each) and is_allowed(state, each))
    }

    invariant every each: Flow {
      refused.has(each) == (flows[..at].has(each) and not is_allowed(state, each))
    }

    if flow.ran.target != target {
      target = flow.ran.target
      grants = grants_to(state, target)
    }

    from = workloads.applications_in(state, flow.ran.source)
    is_let_in = grants.any(grant => {
      grant.protocol == flow.protocol
        and grant.ports.has(flow.port)
        and grant.from is some(client)
        and from.has(client)
        and state.applications.has(client)
    })

    if is_let_in { allowed.push(flow) } else { refused.push(flow) }
  }

  (allowed, refused)
}

// The policies of a workload's applications. One that has been removed has none.
fn grants_to(state: State, target: Int) -> List<Grant> {
  claim every flow: Flow {
    if flow.ran.target == target {
      result.any(grant => lets_in(state, grant, flow)) == is_allowed(state, flow)
    }
  }

  workloads.applications_in(state, target)
    .filter_map(name => state.applications.get(name))
    .flat_map(application => application.allow)
}
