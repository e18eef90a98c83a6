// The applications that each connection's hosts ran when it was reported. Their labels don't say,
// since an application may be given others afterwards.
import ./catalog { Catalog }
import ./keys
import ./names { Label, Labels }
import ./policies
import ./state { Connection, ConnectionKey, Ran, ConnectionReport, ReportKey, State, Workload }

// Whether this workload has the application `name`.
pub spec fn includes(state: State, number: Int, name: Text) -> Bool {
  state.workloads.row(number) is some(workload) and workload.applications.has(name)
}

// Whether this workload has just the applications that a host with these labels runs now.
pub spec fn describes(state: State, number: Int, labels: [Label]) -> Bool {
  state.workloads.row(number) is not none and every name: Text {
    includes(state, number, name)
      == (state.applications.row(name) is some(application) and policies.runs(labels, application))
  }
}

// Returns the number of the workload for each of these hosts' labels, which is then kept for
// another week.
pub fn save_all(
  edit state: State,
  hosts: [Frozen<Labels>],
  now: Moment,
) -> Map<Frozen<Labels>, Int> {
  claim every labels in hosts { result.has(labels) }
  claim every labels, number in result { describes(state, number, labels) }
  claim identical(state, State {
    ..old state,
    workloads: state.workloads,
    last_workload: state.last_workload,
  })

  distinct = Set.of(hosts).keys()
  var catalog = Catalog.for_hosts(state, distinct)
  var numbers = Map<Frozen<Labels>, Int>(), saved = Map<List<Label>, Int>()
  for at, labels in distinct {
    invariant every used, number in saved { describes(state, number, used) }
    invariant every done in distinct[..at] { numbers.has(done) }

    proof catalog.is_exact(old state, labels)
    used = catalog.used(labels)
    number = saved.get(used) else save(edit state, catalog.applications_of(state, labels), now)
    prove describes(state, number, used)
    saved[used] = number
    numbers[labels] = number
  }

  numbers
}

fn save(edit state: State, applications: Frozen<List<Text>>, now: Moment) -> Int {
  claim state.workloads.row(result)?.applications == applications
  claim identical(state, State {
    ..old state,
    workloads: state.workloads,
    last_workload: state.last_workload,
  })

  claim every number: Int {
    if (old state).workloads.row(number) is some(earlier) {
      state.workloads.row(number)?.applications == earlier.applications
    }
  }

  claim every number: Int, other: List<Label> {
    if describes(old state, number, other) { describes(state, number, other) }
  }

  found = state.workloads.find(it => it.digest, names.digest(applications))
  if found is some((number, known)) and known.applications == applications {
    state.workloads.put(number, Workload { applications, last_seen: max(known.last_seen, now) })
    return number
  }

  state.last_workload += 1
  state.workloads.insert(state.last_workload, Workload { applications, last_seen: now })
  state.last_workload
}

// A workload that has just expired has none.
pub fn applications_in(state: State, number: Int) -> Frozen<List<Text>> {
  claim every name: Text { result.has(name) == includes(state, number, name) }

  state.workloads.get(number)?.applications else Frozen.of<List<Text>>([])
}

// The numbers of the workloads that have this application.
pub fn with_application(state: State, name: Text) -> Set<Int> {
  claim every number: Int { result.has(number) == includes(state, number, name) }

  var found = Set<Int>()
  for row in state.workloads.all() {
    if row.read(workload => workload.applications.has(name)) { found.add(row.key()) }
  }

  found
}

// `wanted` may be far longer than the workload, so it stops at the first that's missing.
pub fn has_just(state: State, number: Int, wanted: [Text]) -> Bool {
  own = Set.of(state.workloads.get(number)?.applications else return false)
  wanted.all(name => own.has(name)) and Set.of(wanted).has_all(own)
}

pub fn key_of(key: ConnectionKey, ran: Ran) -> ReportKey {
  keys.with_2(key, ran.source, ran.target)
}

// The last report of this kind of connection between hosts with these workloads.
pub spec fn last_report(state: State, key: ConnectionKey, ran: Ran) -> ConnectionReport? {
  if state.connections.row(key) is some(connection) and connection.ran == ran {
    connection.report()
  } else {
    state.earlier_reports.row(key_of(key, ran))
  }
}

// The last report of a stored connection for each pair of workloads, starting with the latest.
pub fn reports_of(
  state: State,
  key: ConnectionKey,
  connection: Connection,
) -> List<(Ran, ConnectionReport)> {
  proved require state.connections.row(key) == connection
  claim every ran: Ran, report: ConnectionReport {
    result.has((ran, report)) == (last_report(state, key, ran) == report)
  }

  var found = List<(Ran, ConnectionReport)>()
  if connection.ran is some(latest) { found.push((latest, connection.report())) }
  for row in state.earlier_reports.all().under(key) {
    invariant every ran: Ran, report: ConnectionReport {
      found.has((ran, report))
        == (last_report(state, key, ran) == report
          and (connection.ran == ran or not _rest.rows_left().has(key_of(key, ran))))
    }

    (.., source, target) = row.key()
    ran = Ran { source, target }
    if connection.ran != ran { found.push((ran, row.value())) }
  }

  found
}
