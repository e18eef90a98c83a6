// The applications that each connection's hosts ran when it was reported. Their labels don't say,
// since an application may be given others afterwards.
import ./names { Label, Labels }
import ./policies
import ./state { ConnectionKey, Ran, Report, ReportKey, State, Workload }

// Whether this workload has the application `name`.
pub spec fn includes(state: State, number: Int, name: Text) -> Bool {
  state.workloads.row(number) is some(workload) and workload.applications.has(name)
}

// Whether this workload has just the applications that a host with these labels runs now.
pub spec fn describes(state: State, number: Int, labels: [Label]) -> Bool {
  state.workloads.row(number) is not none and every name: Text {
    includes(state, number, name)
      == (state.applications.row(name) is some(application) and policies.runs(labels, application))
  }
}

// Returns the number of the workload that a host with these labels has, which is then kept for
// another week.
pub fn save(edit state: State, labels: Labels, now: Moment) -> Int {
  claim describes(state, result, labels)
  claim identical(state, State {
    ..old state,
    workloads: state.workloads,
    last_workload: state.last_workload,
  })

  claim every number: Int {
    if (old state).workloads.row(number) is some(earlier) {
      state.workloads.row(number)?.applications == earlier.applications
    }
  }

  claim every number: Int, other: Labels {
    if describes(old state, number, other) { describes(state, number, other) }
  }

  applications = Frozen.of(policies.applications_of(state, labels))
  found = state.workloads.find(it => it.digest, names.digest(applications))
  if found is some((number, known)) and known.applications == applications {
    state.workloads.put(number, Workload { applications, last_seen: max(known.last_seen, now) })
    return number
  }

  state.last_workload += 1
  state.workloads.insert(state.last_workload, Workload { applications, last_seen: now })
  state.last_workload
}

pub fn key_of(key: ConnectionKey, ran: Ran) -> ReportKey {
  (key.0, key.1, key.2, key.3, ran.source, ran.target)
}

// The last report of this kind of connection between hosts with these workloads.
pub spec fn last_report(state: State, key: ConnectionKey, ran: Ran) -> Report? {
  if state.connections.row(key) is some(connection) and connection.ran == ran {
    connection.report()
  } else {
    state.earlier_reports.row(key_of(key, ran))
  }
}
