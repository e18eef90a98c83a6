// The jobs that remove what's stored about recent connections, a week after it was last seen.
import server/http
import server/jobs
import server/store
import ./state { database, State }

pub fn add_jobs(edit router: http.Router<Text>) {
  expire(
    edit router,
    state => state.connections.times(it => it.expiry),
    (state, key) => state.connections.remove(key),
  )
  expire(
    edit router,
    state => state.earlier_parties.times(it => it.expiry),
    (state, key) => state.earlier_parties.remove(key),
  )
  expire(
    edit router,
    state => state.former_labels.times(it => it.expiry),
    (state, key) => state.former_labels.remove(key),
  )
  expire(
    edit router,
    state => state.retired_senders.times(it => it.expiry),
    (state, key) => state.retired_senders.remove(key),
  )
  expire(
    edit router,
    state => state.workloads.times(it => it.expiry),
    (state, key) => state.workloads.remove(key),
  )
  expire(
    edit router,
    state => state.earlier_reports.times(it => it.expiry),
    (state, key) => state.earlier_reports.remove(key),
  )
  expire(
    edit router,
    state => state.visits.kinds.times(it => it.expiry),
    (state, key) => state.visits.kinds.remove(key),
  )
  expire(
    edit router,
    state => state.visits.visitors.times(it => it.expiry),
    (state, key) => state.visits.visitors.remove(key),
  )
  expire(
    edit router,
    state => state.visits.earlier.times(it => it.expiry),
    (state, key) => state.visits.earlier.remove(key),
  )
}

// `times` is a table's index of when each row expires, and `remove` takes a row out of that table.
fn expire<K: store.SavedKey>(
  edit router: http.Router<Text>,
  times: pure fn(State) -> store.Times<K>,
  remove: pure fn(edit State, K),
) {
  from times, remove

  router.background(
    () => jobs.when_due(database, times, (state, _, key) => remove(edit state, key))
  )
}
