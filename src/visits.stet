// Connections from networks, which are called visits. What's stored for one kind of visit grows
// with the hosts that accept it, and not with the addresses that make it.
import addr { Addr }
import server/store
import ./firewall { Protocol }
import ./keys
import ./names { Labels }
import ./parties { Party }
import ./ranges { Port }
import ./state { expiry }

// `networks` are those that held the address when it was reported.
pub data Kind {
  target_labels: Frozen<Labels>,
  networks: Frozen<List<Text>>,
  protocol: Protocol,
  port: Port,
}

pub type KindKey = keys.Kind

const max_addresses = 100

type Latest = List<Addr> where it.size <= max_addresses

// `addresses` ends with the one that was reported last.
pub data Traffic { kind: Kind, addresses: Latest, last_seen: Moment }

// The host that accepted a connection, and the workload that it had then.
pub data Visit { target: Party, workload: Int, last_seen: Moment }

// One of a kind's latest addresses, or all of the rest. `elsewhere_at` is when it last reached a
// host or a workload that a later visit has replaced.
pub data Visitor { latest: Visit, elsewhere_at: Moment? }

// The kind's key, and then the address's family and its two halves. The rest have the family 0.
pub type VisitorKey = keys.With3<Int, u64, u64>

pub fn visitor_key(key: KindKey, source: Addr?) -> VisitorKey {
  match source {
    none => keys.with_3(key, 0, 0, 0)
    some(:v4(number)) => keys.with_3(key, 4, 0, u64(number))
    some(:v6(high, low)) => keys.with_3(key, 6, high, low)
  }
}

// A visit that's replaced is kept under its host and under its workload, without its address.
pub type EarlierKey = keys.With3<Text, Text, Int>

fn host_key(key: KindKey, visit: Visit) -> EarlierKey {
  keys.with_3(key, "host", visit.target.name, visit.target.serial)
}

fn workload_key(key: KindKey, visit: Visit) -> EarlierKey {
  keys.with_3(key, "workload", "", visit.workload)
}

pub data TrafficIndexes { expiry: store.Due }

pub TrafficIndexes is store.Indexes<KindKey, Traffic> {
  fn add_keys(edit self, _key: KindKey, traffic: Traffic) { @expiry.add(expiry(traffic.last_seen)) }
}

pub data VisitorIndexes { expiry: store.Due }

pub VisitorIndexes is store.Indexes<VisitorKey, Visitor> {
  fn add_keys(edit self, _key: VisitorKey, visitor: Visitor) {
    @expiry.add(expiry(visitor.latest.last_seen))
  }
}

pub data EarlierIndexes { expiry: store.Due }

pub EarlierIndexes is store.Indexes<EarlierKey, Visit> {
  fn add_keys(edit self, _key: EarlierKey, visit: Visit) { @expiry.add(expiry(visit.last_seen)) }
}

pub data Visits {
  kinds: store.Table<KindKey, Traffic, store.InMemory, TrafficIndexes> = store.Table(),
  visitors: store.Table<VisitorKey, Visitor, store.InMemory, VisitorIndexes> = store.Table(),
  earlier: store.Table<EarlierKey, Visit, store.InMemory, EarlierIndexes> = store.Table(),
}

pub Visits is store.Tables

// Whether a visit from this address at the time `since` still counts, by itself or among the rest.
spec fn Visits.counts(self, key: KindKey, address: Addr, since: Moment) -> Bool {
  @kinds.row(key) is some(traffic)
    and since <= traffic.last_seen
    and (@has_seen(key, none, since)
      or (traffic.addresses.has(address) and @has_seen(key, address, since)))
}

spec fn Visits.has_seen(self, key: KindKey, source: Addr?, since: Moment) -> Bool {
  @visitors.row(visitor_key(key, source)) is some(visitor) and since <= visitor.latest.last_seen
}

// Saves a visit. If its kind then has too many addresses, the oldest joins the rest.
pub fn Visits.remember(edit self, key: KindKey, kind: Kind, address: Addr, visit: Visit) {
  claim @counts(key, address, visit.last_seen)
  claim @kinds.row(key) is some(traffic)
    and traffic.kind == kind
    and traffic.addresses.last() == address

  // It crowds out no earlier visit, and none loses the networks that held its address.
  claim every other: KindKey, source: Addr, since: Moment {
    if (old self).counts(other, source, since) {
      @counts(other, source, since) and @kinds.row(other)?.kind == (old @kinds).row(other)?.kind
    }
  }

  before = @kinds.get(key) else Traffic { kind, addresses: [], last_seen: visit.last_seen }
  if before.kind != kind { panic("no two kinds have one key") }
  var addresses = before.addresses.filter(each => each != address)
  if addresses.size == max_addresses { @add_to_rest(key, addresses.remove(0)) }
  addresses.push(address)
  @add(key, address, Visitor { latest: visit, elsewhere_at: none })

  // A host is followed from when it last accepted this kind of connection.
  if @earlier.has(host_key(key, visit)) { @keep_earlier(host_key(key, visit), visit) }
  @kinds.put(key, Traffic { kind, addresses, last_seen: max(before.last_seen, visit.last_seen) })
}

fn Visits.add_to_rest(edit self, key: KindKey, address: Addr) {
  visitor = @visitors.get(visitor_key(key, address)) else return  // It has expired.
  @add(key, none, visitor)
  @visitors.remove(visitor_key(key, address))
}

fn Visits.add(edit self, key: KindKey, source: Addr?, new: Visitor) {
  claim identical(@kinds, old @kinds)
  claim every other: KindKey, from: Addr?, since: Moment {
    @has_seen(other, from, since)
      == ((old self).has_seen(other, from, since)
        or (other == key and from == source and since <= new.latest.last_seen))
  }

  known = @visitors.get(visitor_key(key, source)) else new
  (older, newer) = if known.latest.last_seen <= new.latest.last_seen {
    (known, new)
  } else {
    (new, known)
  }

  var elsewhere_at = later_of(older.elsewhere_at, newer.elsewhere_at)
  replaced = older.latest
  if replaced.target != newer.latest.target or replaced.workload != newer.latest.workload {
    @keep_earlier(host_key(key, replaced), replaced)
    @keep_earlier(workload_key(key, replaced), replaced)
    elsewhere_at = later_of(elsewhere_at, replaced.last_seen)
  }

  @visitors.put(visitor_key(key, source), Visitor { latest: newer.latest, elsewhere_at })
}

fn Visits.keep_earlier(edit self, key: EarlierKey, visit: Visit) {
  if @earlier.get(key) is some(known) and visit.last_seen <= known.last_seen { return }
  @earlier.put(key, visit)
}

// The visits that stand for the hosts and the workloads that accepted a connection.
pub data Reached { hosts: List<Visit>, workloads: List<Visit> }

pub fn Visits.replaced(self, key: KindKey) -> Reached {
  Reached {
    hosts: @earlier.all().under(keys.with_1<Text>(key, "host")).values(),
    workloads: @earlier.all().under(keys.with_1<Text>(key, "workload")).values(),
  }
}

fn later_of(a: Moment?, b: Moment?) -> Moment? { max(a else return b, b else return a) }

// Whether a change has lost no row that's still recent, apart from an address that joined the rest.
pub fn Visits.keeps_recent(self, before: Visits, may_add: Bool, now: Moment) -> Bool {
  @kinds.all_changes(before.kinds, (_, was, new) => {
    may_change(was?.last_seen, new?.last_seen, may_add, now)
  })
    and @earlier.all_changes(before.earlier, (_, was, new) => {
      may_change(was?.last_seen, new?.last_seen, may_add, now)
    })
    and @visitors.all_changes(before.visitors, (key, was, new) => {
      last_seen = was?.latest.last_seen
      if may_change(last_seen, new?.latest.last_seen, may_add, now) { return true }
      rest = @visitors.get(visitor_key(keys.without_3(key), none))
      may_change(last_seen, rest?.latest.last_seen, may_add, now)
    })
}

// These are when a row was last seen, before a change and after it.
fn may_change(was: Moment?, new: Moment?, may_add: Bool, now: Moment) -> Bool {
  match new {
    some(last_seen) => may_add and (was else last_seen) <= last_seen
    none => was is not some(last_seen) or expiry(last_seen) <= now
  }
}
