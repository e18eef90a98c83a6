// The connections that hosts have recently accepted, which new policies are tested against.
import addr { Addr }
import error
import json { Json }
import server/http { Request, Response }
import server/verbs { Verbs }
import ./access { Agent }
import ./firewall { Protocol }
import ./names { Labels, digest }
import ./networks
import ./parties { Party, Side, seen_at }
import ./ranges { Port }
import ./retired_senders
import ./state { database, Connection, ConnectionKey, Ran, State, expiry }
import ./visits { Kind, Visit }
import ./workloads { describes, last_report }

pub fn add_routes(edit router: http.Router<Text>) {
  router.with(
    http.Options { cpu: 1s },
    group => group.write("POST /connections", report_connections),
  )
}

// For all of the hosts that have one set of labels.
const max_connections = 100_000
const parties_per_connection = 10

pub data Accepted { source: Addr, protocol: Protocol, port: Port }
pub Accepted is Json

type Batch = List<Accepted> where it.size <= 5000, "must have at most 5000 connections"
data NewConnections is Json { connections: Batch }

pub data Receipt { recorded: Int, unknown_sources: List<Addr> }
pub Receipt is Json

fn report_connections(agent: Agent, request: Request, new: NewConnections) -> Response {
  database.write(request, agent.caller, (state, tx) => {
    http.json_of(200, record(edit state, agent.name, new.connections, tx.now))
  })
}

// A source that counts as no host's or network's is only sent back, since no policy could allow it.
pub fn record(
  edit state: State,
  name: Str,
  accepted: [Accepted],
  now: Moment,
  quota: Int = max_connections,
) -> Receipt {
  // Each connection that counts as a host's is kept, with both of its hosts and the applications
  // that they run.
  claim if succeeds {
    every each in accepted { is_recorded(state, old state, name, each, now) }
  }

  // No host that was seen before is forgotten.
  claim every key: ConnectionKey, side: Side, party: Party {
    seen_at(state, key, side, party) == seen_at(old state, key, side, party)
      or seen_at(state, key, side, party) == now
  }

  // Nor are the applications of an earlier report.
  claim every key: ConnectionKey, ran: Ran {
    last_report(state, key, ran) == last_report(old state, key, ran)
      or last_report(state, key, ran)?.last_seen == now
  }

  target = error.found(state.hosts.get(name))
  target_key = digest(target.labels)
  senders = accepted.map(each => sender_at(state, each.source.unmapped(), now))
  saved = workloads.save_all(
    edit state,
    [target.labels] + senders.filter_map(sender => sender?.labels),
    now,
  )
  target_workload = saved.get(target.labels) else panic("it was just saved")
  visit = Visit {
    target: Party { name, serial: target.serial },
    workload: target_workload,
    last_seen: now,
  }

  var recorded = 0, unknown = Set<Addr>()
  for at, each in accepted {
    invariant every done in accepted[..at] { is_recorded(state, old state, name, done, now) }
    invariant describes(state, target_workload, target.labels)

    source = senders[at] else {
      if record_visit(edit state, target_key, target.labels, each, visit) {
        recorded += 1
      } else {
        unknown.add(each.source)
      }

      continue
    }

    source_workload = saved.get(source.labels) else panic("it was just saved")
    ran = Ran { source: source_workload, target: target_workload }
    key = (target_key, digest(source.labels), each.protocol.name, each.port)
    parties.remember(edit state, key, Connection {
      source_labels: source.labels,
      target_labels: target.labels,
      protocol: each.protocol,
      port: each.port,
      source_host: source.party.name,
      target_host: name,
      last_seen: now,
      source_serial: source.party.serial,
      target_serial: target.serial,
      ran,
    })

    recorded += 1
  }

  check_quota(
    state.connections.count_under(target_key),
    state.earlier_parties.count_under(target_key),
    quota,
  )

  // These are counted apart, so that the public can't use up the fleet's quota.
  check_quota(
    state.visits.kinds.count_under(target_key),
    state.visits.earlier.count_under(target_key),
    quota,
  )
  Receipt { recorded, unknown_sources: unknown.keys() }
}

fn check_quota(kinds: Int, earlier_hosts: Int, quota: Int) {
  if kinds > quota {
    fail error.conflict(
      "Hosts with these labels have reported over {quota} kinds of connection.",
      code: "too_many_connections",
    )
  }

  max_parties = quota * parties_per_connection
  if earlier_hosts > max_parties {
    fail error.conflict(
      "The connections to hosts with these labels name over {max_parties} earlier hosts.",
      code: "too_many_connections",
    )
  }
}

// Returns false if no network holds the source.
fn record_visit(
  edit state: State,
  target_key: [u8; 32],
  target_labels: Frozen<Labels>,
  accepted: Accepted,
  visit: Visit,
) -> Bool {
  Accepted { source, protocol, port } = accepted
  holders = networks.holding(state, source.unmapped())
  if holders.is_empty() { return false }
  key = (target_key, digest(holders), protocol.name, port)
  kind = Kind { target_labels, networks: Frozen.of(holders), protocol, port }
  state.visits.remember(key, kind, source.unmapped(), visit)
  true
}

data Sender { party: Party, labels: Frozen<Labels> }

// The host that has this address, or else the retired one that a connection from it counts as from.
fn sender_at(state: State, address: Addr, now: Moment) -> Sender? {
  claim if state.holder_of(address) is some((name, host)) {
    result == Sender { party: Party { name, serial: host.serial }, labels: host.labels }
  } else if retired_senders.of(state.retired_senders, address) is some(last)
      and now < last.retired_at + 168h
      and state.former_labels.row(last.former_key) is some(former)
      and every network: Text { not networks.holds(state, network, address) } {
    result == Sender { party: last.party(), labels: former.labels }
  } else {
    result is none
  }

  if state.holder_of(address) is some((name, host)) {
    return Sender { party: Party { name, serial: host.serial }, labels: host.labels }
  }

  last = try retired_senders.of(state.retired_senders, address)
  if expiry(last.retired_at) <= now or not networks.holding(state, address).is_empty() {
    return none
  }

  Sender { party: last.party(), labels: try state.former_labels.get(last.former_key)?.labels }
}

spec fn is_recorded(
  state: State,
  before: State,
  name: Str,
  accepted: Accepted,
  now: Moment,
) -> Bool {
  source = sender_at(before, accepted.source.unmapped(), now) else return true
  target = before.hosts.row(name) else return false
  any key: ConnectionKey {
    key.2 == accepted.protocol.name
      and key.3 == accepted.port
      and seen_at(state, key, :source, source.party) == now
      and seen_at(state, key, :target, Party { name, serial: target.serial }) == now
      and any ran: Ran {
        last_report(state, key, ran)?.last_seen == now
          and describes(state, ran.source, source.labels)
          and describes(state, ran.target, target.labels)
      }
  }
}
