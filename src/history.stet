// What's stored about the last week's connections, which new policies are tested against. It's
// stored by kind, and not one by one, so that it grows with the fleet and not with its traffic.
//
// Between hosts, a kind is the labels at each end, a protocol and a port. Its row is a
// `Connection`, and either end may be relabeled afterwards, so two more things are kept:
// - Its *parties* are the hosts that were at either end (parties.stet). A policy's test follows
//   them to any labels that they've had since (impact.stet).
// - A *workload* is the applications that a host ran at the time (workloads.stet), and a *flow* is
//   a connection from one workload to another. The test tries those that their labels no longer
//   stand for (flows.stet).
//
// A connection from a network is a *visit*, and its kind has the networks that held its address in
// place of a source's labels (visits.stet). A *trial* is one way of testing it, as from some
// networks to a party or a workload (trials.stet).
//
// connections.stet records all of these, and expiring.stet removes them.
part of state

// A connection is remembered by the labels that its two ends had, so it still speaks for their
// applications after those hosts are replaced. The hosts' names are from its latest report.
pub data Connection {
  source_labels: Frozen<Labels>,  // A policy's test copies many rows, which share these.
  target_labels: Frozen<Labels>,
  protocol: Protocol,
  port: Port,
  source_host: Text,
  target_host: Text,
  last_seen: Moment,
  source_serial: Int = 0,
  target_serial: Int = 0,
  ran: Ran? = none,  // An earlier release didn't save this.
}

// The numbers of the workloads at a connection's two ends.
pub data Ran { source: Int, target: Int }

// The hosts that a connection's report named, and when it was made.
pub data ConnectionReport { source_host: Text, target_host: Text, last_seen: Moment }

pub fn Connection.report(self) -> ConnectionReport {
  ConnectionReport { source_host: @source_host, target_host: @target_host, last_seen: @last_seen }
}

pub fn Connection.expires_at(self) -> Moment { expiry(@last_seen) }

pub fn expiry(last_seen: Moment) -> Moment { last_seen + 7 * 24h }

pub type ConnectionKey = keys.Kind

pub data ConnectionIndexes { expiry: store.Due }

pub ConnectionIndexes is store.Indexes<ConnectionKey, Connection> {
  fn add_keys(edit self, _key: ConnectionKey, connection: Connection) {
    @expiry.add(connection.expires_at())
  }
}

// When a connection's latest report names another host, the one that it replaces is kept, since
// that may be relabeled later. This is the connection's key, and then the side that the host was
// on, its name and its serial. The row is when it was last seen there.
pub type PartyKey = keys.With3<Text, Text, Int>

pub data PartyIndexes { expiry: store.Due }

pub PartyIndexes is store.Indexes<PartyKey, Moment> {
  fn add_keys(edit self, _key: PartyKey, last_seen: Moment) { @expiry.add(expiry(last_seen)) }
}

// Labels that a host had until it was relabeled or retired. Its connections are tested with these
// too. The key is its name, its serial and their hash.
pub data FormerLabels { labels: Frozen<Labels>, until: Moment }
pub type FormerKey = (Text, Int, [u8; 32])

pub data FormerIndexes { expiry: store.Due }

pub FormerIndexes is store.Indexes<FormerKey, FormerLabels> {
  fn add_keys(edit self, _key: FormerKey, former: FormerLabels) {
    @expiry.add(expiry(former.until))
  }
}

// The applications that a host ran when a connection was reported. There may be many, so each such
// list is stored once, under a number.
pub data Workload { applications: Frozen<List<Text>>, last_seen: Moment }

pub data WorkloadIndexes { digest: store.Index<[u8; 32]>, expiry: store.Due }

pub WorkloadIndexes is store.Indexes<Int, Workload> {
  fn add_keys(edit self, _number: Int, workload: Workload) {
    @digest.add_unique(names.digest(workload.applications))
    @expiry.add(expiry(workload.last_seen))
  }
}

// When a connection's latest report has other workloads, the one that it replaces is kept. This is
// the connection's key, and then the numbers of its source's workload and its target's.
pub type ReportKey = keys.With2<Int, Int>

pub data ReportIndexes { expiry: store.Due }

pub ReportIndexes is store.Indexes<ReportKey, ConnectionReport> {
  fn add_keys(edit self, _key: ReportKey, report: ConnectionReport) {
    @expiry.add(expiry(report.last_seen))
  }
}
