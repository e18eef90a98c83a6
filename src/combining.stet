// Turns what each address may reach into rules that can't be combined any further.
import addr { Addr }
import ./address_sets { AddressSet, in_ranges }
import ./firewall { Packet, Protocol, Rule, admits, has_no_repeats }
import ./ranges { Addresses, is_at_most, position, sort_key }
import ./services {
  Service, Services, is_part, join_ports, leaves_gap, serves, service_of, slot, stop,
}

// ## Joining addresses

// Neighboring addresses that may all reach the same services.
pub data Run { sources: Addresses, services: Frozen<Services> }

pub spec fn Run.has(self, packet: Packet) -> Bool {
  position(@sources.first) <= position(packet.source) <= position(@sources.last)
    and serves(@services.items, packet.protocol, packet.port)
}

pub spec fn in_runs(runs: [Run], packet: Packet) -> Bool {
  any run in runs { run.has(packet) }
}

// Packets that a host should admit. Runs share their services.
pub type Allowed { pub readonly runs: List<Run> }
  claim every i in 0..@runs.size {
    every j in i + 1..@runs.size {
      position(@runs[i].sources.last) < position(@runs[j].sources.first)
    }
  }

pub spec fn Allowed.has(self, packet: Packet) -> Bool { in_runs(@runs, packet) }

// The runs may be in any order, but mustn't overlap.
pub fn Allowed.of(given: [Run]) -> Allowed {
  claim every packet: Packet { result.has(packet) == in_runs(given, packet) }

  in_order = given.sorted_by(run => sort_key(run.sources.first))
  var runs = List<Run>()
  for at, run in in_order {
    invariant every packet: Packet { in_runs(runs, packet) == in_runs(in_order[..at], packet) }

    if runs.last() is some(previous) {
      if is_at_most(run.sources.first, previous.sources.last) { panic("no address is given twice") }

      if previous.services == run.services
          and previous.sources.joined(run.sources) is some(sources) {
        runs[runs.size - 1] = Run { sources, services: run.services }
        continue
      }
    }

    runs.push(run)
  }

  Allowed { runs }
}

pub spec fn Allowed.stops_in(self, from: Int, to: Int) -> Bool {
  every run in @runs {
    every service in run.services.items { from <= stop(service) < to }
  }
}

pub spec fn Run.has_stopping_in(self, packet: Packet, from: Int, to: Int) -> Bool {
  @sources.has(packet.source)
    and any service in @services.items { from <= stop(service) < to and service.has(packet) }
}

pub fn Allowed.stopping_in(self, from: Int, to: Int) -> Allowed {
  claim result.stops_in(from, to)
  claim every packet: Packet {
    result.has(packet) == any run in @runs { run.has_stopping_in(packet, from, to) }
  }

  var runs = List<Run>(), parts = Map<Frozen<Services>, Frozen<Services>>()
  for at, run in @runs {
    invariant every whole, part in parts { is_part(part, whole, from, to) }
    invariant every done in runs {
      every later in @runs[at..] { position(done.sources.last) < position(later.sources.first) }
    }

    invariant every done in runs {
      every service in done.services.items { from <= stop(service) < to }
    }

    invariant every packet: Packet {
      in_runs(runs, packet) == any done in @runs[..at] { done.has_stopping_in(packet, from, to) }
    }

    items = run.services.items
    if not items.any(service => from <= stop(service) < to) { continue }
    services = if items.all(service => from <= stop(service) < to) {
      run.services
    } else {
      parts.get_or_insert_by(run.services, () => Frozen.of(run.services.stopping_in(from, to)))
    }

    runs.push(Run { ..run, services })
  }

  Allowed { runs }
}

pub spec fn Allowed.has_next_port(self, packet: Packet) -> Bool {
  packet.port < 65_535 and @has(Packet { ..packet, port: packet.port + 1 })
}

// If every service reaches `from`, then no packet below that is on a service's last port.
pub proof fn Allowed.goes_on(self, packet: Packet, from: Int, to: Int) {
  require @stops_in(from, to)
  claim if @has(packet) and slot(packet.protocol, packet.port) + 1 < from { @has_next_port(packet) }
}

// The converse of that.
pub proof fn Allowed.stops_from(self, from: Int) {
  require every packet: Packet {
    if @has(packet) and slot(packet.protocol, packet.port) + 1 < from { @has_next_port(packet) }
  }

  claim every run in @runs {
    every service in run.services.items { from <= stop(service) }
  } by {
    spec last = Packet {
      protocol: service.protocol,
      source: run.sources.first,
      port: service.ports.last,
    }

    prove run.has(last) and @has(last)
    prove last.port == 65_535 or not run.has(Packet { ..last, port: last.port + 1 })
    prove not @has_next_port(last)
  }
}

// For one address, the services that stop before a cut leave a gap below the rest.
pub proof fn Allowed.parts_are_apart(self, from: Int, cut: Int, to: Int) {
  claim every a in @runs {
    every b in @runs {
      every done: Packet, later: Packet {
        if a.has_stopping_in(done, from, cut)
            and b.has_stopping_in(later, cut, to)
            and done.source == later.source
            and done.protocol == later.protocol {
          done.port + 1 < later.port
        }
      }
    }
  }
}

// ## Overlaying sources

pub fn Allowed.of_set(sources: AddressSet, services: Frozen<Services>) -> Allowed {
  claim every packet: Packet {
    result.has(packet)
      == (in_ranges(sources.ranges, packet.source)
        and serves(services.items, packet.protocol, packet.port))
  }

  Allowed { runs: sources.ranges.map(range => Run { sources: range, services }) }
}

pub fn Allowed.without(self, left_out: AddressSet) -> Allowed {
  claim every packet: Packet {
    result.has(packet) == (@has(packet) and not in_ranges(left_out.ranges, packet.source))
  }

  Allowed.of(@runs.flat_map(run => {
    left_out.gaps_in(run.sources).map(sources => Run { ..run, sources })
  }))
}

pub fn Allowed.union(take self, take other: Allowed) -> Allowed {
  claim every packet: Packet {
    result.has(packet) == ((old self).has(packet) or (old other).has(packet))
  }

  if other.runs.is_empty() { return self }
  if @runs.is_empty() { return other }

  // It works down from the highest address, since that's the end of a list that's quick to shorten.
  var runs = List<Run>(), unions = ServiceUnions {}
  loop {
    invariant every packet: Packet {
      (in_runs(runs, packet) or @has(packet) or other.has(packet))
        == ((old self).has(packet) or (old other).has(packet))
    }

    invariant every i in 0..runs.size {
      every j in i + 1..runs.size {
        position(runs[j].sources.last) < position(runs[i].sources.first)
      }
    }

    invariant every done in runs {
      @is_below(done.sources.first) and other.is_below(done.sources.first)
    }

    top = match (@runs.last(), other.runs.last()) {
      (some(a), some(b)) => top_of(a, b, edit unions)
      (some(only), none) | (none, some(only)) => only
      (none, none) => break
    }

    @keep_below(top.sources.first)
    other.keep_below(top.sources.first)
    if runs.last() is some(above)
        and top.sources.joined(above.sources) is some(sources)
        and top.services == above.services {
      runs[runs.size - 1] = Run { ..top, sources }
    } else {
      runs.push(top)
    }
  }

  runs.reverse()
  Allowed { runs }
}

// Returns the highest addresses in either run, for as far down as they may reach the same services.
fn top_of(a: Run, b: Run, edit unions: ServiceUnions) -> Run {
  claim result.sources.last == a.sources.last or result.sources.last == b.sources.last
  claim position(a.sources.first) <= position(result.sources.first)
  claim position(b.sources.first) <= position(result.sources.first)
  claim every packet: Packet {
    result.has(packet)
      == (position(result.sources.first) <= position(packet.source)
        and (a.has(packet) or b.has(packet)))
  }

  if a.sources.above(b.sources.last) is some(sources) { return Run { ..a, sources } }
  if b.sources.above(a.sources.last) is some(sources) { return Run { ..b, sources } }
  sources = if is_at_most(a.sources.first, b.sources.first) { b.sources } else { a.sources }
  Run { sources, services: unions.get(a.services, b.services) }
}

spec fn Allowed.is_below(self, limit: Addr) -> Bool {
  every run in @runs { position(run.sources.last) < position(limit) }
}

// This cuts only the last run.
fn Allowed.keep_below(edit self, limit: Addr) {
  proved require if @runs.last() is some(run) { position(run.sources.first) <= position(limit) }
  claim @is_below(limit)
  claim every packet: Packet {
    (old self).has(packet)
      == (@has(packet)
        or (position(limit) <= position(packet.source)
          and (old @runs).last() is some(run)
          and run.has(packet)))
  }

  run = @runs.pop() else return
  if run.sources.below(limit) is some(sources) { @runs.push(Run { ..run, sources }) }
}

// Two networks may overlap in thousands of places, which all share one list of services.
type ServiceUnions { known: Map<(Frozen<Services>, Frozen<Services>), Frozen<Services>> = Map() }
  claim every pair, both in @known { is_union(both, pair.0, pair.1) }

spec fn is_union(both: Services, a: Services, b: Services) -> Bool {
  every protocol: Protocol, port: Int {
    serves(both.items, protocol, port)
      == (serves(a.items, protocol, port) or serves(b.items, protocol, port))
  }
}

fn ServiceUnions.get(edit self, a: Frozen<Services>, b: Frozen<Services>) -> Frozen<Services> {
  claim is_union(result, a, b)

  if @known.get((a, b)) is some(both) { return both }
  both = Frozen.of(join_ports(a.items + b.items))
  @known[(a, b)] = both
  both
}

// ## Making rules

// Two rules for the same source leave a gap between their ports, and two for the same ports leave
// one between their sources. So they don't overlap, and no one rule could stand for both.
pub spec fn are_apart(a: Rule, b: Rule) -> Bool {
  gap = if a.ports == b.ports { 1 } else { 0 }
  a.protocol != b.protocol
    or a.ports.last + 1 < b.ports.first
    or b.ports.last + 1 < a.ports.first
    or position(a.sources.last) + gap < position(b.sources.first)
    or position(b.sources.last) + gap < position(a.sources.first)
}

pub spec fn is_compact(rules: [Rule]) -> Bool {
  every i in 0..rules.size {
    every j in 0..rules.size { i == j or are_apart(rules[i], rules[j]) }
  }
}

// Returns the rules that admit these packets. It goes up through the addresses, and stops at the
// first that takes it over the limit.
pub fn Allowed.rules(self, limit: Size) -> List<Rule> {
  claim is_compact(result)
  claim every rule in result { @has_service(service_of(rule)) }
  claim every packet: Packet {
    if admits(result, packet) { @has(packet) }
  }

  claim every packet: Packet {
    if @has(packet) and not admits(result, packet) {
      result.size > limit and ends_before(result, packet.source)
    }
  }

  var joiner = Joiner {}
  for at, run in @runs {
    invariant every packet: Packet { admits(joiner.rules, packet) == in_runs(@runs[..at], packet) }

    if joiner.rules.size > limit { return joiner.rules }
    joiner.add_run(run)
  }

  joiner.rules
}

pub spec fn Allowed.has_service(self, service: Service) -> Bool {
  any run in @runs { run.services.items.has(service) }
}

pub spec fn ends_before(rules: [Rule], address: Addr) -> Bool {
  every rule in rules { position(rule.sources.last) < position(address) }
}

// `latest` has the position of each service's latest rule, which the next may be able to widen.
type Joiner { rules: List<Rule> = [], latest: Map<Service, Size> = Map() }

spec fn Joiner.is_tidy(self) -> Bool {
  is_compact(@rules)
    and (every service, at in @latest { at < @rules.size and service_of(@rules[at]) == service })
    and every rule in @rules {
      @latest.get(service_of(rule)) is some(at)
        and at < @rules.size
        and position(rule.sources.last) <= position(@rules[at].sources.last)
    }
}

fn Joiner.add_run(edit self, run: Run) {
  proved require @is_tidy() and ends_before(@rules, run.sources.first)
  claim @is_tidy()
  claim every rule in @rules { position(rule.sources.last) <= position(run.sources.last) }
  claim every rule in @rules {
    (old @rules).has(rule) or run.services.items.has(service_of(rule))
  }

  claim every packet: Packet {
    admits(@rules, packet) == (admits(old @rules, packet) or run.has(packet))
  }

  services = run.services.items
  for at, service in services {
    invariant every rule in @rules {
      position(rule.sources.last) < position(run.sources.first)
        or (rule.sources.last == run.sources.last
          and every later in services[at..] { leaves_gap(service_of(rule), later) })
    }

    @add(Rule { protocol: service.protocol, sources: run.sources, ports: service.ports })
  }
}

fn Joiner.add(edit self, rule: Rule) {
  claim every packet: Packet {
    admits(@rules, packet) == (admits(old @rules, packet) or rule.admits(packet))
  }

  claim every each in @rules {
    (old @rules).has(each)
      or (service_of(each) == service_of(rule) and each.sources.last == rule.sources.last)
  }

  claim if (old self).is_tidy() and comes_next(old @rules, rule) { @is_tidy() }

  if @latest.get(service_of(rule)) is some(at) and join(@rules[at], rule) is some(wider) {
    @rules[at] = wider
  } else {
    @latest[service_of(rule)] = @rules.size
    @rules.push(rule)
  }
}

spec fn comes_next(rules: [Rule], next: Rule) -> Bool {
  every rule in rules {
    position(rule.sources.last) < position(next.sources.first)
      or leaves_gap(service_of(rule), service_of(next))
  }
}

fn join(a: Rule, b: Rule) -> Rule? {
  if service_of(a) != service_of(b) { return none }
  Rule { ..a, sources: try a.sources.joined(b.sources) }
}

// ## Trimming rules

// Cuts out of these rules whatever isn't allowed. It stops once it's over the limit.
pub fn Allowed.trim(self, rules: [Rule], limit: Size) -> List<Rule> {
  claim every packet: Packet {
    if admits(result, packet) { admits(rules, packet) and @has(packet) }
  }

  claim result.size > limit or every packet: Packet {
    if admits(rules, packet) and @has(packet) { admits(result, packet) }
  }

  claim has_no_repeats(result)

  // Rules overlap if a host was interrupted in replacing them, and then leave the same pieces.
  var kept = Set<Rule>()
  for done, rule in rules {
    invariant every packet: Packet {
      (any piece in kept { piece.admits(packet) })
        == (admits(rules[..done], packet) and @has(packet))
    }

    if kept.size > limit { return kept.keys() }
    pieces = @pieces_of(rule, limit)
    if pieces.size > limit { return pieces }
    kept.extend(pieces)
  }

  kept.keys()
}

fn Allowed.pieces_of(self, rule: Rule, limit: Size) -> List<Rule> {
  claim is_compact(result)
  claim every packet: Packet {
    if admits(result, packet) { rule.admits(packet) and @has(packet) }
  }

  claim result.size > limit or every packet: Packet {
    if rule.admits(packet) and @has(packet) { admits(result, packet) }
  }

  var joiner = Joiner {}
  runs = @runs_within(rule.sources)
  for at, run in runs {
    invariant every later in runs[at..] { ends_before(joiner.rules, later.sources.first) }
    invariant every packet: Packet {
      admits(joiner.rules, packet) == (rule.admits(packet) and in_runs(runs[..at], packet))
    }

    if joiner.rules.size > limit { return joiner.rules }
    joiner.add_overlap(rule, run)
  }

  joiner.rules
}

fn Allowed.runs_within(self, sources: Addresses) -> [Run] {
  claim every packet: Packet {
    if sources.has(packet.source) { in_runs(result, packet) == @has(packet) }
  }

  later = @runs[@runs.partition_point(run => not is_at_most(sources.first, run.sources.last))..]
  later[..later.partition_point(run => is_at_most(run.sources.first, sources.last))]
}

fn Joiner.add_overlap(edit self, rule: Rule, run: Run) {
  proved require @is_tidy() and ends_before(@rules, run.sources.first)
  claim @is_tidy()
  claim every each in @rules { position(each.sources.last) <= position(run.sources.last) }
  claim every packet: Packet {
    admits(@rules, packet)
      == (admits(old @rules, packet) or (rule.admits(packet) and run.has(packet)))
  }

  sources = rule.sources.overlap(run.sources) else return
  services = run.services.within(service_of(rule))
  for at, service in services {
    invariant @is_tidy() and every each in @rules {
      position(each.sources.last) < position(run.sources.first)
        or (each.sources.last == sources.last
          and every later in services[at..] { leaves_gap(service_of(each), later) })
    }

    invariant every packet: Packet {
      admits(@rules, packet)
        == (admits(old @rules, packet)
          or (rule.admits(packet)
            and sources.has(packet.source)
            and serves(services[..at], packet.protocol, packet.port)))
    }

    if service.protocol == rule.protocol and rule.ports.overlap(service.ports) is some(ports) {
      @add(Rule { protocol: rule.protocol, sources, ports })
    }
  }
}
