// Works out the rules for sources that may overlap, by going up through the ports a few at a time.
// Taking them all at once would need a long list of services for each stretch of addresses.
import ./address_sets { AddressSet, in_ranges }
import ./combining { Allowed, are_apart, ends_before, is_compact }
import ./firewall { Packet, Rule, admits, has_no_repeats }
import ./ranges { position }
import ./services { Services, end_of_slots, serves, service_of, slot, start, stop }

// Addresses that may all reach the same services. They're a network's, or those of the hosts that a
// policy can't tell apart.
pub data Layer { sources: Frozen<AddressSet>, services: Frozen<Services> }

pub spec fn Layer.has(self, packet: Packet) -> Bool {
  in_ranges(@sources.ranges, packet.source)
    and serves(@services.items, packet.protocol, packet.port)
}

// The layers may overlap. They're merged in halves, so that no range is copied once for each.
pub fn merge(layers: [Layer]) -> Allowed {
  claim every packet: Packet {
    result.has(packet) == any layer in layers { layer.has(packet) }
  }

  if layers.size > 1 {
    half = layers.size / 2

    // allow(may-not-terminate): each call has half as many layers.
    return merge(layers[..half]).union(merge(layers[half..]))
  }

  layer = layers.first() else return Allowed.of([])
  Allowed.of_set(layer.sources, layer.services)
}

// All that a host should admit. The addresses in `taken` are left out of the `yielding` layers.
pub data Layers { firm: List<Layer>, yielding: List<Layer>, taken: AddressSet }

pub spec fn Layers.has(self, packet: Packet) -> Bool {
  (any layer in @firm { layer.has(packet) })
    or ((any layer in @yielding { layer.has(packet) })
      and not in_ranges(@taken.ranges, packet.source))
}

// ## Cutting them into slices

// A slice's work is about its first ports times its ranges, and it ends once that's this much.
// Tests pass less.
const usual_work = 20_000

// Each slice also goes through all that's carried over into it, so there can't be too many.
const max_slices = 128

// Where each slice ends.
fn Layers.cuts(self, work: Int) -> List<Int> {
  claim result.last() == end_of_slots

  var ranges_at = Map<Int, Int>()
  for layer in @firm + @yielding {
    for service in layer.services.items {
      ranges_at.get_or_insert(start(service), 0) += layer.sources.ranges.size
    }
  }

  var cuts = List<Int>(), starts = 0, range_count = 0
  for entry in ranges_at.entry_list().sorted_by(each => each.key) {
    if starts * range_count >= work and starts * max_slices >= ranges_at.size {
      cuts.push(entry.key)
      starts = 0
      range_count = 0
    }

    starts += 1
    range_count += entry.value
  }

  cuts.push(end_of_slots)
  cuts
}

// Whether the packet is let in by a service that starts in `from..to`.
spec fn Layers.starts(self, packet: Packet, from: Int, to: Int) -> Bool {
  (any layer in @firm { starts_in(layer, packet, from, to) })
    or ((any layer in @yielding { starts_in(layer, packet, from, to) })
      and not in_ranges(@taken.ranges, packet.source))
}

spec fn starts_in(layer: Layer, packet: Packet, from: Int, to: Int) -> Bool {
  in_ranges(layer.sources.ranges, packet.source)
    and any service in layer.services.items { from <= start(service) < to and service.has(packet) }
}

// Hosts' addresses are left out after the layers are merged, so that it's done just once.
fn Layers.starting_in(self, from: Int, to: Int) -> Allowed {
  claim every packet: Packet { result.has(packet) == @starts(packet, from, to) }

  overlay(@firm, from, to).union(overlay(@yielding, from, to).without(@taken))
}

fn overlay(layers: [Layer], from: Int, to: Int) -> Allowed {
  claim every packet: Packet {
    result.has(packet) == any layer in layers { starts_in(layer, packet, from, to) }
  }

  var parts = List<Layer>()
  for at, layer in layers {
    invariant every packet: Packet {
      (any part in parts { part.has(packet) })
        == any done in layers[..at] { starts_in(done, packet, from, to) }
    }

    services = layer.services.starting_in(from, to)
    if not services.items.is_empty() {
      parts.push(Layer { ..layer, services: Frozen.of(services) })
    }
  }

  merge(parts)
}

// The services that start below `cut` have been merged. `open` has those that reach it, which a
// later one may yet widen.
type Sweep { cut: Int = 0, open: Allowed = Allowed.of([]) }
  claim @open.stops_in(@cut, end_of_slots)

// Whether the packet is in a slice that's still to come.
spec fn Layers.remains(self, sweep: Sweep, packet: Packet) -> Bool {
  sweep.open.has(packet) or @starts(packet, sweep.cut, end_of_slots)
}

// Whether `later` is on a higher port that doesn't touch the other's, if that's all they differ in.
spec fn leaves_gap(done: Packet, later: Packet) -> Bool {
  done.source != later.source or done.protocol != later.protocol or done.port + 1 < later.port
}

// Whether the slice has all that the sweep passed in one step, and the rest can't widen it.
spec fn Layers.is_slice(self, before: Sweep, slice: Allowed, after: Sweep) -> Bool {
  before.cut <= after.cut
    and slice.stops_in(before.cut, after.cut)
    and (every packet: Packet {
      @remains(before, packet) == (slice.has(packet) or @remains(after, packet))
    })
    and every done: Packet, later: Packet {
      if slice.has(done) and @remains(after, later) { leaves_gap(done, later) }
    }
}

// Returns the services that stop before this cut, each as wide as it will ever be.
fn Layers.next_slice(self, edit sweep: Sweep, cut: Int) -> Allowed {
  require sweep.cut <= cut <= end_of_slots
  claim sweep.cut == cut and @is_slice(old sweep, result, sweep)

  spec before = sweep
  from = sweep.cut
  merged = replace(edit sweep.open, Allowed.of([])).union(@starting_in(from, cut))
  prove every packet: Packet {
    if merged.has(packet) and slot(packet.protocol, packet.port) + 1 < from {
      merged.has_next_port(packet)
    }
  } by {
    before.open.goes_on(packet, from, end_of_slots)
  }

  proof merged.stops_from(from)
  proof merged.parts_are_apart(from, cut, end_of_slots)
  sweep = Sweep { cut, open: merged.stopping_in(cut, end_of_slots) }
  merged.stopping_in(from, cut)
}

// ## Making rules

// Whether these are fully combined rules for some of the packets, and the rest can't make them any
// fewer.
pub spec fn Layers.begin_with(self, rules: [Rule]) -> Bool {
  is_compact(rules)
    and (every packet: Packet {
      if admits(rules, packet) { @has(packet) }
    })
    and @widen_none(rules)
    and @join_none(rules)
}

// What the rules leave out is on higher ports than theirs, and doesn't touch them.
spec fn Layers.widen_none(self, rules: [Rule]) -> Bool {
  every done: Packet, later: Packet {
    if admits(rules, done) and @has(later) and not admits(rules, later) { leaves_gap(done, later) }
  }
}

// No earlier address that the rules leave out has ports that end where a rule's do.
spec fn Layers.join_none(self, rules: [Rule]) -> Bool {
  every rule in rules {
    every later: Packet {
      if @has(later) and not admits(rules, later) and is_beside(later, rule) {
        later.port < 65_535 and @has(Packet { ..later, port: later.port + 1 })
      }
    }
  }
}

spec fn is_beside(packet: Packet, rule: Rule) -> Bool {
  packet.protocol == rule.protocol
    and packet.port == rule.ports.last
    and position(packet.source) <= position(rule.sources.last)
}

// Returns the rules that admit these packets. They depend only on what's admitted, so rewording a
// policy doesn't disturb any host. It stops once it's over the limit.
pub fn Layers.rules(self, limit: Size, work: Int = usual_work) -> List<Rule> {
  claim @begin_with(result)
  claim result.size > limit or every packet: Packet { admits(result, packet) == @has(packet) }

  var rules = List<Rule>(), sweep = Sweep {}
  cuts = @cuts(work)
  for at, cut in cuts {
    invariant rules.size <= limit and @have_reached(sweep, rules)
    invariant at == 0 or sweep.cut == cuts[at - 1]

    spec before = sweep
    slice = @next_slice(edit sweep, cut)
    more = slice.rules(limit - rules.size)
    proof @add_slice(before, slice, sweep, rules, more)
    rules.append(more)
    if rules.size > limit { return rules }
  }

  rules
}

// Whether these are the rules for all of the slices so far.
spec fn Layers.have_reached(self, sweep: Sweep, rules: [Rule]) -> Bool {
  is_compact(rules)
    and (every rule in rules { stop(service_of(rule)) < sweep.cut })
    and (every packet: Packet {
      @has(packet) == (admits(rules, packet) or @remains(sweep, packet))
    })
    and every done: Packet, later: Packet {
      if admits(rules, done) and @remains(sweep, later) { leaves_gap(done, later) }
    }
}

proof fn Layers.add_slice(
  self,
  before: Sweep,
  slice: Allowed,
  after: Sweep,
  rules: [Rule],
  more: [Rule],
) {
  require @have_reached(before, rules) and @is_slice(before, slice, after) and is_compact(more)
  require every rule in more { before.cut <= stop(service_of(rule)) < after.cut }
  require every packet: Packet {
    if admits(more, packet) { slice.has(packet) }
  }

  require every packet: Packet {
    if slice.has(packet) and not admits(more, packet) { ends_before(more, packet.source) }
  }

  claim @begin_with(rules + more)
  claim if every packet: Packet { slice.has(packet) == admits(more, packet) } {
    @have_reached(after, rules + more)
  }

  prove every packet: Packet {
    admits(rules + more, packet) == (admits(rules, packet) or admits(more, packet))
  }

  prove every a in rules {
    every b in more { are_apart(a, b) and are_apart(b, a) }
  } by {
    stay_apart(a, b)
  }

  prove every rule in rules + more {
    every later: Packet {
      if @has(later) and not admits(rules + more, later) and is_beside(later, rule) {
        later.port < 65_535 and @has(Packet { ..later, port: later.port + 1 })
      }
    }
  }
}

proof fn stay_apart(a: Rule, b: Rule) {
  require stop(service_of(a)) < stop(service_of(b))
  require every done: Packet, later: Packet {
    if a.admits(done) and b.admits(later) { leaves_gap(done, later) }
  }

  claim are_apart(a, b) and are_apart(b, a)

  spec source = if position(a.sources.first) < position(b.sources.first) {
    b.sources.first
  } else {
    a.sources.first
  }

  spec done = Packet { protocol: a.protocol, source, port: a.ports.last }
  spec later = Packet { protocol: b.protocol, source, port: b.ports.first }
  prove if a.admits(done) and b.admits(later) { leaves_gap(done, later) }
}

// Cuts out of these rules whatever isn't allowed. It stops once it's over the limit.
pub fn Layers.trim(self, rules: [Rule], limit: Size, work: Int = usual_work) -> List<Rule> {
  claim every packet: Packet {
    if admits(result, packet) { admits(rules, packet) and @has(packet) }
  }

  claim result.size > limit or every packet: Packet {
    if admits(rules, packet) and @has(packet) { admits(result, packet) }
  }

  claim has_no_repeats(result)

  var kept = Set<Rule>(), sweep = Sweep {}
  cuts = @cuts(work)
  for at, cut in cuts {
    invariant at == 0 or sweep.cut == cuts[at - 1]
    invariant every packet: Packet {
      if any piece in kept { piece.admits(packet) } { admits(rules, packet) and @has(packet) }
    }

    invariant every packet: Packet {
      if @remains(sweep, packet) { @has(packet) }
    }

    invariant every rule in rules {
      every packet: Packet {
        if rule.admits(packet) and @has(packet) {
          (sweep.cut < stop(service_of(rule)) and @remains(sweep, packet))
            or any piece in kept { piece.admits(packet) }
        }
      }
    }

    if kept.size > limit { return kept.keys() }
    passing = rules.filter(rule => start(service_of(rule)) < cut < stop(service_of(rule)))
    ending = rules.filter(rule => sweep.cut < stop(service_of(rule)) <= cut)
    slice = @next_slice(edit sweep, cut)
    pieces = slice.trim(passing, limit)
    if pieces.size > limit { return pieces }
    kept.extend(pieces)

    // Waiting for the open services to stop would break a rule up wherever they differ beyond it.
    last_pieces = slice.union(copy sweep.open).trim(ending, limit)
    if last_pieces.size > limit { return last_pieces }
    kept.extend(last_pieces)
  }

  kept.keys()
}
