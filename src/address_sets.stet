// Sets of IP addresses, each kept as the fewest ranges.
import addr { Addr }
import server/store
import ./ranges { Addresses, is_at_most, is_just_before, position, sort_key }

pub spec fn in_ranges(given: [Addresses], address: Addr) -> Bool {
  any range in given {
    position(range.first) <= position(address) <= position(range.last)
  }
}

// This claim is tested whenever a set is read from the disk, so it compares only neighbors.
pub type AddressSet { pub readonly ranges: List<Addresses> }
  claim every i in 1..@ranges.size { leaves_gap(@ranges[i - 1], @ranges[i]) }

pub AddressSet is store.Row

// Whether `b` comes after `a`, and doesn't touch it.
fn leaves_gap(a: Addresses, b: Addresses) -> Bool {
  claim result == (position(a.last) + 1 < position(b.first))

  not is_at_most(b.first, a.last) and not is_just_before(a.last, b.first)
}

pub proof fn ranges_are_apart(set: AddressSet) {
  claim every i in 0..set.ranges.size {
    every j in i + 1..set.ranges.size {
      position(set.ranges[i].last) + 1 < position(set.ranges[j].first)
    }
  }
}

pub fn AddressSet.of(given: [Addresses]) -> AddressSet {
  claim every address: Addr {
    in_ranges(result.ranges, address) == in_ranges(given, address)
  }

  in_order = given.sorted_by(range => sort_key(range.first))
  var joined = List<Addresses>()
  for at, range in in_order {
    invariant every address: Addr {
      in_ranges(joined, address) == in_ranges(in_order[..at], address)
    }

    invariant if joined.last() is some(previous) {
      every later in in_order[at..] { position(previous.first) <= position(later.first) }
    }

    if joined.last() is some(previous) and not leaves_gap(previous, range) {
      if is_at_most(previous.last, range.last) {
        joined[joined.size - 1] = Addresses { first: previous.first, last: range.last }
      }
    } else {
      joined.push(range)
    }
  }

  AddressSet { ranges: joined }
}

pub fn AddressSet.of_each(given: [Addr]) -> AddressSet {
  claim every address: Addr { in_ranges(result.ranges, address) == given.has(address) }

  AddressSet.of(given.map(address => Addresses { first: address, last: address }))
}

pub fn AddressSet.has(self, address: Addr) -> Bool {
  claim result == in_ranges(@ranges, address)

  @ranges.get(@count_below(address)) is some(range) and range.has(address)
}

// How many of the ranges end before this address.
fn AddressSet.count_below(self, address: Addr) -> Size {
  claim result <= @ranges.size
  claim every i in 0..@ranges.size {
    (i < result) == (position(@ranges[i].last) < position(address))
  }

  proof ranges_are_apart(self)
  @ranges.partition_point(range => not is_at_most(address, range.last))
}

pub fn AddressSet.without(self, other: AddressSet) -> AddressSet {
  claim every address: Addr {
    in_ranges(result.ranges, address)
      == (in_ranges(@ranges, address) and not in_ranges(other.ranges, address))
  }

  AddressSet.of(@ranges.flat_map(range => other.gaps_in(range)))
}

// Returns the parts of `whole` that aren't in the set.
pub fn AddressSet.gaps_in(self, whole: Addresses) -> List<Addresses> {
  claim every address: Addr {
    in_ranges(result, address) == (whole.has(address) and not in_ranges(@ranges, address))
  }

  var gaps = List<Addresses>(), rest = whole
  for at in @count_below(whole.first)..@ranges.size {
    invariant every address: Addr {
      (in_ranges(gaps, address) or (rest.has(address) and not in_ranges(@ranges[at..], address)))
        == (whole.has(address) and not in_ranges(@ranges, address))
    }

    range = @ranges[at]
    if not is_at_most(range.first, rest.last) { break }
    if rest.below(range.first) is some(gap) { gaps.push(gap) }
    rest = rest.above(range.last) else return gaps
  }

  gaps.push(rest)
  gaps
}
