// These run up to the end of each family, and carry from one half of an IPv6 address to the other.
const places: List<Addr> = [
  :v4(0),
  :v4(1),
  :v4(2),
  :v4(3),
  :v4(u32.max_value() - 1),
  :v4(u32.max_value()),
  :v6(0, 0),
  :v6(0, 1),
  :v6(0, u64.max_value()),
  :v6(1, 0),
  :v6(1, 1),
  :v6(u64.max_value(), u64.max_value()),
]

type Place = Int where 0 <= it <= 5
data Small { is_v6: Bool, one_end: Place, other_end: Place }

fn Small.range(self) -> Addresses {
  start = if @is_v6 { 6 } else { 0 }
  Addresses {
    first: places[start + min(@one_end, @other_end)],
    last: places[start + max(@one_end, @other_end)],
  }
}

test "what's left of a set has just the right addresses, in the fewest ranges" (
  given: List<Small>,
  taken: List<Small>,
) {
  (kept, removed) = (given.map(each => each.range()), taken.map(each => each.range()))
  left = AddressSet.of(kept).without(AddressSet.of(removed))
  neighbors =
    places.filter_map(place => place.next()) + places.filter_map(place => place.previous())
  for address in places + neighbors {
    expect left.has(address)
      == (kept.any(range => range.has(address)) and not removed.any(range => range.has(address)))
  }

  for range in left.ranges {
    if range.last.next() is some(next) { expect not left.has(next) }
    expect left.ranges.count(other => other.has(range.first)) == 1
  }
}
