// Ranges of ports and of IP addresses. Both include their ends.
import addr { Addr }

pub type Port = Int where 1 <= it <= 65_535

// Written as "443" or "8000-8010".
pub data Ports { first: Port, last: Port } where first <= last

pub fn Ports.has(self, number: Int) -> Bool { @first <= number <= @last }

pub fn Ports.overlap(self, other: Ports) -> Ports? {
  (first, last) = (max(@first, other.first), min(@last, other.last))
  if first <= last { Ports { first, last } } else { none }
}

pub Ports is Shown {
  fn text(self) -> Text {
    if @first == @last { "{@first}" } else { "{@first}-{@last}" }
  }
}

pub Ports is FromText {
  misfit = "must be a port from 1 to 65535, or a range such as 8000-8010"

  fn read(text: Str) -> Ports? {
    (start, end) = text.cut('-')
    (first, last) = (try parse_port(start), try parse_port(end else start))
    if first <= last { Ports { first, last } } else { none }
  }
}

fn parse_port(text: Str) -> Port? {
  if text.bytes.all(byte => byte.is_digit()) { Port.of(try text.to_int()) } else { none }
}

// An address's place on one line of numbers. The gap after the last IPv4 address keeps it from
// being a neighbor of the first IPv6 one.
pub spec fn position(address: Addr) -> Int {
  match address {
    :v4(number) => Int(number)
    :v6(high, low) => (1 << 33) + Int(high) * (1 << 64) + Int(low)
  }
}

pub type AddressKey = (Bool, u64, u64)

// Sorts addresses as `position` does. No two have the same key.
pub fn sort_key(address: Addr) -> AddressKey {
  match address {
    :v4(number) => (false, 0, u64(number))
    :v6(high, low) => (true, high, low)
  }
}

pub fn is_at_most(a: Addr, b: Addr) -> Bool {
  claim result == (position(a) <= position(b))

  sort_key(a) <= sort_key(b)
}

pub fn is_just_before(a: Addr, b: Addr) -> Bool {
  claim result == (position(a) + 1 == position(b))

  match (a, b) {
    (:v4(number), :v4(next)) => next > 0 and number == next - 1
    (:v6(high, low), :v6(next_high, next_low)) => if next_low > 0 {
      high == next_high and low == next_low - 1
    } else {
      next_high > 0 and high == next_high - 1 and low == u64.max_value()
    }
    else => false
  }
}

// Written as "10.0.0.4" or "10.0.0.4-10.0.0.6". A network such as "10.0.0.4/31" is read too, since
// firewalls list a range that way when they can.
pub data Addresses { first: Addr, last: Addr } where is_range(first, last)

fn is_range(first: Addr, last: Addr) -> Bool {
  (first is :v4(_)) == (last is :v4(_)) and is_at_most(first, last)
}

pub fn Addresses.has(self, address: Addr) -> Bool {
  claim result == (position(@first) <= position(address) <= position(@last))

  is_at_most(@first, address) and is_at_most(address, @last)
}

// Returns one range in place of two, if `next` starts just after this one ends.
pub fn Addresses.joined(self, next: Addresses) -> Addresses? {
  claim match result {
    some(both) =>
      both.first == @first and both.last == next.last and is_just_before(@last, next.first)
    none => not is_just_before(@last, next.first)
  }

  if is_just_before(@last, next.first) {
    Addresses { first: @first, last: next.last }
  } else {
    none
  }
}

pub fn Addresses.overlap(self, other: Addresses) -> Addresses? {
  claim every address: Addr {
    (result is some(both) and both.has(address)) == (@has(address) and other.has(address))
  }

  first = if is_at_most(@first, other.first) { other.first } else { @first }
  last = if is_at_most(@last, other.last) { @last } else { other.last }
  if is_at_most(first, last) { Addresses { first, last } } else { none }
}

// Returns the part of the range that comes before `limit`.
pub fn Addresses.below(self, limit: Addr) -> Addresses? {
  claim match result {
    some(part) =>
      part.first == @first and position(part.last) == min(position(@last), position(limit) - 1)
    none => position(limit) <= position(@first)
  }

  if is_at_most(limit, @first) { return none }
  if not is_at_most(limit, @last) { return self }
  Addresses { first: @first, last: limit.previous() else panic("it's after another address") }
}

// Returns the part of the range that comes after `limit`.
pub fn Addresses.above(self, limit: Addr) -> Addresses? {
  claim match result {
    some(part) =>
      part.last == @last and position(part.first) == max(position(@first), position(limit) + 1)
    none => position(@last) <= position(limit)
  }

  if is_at_most(@last, limit) { return none }
  if not is_at_most(@first, limit) { return self }
  Addresses { first: limit.next() else panic("it's before another address"), last: @last }
}

pub Addresses is Shown {
  fn text(self) -> Text {
    if @first == @last { "{@first}" } else { "{@first}-{@last}" }
  }
}

pub Addresses is FromText {
  misfit = "must be an IP address, a range such as 10.0.0.4-10.0.0.6 or a network"

  fn read(text: Str) -> Addresses? {
    (first, last) = match text.cut('-') {
      (start, some(end)) => (try addr.parse(start), try addr.parse(end))
      (_, none) => {
        network = try addr.parse_net(text)
        (network.first, network.last())
      }
    }

    if is_range(first, last) { Addresses { first, last } } else { none }
  }
}
