test "a range of ports reads back" (ports: Ports) { expect Ports.read("{ports}") == ports }

test "a range of addresses reads back" (a: Addr, b: Addr) {
  for (first, last) in [(a, a), (a, b), (b, a)] {
    if not is_range(first, last) { continue }
    range = Addresses { first, last }
    expect Addresses.read("{range}") == range
  }
}

test "bad ports are refused" {
  expect Ports.read(each("", "0", "65536", "9-8", "-1", "1-", "+1", "1-2-3", " 1", "ssh")) is none
}

test "bad addresses are refused" {
  text = each("", "10.0.0", "10.0.0.2-10.0.0.1", "10.0.0.1-::1", "10.0.0.1/24", "10.0.0.1-")
  expect Addresses.read(text) is none
}

test "a network is the same as its range" {
  expect Addresses.read("10.0.0.4/31")?.text() == "10.0.0.4-10.0.0.5"
  expect Addresses.read("2001:DB8:0::1/128")?.text() == "2001:db8::1"
}

test "neighbors and order agree with the standard library's" (a: Addr, b: Addr) {
  expect is_just_before(a, b) == (a.next() == b)
  expect is_at_most(a, b) == not b.is_before(a)
  if a.next() is some(next) { expect is_just_before(a, next) }
}

expect not is_just_before(:v4(u32.max_value()), :v6(0, 0))
expect is_just_before(:v6(7, u64.max_value()), :v6(8, 0))
