test "a range's block is around each of its addresses" (a: Addr, b: Addr, c: Addr) {
  [first, middle, last] =
    [a, b, c].sorted_by(address => ranges.sort_key(address)) else panic("there are three")
  if (first is :v4(_)) != (last is :v4(_)) { return }
  for address in [first, middle, last] {
    expect around(address).has(holding(Addresses { first, last }))
  }
}

expect Addresses.read("0.0.2.0/28").map(range => holding(range)) == (1, 0, 2)
expect Addresses.read("::/0").map(range => holding(range)) == (16, 0, 0)
