// Reads a rule such as "tcp 10.0.0.1 80".
fn parse_rule(text: Str) -> Rule {
  [protocol, sources, ports] = text.words().list() else panic("a rule has three words")
  Rule {
    protocol: Protocol.from_name(protocol) else panic("bad protocol"),
    sources: Addresses.read(sources) else panic("bad sources"),
    ports: Ports.read(ports) else panic("bad ports"),
  }
}

fn parse_rules(text: Str) -> List<Rule> { text.split(',').map(part => parse_rule(part)) }

test "neighboring addresses and ports are combined" {
  rules = parse_rules("tcp 10.0.1.0 81, tcp 10.0.0.255 80-81, tcp 10.0.1.0 80, tcp 10.0.1.0 80")
  expect combine(rules) == parse_rules("tcp 10.0.0.255-10.0.1.0 80-81")
}

test "rules aren't combined across a gap, a protocol or a family" {
  rules = parse_rules(
    each(
      "tcp 10.0.0.1 80, tcp 10.0.0.3 80",
      "tcp 10.0.0.1 80, tcp 10.0.0.1 82",
      "tcp 10.0.0.1 80, tcp 10.0.0.2 81",
      "tcp 10.0.0.1 80, udp 10.0.0.1 81",
      "tcp 255.255.255.255 80, tcp :: 80",
    )
  )

  expect combine(rules) == rules
}

// A world that's small enough for generated rules to touch, and for every packet to be tried.
type Small = Int where 1 <= it <= 6
data SmallRule { protocol: Protocol, source: Small, one_end: Small, other_end: Small }

fn SmallRule.rule(self) -> Rule {
  (first, last) = (min(@one_end, @other_end), max(@one_end, @other_end))
  parse_rule("{@protocol.name} 0.0.0.{@source} {first}-{last}")
}

fn count_admitting(rules: [Rule], protocol: Protocol, source: Int, port: Int) -> Int {
  rules.count(rule => {
    rule.protocol == protocol and rule.sources.has(:v4(u32(source))) and rule.ports.has(port)
  })
}

test "combined rules admit the same packets, by one rule each, and can't be combined further" (
  small: List<SmallRule>,
) {
  given = small.map(each => each.rule())
  combined = combine(given)
  var singles = List<Rule>()
  for protocol in Protocol.all {
    for source in 0..=7 {
      for port in 0..=7 {
        is_admitted = count_admitting(given, protocol, source, port) > 0
        expect count_admitting(combined, protocol, source, port) == if is_admitted { 1 } else { 0 }
        if is_admitted {
          singles.push(parse_rule("{protocol.name} 0.0.0.{source} {port}"))
        }
      }
    }
  }

  expect combine(singles) == combined
  for a in combined {
    for b in combined {
      expect a == b or (join(a, b, :ports) is none and join(a, b, :sources) is none)
    }
  }
}

test "the first closed port is found" (small: List<SmallRule>, wanted: SmallRule) {
  (rules, rule) = (small.map(each => each.rule()), wanted.rule())
  var closed = List<Port>()
  for port in rule.ports.first..=rule.ports.last {
    if count_admitting(rules, rule.protocol, wanted.source, port) == 0 { closed.push(port) }
  }

  open = openings_for(rules, rule.sources.first)
  expect open.first_closed(rule.protocol, rule.ports) == closed.first()
}
