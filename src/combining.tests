import ./layers { Layer }
import ./sample_rules { Small, SmallRule, count_admitting, parse_rule, parse_rules }

// Each rule has to have one source.
fn allowed_by(rules: [Rule]) -> Allowed {
  var by_source = Map<Addresses, List<Service>>()
  for rule in rules {
    by_source.get_or_insert(rule.sources, []).push(service_of(rule))
  }

  Allowed.of(by_source.map((sources, given) => Run {
    sources,
    services: Frozen.of(join_ports(given)),
  }))
}

fn combine(rules: [Rule]) -> List<Rule> {
  allowed_by(rules).rules(1000).sorted_by(rule => rule.sort_key())
}

test "neighboring addresses and ports are combined" {
  rules = parse_rules("tcp 10.0.1.0 81, tcp 10.0.0.255 80-81, tcp 10.0.1.0 80, tcp 10.0.1.0 80")
  expect combine(rules) == parse_rules("tcp 10.0.0.255-10.0.1.0 80-81")
}

test "rules aren't combined across a gap, a protocol or a family" {
  rules = parse_rules(
    each(
      "tcp 10.0.0.1 80, tcp 10.0.0.3 80",
      "tcp 10.0.0.1 80, tcp 10.0.0.1 82",
      "tcp 10.0.0.1 80, tcp 10.0.0.2 81",
      "tcp 10.0.0.1 80, udp 10.0.0.1 81",
      "tcp 255.255.255.255 80, tcp :: 80",
    )
  )

  expect combine(rules) == rules
}

test "combined rules admit the same packets, by one rule each, and can't be combined further" (
  small: List<SmallRule>,
) {
  given = small.map(each => each.rule())
  combined = combine(given)
  var singles = List<Rule>()
  for protocol in Protocol.all {
    for source in 0..=7 {
      for port in 0..=7 {
        is_admitted = count_admitting(given, protocol, source, port) > 0
        expect count_admitting(combined, protocol, source, port) == if is_admitted { 1 } else { 0 }
        if is_admitted {
          singles.push(parse_rule("{protocol.name} 0.0.0.{source} {port}"))
        }
      }
    }
  }

  expect combine(singles) == combined
  for a in combined {
    for b in combined {
      touch = a.protocol == b.protocol and a.ports.first <= b.ports.first <= a.ports.last + 1
      expect a == b or (not (touch and a.sources == b.sources) and join(a, b) is none)
    }
  }
}

test "the limit counts rules once they're combined" (small: List<SmallRule>) {
  allowed = allowed_by(small.map(each => each.rule()))
  whole = allowed.rules(1000)
  expect allowed.rules(whole.size) == whole
  for limit in 0..whole.size { expect allowed.rules(limit).size > limit }
}

test "trimming leaves the rules that are allowed as they were" (small: List<SmallRule>) {
  given = small.map(each => each.rule())
  rules = combine(given)
  expect allowed_by(given + parse_rules("tcp 0.0.0.7 1-6, udp 0.0.0.3 4")).trim(rules, 1000)
    == rules
}

// The rules give just its services.
data SmallLayer { ends: List<(Small, Small)>, rules: List<SmallRule> }

fn SmallLayer.layer(self) -> Layer {
  given = @ends.map(((a, b)) => Addresses { first: :v4(u32(min(a, b))), last: :v4(u32(max(a, b))) })
  Layer {
    sources: Frozen.of(AddressSet.of(given)),
    services: Frozen.of(join_ports(@rules.map(each => service_of(each.rule())))),
  }
}

test "networks that overlap give the same rules as their addresses would, one by one" (
  small: List<SmallLayer>,
) {
  given = small.map(each => each.layer())
  var singles = List<Rule>()
  for number in 0..=7 {
    sources = Addresses { first: :v4(u32(number)), last: :v4(u32(number)) }
    for layer in given.filter(layer => layer.sources.has(sources.first)) {
      for service in layer.services.items {
        singles.push(Rule { protocol: service.protocol, sources, ports: service.ports })
      }
    }
  }

  expect layers.merge(given).rules(1000).sorted_by(rule => rule.sort_key()) == combine(singles)
}

test "leaving out addresses gives the same rules as if they'd never been allowed" (
  small: List<SmallRule>,
  numbers: List<Small>,
) {
  given = small.map(each => each.rule())
  left_out = numbers.map(number => Addresses { first: :v4(u32(number)), last: :v4(u32(number)) })
  rules = allowed_by(given).without(AddressSet.of(left_out)).rules(1000)
  expect rules.sorted_by(rule => rule.sort_key())
    == combine(given.filter(rule => not left_out.has(rule.sources)))
}
