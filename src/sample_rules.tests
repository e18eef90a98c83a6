// Helpers for the tests that work on rules without a server.
import ./firewall { Protocol, Rule }
import ./ranges { Addresses, Ports }

// Reads a rule such as "tcp 10.0.0.1 80".
pub fn parse_rule(text: Str) -> Rule {
  [protocol, sources, ports] = text.words().list() else panic("a rule has three words")
  Rule {
    protocol: Protocol.from_name(protocol) else panic("bad protocol"),
    sources: Addresses.read(sources) else panic("bad sources"),
    ports: Ports.read(ports) else panic("bad ports"),
  }
}

pub fn parse_rules(text: Str) -> List<Rule> { text.split(',').map(part => parse_rule(part)) }

// A world that's small enough for generated rules to touch, and for every packet to be tried.
pub type Small = Int where 1 <= it <= 6
pub data SmallRule { protocol: Protocol, source: Small, one_end: Small, other_end: Small }

pub fn SmallRule.rule(self) -> Rule {
  (first, last) = (min(@one_end, @other_end), max(@one_end, @other_end))
  parse_rule("{@protocol.name} 0.0.0.{@source} {first}-{last}")
}

pub fn count_admitting(rules: [Rule], protocol: Protocol, source: Int, port: Int) -> Int {
  rules.count(rule => {
    rule.protocol == protocol and rule.sources.has(:v4(u32(source))) and rule.ports.has(port)
  })
}
