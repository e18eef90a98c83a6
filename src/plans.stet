// What a host is told to do with the rules that it has reported.
import ./firewall { Changes, Packet, Rule, admits, has_no_repeats }
import ./names { Label, Labels }
import ./policies { needs_over, should_admit }
import ./state { State }

// `rules` is what the host has once it has made the changes. `is_whole` is false if its desired
// rules are over the limit. It then gains nothing, but still loses what's no longer allowed.
pub type Plan {
  pub readonly rules: List<Rule>,
  pub readonly changes: Changes,
  pub readonly is_whole: Bool,
  takes_away: Bool,  // This is false if each removed rule gives way to a wider one.
  edition: Int,      // of the state that it was worked out from
}
  claim @changes.add.size <= policies.max_rules
  claim @takes_away or every packet: Packet {
    if admits(@changes.remove, packet) { admits(@rules, packet) }
  }

// Whether it takes from the host a packet that the policies allow.
pub spec fn Plan.cuts_off(self, state: State, labels: [Label]) -> Bool {
  any packet: Packet {
    should_admit(state, labels, packet)
      and admits(@changes.remove, packet)
      and not admits(@rules, packet)
  }
}

pub spec fn Plan.is_from(self, state: State) -> Bool { @edition == state.edition }

// Whether it may take away access that has been granted since it was worked out.
pub fn Plan.is_stale(self, state: State) -> Bool {
  claim result or @is_from(state) or every labels: Labels { not @cuts_off(state, labels) }

  @takes_away and @edition != state.edition
}

// The most pairs of rules that `still_holds` compares, which takes about as long as a large plan.
const max_pairs = 10_000_000

// Whether it takes away nothing that this later state allows. It says no if it can't easily tell.
pub fn Plan.still_holds(self, state: State, labels: [Label]) -> Bool {
  claim if result { not @cuts_off(state, labels) }

  desired = policies.desired_rules(state, labels) else return false
  gained = firewall.changes(@rules, desired).add
  gained.size * @changes.remove.size <= max_pairs and gained.all(rule => {
    @changes.remove.all(gone => rule.overlap(gone) is not some(both) or is_covered(both, @rules))
  })
}

// Tests pass a small one.
pub type Limit = Size where it <= policies.max_rules

pub fn of(
  state: State,
  labels: [Label],
  installed: [Rule],
  limit: Limit = policies.max_rules,
) -> Plan {
  claim every rule: Rule {
    result.rules.has(rule)
      == ((installed.has(rule) or result.changes.add.has(rule))
        and not result.changes.remove.has(rule))
  }

  // Whatever it had and however large the fleet is, it's left admitting nothing else.
  claim every packet: Packet {
    if admits(result.rules, packet) { should_admit(state, labels, packet) }
  }

  claim result.is_whole or every packet: Packet {
    if admits(result.rules, packet) { admits(installed, packet) }
  }

  // So the limit counts the rules that the host really ends up with.
  claim has_no_repeats(result.rules)
  claim result.is_from(state) and result.rules.size <= limit
  claim result.is_whole or needs_over(state, labels, limit)

  // It gets all that it should. If that's too many rules, it keeps what it had, as far as that
  // fits.
  claim every packet: Packet {
    if should_admit(state, labels, packet) and not admits(result.rules, packet) {
      not result.is_whole and (not admits(installed, packet) or result.rules.size == limit)
    }
  }

  if policies.desired_rules(state, labels, limit) is some(rules) {
    return between(state, installed, rules, is_whole: true)
  }

  between(state, installed, still_allowed(state, labels, installed, limit), is_whole: false)
}

fn between(state: State, installed: [Rule], take rules: List<Rule>, is_whole: Bool) -> Plan {
  proved require rules.size <= policies.max_rules

  changes = firewall.changes(installed, rules)
  takes_away = not changes.remove.all(rule => is_covered(rule, rules))
  Plan { rules, changes, is_whole, takes_away, edition: state.edition }
}

// Looks for a rule with the same ports and at least the same sources. It may miss one if `rules`
// aren't in order, which only costs some time.
fn is_covered(rule: Rule, rules: [Rule]) -> Bool {
  claim if result {
    every packet: Packet {
      if rule.admits(packet) { admits(rules, packet) }
    }
  }

  after = rules.partition_point(each => each.sort_key() <= rule.sort_key())
  rules[..after].last() is some(wider)
    and wider.protocol == rule.protocol
    and wider.ports == rule.ports
    and wider.sources.has(rule.sources.first)
    and wider.sources.has(rule.sources.last)
}

fn still_allowed(state: State, labels: [Label], installed: [Rule], limit: Size) -> List<Rule> {
  claim result.size <= limit and has_no_repeats(result)
  claim every packet: Packet {
    if admits(result, packet) {
      admits(installed, packet) and should_admit(state, labels, packet)
    }
  }

  claim every packet: Packet {
    if admits(installed, packet) and should_admit(state, labels, packet) {
      admits(result, packet) or result.size == limit
    }
  }

  var rules = policies.allowed_to(state, labels).trim(installed, limit)
  rules.truncate(limit)
  rules
}
