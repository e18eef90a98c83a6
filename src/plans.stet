// What a host is told to do with the rules that it has reported.
import ./firewall { Changes, Packet, Rule, admits }
import ./names { Label }
import ./policies { needs_over, should_admit }
import ./state { State }

// `rules` is what the host has once it has made the changes. `is_whole` is false if its desired
// rules are over the limit. It then gains nothing, but still loses what's no longer allowed.
pub data Plan { rules: List<Rule>, changes: Changes, is_whole: Bool }

pub fn of(
  state: State,
  labels: [Label],
  installed: [Rule],
  limit: Size = policies.max_rules,
) -> Plan {
  claim every rule: Rule {
    result.rules.has(rule)
      == ((installed.has(rule) or result.changes.add.has(rule))
        and not result.changes.remove.has(rule))
  }

  // Whatever it had and however large the fleet is, it's left admitting nothing else.
  claim every packet: Packet {
    if admits(result.rules, packet) { should_admit(state, labels, packet) }
  }

  claim result.is_whole or every packet: Packet {
    if admits(result.rules, packet) { admits(installed, packet) }
  }

  claim result.rules.size <= limit
  claim result.is_whole or needs_over(state, labels, limit)

  // It gets all that it should. If that's too many rules, it keeps what it had, as far as that
  // fits.
  claim every packet: Packet {
    if should_admit(state, labels, packet) and not admits(result.rules, packet) {
      not result.is_whole and (not admits(installed, packet) or result.rules.size == limit)
    }
  }

  desired = policies.desired_rules(state, labels, limit)
  is_whole = desired is not none
  rules = desired else still_allowed(state, labels, installed, limit)
  Plan { changes: firewall.changes(installed, rules), rules, is_whole }
}

fn still_allowed(state: State, labels: [Label], installed: [Rule], limit: Size) -> List<Rule> {
  claim result.size <= limit
  claim every packet: Packet {
    if admits(result, packet) {
      admits(installed, packet) and should_admit(state, labels, packet)
    }
  }

  claim every packet: Packet {
    if admits(installed, packet) and should_admit(state, labels, packet) {
      admits(result, packet) or result.size == limit
    }
  }

  var rules = policies.allowed_by(state, policies.permits_to(state, labels)).trim(installed, limit)
  rules.truncate(limit)
  rules
}
