import ./sample_rules { SmallRule, count_admitting }

test "the first closed port is found" (small: List<SmallRule>, wanted: SmallRule) {
  (rules, rule) = (small.map(each => each.rule()), wanted.rule())
  var closed = List<Port>()
  for port in rule.ports.first..=rule.ports.last {
    if count_admitting(rules, rule.protocol, wanted.source, port) == 0 { closed.push(port) }
  }

  open = openings_for(rules, rule.sources.first)
  expect open.first_closed(rule.protocol, rule.ports) == closed.first()
}
