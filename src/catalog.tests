import ./names { Labels }
import ./state { Application, Host }

// A set of labels has a bit for each.
type Bits = Int where 1 <= it <= 31

fn labels_of(bits: Bits) -> Selector {
  [0, 1, 2, 3, 4].filter(bit => (bits & (1 << bit)) != 0).map<Label>(bit => "l{bit}")
}

test "a catalog finds what trying every application would" (
  selectors: List<Bits>,
  hosts: List<Bits>,
) {
  var state = State {}
  for at, bits in selectors {
    application = Application { labels: labels_of(bits), owners: [], allow: [], revision: 0 }
    state.applications.put("a{at}", application)
  }

  for at, bits in hosts {
    state.hosts.put("h{at}", Host {
      token_hash: "{at}",
      labels: Frozen.of<Labels>(labels_of(bits)),
    })
  }

  all_labels = hosts.map(bits => Frozen.of<Labels>(labels_of(bits)))
  var whole = Catalog(state), narrow = Catalog.for_hosts(state, all_labels)
  for labels in all_labels {
    expected = policies.applications_of(state, labels)
    expect whole.applications_of(state, labels).value == expected
    expect narrow.applications_of(state, narrow.used(labels)).value == expected
  }
}
