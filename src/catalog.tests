import ./names { Labels }
import ./state { Application, Host }

// A set of labels has a bit for each.
type Bits = Int where 1 <= it <= 31

fn labels_of(bits: Bits) -> Selector {
  [0, 1, 2, 3, 4].filter(bit => (bits & (1 << bit)) != 0).map<Label>(bit => "l{bit}")
}

test "a catalog finds what trying every application would" (
  selectors: List<Bits>,
  hosts: List<Bits>,
) {
  var state = State {}
  for at, bits in selectors {
    application = Application { labels: labels_of(bits), owners: [], allow: [], revision: 0 }
    state.applications.put("a{at}", application)
  }

  for at, bits in hosts {
    state.hosts.put("h{at}", Host {
      token_hash: "{at}",
      labels: Frozen.of<Labels>(labels_of(bits)),
    })
  }

  catalog = Catalog(state, Set.of(hosts.flat_map(bits => labels_of(bits))))
  var finder = Finder(state)
  for bits in hosts {
    labels = labels_of(bits)
    expect finder.applications_of(state, labels).value == policies.applications_of(state, labels)
    expect catalog.applications_of(catalog.used(labels)) == policies.applications_of(state, labels)
  }
}
