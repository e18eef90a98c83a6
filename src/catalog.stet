// Finds the applications of many hosts at once, without trying every application on each of them.
import ./names { Label }
import ./policies { picks }
import ./state { Selector, State }

data Entry { name: Text, selector: Selector }

// Each application is filed under the one of its labels that the fewest hosts have.
pub type Catalog { filed: Map<Label, List<Entry>>, in_use: Set<Label> }

// Whether it has each application that a host could run if it had only labels from `among`.
pub spec fn Catalog.is_for(self, state: State, among: Set<Label>) -> Bool {
  @is_true_to(state) and every name: Text { @covers(state, among, name) }
}

spec fn Catalog.is_true_to(self, state: State) -> Bool {
  every _, entries in @filed {
    every entry in entries { state.applications.row(entry.name)?.labels == entry.selector }
  }
}

spec fn Catalog.covers(self, state: State, among: Set<Label>, name: Text) -> Bool {
  selector = state.applications.row(name)?.labels else return true
  if every label in selector { among.has(label) } {
    (every label in selector { @in_use.has(label) }) and any label in selector {
      @filed.get(label) is some(entries) and entries.has(Entry { name, selector })
    }
  } else {
    true
  }
}

pub fn Catalog.new(state: State, among: Set<Label>) -> Catalog {
  claim result.is_for(state, among)

  var catalog = Catalog { filed: Map(), in_use: Set() }
  for row in state.applications.all() {
    invariant catalog.is_true_to(state)
    invariant every name: Text {
      _rest.rows_left().has(name) or catalog.covers(state, among, name)
    }

    if not row.read(application => application.labels.all(label => among.has(label))) { continue }
    selector = row.read(application => application.labels)
    catalog.in_use.extend(selector)
    catalog.filed.get_or_insert(policies.rarest_label(state, selector), [])
      .push(Entry { name: row.key(), selector })
  }

  catalog
}

// Leaves out the labels that make no difference to what a host runs.
pub fn Catalog.used(self, labels: [Label]) -> List<Label> {
  labels.filter(label => @in_use.has(label))
}

// Gives the same list as `policies.applications_of`.
pub fn Catalog.applications_of(self, labels: [Label]) -> List<Text> {
  claim every name: Text {
    result.has(name) == any label in labels {
      @filed.get(label) is some(entries)
        and any entry in entries { entry.name == name and picks(entry.selector, labels) }
    }
  }

  var found = Set<Text>()
  for label in labels {
    for entry in @filed.get(label) else continue {
      if picks(entry.selector, labels) { found.add(entry.name) }
    }
  }

  found.keys().sorted()
}
