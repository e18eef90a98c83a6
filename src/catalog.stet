// Finds the applications of many hosts at once, without trying every application on each of them.
import ./names { Label, Labels }
import ./policies { picks, runs }
import ./state { Selector, State }

data Entry { name: Text, selector: Selector }

// Each application is filed under the one of its labels that the fewest hosts have.
pub type Catalog { filed: Map<Label, List<Entry>>, in_use: Set<Label> }

// Whether it has each application that a host could run if it had only labels from `among`.
pub spec fn Catalog.is_for(self, state: State, among: Set<Label>) -> Bool {
  @is_true_to(state) and every name: Text { @covers(state, among, name) }
}

spec fn Catalog.is_true_to(self, state: State) -> Bool {
  every _, entries in @filed {
    every entry in entries { state.applications.row(entry.name)?.labels == entry.selector }
  }
}

spec fn Catalog.covers(self, state: State, among: Set<Label>, name: Text) -> Bool {
  selector = state.applications.row(name)?.labels else return true
  if every label in selector { among.has(label) } {
    (every label in selector { @in_use.has(label) }) and any label in selector {
      @filed.get(label) is some(entries) and entries.has(Entry { name, selector })
    }
  } else {
    true
  }
}

pub fn Catalog.new(state: State, among: Set<Label>) -> Catalog {
  claim result.is_for(state, among)

  var catalog = Catalog { filed: Map(), in_use: Set() }
  for row in state.applications.all() {
    invariant catalog.is_true_to(state)
    invariant every name: Text {
      _rest.rows_left().has(name) or catalog.covers(state, among, name)
    }

    if not row.read(application => application.labels.all(label => among.has(label))) { continue }
    selector = row.read(application => application.labels)
    catalog.in_use.extend(selector)
    catalog.filed.get_or_insert(policies.rarest_label(state, selector), [])
      .push(Entry { name: row.key(), selector })
  }

  catalog
}

// Leaves out the labels that make no difference to what a host runs.
pub fn Catalog.used(self, labels: [Label]) -> List<Label> {
  labels.filter(label => @in_use.has(label))
}

// Gives the same list as `policies.applications_of`.
pub fn Catalog.applications_of(self, labels: [Label]) -> List<Text> {
  claim every name: Text { result.has(name) == @finds(labels, labels, name) }

  var found = Set<Text>()
  for at, label in labels {
    invariant every name: Text { found.has(name) == @finds(labels[..at], labels, name) }

    entries = @filed.get(label) else continue
    spec before = found
    for count, entry in entries {
      invariant every name: Text {
        found.has(name) == (before.has(name) or is_picked(entries[..count], labels, name))
      }

      if picks(entry.selector, labels) { found.add(entry.name) }
    }
  }

  found.keys().sorted()
}

// Whether the application is filed under one of `under`, and picks a host with these labels.
pub spec fn Catalog.finds(self, under: [Label], labels: [Label], name: Text) -> Bool {
  any label in under {
    @filed.get(label) is some(entries) and is_picked(entries, labels, name)
  }
}

spec fn is_picked(entries: [Entry], labels: [Label], name: Text) -> Bool {
  any entry in entries { entry.name == name and picks(entry.selector, labels) }
}

// The labels that a host uses pick the same applications as all of its labels, and the catalog
// finds just those.
pub proof fn Catalog.is_exact(self, state: State, among: Set<Label>, labels: Labels) {
  require @is_for(state, among) and every label in labels { among.has(label) }

  spec used = @used(labels)
  claim every name: Text {
    if state.applications.row(name) is some(application) {
      runs(used, application) == runs(labels, application)
    }
  }

  claim every name: Text {
    @finds(used, used, name)
      == (state.applications.row(name) is some(application) and runs(used, application))
  }
}
