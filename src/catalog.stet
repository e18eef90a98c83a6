// Finds the applications of many hosts at once, without trying every application on each of them.
import ./names { Label, Labels }
import ./policies { picks, runs }
import ./state { Selector, State }

data Entry { name: Text, selector: Selector }

// Each application is filed under the least common of its labels.
pub type Catalog { filed: Map<Label, List<Entry>>, in_use: Set<Label> }

// Whether it has each application that a host could run if it had only labels from `among`. If
// that's none, a host may have any.
pub spec fn Catalog.is_for(self, state: State, among: Set<Label>?) -> Bool {
  @is_true_to(state) and every name: Text { @covers(state, among, name) }
}

spec fn Catalog.is_true_to(self, state: State) -> Bool {
  every _, entries in @filed {
    every entry in entries { state.applications.row(entry.name)?.labels == entry.selector }
  }
}

spec fn Catalog.covers(self, state: State, among: Set<Label>?, name: Text) -> Bool {
  selector = state.applications.row(name)?.labels else return true
  if are_among(selector, among) {
    (every label in selector { @in_use.has(label) }) and any label in selector {
      @filed.get(label) is some(entries) and entries.has(Entry { name, selector })
    }
  } else {
    true
  }
}

pub fn are_among(labels: [Label], among: Set<Label>?) -> Bool {
  among is not some(given) or labels.all(label => given.has(label))
}

pub fn Catalog.new(state: State, among: Set<Label>?) -> Catalog {
  claim result.is_for(state, among)

  var catalog = Catalog { filed: Map(), in_use: Set() }
  for row in state.applications.all() {
    invariant catalog.is_true_to(state)
    invariant every name: Text {
      _rest.rows_left().has(name) or catalog.covers(state, among, name)
    }

    if not row.read(application => are_among(application.labels, among)) { continue }
    selector = row.read(application => application.labels)
    catalog.in_use.extend(selector)
    catalog.filed.get_or_insert(least_common(state, selector), [])
      .push(Entry { name: row.key(), selector })
  }

  catalog
}

// Applications count as well as hosts, since those that are looked up may all have been retired.
fn least_common(state: State, selector: Selector) -> Label {
  claim selector.has(result)

  selector.min_by(label => {
    (state.hosts.count_by(it => it.label, label) + 1)
      * state.applications.count_by(it => it.label, label)
  }) else panic("a selector has a label")
}

// Leaves out the labels that make no difference to what a host runs.
pub fn Catalog.used(self, labels: [Label]) -> List<Label> {
  labels.filter(label => @in_use.has(label))
}

// Gives the same list as `policies.applications_of`.
pub fn Catalog.applications_of(self, labels: [Label]) -> List<Text> {
  claim every name: Text { result.has(name) == @finds(labels, labels, name) }

  var found = Set<Text>()
  for at, label in labels {
    invariant every name: Text { found.has(name) == @finds(labels[..at], labels, name) }

    entries = @filed.get(label) else continue
    spec before = found
    for count, entry in entries {
      invariant every name: Text {
        found.has(name) == (before.has(name) or is_picked(entries[..count], labels, name))
      }

      if picks(entry.selector, labels) { found.add(entry.name) }
    }
  }

  found.keys().sorted()
}

// Whether the application is filed under one of `under`, and picks a host with these labels.
pub spec fn Catalog.finds(self, under: [Label], labels: [Label], name: Text) -> Bool {
  any label in under {
    @filed.get(label) is some(entries) and is_picked(entries, labels, name)
  }
}

spec fn is_picked(entries: [Entry], labels: [Label], name: Text) -> Bool {
  any entry in entries { entry.name == name and picks(entry.selector, labels) }
}

// The labels that a host uses pick the same applications as all of its labels, and the catalog
// finds just those.
pub proof fn Catalog.is_exact(self, state: State, among: Set<Label>?, labels: Labels) {
  require @is_for(state, among) and are_among(labels, among)

  spec used = @used(labels)
  claim every name: Text {
    if state.applications.row(name) is some(application) {
      runs(used, application) == runs(labels, application)
    }
  }

  claim every name: Text {
    @finds(used, used, name)
      == (state.applications.row(name) is some(application) and runs(used, application))
  }
}

// A catalog for hosts that aren't known beforehand. Those that use the same labels share an answer.
pub type Finder { catalog: Catalog, known: Map<List<Label>, Frozen<List<Text>>> = Map() }
  claim every used, names in @known {
    every name: Text { names.has(name) == @catalog.finds(used, used, name) }
  }

pub spec fn Finder.is_for(self, state: State) -> Bool { @catalog.is_for(state, none) }

pub fn Finder.new(state: State) -> Finder {
  claim result.is_for(state)

  Finder { catalog: Catalog(state, none) }
}

// Returns the labels that pick the same applications as these do.
pub fn Finder.used(self, state: State, labels: Labels) -> Labels {
  proved require @is_for(state)
  claim every name: Text {
    if state.applications.row(name) is some(application) {
      runs(result, application) == runs(labels, application)
    }
  }

  @catalog.used(labels)
}

// Gives the same list as `policies.applications_of`.
pub fn Finder.applications_of(edit self, state: State, labels: Labels) -> Frozen<List<Text>> {
  proved require @is_for(state)
  claim @is_for(state)
  claim every name: Text {
    result.has(name)
      == (state.applications.row(name) is some(application) and runs(labels, application))
  }

  proof @catalog.is_exact(state, none, labels)
  used = @catalog.used(labels)
  if @known.get(used) is some(names) { return names }
  names = Frozen.of(@catalog.applications_of(used))
  @known[used] = names
  names
}
