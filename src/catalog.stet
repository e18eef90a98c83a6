// Finds which applications hosts run, without trying every application on each of them. A request
// about many hosts makes a `Catalog`, and asks it about them all. One about a single host calls
// `policies.applications_of`, which is quicker than making a catalog.
import ./names { Label, Labels }
import ./policies { picks, runs }
import ./state { Selector, State }

data Entry { name: Text, selector: Selector }

// Each application is filed under the least common of its labels. `known` has the answers so far,
// which hosts share if they use the same labels.
pub type Catalog {
  filed: Map<Label, List<Entry>> = Map(),
  in_use: Set<Label> = Set(),
  known: Map<List<Label>, Frozen<List<Text>>> = Map(),
}
  claim every used, names in @known {
    every name: Text { names.has(name) == @finds(used, used, name) }
  }

// Whether it can be asked about any host.
pub spec fn Catalog.is_for(self, state: State) -> Bool {
  @is_true_to(state) and every name: Text { @covers(state, name) }
}

// Whether it can be asked about a host with these labels.
pub spec fn Catalog.is_for_host(self, state: State, labels: [Label]) -> Bool {
  @is_true_to(state) and every name: Text {
    if is_run(state, labels, name) { @covers(state, name) }
  }
}

spec fn is_run(state: State, labels: [Label], name: Text) -> Bool {
  state.applications.row(name) is some(application) and runs(labels, application)
}

spec fn Catalog.is_true_to(self, state: State) -> Bool {
  every _, entries in @filed {
    every entry in entries { state.applications.row(entry.name)?.labels == entry.selector }
  }
}

spec fn Catalog.covers(self, state: State, name: Text) -> Bool {
  selector = state.applications.row(name)?.labels else return true
  (every label in selector { @in_use.has(label) }) and any label in selector {
    @filed.get(label) is some(entries) and entries.has(Entry { name, selector })
  }
}

pub fn Catalog.new(state: State) -> Catalog {
  claim result.is_for(state)

  Catalog.of_those(state, _ => true)
}

// Files only the applications that these hosts could run, which is far quicker if they're few.
pub fn Catalog.for_hosts(state: State, hosts: [Frozen<Labels>]) -> Catalog {
  claim every labels in hosts { result.is_for_host(state, labels) }

  given = Set.of(hosts.flat_map(labels => labels.value))
  Catalog.of_those(state, selector => selector.all(label => given.has(label)))
}

fn Catalog.of_those(state: State, is_wanted: pure fn(Selector) -> Bool) -> Catalog {
  claim result.is_true_to(state)
  claim every name: Text {
    if state.applications.row(name) is some(application) and is_wanted(application.labels) {
      result.covers(state, name)
    }
  }

  var catalog = Catalog {}
  for row in state.applications.all() {
    invariant catalog.known.is_empty() and catalog.is_true_to(state)
    invariant every name: Text {
      if state.applications.row(name) is some(application) and is_wanted(application.labels) {
        _rest.rows_left().has(name) or catalog.covers(state, name)
      }
    }

    if not row.read(application => is_wanted(application.labels)) { continue }
    selector = row.read(application => application.labels)
    catalog.in_use.extend(selector)
    catalog.filed.get_or_insert(least_common(state, selector), [])
      .push(Entry { name: row.key(), selector })
  }

  catalog
}

// Applications count as well as hosts, since those that are looked up may all have been retired.
fn least_common(state: State, selector: Selector) -> Label {
  claim selector.has(result)

  selector.min_by(label => {
    (state.hosts.count_by(it => it.label, label) + 1)
      * state.applications.count_by(it => it.label, label)
  }) else panic("a selector has a label")
}

// Leaves out the labels that make no difference to what a host runs.
pub fn Catalog.used(self, labels: [Label]) -> List<Label> {
  labels.filter(label => @in_use.has(label))
}

// Gives the same list as `policies.applications_of`.
pub fn Catalog.applications_of(edit self, state: State, labels: Labels) -> Frozen<List<Text>> {
  proved require @is_for_host(state, labels)
  claim identical(self, Catalog { ..old self, known: @known })
  claim every name: Text {
    result.has(name)
      == (state.applications.row(name) is some(application) and runs(labels, application))
  }

  proof @is_exact(state, labels)
  used = @used(labels)
  if @known.get(used) is some(names) { return names }
  names = Frozen.of(@search(used))
  @known[used] = names
  names
}

fn Catalog.search(self, labels: [Label]) -> List<Text> {
  claim every name: Text { result.has(name) == @finds(labels, labels, name) }

  var found = Set<Text>()
  for at, label in labels {
    invariant every name: Text { found.has(name) == @finds(labels[..at], labels, name) }

    entries = @filed.get(label) else continue
    spec before = found
    for count, entry in entries {
      invariant every name: Text {
        found.has(name) == (before.has(name) or is_picked(entries[..count], labels, name))
      }

      if picks(entry.selector, labels) { found.add(entry.name) }
    }
  }

  found.keys().sorted()
}

// Whether the application is filed under one of `under`, and picks a host with these labels.
spec fn Catalog.finds(self, under: [Label], labels: [Label], name: Text) -> Bool {
  any label in under {
    @filed.get(label) is some(entries) and is_picked(entries, labels, name)
  }
}

spec fn is_picked(entries: [Entry], labels: [Label], name: Text) -> Bool {
  any entry in entries { entry.name == name and picks(entry.selector, labels) }
}

// The labels that a host uses pick the same applications as all of its labels, and the catalog
// finds just those.
pub proof fn Catalog.is_exact(self, state: State, labels: Labels) {
  require @is_for_host(state, labels)

  spec used = @used(labels)
  claim every name: Text {
    if state.applications.row(name) is some(application) {
      runs(used, application) == runs(labels, application)
    }
  }

  claim every name: Text {
    @finds(used, used, name)
      == (state.applications.row(name) is some(application) and runs(used, application))
  }
}
