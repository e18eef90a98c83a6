// Runs generated steps against the real server, and after each one compares its answers with a slow
// model that tries every packet. The world is small, so that addresses and ports often touch.
import json
import server/scenarios { as_user, day, move_clock }
import ./firewall { Protocol, Rule }
import ./scenes { Machine, admin, enroll, policy, report, rules_at, with_server }

type HostId = Int where 0 <= it <= 3
type App = Int where 0 <= it <= 2
type SmallPort = Int where 1 <= it <= 3

// Each family's addresses are consecutive, and carry from one part into the next.
const addresses: List<Text> = [
  "10.0.0.254", "10.0.0.255", "10.0.1.0", "10.0.1.1",
  "fd00::ffff:ffff:ffff:ffff", "fd00:0:0:1::", "fd00:0:0:1::1",
]

type Place = Int where 0 <= it <= 6  // in `addresses`

// A set of labels has a bit for each.
type LabelBits = Int where 0 <= it <= 7
type SelectorBits = Int where 1 <= it <= 7

fn label_names(bits: Int) -> List<Text> {
  var names = List<Text>()
  for bit in 0..3 {
    if (bits & (1 << bit)) != 0 { names.push("l{bit}") }
  }

  names
}

data Wish { from: App, protocol: Protocol, one_end: SmallPort, other_end: SmallPort }

fn Wish.first(self) -> Int { min(@one_end, @other_end) }
fn Wish.last(self) -> Int { max(@one_end, @other_end) }

type Step =
  | label(HostId, LabelBits)
  | move(HostId, Place, Place)
  | check_in(HostId)
  | hold_up(HostId, Place)
  | deliver(HostId, is_newest: Bool)
  | lose_rules(HostId)
  | replace_token(HostId)
  | replace(HostId)
  | define(App, SelectorBits)
  | remove(App)
  | set_policy(App, Wish, Wish)
  | clear_policy(App)
  | connect(HostId, Place, Protocol, SmallPort)
  | usual_traffic
  | wait_four_days

// Each is a source, a protocol and a port.
type Packets = Set<(Int, Protocol, Int)>

data ModelHost {
  labels: Int = 0,
  wanted: List<Int> = [],
  held: List<Int> = [],
  is_contested: Bool = false,
  confirmed: Packets = Set(),
  generation: Int = 0,  // how many hosts have had its name before
  sequence: Int? = none,
}

// A check-in that's still on its way, and whose agent has given up on it.
data HeldUp { id: Int, sender: Machine, wanted: List<Int>, is_revoked: Bool = false }

data ModelApp { selector: Int, wishes: List<Wish> = [] }

// A kind of connection, by the labels at each end.
data Kind { from: Int, to: Int, protocol: Protocol, port: Int }
data Party { id: Int, generation: Int }

// A host at one end of a connection, with all the labels that it has had since it was last there.
data End { party: Party, labels: List<Int> }

// A connection between the applications that two hosts ran.
data Between { from: List<Int>, to: List<Int>, protocol: Protocol, port: Int }

data Seen { kind: Kind, source: End, target: End, day: Int, as_reported: Between }

data Model {
  hosts: List<ModelHost>,
  apps: List<ModelApp?>,
  seen: List<Seen> = [],  // every connection that was ever reported
  held_up: List<HeldUp> = [],
  today: Int = 0,
}

fn Model.runs(self, labels: Int, id: Int) -> Bool {
  @apps[id] is some(app) and (labels & app.selector) == app.selector
}

fn Model.apps_of(self, labels: Int) -> List<Int> { [0, 1, 2].filter(id => @runs(labels, id)) }

fn Model.between(self, kind: Kind) -> Between {
  Between {
    from: @apps_of(kind.from),
    to: @apps_of(kind.to),
    protocol: kind.protocol,
    port: kind.port,
  }
}

fn Model.allows(self, between: Between) -> Bool {
  between.to.any(id => {
    @apps[id] is some(app) and app.wishes.any(wish => {
      between.from.has(wish.from)
        and wish.protocol == between.protocol
        and wish.first() <= between.port <= wish.last()
    })
  })
}

fn Model.allowed_from(self, source: ModelHost, target: ModelHost) -> Packets {
  var packets = Packets()
  for protocol in Protocol.all {
    for port in 1..=3 {
      kind = Kind { from: source.labels, to: target.labels, protocol, port }
      if not @allows(@between(kind)) { continue }
      for place in source.held { packets.add((place, protocol, port)) }
    }
  }

  packets
}

fn Model.allowed_to(self, target: ModelHost) -> Packets {
  var packets = Packets()
  for source in @hosts { packets.add_all(@allowed_from(source, target)) }
  packets
}

fn Model.waiting_for(self, host: ModelHost) -> List<Text> {
  var names = List<Text>()
  for id, target in @hosts {
    if not target.confirmed.has_all(@allowed_from(host, target)) { names.push("h{id}") }
  }

  names
}

fn Model.is_ready(self, host: ModelHost) -> Bool {
  not (@apps_of(host.labels).is_empty() or host.held.is_empty() or host.is_contested)
    and @waiting_for(host).is_empty()
}

fn admitted(rules: [Rule]) -> Packets {
  var packets = Packets()
  for rule in rules {
    first = addresses.find("{rule.sources.first}") else panic("no host ever had that address")
    last = addresses.find("{rule.sources.last}") else panic("no host ever had that address")
    for place in first..=last {
      for port in rule.ports.first..=rule.ports.last { packets.add((place, rule.protocol, port)) }
    }
  }

  packets
}

// h0's agent doesn't number its check-ins.
fn new_machine(id: Int) -> Machine {
  Machine { client: enroll("h{id}", []), addresses: [], sequence: if id == 0 { none } else { 0 } }
}

fn Model.believe(edit self, id: Int, sender: Machine, wanted: List<Int>) {
  @hosts[id].held = []
  @hosts[id].held = wanted.filter(place => not @hosts.any(host => host.held.has(place)))
  @hosts[id].is_contested = @hosts[id].held != wanted
  @hosts[id].confirmed = admitted(sender.installed).intersection(@allowed_to(@hosts[id]))
  @hosts[id].sequence = sender.sequence
}

fn check_in(edit model: Model, edit machine: Machine, id: Int) {
  wanted = model.hosts[id].wanted
  machine.addresses = wanted.map(place => addresses[place])
  installed = machine.installed
  machine.check_in()
  model.believe(id, Machine { ..machine, installed }, wanted)
  expect admitted(machine.installed) == model.allowed_to(model.hosts[id])
}

fn deliver(edit model: Model, late: HeldUp) {
  reply = late.sender.report()
  if late.is_revoked {
    expect reply.status() == 401
  } else if late.sender.sequence is some(number)
      and model.hosts[late.id].sequence is some(last)
      and number <= last {
    expect reply.status() == 409 and reply.text_at("error") == "superseded"
  } else {
    expect reply.status() == 200
    model.believe(late.id, late.sender, late.wanted)
  }
}

fn Model.revoke(edit self, id: Int) {
  @hosts[id].sequence = none
  for edit late in @held_up {
    if late.id == id { late.is_revoked = true }
  }
}

data Warning is json.Json {
  from: List<Text>,
  protocol: Protocol,
  port: Int,
  source_host: Text,
  target_host: Text,
}

fn Between.warning(self, source: Int, target: Int) -> Warning {
  Warning {
    from: @from.map(id => "a{id}"),
    protocol: @protocol,
    port: @port,
    source_host: "h{source}",
    target_host: "h{target}",
  }
}

fn Model.party(self, id: Int) -> Party { Party { id, generation: @hosts[id].generation } }

fn Model.relabel(edit self, id: Int, labels: Int) {
  @hosts[id].labels = labels
  party = @party(id)
  for edit seen in @seen {
    if seen.source.party == party { seen.source.labels.push(labels) }
    if seen.target.party == party { seen.target.labels.push(labels) }
  }
}

fn Model.connect(edit self, kind: Kind, source_id: Int, target_id: Int) {
  source = End { party: @party(source_id), labels: [kind.from] }
  target = End { party: @party(target_id), labels: [kind.to] }
  for edit seen in @seen {
    if seen.kind == kind and seen.source.party == source.party { seen.source = source }
    if seen.kind == kind and seen.target.party == target.party { seen.target = target }
  }

  @seen.push(Seen { kind, source, target, day: @today, as_reported: @between(kind) })
}

// The recent connections, each with the warnings that could stand for it. Any source of a kind of
// connection counts as having reached any of its targets. Nothing that's done to a host takes one
// away, but a later label counts only if some application uses it.
fn Model.by_labels(self) -> List<(Between, Set<Warning>)> {
  var found = Map<Kind, Set<Warning>>()
  var in_use = 0
  for app in @apps { in_use = in_use | (app?.selector else 0) }
  recent = @seen.filter(seen => @today - seen.day < 7)
  for a in recent {
    for b in recent.filter(seen => seen.kind == a.kind) {
      for from in a.source.labels {
        for to in b.target.labels {
          kind = Kind { ..a.kind, from: from & in_use, to: to & in_use }
          warning = @between(kind).warning(a.source.party.id, b.target.party.id)
          found.get_or_insert(kind, Set()).add(warning)
        }
      }

      warning = @between(a.kind).warning(a.source.party.id, b.target.party.id)
      found.get_or_insert(a.kind, Set()).add(warning)
    }
  }

  found.entry_list().map(entry => (@between(entry.key), entry.value))
}

// The same connections, between the applications that made them. Nothing that's done to an
// application takes one away, and nor does a later report.
fn Model.by_applications(self) -> List<(Between, Set<Warning>)> {
  var found = Map<Between, Set<Warning>>()
  for seen in @seen.filter(seen => @today - seen.day < 7) {
    warning = seen.as_reported.warning(seen.source.party.id, seen.target.party.id)
    found.get_or_insert(seen.as_reported, Set()).add(warning)
  }

  // One that's found by its labels may stand for another between the same applications.
  for (between, warnings) in @by_labels() {
    if edit found.get(between) is some(choices) { choices.add_all(warnings) }
  }

  found.entry_list().map(entry => (entry.key, entry.value))
}

// Each of these connections has a warning in the list, and there are no others.
fn expect_warnings(listed: Str, connections: [Set<Warning>]) {
  warnings = Set.of(json.decode<List<Warning>>(listed))
  for choices in connections { expect warnings.has_any(choices) }
  for warning in warnings { expect connections.any(choices => choices.has(warning)) }
}

fn policy_of(wishes: [Wish]) -> Text {
  policy(wishes.map(wish => "a{wish.from} {wish.protocol.name} {wish.first()}-{wish.last()}"))
}

// Returns the status that saving the policy should get too.
fn test_policy(model: Model, id: Int, wishes: List<Wish>) -> Int {
  reply = admin().post("/applications/a{id}/policy/test", policy_of(wishes))
  is_known = wishes.all(wish => model.apps[wish.from] is not none)
  expect reply.status() == if model.apps[id] is none { 404 } else if is_known { 200 } else { 400 }
  if reply.status() != 200 { return reply.status() }

  var after = copy model, cut_off = List<Set<Warning>>(), never_allowed = List<Set<Warning>>()
  if edit after.apps[id] is some(app) { app.wishes = wishes }
  for (between, warnings) in model.by_labels() + model.by_applications() {
    if after.allows(between) { continue }
    if model.allows(between) {
      cut_off.push(warnings)
    } else if between.to.has(id) {
      never_allowed.push(warnings)
    }
  }

  expect_warnings(reply.json_at("cut_off"), cut_off)
  expect_warnings(reply.json_at("never_allowed"), never_allowed)
  200
}

fn set_policy(edit model: Model, id: Int, wishes: List<Wish>) {
  status = test_policy(model, id, wishes)
  expect admin().put("/applications/a{id}/policy", policy_of(wishes)).status() == status
  if status != 200 { return }
  if edit model.apps[id] is some(app) { app.wishes = wishes }
}

fn remove_application(edit model: Model, id: Int) {
  is_named = [0, 1, 2].any(other => {
    other != id and model.apps[other] is some(app) and app.wishes.any(wish => wish.from == id)
  })

  expect admin().delete("/applications/a{id}").status()
    == if model.apps[id] is none { 404 } else if is_named { 409 } else { 204 }
  if not is_named { model.apps[id] = none }
}

fn take_step(edit model: Model, edit machines: List<Machine>, step: Step) {
  match step {
    :label(id, labels) => {
      model.relabel(id, labels)
      body = json.object().put("labels", label_names(labels)).finish()
      expect admin().put("/hosts/h{id}/labels", body).status() == 200
    }
    :move(id, a, b) => {
      model.hosts[id].wanted = [a, b]
      check_in(edit model, edit machines[id], id)
    }
    :check_in(id) => check_in(edit model, edit machines[id], id)
    :hold_up(id, place) => {
      machines[id].next_attempt()
      sender = Machine { ..machines[id], addresses: [addresses[place]] }
      model.held_up.push(HeldUp { id, sender, wanted: [place] })
    }
    :deliver(id, is_newest) => {
      found = if is_newest {
        model.held_up.find_last_where(late => late.id == id)
      } else {
        model.held_up.find_where(late => late.id == id)
      }

      late = model.held_up.remove(found else return)
      deliver(edit model, late)
    }
    :lose_rules(id) => machines[id].installed = []
    :replace_token(id) => {
      machines[id].client = as_user("h{id}").with_login(admin().post("/hosts/h{id}/token", ""))
      model.revoke(id)
    }
    :replace(id) => {
      expect admin().delete("/hosts/h{id}").status() == 204
      expect report(machines[id].client, []).status() == 401
      model.revoke(id)
      model.hosts[id] = ModelHost { generation: model.hosts[id].generation + 1 }
      machines[id] = new_machine(id)
    }
    :define(id, selector) => {
      body = json.object().put("labels", label_names(selector)).put("owners", List<Text>()).finish()
      expect admin().put("/applications/a{id}", body).status()
        == if model.apps[id] is none { 201 } else { 200 }
      model.apps[id] = ModelApp { selector, wishes: model.apps[id]?.wishes else [] }
    }
    :remove(id) => remove_application(edit model, id)
    :set_policy(id, a, b) => set_policy(edit model, id, [a, b])
    :clear_policy(id) => set_policy(edit model, id, [])
    :connect(id, place, protocol, port) => {
      expect machines[id].accept(addresses[place], port, protocol).status() == 200
      source = model.hosts.find_where(host => host.held.has(place)) else return
      kind = Kind { from: model.hosts[source].labels, to: model.hosts[id].labels, protocol, port }
      model.connect(kind, source, id)
    }
    :usual_traffic => for usual in usual_connections { take_step(edit model, edit machines, usual) }
    :wait_four_days => {
      move_clock(day * 4)
      model.today += 4
    }
  }
}

fn compare(model: Model) {
  for id, host in model.hosts {
    expect admitted(rules_at(admin().get("/hosts/h{id}/rules"), "rules")) == model.allowed_to(host)
    status = admin().get("/hosts/h{id}")
    expect status.json_at("ready") == "{model.is_ready(host)}"
    expect status.json_at("waiting_for") == json.encode(model.waiting_for(host))
    expect json.parse(status.body).at("sequence").opt_int() == host.sequence
  }

  for id in 0..3 { _ = test_policy(model, id, []) }
}

// How much each application's test looks at, and how much it lists.
fn sizes_of_tests(model: Model) -> List<(Int, Int, Int)> {
  [0, 1, 2].filter(id => model.apps[id] is not none).map(id => {
    reply = admin().post("/applications/a{id}/policy/test", policy([]))
    (reply.int_at("checked"), reply.int_at("cut_off.size"), reply.int_at("never_allowed.size"))
  })
}

fn expect_unused_labels_to_add_nothing(model: Model) {
  before = sizes_of_tests(model)
  for id, host in model.hosts {
    body = json.object().put("labels", label_names(host.labels) + ["id={id}"]).finish()
    expect admin().put("/hosts/h{id}/labels", body).status() == 200
  }

  expect sizes_of_tests(model) == before
}

const usual_connections: List<Step> = [
  :connect(2, 0, :tcp, 2),
  :connect(2, 5, :tcp, 2),
  :connect(3, 4, :udp, 1),
]

// Each run starts with a fleet that's already at work. h0 and h1 run a0, h2 runs a1, and h3 runs
// all three, since a2 takes two labels.
fn opening_steps() -> List<Step> {
  low = Wish { from: 0, protocol: :tcp, one_end: 1, other_end: 2 }
  high = Wish { from: 1, protocol: :tcp, one_end: 2, other_end: 3 }
  [
    :define(0, 1),
    :define(1, 2),
    :define(2, 3),
    :label(0, 1),
    :label(1, 1),
    :label(2, 2),
    :label(3, 3),
    :set_policy(1, low, high),
    :set_policy(2, Wish { ..low, protocol: :udp }, Wish { ..high, from: 2 }),
    :move(0, 0, 4),
    :move(1, 1, 5),
    :move(2, 3, 3),
    :move(3, 2, 2),
    :check_in(2),
    :check_in(2),
    :check_in(3),
    :hold_up(2, 3),
    :hold_up(3, 2),
    :usual_traffic,
  ]
}

test "the server agrees with a model that tries every packet" (steps: List<Step>) with scenarios {
  set_time_limit(20m)
  with_server(() => {
    var machines = List.filled_by(4, id => new_machine(id))
    var model = Model { hosts: List.filled(4, ModelHost {}), apps: [none, none, none] }
    for step in opening_steps() { take_step(edit model, edit machines, step) }
    compare(model)
    for step in steps {
      take_step(edit model, edit machines, step)
      compare(model)
    }

    for late in replace(edit model.held_up, []) { deliver(edit model, late) }
    compare(model)
    expect_unused_labels_to_add_nothing(model)
  })
}
