// Runs generated steps against the real server, and after each one compares its answers with a slow
// model that tries every packet. The world is small, so that addresses and ports often touch.
import json
import server/scenarios { as_user, day, move_clock }
import ./firewall { Protocol, Rule }
import ./scenes { Machine, admin, enroll, policy, put_network, report, rules_at, with_server }

type HostId = Int where 0 <= it <= 3
type App = Int where 0 <= it <= 2
type Net = Int where 0 <= it <= 2
type SmallPort = Int where 1 <= it <= 3

// Each family's addresses are consecutive, and carry from one part into the next.
const addresses: List<Text> = [
  "10.0.0.254", "10.0.0.255", "10.0.1.0", "10.0.1.1",
  "fd00::ffff:ffff:ffff:ffff", "fd00:0:0:1::", "fd00:0:0:1::1", "fd00:0:0:1::2",
]

type Place = Int where 0 <= it <= 7  // in `addresses`
type PlaceBits = Int where 0 <= it <= 255

// A set of labels has a bit for each.
type LabelBits = Int where 0 <= it <= 7
type SelectorBits = Int where 1 <= it <= 7

fn label_names(bits: Int) -> List<Text> {
  var names = List<Text>()
  for bit in 0..3 {
    if (bits & (1 << bit)) != 0 { names.push("l{bit}") }
  }

  names
}

// In an application's `openings`, `from` is a network.
data Wish { from: App, protocol: Protocol, one_end: SmallPort, other_end: SmallPort }

fn Wish.first(self) -> Int { min(@one_end, @other_end) }
fn Wish.last(self) -> Int { max(@one_end, @other_end) }

type Step =
  | label(HostId, LabelBits)
  | move(HostId, Place, Place)
  | check_in(HostId)
  | hold_up(HostId, Place)
  | deliver(HostId, is_newest: Bool)
  | lose_rules(HostId)
  | replace_token(HostId)
  | replace(HostId)
  | define(App, SelectorBits)
  | remove(App)
  | set_policy(App, Wish, Wish)
  | clear_policy(App)
  | open(App, Wish, Wish)
  | save_network(Net, PlaceBits, spares_hosts: Bool, gives_way: Bool)
  | remove_network(Net)
  | connect(HostId, Place, Protocol, SmallPort)
  | usual_traffic
  | wait_four_days

// Each is a source, a protocol and a port.
type Packets = Set<(Int, Protocol, Int)>

data ModelHost {
  labels: Int = 0,
  wanted: List<Int> = [],
  held: List<Int> = [],
  is_contested: Bool = false,
  confirmed: Packets = Set(),
  generation: Int = 0,  // how many hosts have had its name before
  sequence: Int? = none,
}

// A check-in that's still on its way, and whose agent has given up on it.
data HeldUp { id: Int, sender: Machine, wanted: List<Int>, is_revoked: Bool = false }

data ModelApp { selector: Int, wishes: List<Wish> = [], openings: List<Wish> = [] }

// A kind of connection, by the labels at each end.
data Kind { from: Int, to: Int, protocol: Protocol, port: Int }
data Party { id: Int, generation: Int }

// A host at one end of a connection, with all the labels that it has had since it was last there.
data End { party: Party, labels: List<Int> }

// A connection between the applications that two hosts ran.
data Between { from: List<Int>, to: List<Int>, protocol: Protocol, port: Int }

data Seen { kind: Kind, source: End, target: End, day: Int, as_reported: Between }

// A connection from a network. `labels` are all that its target has had since, starting with those
// that it had then, and `ran` is what it ran then.
data Visit {
  place: Int,
  networks: List<Int>,
  protocol: Protocol,
  port: Int,
  target: Party,
  labels: List<Int>,
  ran: List<Int>,
  day: Int,
}

// A host that was retired with this place, which no host has had since.
data Departed { place: Int, party: Party, labels: Int, day: Int }

data Model {
  hosts: List<ModelHost>,
  apps: List<ModelApp?>,
  seen: List<Seen> = [],  // every connection that was ever reported
  visits: List<Visit> = [],
  networks: List<List<Int>> = [[], [], []],  // One that has no places doesn't exist.
  gives_way: List<Bool> = [false, false, false],
  retired: List<Int> = [],  // the places that hosts were retired with, while networks gave way
  departed: List<Departed> = [],
  held_up: List<HeldUp> = [],
  today: Int = 0,
}

fn Model.runs(self, labels: Int, id: Int) -> Bool {
  @apps[id] is some(app) and (labels & app.selector) == app.selector
}

fn Model.apps_of(self, labels: Int) -> List<Int> { [0, 1, 2].filter(id => @runs(labels, id)) }

fn Model.between(self, kind: Kind) -> Between {
  Between {
    from: @apps_of(kind.from),
    to: @apps_of(kind.to),
    protocol: kind.protocol,
    port: kind.port,
  }
}

fn Model.allows(self, between: Between) -> Bool {
  between.to.any(id => {
    @apps[id] is some(app) and app.wishes.any(wish => {
      between.from.has(wish.from)
        and wish.protocol == between.protocol
        and wish.first() <= between.port <= wish.last()
    })
  })
}

fn Model.allowed_from(self, source: ModelHost, target: ModelHost) -> Packets {
  var packets = Packets()
  for protocol in Protocol.all {
    for port in 1..=3 {
      kind = Kind { from: source.labels, to: target.labels, protocol, port }
      if not @allows(@between(kind)) { continue }
      for place in source.held { packets.add((place, protocol, port)) }
    }
  }

  packets
}

fn Model.including(self, place: Int) -> List<Int> {
  [0, 1, 2].filter(id => @networks[id].has(place))
}

fn Model.holders(self, place: Int) -> List<Int> {
  if @hosts.any(host => host.held.has(place)) { return [] }
  @including(place).filter(id => not (@gives_way[id] and @retired.has(place)))
}

fn Model.forget_retired(edit self) {
  @retired = @retired.filter(place => @including(place).any(id => @gives_way[id]))
}

fn Model.is_open(self, networks: [Int], apps: [Int], protocol: Protocol, port: Int) -> Bool {
  apps.any(id => {
    @apps[id] is some(app) and app.openings.any(wish => {
      networks.has(wish.from) and wish.protocol == protocol and wish.first() <= port <= wish.last()
    })
  })
}

fn Model.allowed_to(self, target: ModelHost) -> Packets {
  var packets = Packets()
  for source in @hosts { packets.add_all(@allowed_from(source, target)) }
  for place in 0..addresses.size {
    for protocol in Protocol.all {
      for port in 1..=3 {
        if @is_open(@holders(place), @apps_of(target.labels), protocol, port) {
          packets.add((place, protocol, port))
        }
      }
    }
  }

  packets
}

fn Model.waiting_for(self, host: ModelHost) -> List<Text> {
  var names = List<Text>()
  for id, target in @hosts {
    if not target.confirmed.has_all(@allowed_from(host, target)) { names.push("h{id}") }
  }

  names
}

fn Model.is_ready(self, host: ModelHost) -> Bool {
  not (@apps_of(host.labels).is_empty() or host.held.is_empty() or host.is_contested)
    and @waiting_for(host).is_empty()
}

fn admitted(rules: [Rule]) -> Packets {
  var packets = Packets()
  for rule in rules {
    first = addresses.find("{rule.sources.first}") else panic("no host ever had that address")
    last = addresses.find("{rule.sources.last}") else panic("no host ever had that address")
    for place in first..=last {
      for port in rule.ports.first..=rule.ports.last { packets.add((place, rule.protocol, port)) }
    }
  }

  packets
}

// h0's agent doesn't number its check-ins.
fn new_machine(id: Int) -> Machine {
  Machine { client: enroll("h{id}", []), addresses: [], sequence: if id == 0 { none } else { 0 } }
}

fn Model.believe(edit self, id: Int, sender: Machine, wanted: List<Int>) {
  @hosts[id].held = []
  @hosts[id].held = wanted.filter(place => {
    @including(place).all(network => @gives_way[network])
      and not @hosts.any(host => host.held.has(place))
  })

  @retired = @retired.filter(place => not @hosts[id].held.has(place))
  @departed = @departed.filter(gone => not @hosts[id].held.has(gone.place))
  @hosts[id].is_contested = @hosts[id].held != wanted
  @hosts[id].confirmed = admitted(sender.installed).intersection(@allowed_to(@hosts[id]))
  @hosts[id].sequence = sender.sequence
}

fn check_in(edit model: Model, edit machine: Machine, id: Int) {
  wanted = model.hosts[id].wanted
  machine.addresses = wanted.map(place => addresses[place])
  installed = machine.installed
  machine.check_in()
  model.believe(id, Machine { ..machine, installed }, wanted)
  expect admitted(machine.installed) == model.allowed_to(model.hosts[id])
}

fn deliver(edit model: Model, late: HeldUp) {
  reply = late.sender.report()
  if late.is_revoked {
    expect reply.status() == 401
  } else if late.sender.sequence is some(number)
      and model.hosts[late.id].sequence is some(last)
      and number <= last {
    expect reply.status() == 409 and reply.text_at("error") == "superseded"
  } else {
    expect reply.status() == 200
    model.believe(late.id, late.sender, late.wanted)
  }
}

fn Model.revoke(edit self, id: Int) {
  @hosts[id].sequence = none
  for edit late in @held_up {
    if late.id == id { late.is_revoked = true }
  }
}

data Warning is json.Json {
  from: List<Text>,
  protocol: Protocol,
  port: Int,
  source_host: Text = "",
  target_host: Text,
  source: Text = "",
  networks: List<Text> = [],
}

fn Between.warning(self, source: Int, target: Int) -> Warning {
  Warning {
    from: @from.map(id => "a{id}"),
    protocol: @protocol,
    port: @port,
    source_host: "h{source}",
    target_host: "h{target}",
  }
}

fn Model.party(self, id: Int) -> Party { Party { id, generation: @hosts[id].generation } }

fn Model.relabel(edit self, id: Int, labels: Int) {
  @hosts[id].labels = labels
  party = @party(id)
  for edit seen in @seen {
    if seen.source.party == party { seen.source.labels.push(labels) }
    if seen.target.party == party { seen.target.labels.push(labels) }
  }

  for edit visit in @visits {
    if visit.target == party { visit.labels.push(labels) }
  }
}

// The host that a connection from this place counts as from, and its labels.
fn Model.sender(self, place: Int) -> (Party, Int)? {
  if @hosts.find_where(host => host.held.has(place)) is some(id) {
    return (@party(id), @hosts[id].labels)
  }

  if not @holders(place).is_empty() { return none }
  gone = try @departed.first_where(each => each.place == place and @today - each.day < 7)
  (gone.party, gone.labels)
}

fn Model.connect(edit self, kind: Kind, sender: Party, target_id: Int) {
  source = End { party: sender, labels: [kind.from] }
  target = End { party: @party(target_id), labels: [kind.to] }
  for edit seen in @seen {
    if seen.kind == kind and seen.source.party == source.party { seen.source = source }
    if seen.kind == kind and seen.target.party == target.party { seen.target = target }
  }

  @seen.push(Seen { kind, source, target, day: @today, as_reported: @between(kind) })
}

// The recent connections, each with the warnings that could stand for it. Any source of a kind of
// connection counts as having reached any of its targets. Nothing that's done to a host takes one
// away, but a later label counts only if some application uses it.
fn Model.by_labels(self) -> List<(Between, Set<Warning>)> {
  var found = Map<Kind, Set<Warning>>()
  var in_use = 0
  for app in @apps { in_use = in_use | (app?.selector else 0) }
  recent = @seen.filter(seen => @today - seen.day < 7)
  for a in recent {
    for b in recent.filter(seen => seen.kind == a.kind) {
      for from in a.source.labels {
        for to in b.target.labels {
          kind = Kind { ..a.kind, from: from & in_use, to: to & in_use }
          warning = @between(kind).warning(a.source.party.id, b.target.party.id)
          found.get_or_insert(kind, Set()).add(warning)
        }
      }

      warning = @between(a.kind).warning(a.source.party.id, b.target.party.id)
      found.get_or_insert(a.kind, Set()).add(warning)
    }
  }

  found.entry_list().map(entry => (@between(entry.key), entry.value))
}

// The same connections, between the applications that made them. Nothing that's done to an
// application takes one away, and nor does a later report.
fn Model.by_applications(self) -> List<(Between, Set<Warning>)> {
  var found = Map<Between, Set<Warning>>()
  for seen in @seen.filter(seen => @today - seen.day < 7) {
    warning = seen.as_reported.warning(seen.source.party.id, seen.target.party.id)
    found.get_or_insert(seen.as_reported, Set()).add(warning)
  }

  // One that's found by its labels may stand for another between the same applications.
  for (between, warnings) in @by_labels() {
    if edit found.get(between) is some(choices) { choices.add_all(warnings) }
  }

  found.entry_list().map(entry => (entry.key, entry.value))
}

fn Visit.is_like(self, other: Visit) -> Bool {
  (@labels[0], @protocol, @port) == (other.labels[0], other.protocol, other.port)
    and @networks == other.networks
}

fn Model.visit(edit self, id: Int, place: Int, protocol: Protocol, port: Int) {
  (networks, labels) = (@holders(place), @hosts[id].labels)
  if networks.is_empty() { return }
  (target, ran) = (@party(id), @apps_of(labels))
  new = Visit { place, networks, protocol, port, target, labels: [labels], ran, day: @today }
  for edit visit in @visits {
    if visit.is_like(new) and visit.place == place and visit.target == target {
      visit.labels = [labels]
    }
  }

  @visits.push(new)
}

// One way of trying a visit, and the warning that it would give.
data Trial { networks: List<Int>, apps: List<Int>, warning: Warning }

// Tries the source of one visit with the target of another.
fn Model.trials(self, from: Visit, to: Visit) -> List<Trial> {
  now = @holders(from.place)
  together = [0, 1, 2].filter(id => now.has(id) or from.networks.has(id))
  ways = to.labels.map(labels => @apps_of(labels)) + [to.ran]
  [now, together].flat_map(networks => ways.map(apps => {
    warning = Warning {
      from: [],
      protocol: from.protocol,
      port: from.port,
      target_host: "h{to.target.id}",
      source: addresses[from.place],
      networks: networks.map(id => "n{id}"),
    }

    Trial { networks, apps, warning }
  }))
}

// Once its address has gone elsewhere, a visit's host is followed from when that last accepted its
// kind, as it is for a connection from a host.
fn followed(visit: Visit, recent: [Visit]) -> Visit {
  alike = recent.filter(other => other.is_like(visit))
  if alike.last_where(other => other.place == visit.place) == visit { return visit }
  last = alike.last_where(other => other.target == visit.target) else panic("it's one of them")
  Visit { ..visit, labels: last.labels }
}

// Each recent visit has its warnings in the list, though they may name another host that runs the
// same applications. Any other warning pairs the source and the target of two visits of one kind.
fn expect_visits(listed: Str, model: Model, belongs: fn(Trial) -> Bool) {
  warnings = json.decode<List<Warning>>(listed).filter(warning => warning.source != "")
  expect Set.of(warnings).size == warnings.size

  recent = model.visits.filter(visit => model.today - visit.day < 7)
  possible = recent
    .flat_map(a => recent.filter(b => a.is_like(b)).flat_map(b => model.trials(a, b)))
    .filter(trial => belongs(trial) and warnings.has(trial.warning))
  expect Set.of(warnings) == Set.of(possible.map(trial => trial.warning))
  own = recent.flat_map(visit => model.trials(visit, followed(visit, recent)))
  for needed in own.filter(belongs) {
    expect possible.any(trial => {
      trial.apps == needed.apps
        and Warning { ..trial.warning, target_host: needed.warning.target_host } == needed.warning
    })
  }
}

fn Model.lets_in(self, trial: Trial) -> Bool {
  @is_open(trial.networks, trial.apps, trial.warning.protocol, trial.warning.port)
}

// Each of these connections has a warning in the list, and there are no others.
fn expect_warnings(listed: Str, connections: [Set<Warning>]) {
  warnings = Set.of(json.decode<List<Warning>>(listed).filter(warning => warning.source == ""))
  for choices in connections { expect warnings.has_any(choices) }
  for warning in warnings { expect connections.any(choices => choices.has(warning)) }
}

fn Wish.words(self) -> Text { "{@from} {@protocol.name} {@first()}-{@last()}" }

fn policy_of(wishes: [Wish], openings: [Wish]) -> Text {
  policy(
    wishes.map<Text>(wish => "a{wish.words()}") + openings.map<Text>(wish => "@n{wish.words()}")
  )
}

// Returns the status that saving the policy should get too.
fn test_policy(model: Model, id: Int, wishes: List<Wish>, openings: List<Wish>) -> Int {
  reply = admin().post("/applications/a{id}/policy/test", policy_of(wishes, openings))
  is_known = wishes.all(wish => model.apps[wish.from] is not none)
    and openings.all(wish => not model.networks[wish.from].is_empty())
  expect reply.status() == if model.apps[id] is none { 404 } else if is_known { 200 } else { 400 }
  if reply.status() != 200 { return reply.status() }

  var after = copy model, cut_off = List<Set<Warning>>(), never_allowed = List<Set<Warning>>()
  after.apps[id] = model.apps[id].map(app => ModelApp { ..app, wishes, openings })
  for (between, warnings) in model.by_labels() + model.by_applications() {
    if after.allows(between) { continue }
    if model.allows(between) {
      cut_off.push(warnings)
    } else if between.to.has(id) {
      never_allowed.push(warnings)
    }
  }

  expect_warnings(reply.json_at("cut_off"), cut_off)
  expect_warnings(reply.json_at("never_allowed"), never_allowed)
  expect_visits(reply.json_at("cut_off"), model, trial => {
    model.lets_in(trial) and not after.lets_in(trial)
  })

  expect_visits(reply.json_at("never_allowed"), model, trial => {
    trial.apps.has(id) and not model.lets_in(trial) and not after.lets_in(trial)
  })

  200
}

fn set_policy(edit model: Model, id: Int, wishes: List<Wish>, openings: List<Wish>) {
  status = test_policy(model, id, wishes, openings)
  expect admin().put("/applications/a{id}/policy", policy_of(wishes, openings)).status() == status
  if status != 200 { return }
  model.apps[id] = model.apps[id].map(app => ModelApp { ..app, wishes, openings })
}

fn remove_application(edit model: Model, id: Int) {
  is_named = [0, 1, 2].any(other => {
    other != id and model.apps[other] is some(app) and app.wishes.any(wish => wish.from == id)
  })

  expect admin().delete("/applications/a{id}").status()
    == if model.apps[id] is none { 404 } else if is_named { 409 } else { 204 }
  if not is_named { model.apps[id] = none }
}

fn save_network(edit model: Model, id: Int, bits: Int, spares_hosts: Bool, gives_way: Bool) {
  given = [0, 1, 2, 3, 4, 5, 6, 7].filter(place => (bits & (1 << place)) != 0)
  held = model.hosts.flat_map(host => host.held)
  except: List<Int> = if spares_hosts { held } else { [] }
  left = given.filter(place => not except.has(place))
  reply =
    put_network("n{id}", given.map(at => addresses[at]), except.map(at => addresses[at]), gives_way)
  if left.is_empty() {
    expect reply.status() == 400
  } else if not gives_way and left.any(place => held.has(place)) {
    expect reply.text_at("error") == "address_in_use"
  } else {
    expect reply.status() == if model.networks[id].is_empty() { 201 } else { 200 }
    model.networks[id] = left
    model.gives_way[id] = gives_way
    model.forget_retired()
  }
}

fn remove_network(edit model: Model, id: Int) {
  is_named = model.apps.any(each => each is some(app) and app.openings.any(wish => wish.from == id))
  expect admin().delete("/networks/n{id}").status()
    == if model.networks[id].is_empty() { 404 } else if is_named { 409 } else { 204 }
  if not is_named { model.networks[id] = [] }
  model.forget_retired()
}

fn take_step(edit model: Model, edit machines: List<Machine>, step: Step) {
  match step {
    :label(id, labels) => {
      model.relabel(id, labels)
      body = json.object().put("labels", label_names(labels)).finish()
      expect admin().put("/hosts/h{id}/labels", body).status() == 200
    }
    :move(id, a, b) => {
      model.hosts[id].wanted = [a, b]
      check_in(edit model, edit machines[id], id)
    }
    :check_in(id) => check_in(edit model, edit machines[id], id)
    :hold_up(id, place) => {
      machines[id].next_attempt()
      sender = Machine { ..machines[id], addresses: [addresses[place]] }
      model.held_up.push(HeldUp { id, sender, wanted: [place] })
    }
    :deliver(id, is_newest) => {
      found = if is_newest {
        model.held_up.find_last_where(late => late.id == id)
      } else {
        model.held_up.find_where(late => late.id == id)
      }

      late = model.held_up.remove(found else return)
      deliver(edit model, late)
    }
    :lose_rules(id) => machines[id].installed = []
    :replace_token(id) => {
      machines[id].client = as_user("h{id}").with_login(admin().post("/hosts/h{id}/token", ""))
      model.revoke(id)
    }
    :replace(id) => {
      expect admin().delete("/hosts/h{id}").status() == 204
      expect report(machines[id].client, []).status() == 401
      model.revoke(id)
      ModelHost { held, labels, .. } = copy model.hosts[id]
      for place in held {
        model.departed.push(Departed { place, party: model.party(id), labels, day: model.today })
      }

      model.hosts[id] = ModelHost { generation: model.hosts[id].generation + 1 }
      model.retired.extend(held)
      model.forget_retired()
      machines[id] = new_machine(id)
      for other in 0..4 {
        rules = rules_at(admin().get("/hosts/h{other}/rules"), "rules")
        expect not admitted(rules).any(packet => held.has(packet.0))
      }
    }
    :define(id, selector) => {
      body = json.object().put("labels", label_names(selector)).put("owners", List<Text>()).finish()
      expect admin().put("/applications/a{id}", body).status()
        == if model.apps[id] is none { 201 } else { 200 }
      model.apps[id] = ModelApp { ..(model.apps[id] else ModelApp { selector }), selector }
    }
    :remove(id) => remove_application(edit model, id)
    :set_policy(id, a, b) => set_policy(edit model, id, [a, b], model.apps[id]?.openings else [])
    :clear_policy(id) => set_policy(edit model, id, [], [])
    :open(id, a, b) => set_policy(edit model, id, model.apps[id]?.wishes else [], [a, b])
    :save_network(id, bits, spares_hosts, gives_way) =>
      save_network(edit model, id, bits, spares_hosts, gives_way)
    :remove_network(id) => remove_network(edit model, id)
    :connect(id, place, protocol, port) => {
      is_known = model.sender(place) is not none or not model.holders(place).is_empty()
      reply = machines[id].accept(addresses[place], port, protocol)
      expect (reply.int_at("recorded"), reply.int_at("unknown_sources.size"))
        == if is_known { (1, 0) } else { (0, 1) }
      (source, from) = model.sender(place) else return model.visit(id, place, protocol, port)
      model.connect(Kind { from, to: model.hosts[id].labels, protocol, port }, source, id)
    }
    :usual_traffic => for usual in usual_connections { take_step(edit model, edit machines, usual) }
    :wait_four_days => {
      move_clock(day * 4)
      model.today += 4
    }
  }
}

fn compare(model: Model) {
  for id, host in model.hosts {
    expect admitted(rules_at(admin().get("/hosts/h{id}/rules"), "rules")) == model.allowed_to(host)
    status = admin().get("/hosts/h{id}")
    expect status.json_at("ready") == "{model.is_ready(host)}"
    expect status.json_at("waiting_for") == json.encode(model.waiting_for(host))
    expect json.parse(status.body).at("sequence").opt_int() == host.sequence
  }

  for id in 0..3 { _ = test_policy(model, id, [], []) }
}

// How much each application's test looks at, and how much it lists.
fn sizes_of_tests(model: Model) -> List<(Int, Int, Int)> {
  [0, 1, 2].filter(id => model.apps[id] is not none).map(id => {
    reply = admin().post("/applications/a{id}/policy/test", policy([]))
    (reply.int_at("checked"), reply.int_at("cut_off.size"), reply.int_at("never_allowed.size"))
  })
}

fn expect_unused_labels_to_add_nothing(model: Model) {
  before = sizes_of_tests(model)
  for id, host in model.hosts {
    body = json.object().put("labels", label_names(host.labels) + ["id={id}"]).finish()
    expect admin().put("/hosts/h{id}/labels", body).status() == 200
  }

  expect sizes_of_tests(model) == before
}

const usual_connections: List<Step> = [
  :connect(2, 0, :tcp, 2),
  :connect(2, 5, :tcp, 2),
  :connect(3, 4, :udp, 1),
  :connect(0, 6, :tcp, 2),
  :connect(1, 6, :tcp, 2),
  :connect(3, 7, :tcp, 1),
]

// Each run starts with a fleet that's already at work. h0 and h1 run a0, h2 runs a1, and h3 runs
// all three, since a2 takes two labels. Two networks overlap, and may both reach a0.
fn opening_steps() -> List<Step> {
  low = Wish { from: 0, protocol: :tcp, one_end: 1, other_end: 2 }
  high = Wish { from: 1, protocol: :tcp, one_end: 2, other_end: 3 }
  [
    :define(0, 1),
    :define(1, 2),
    :define(2, 3),
    :label(0, 1),
    :label(1, 1),
    :label(2, 2),
    :label(3, 3),
    :set_policy(1, low, high),
    :set_policy(2, Wish { ..low, protocol: :udp }, Wish { ..high, from: 2 }),
    :save_network(0, 0b1100_0000, false, false),
    :save_network(1, 0b0100_0000, false, false),
    :open(0, low, high),
    :move(0, 0, 4),
    :move(1, 1, 5),
    :move(2, 3, 3),
    :move(3, 2, 2),
    :check_in(2),
    :check_in(2),
    :check_in(3),
    :hold_up(2, 3),
    :hold_up(3, 2),
    :usual_traffic,
  ]
}

// A third network may reach a1. It overlaps the other two, and gives way to most of the hosts.
fn steps_to_give_way() -> List<Step> {
  wish = Wish { from: 2, protocol: :tcp, one_end: 2, other_end: 3 }
  [:save_network(2, 0b0111_1011, false, true), :open(1, wish, Wish { ..wish, protocol: :udp })]
}

test "the server agrees with a model that tries every packet" (
  steps: List<Step>,
  starts_giving_way: Bool,
) with scenarios {
  set_time_limit(20m)
  with_server(() => {
    var machines = List.filled_by(4, id => new_machine(id))
    var model = Model { hosts: List.filled(4, ModelHost {}), apps: [none, none, none] }
    opening = opening_steps() + if starts_giving_way { steps_to_give_way() } else { [] }
    for step in opening { take_step(edit model, edit machines, step) }
    compare(model)
    for step in steps {
      take_step(edit model, edit machines, step)
      compare(model)
    }

    for late in replace(edit model.held_up, []) { deliver(edit model, late) }
    compare(model)
    expect_unused_labels_to_add_nothing(model)
  })
}
