// Runs generated steps against the real server, and after each one compares its answers with a slow
// model that tries every packet. The world is small, so that addresses and ports often touch.
import json
import server/scenarios
import ./firewall { Rule }
import ./scenes { Machine, admin, enroll, policy, report, rules_at, with_server }

type HostId = Int where 0 <= it <= 2
type App = Int where 0 <= it <= 1
type Octet = Int where 1 <= it <= 4
type SmallPort = Int where 1 <= it <= 3

data Wish { from: App, one_end: SmallPort, other_end: SmallPort }

fn Wish.first(self) -> Int { min(@one_end, @other_end) }
fn Wish.last(self) -> Int { max(@one_end, @other_end) }

type Step =
  | label(HostId, App, App)
  | move(HostId, Octet, Octet)
  | check_in(HostId)
  | lose_rules(HostId)
  | replace(HostId)
  | set_policy(App, Wish, Wish)
  | connect(HostId, Octet, SmallPort)

// A pair is the last byte of a source address, and a port.
type Pairs = Set<(Int, Int)>

data ModelHost {
  apps: List<Int> = [],
  wanted: List<Int> = [],
  held: List<Int> = [],
  is_contested: Bool = false,
  confirmed: Pairs = Set(),
}

// The latest source and target of each kind of connection are kept beside it.
data Seen { source_apps: List<Int>, target_apps: List<Int>, port: Int }

data Model {
  hosts: List<ModelHost>,
  policies: List<List<Wish>>,
  seen: Map<Seen, (Int, Int)> = Map(),
}

fn Model.allows(self, source_apps: [Int], target_apps: [Int], port: Int) -> Bool {
  target_apps.any(
    app => @policies[app].any(
      wish => source_apps.has(wish.from) and wish.first() <= port <= wish.last()
    )
  )
}

fn Model.allowed_from(self, source: ModelHost, target: ModelHost) -> Pairs {
  var pairs = Pairs()
  for octet in source.held {
    for port in 1..=3 {
      if @allows(source.apps, target.apps, port) { pairs.add((octet, port)) }
    }
  }

  pairs
}

fn Model.allowed_to(self, target: ModelHost) -> Pairs {
  var pairs = Pairs()
  for source in @hosts { pairs.add_all(@allowed_from(source, target)) }
  pairs
}

fn Model.is_ready(self, host: ModelHost) -> Bool {
  not (host.apps.is_empty() or host.held.is_empty() or host.is_contested)
    and @hosts.all(target => target.confirmed.has_all(@allowed_from(host, target)))
}

fn admitted(rules: [Rule]) -> Pairs {
  var pairs = Pairs()
  for rule in rules {
    (:v4(first), :v4(last)) = (rule.sources.first, rule.sources.last) else panic("it isn't IPv4")
    for address in first..=last {
      for port in rule.ports.first..=rule.ports.last {
        pairs.add((Int(address) - 0x0a00_0000, port))
      }
    }
  }

  pairs
}

fn new_machine(id: Int) -> Machine { Machine { client: enroll("h{id}", []), addresses: [] } }

fn check_in(edit model: Model, edit machine: Machine, id: Int) {
  wanted = model.hosts[id].wanted
  model.hosts[id].held = []
  model.hosts[id].held = wanted.filter(octet => not model.hosts.any(host => host.held.has(octet)))
  model.hosts[id].is_contested = model.hosts[id].held != wanted
  allowed = model.allowed_to(model.hosts[id])
  model.hosts[id].confirmed = admitted(machine.installed).intersection(allowed)

  machine.addresses = wanted.map(octet => "10.0.0.{octet}")
  machine.check_in()
  expect admitted(machine.installed) == allowed
}

data Warning is json.Json { from: List<Text>, port: Int, source_host: Text, target_host: Text }

fn set_policy(edit model: Model, app: Int, wishes: List<Wish>) {
  body = policy(wishes.map(wish => "a{wish.from} tcp {wish.first()}-{wish.last()}"))
  var after = copy model, lost = Set<Warning>()
  after.policies[app] = wishes
  for seen, (source, target) in model.seen {
    today = (model.hosts[source].apps, model.hosts[target].apps)
    for (from, to) in [(seen.source_apps, seen.target_apps), today] {
      if model.allows(from, to, seen.port) and not after.allows(from, to, seen.port) {
        lost.add(Warning {
          from: from.map(id => "a{id}"),
          port: seen.port,
          source_host: "h{source}",
          target_host: "h{target}",
        })
      }
    }
  }

  reply = admin().post("/applications/a{app}/policy/test", body)
  expect Set.of(json.decode<List<Warning>>(reply.json_at("cut_off"))) == lost
  model = after
  expect admin().put("/applications/a{app}/policy", body).status() == 200
}

fn take_step(edit model: Model, edit machines: List<Machine>, step: Step) {
  match step {
    :label(id, a, b) => {
      model.hosts[id].apps = if a == b { [a] } else { [0, 1] }
      body = json.object().put("labels", ["a{a}", "a{b}"]).finish()
      expect admin().put("/hosts/h{id}/labels", body).status() == 200
    }
    :move(id, a, b) => {
      model.hosts[id].wanted = [a, b]
      check_in(edit model, edit machines[id], id)
    }
    :check_in(id) => check_in(edit model, edit machines[id], id)
    :lose_rules(id) => machines[id].installed = []
    :replace(id) => {
      expect admin().delete("/hosts/h{id}").status() == 204
      expect report(machines[id].client, []).status() == 401
      model.hosts[id] = ModelHost {}
      machines[id] = new_machine(id)
    }
    :set_policy(app, a, b) => set_policy(edit model, app, [a, b])
    :connect(id, octet, port) => {
      expect machines[id].accept("10.0.0.{octet}", port).status() == 200
      if model.hosts.find_where(host => host.held.has(octet)) is some(source) {
        seen = Seen {
          source_apps: model.hosts[source].apps,
          target_apps: model.hosts[id].apps,
          port,
        }

        model.seen[seen] = (source, id)
      }
    }
  }
}

// Generated lists are short, so each run starts with a fleet that's already at work.
fn opening_steps() -> List<Step> {
  (low, high) =
    (Wish { from: 0, one_end: 1, other_end: 2 }, Wish { from: 1, one_end: 3, other_end: 3 })
  [
    :label(0, 0, 0),
    :label(1, 1, 1),
    :label(2, 0, 1),
    :set_policy(1, low, high),
    :move(0, 1, 1),
    :move(2, 2, 2),
    :move(1, 4, 4),
    :check_in(1),
    :connect(1, 1, 2),
    :connect(2, 4, 3),
  ]
}

test "the server agrees with a model that tries every packet" (steps: List<Step>) with scenarios {
  set_time_limit(120s)
  with_server(() => {
    for app in 0..2 { scenes.define("a{app}") }
    var machines = List.filled_by(3, id => new_machine(id))
    var model = Model { hosts: List.filled(3, ModelHost {}), policies: [[], []] }
    for step in opening_steps() { take_step(edit model, edit machines, step) }
    for step in steps {
      take_step(edit model, edit machines, step)
      for id, host in model.hosts {
        expect admitted(rules_at(admin().get("/hosts/h{id}/rules"), "rules"))
          == model.allowed_to(host)
        expect admin().get("/hosts/h{id}").json_at("ready") == "{model.is_ready(host)}"
      }
    }
  })
}
