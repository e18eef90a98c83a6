// Helpers for the tests that run the real server on a simulated network, disk and clock.
import json
import server/scenarios { Reply, TestClient, as_user }
import ./firewall { Protocol, Rule }
import ./main

const admin_token = "the-administrators-token"

pub fn with_server(scene: fn()) {
  scenarios.run(main.main, settings: ["ADMIN_TOKENS=root:{admin_token}"], scene)
}

pub fn admin() -> TestClient {
  as_user("root").with_header("authorization", "Bearer {admin_token}")
}

// Returns a client that calls as the new host.
pub fn enroll(name: Str, labels: List<Text>) -> TestClient {
  reply = admin().post("/hosts", json.object().put("name", name).put("labels", labels).finish())
  expect reply.status() == 201
  as_user(name).with_login(reply)
}

pub fn relabel(host: Str, labels: List<Text>) {
  body = json.object().put("labels", labels).finish()
  expect admin().put("/hosts/{host}/labels", body).status() == 200
}

pub fn retire(host: Str) { expect admin().delete("/hosts/{host}").status() == 204 }

// Returns a client that calls as the new owner.
pub fn add_owner(name: Str) -> TestClient {
  reply = admin().post("/owners", json.object().put("name", name).finish())
  expect reply.status() == 201
  as_user(name).with_login(reply)
}

// Defines an application whose hosts have its name as a label.
pub fn define(name: Str, owners: List<Text> = []) {
  body = json.object().put("labels", [name]).put("owners", owners).finish()
  expect admin().put("/applications/{name}", body).status() is 200 | 201
}

// Gives an application a new label, and leaves its hosts as they are.
pub fn move_to(name: Str, label: Text) {
  body = json.object().put("labels", [label]).put("owners", List<Text>()).finish()
  expect admin().put("/applications/{name}", body).status() == 200
}

// Writes a policy's JSON from grants such as "web tcp 5432", or "@office tcp 22" for a network.
pub fn policy(grants: [Text]) -> Text {
  items = grants.map(grant => {
    [from, protocol, ports] = grant.words().list() else panic("a grant has three words")
    field = if from.starts_with("@") { "network" } else { "from" }
    json.object()
      .put(field, from.trim_prefix("@"))
      .put("protocol", protocol)
      .put("ports", ports)
      .finish()
  })

  `{"allow":[` + items.join(",") + "]}"
}

pub fn allow(application: Str, grants: [Text]) {
  expect admin().put("/applications/{application}/policy", policy(grants)).status() == 200
}

pub fn test_policy(application: Str, grants: [Text]) -> Reply {
  admin().post("/applications/{application}/policy/test", policy(grants))
}

data CheckIn is json.Json { addresses: List<Text>, installed: List<Rule>, sequence: Int? }

pub fn report(
  host: TestClient,
  addresses: List<Text>,
  installed: List<Rule> = [],
  sequence: Int? = none,
) -> Reply {
  host.post("/check-in", json.encode(CheckIn { addresses, installed, sequence }))
}

pub fn rules_at(reply: Reply, field: Str) -> List<Rule> {
  json.try_decode<List<Rule>>(reply.json_at(field)) else panic("those are not rules")
}

// Writes each rule as "tcp 10.0.0.1 80".
pub fn in_words(rules: [Rule]) -> List<Text> {
  rules.map(rule => "{rule.protocol.name} {rule.sources} {rule.ports}")
}

pub fn desired(name: Str) -> List<Text> {
  in_words(rules_at(admin().get("/hosts/{name}/rules"), "rules"))
}

// Does what a host's agent would. If it numbers its check-ins, `sequence` is the last that it used.
pub data Machine {
  client: TestClient,
  addresses: List<Text>,
  installed: List<Rule> = [],
  sequence: Int? = none,
}

pub fn Machine.next_attempt(edit self) { @sequence = @sequence.map(last => last + 1) }

pub fn Machine.report(self) -> Reply { report(@client, @addresses, @installed, @sequence) }

// Enrolls a host, which then checks in for the first time.
pub fn boot(name: Str, labels: List<Text>, addresses: List<Text>) -> Machine {
  var machine = Machine { client: enroll(name, labels), addresses }
  machine.check_in()
  machine
}

// Reports, and then follows the instructions.
pub fn Machine.check_in(edit self) {
  @next_attempt()
  reply = @report()
  removed = rules_at(reply, "remove")
  @installed.append(rules_at(reply, "add"))
  @installed.retain(rule => not removed.has(rule))
}

// Installs its rules, and then confirms them.
pub fn Machine.sync(edit self) {
  for _ in 0..2 { @check_in() }
}

// Reports a connection to this host.
pub fn Machine.accept(self, source: Str, number: Int, protocol: Protocol = :tcp) -> Reply {
  @accept_all([source], number, protocol)
}

pub fn Machine.accept_all(
  self,
  sources: List<Text>,
  number: Int,
  protocol: Protocol = :tcp,
) -> Reply {
  items = sources.map(source => {
    json.object().put("source", source).put("protocol", protocol.name).put("port", number).finish()
  })

  @client.post("/connections", `{"connections":[` + items.join(",") + "]}")
}

// Each batch has different ones.
pub fn public_addresses(batch: Int, count: Size) -> List<Text> {
  List.filled_by(count, at => "11.{batch}.{at / 256}.{at % 256}")
}

pub fn put_network(
  name: Str,
  addresses: List<Text>,
  except: List<Text> = [],
  gives_way: Bool = false,
) -> Reply {
  var body = json.object().put("addresses", addresses)
  if not except.is_empty() { body = body.put("except", except) }
  if gives_way { body = body.put("gives_way", true) }
  admin().put("/networks/{name}", body.finish())
}

// db allows web on TCP 5432, and neither has a host yet.
pub fn with_web_and_db(scene: fn()) {
  with_server(() => {
    for name in ["web", "db"] { define(name) }
    allow("db", ["web tcp 5432"])
    scene()
  })
}

// Passes the scene web1 and db1, which web1 may reach. No policy names either network yet.
pub fn with_networks(scene: fn(edit Machine, edit Machine)) {
  with_web_and_db(() => {
    var web1 = boot("web1", ["web"], ["10.0.0.4"]), db1 = boot("db1", ["db"], ["10.0.1.1"])
    expect put_network("office", ["192.0.2.0/28"]).status() == 201
    expect put_network("internet", ["0.0.0.0/0"], except: ["10.0.0.0/8"]).status() == 201
    scene(edit web1, edit db1)
  })
}
