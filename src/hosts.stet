// The routes by which administrators manage hosts.
import addr { Addr }
import codec
import error
import format
import json { Json }
import runtime
import server/auth
import server/http { Request, Response }
import server/verbs { Verbs }
import ./access { Admin, Person }
import ./firewall { Changes, Packet, Rule }
import ./kept_out
import ./names { Labels, Name }
import ./networks
import ./paging { Page, Wanted }
import ./parties { Party }
import ./policies
import ./readiness { Readiness }
import ./retired_senders { RetiredSender }
import ./state { database, Host, State, if_room }

pub fn add_routes(edit router: http.Router<Text>) {
  router.read("GET /hosts", list)
  router.with(access.time_to_forget, group => group.write("POST /hosts", add))
  router.write("PUT /hosts/:name/labels", set_labels)
  router.write("POST /hosts/:name/token", replace_token)

  // This takes longer the more networks give way to the host.
  router.with(http.Options { cpu: 5s }, group => group.write("DELETE /hosts/:name", retire))

  // These can take half a second for a host with the most rules.
  router.with(http.Options { slow: :cut, cpu: 5s }, group => {
    group.read("GET /hosts/:name", show)
    group.read("GET /hosts/:name/rules", show_rules)
  })
}

data HostView {
  name: Text,
  labels: Labels,
  addresses: List<Addr>,
  contested: List<Addr>,
  checked_in_at: Moment?,
}

HostView is Json { writes_null = true }

fn view(name: Str, host: Host) -> HostView {
  Host { labels, addresses, contested, checked_in_at, .. } = host
  HostView { name, labels: labels.value, addresses, contested, checked_in_at }
}

fn list(_: Person, request: Request, wanted: Wanted) -> Page<HostView> {
  database.read(request, state => {
    page = state.hosts.all().page(wanted.from, wanted.limit, (name, host) => view(name, host))
    Page { items: page.items, next: page.next }
  })
}

data Status is Json {
  host: format.Flat<HostView>,
  sequence: Int?,
  applications: List<Text>,
  ready: Bool,
  waiting_for: List<Text>,
}

fn show(caller: http.SignedIn<Text>, request: Request, name: Name) -> Status {
  if not access.may_see_host(caller, name) { fail error.forbidden() }
  database.read(request, state => {
    host = error.found(state.hosts.get(name))
    Readiness { is_ready, applications, waiting_for } = readiness.of(state, host)
    Status {
      host: format.Flat(view(name, host)),
      sequence: host.sequence,
      applications,
      ready: is_ready,
      waiting_for,
    }
  })
}

// `in_sync` says whether these are the rules that the host last reported.
data RulesView is Json { rules: List<Rule>, in_sync: Bool }

fn show_rules(_: Person, request: Request, name: Name) -> RulesView {
  database.read(request, state => {
    rules = policies.desired_rules(state, error.found(state.hosts.get(name)).labels)
      else fail policies.too_many_rules()
    pending = state.installed.read(name, installed => firewall.changes(installed, rules))
    RulesView { rules, in_sync: pending == Changes { add: [], remove: [] } }
  })
}

data NewHost is Json { name: Name, labels: Labels = [] }

fn add(admin: Admin, request: Request, new: NewHost) -> Response {
  token = auth.new_token()
  labels = Frozen.of(names.normalized(new.labels))
  database.write(request, admin, (state, tx) => {
    if state.hosts.has(new.name) {
      fail error.conflict("That name is in use.", code: "name_taken")
    }

    access.forget_replies_to(edit tx, access.host_id(new.name))
    state.last_serial += 1
    host = Host { token_hash: codec.hex(token.hash), labels, serial: state.last_serial }
    state.hosts.insert(new.name, host)
    http.json_of(201, view(new.name, host)).with_token("token", token)
  })
}

data NewLabels is Json { labels: Labels }

fn set_labels(admin: Admin, request: Request, name: Name, new: NewLabels) -> Response {
  database.write(request, admin, (state, tx) => {
    var host = error.found(state.hosts.get(name))
    parties.keep_labels(edit state, name, host, tx.now)
    host.labels = Frozen.of(names.normalized(new.labels))
    state.hosts.put(name, host)
    http.json_of(200, view(name, host))
  })
}

fn replace_token(admin: Admin, request: Request, name: Name) -> Response {
  token = auth.new_token()
  database.write(request, admin, (state, _) => {
    var host = error.found(state.hosts.get(name))
    host.token_hash = codec.hex(token.hash)
    host.sequence = none  // No check-in that was sent with the old token can be saved now.
    state.hosts.put(name, host)
    http.json_of(200, view(name, host)).with_token("token", token)
  })
}

// A full store mustn't stop this, so the host's addresses are remembered only if there's room.
fn retire(admin: Admin, request: Request, name: Name) -> Response {
  if_room(() => save_retirement(admin, request, name, remembers: not is_memory_short()))
    else save_retirement(admin, request, name, remembers: false)
}

// The store would let an administrator go on into its reserve, which check-ins need.
fn is_memory_short() -> Bool {
  runtime.read(:memory_limit) is some(limit)
    and runtime.read(:memory_long_lived) is some(used)
    and used >= limit / 4 * 3
}

fn save_retirement(admin: Admin, request: Request, name: Name, remembers: Bool) -> Response {
  database.write(request, admin, (state, tx) => {
    remove_host(edit state, name, remembers, tx.now)
    http.empty(204)
  })
}

fn remove_host(edit state: State, name: Str, remembers: Bool, now: Moment) {
  claim succeeds == (old state).hosts.has(name)
  claim if succeeds { state.hosts.row(name) is none }

  // Every host still admits just what it did from networks and from the other hosts.
  claim if succeeds {
    every labels: Labels, packet: Packet {
      policies.should_admit(state, labels, packet)
        == (policies.allows_from_network(old state, labels, packet) or any other: Text {
          other != name
            and (old state).hosts.row(other) is some(host)
            and host.addresses.has(packet.source)
            and policies.allows(old state, host.labels, labels, packet.protocol, packet.port)
        })
    }
  }

  // No host is left with a rule for an address that only this one had.
  claim if succeeds {
    every labels: Labels, packet: Packet {
      if is_only_holder(old state, name, packet.source) {
        not policies.should_admit(state, labels, packet)
      }
    }
  }

  // Each of its addresses is remembered with its name, its serial and its last labels.
  claim if remembers and (old state).hosts.row(name) is some(host) {
    every address in host.addresses {
      retired_senders.of(state.retired_senders, address) is some(sender)
        and sender.party() == Party { name, serial: host.serial }
        and sender.retired_at == now
        and state.former_labels.row(sender.former_key)?.labels == host.labels
    }
  }

  host = error.found(state.hosts.get(name))
  parties.keep_labels(edit state, name, host, now)
  if remembers {
    sender = RetiredSender { former_key: parties.former_key(name, host), retired_at: now }
    retired_senders.add(edit state.retired_senders, host.addresses, sender)
  }

  // Otherwise retiring a host would give it the access of the networks that gave way to it.
  given_way = host.addresses.filter(address => networks.any_gives_way(state, address))
  kept_out.add(edit state.kept_out, given_way)
  state.hosts.remove(name)
  state.installed.remove(name)
  state.sent.remove(name)
  prove every network: Text, address: Addr {
    networks.holds(state, network, address) == networks.holds(old state, network, address)
  }
}

// The store's rules make this true of each of a host's addresses.
spec fn is_only_holder(state: State, name: Str, address: Addr) -> Bool {
  every other: Text {
    not networks.holds(state, other, address)
      and (other == name
        or state.hosts.row(other) is not some(host)
        or not host.addresses.has(address))
  }
}
