// Networks, which name addresses outside the fleet, and their routes.
import addr { Addr }
import error
import json { Json }
import server/http { Request, Response }
import server/verbs { Verbs }
import ./access { Admin, Person }
import ./address_sets { AddressSet, in_ranges }
import ./blocks { Block }
import ./kept_out
import ./names { Name }
import ./paging { Page, Wanted }
import ./ranges { Addresses }
import ./state { database, Network, State }

pub fn add_routes(edit router: http.Router<Text>) {
  router.read("GET /networks", list)
  router.read("GET /networks/:name", show)

  // These may have the addresses of many retired hosts to forget.
  router.with(http.Options { cpu: 5s }, group => {
    group.write("PUT /networks/:name", put)
    group.write("DELETE /networks/:name", remove)
  })
}

// `gives_way` is sent only if it's true.
data NetworkView is Json { name: Text, addresses: List<Addresses>, gives_way: Bool? }

fn view(name: Str, network: Network) -> NetworkView {
  gives_way: Bool? = if network.gives_way { true } else { none }
  NetworkView { name, addresses: network.addresses.ranges, gives_way }
}

fn list(_: Person, request: Request, wanted: Wanted) -> Page<NetworkView> {
  database.read(request, state => {
    page = state.networks.all().page(wanted.from, wanted.limit, (name, row) => view(name, row))
    Page { items: page.items, next: page.next }
  })
}

fn show(_: Person, name: Name) -> NetworkView {
  view(name, error.found(database.state().networks.get(name)))
}

type Entry = Addresses
  where it.first.unmapped() == it.first and it.last.unmapped() == it.last, "can't be IPv4-mapped"

type Entries = List<Entry> where it.size <= 5000, "must have at most 5000 entries"
data Definition is Json { addresses: Entries, except: Entries = [], gives_way: Bool = false }

fn Definition.network(self) -> Network {
  claim if succeeds { result.gives_way == @gives_way }
  claim if succeeds {
    every address: Addr {
      in_ranges(result.addresses.ranges, address)
        == (in_ranges(@addresses, address) and not in_ranges(@except, address))
    }
  }

  left = AddressSet.of(@addresses).without(AddressSet.of(@except))
  error.check(not left.ranges.is_empty(), "That leaves no addresses.", code: "empty_network")
  Network { addresses: Frozen.of(left), gives_way: @gives_way }
}

fn put(admin: Admin, request: Request, name: Name, new: Definition) -> Response {
  network = new.network()
  database.write(request, admin, (state, _) => {
    if not network.gives_way and host_in(state, network) is some((host, address)) {
      return address_in_use(host, address)
    }

    is_new = not state.networks.has(name)
    state.networks.put(name, network)
    forget_kept_out(edit state)
    http.json_of(if is_new { 201 } else { 200 }, view(name, network))
  })
}

data Refusal is Json { error: Text, message: Text }

// This isn't an `error.Error`, since those are logged, and so their messages can't have a name.
fn address_in_use(host: Str, address: Addr) -> Response {
  message = "The host {host} has the address {address}."
  http.json(409, json.encode(Refusal { error: "address_in_use", message }))
}

// A grant can't outlive the network that it names, or the next to take that name would get it.
fn remove(admin: Admin, request: Request, name: Name) -> Response {
  database.write(request, admin, (state, _) => {
    if not state.networks.has(name) { fail error.not_found() }
    if state.applications.count_by(it => it.network, name) > 0 {
      fail error.conflict("A policy names this network.", code: "in_use")
    }

    state.networks.remove(name)
    forget_kept_out(edit state)
    http.empty(204)
  })
}

// Forgets the kept-out addresses that no network gives way for any longer.
fn forget_kept_out(edit state: State) {
  claim every name: Text, address: Addr {
    holds(state, name, address) == holds(old state, name, address)
  }

  unused = outside_giving_way(state, kept_out.addresses(state.kept_out))
  kept_out.remove(edit state.kept_out, unused)
}

// ## Who has an address

pub spec fn includes(state: State, name: Str, address: Addr) -> Bool {
  state.networks.row(name) is some(network) and in_ranges(network.addresses.ranges, address)
}

pub spec fn gives_way(state: State, name: Str) -> Bool {
  state.networks.row(name) is some(network) and network.gives_way
}

// Whether the networks that give way have to leave this address out.
pub spec fn is_taken(state: State, address: Addr) -> Bool {
  is_held(state, address) or kept_out.has(state.kept_out, address)
}

spec fn is_held(state: State, address: Addr) -> Bool {
  any name: Text {
    state.hosts.row(name) is some(host) and host.addresses.has(address)
  }
}

pub spec fn holds(state: State, name: Str, address: Addr) -> Bool {
  includes(state, name, address) and not (gives_way(state, name) and is_taken(state, address))
}

// The names of the networks that hold this address, in order.
pub fn holding(state: State, address: Addr) -> List<Text> {
  claim every name: Text { result.has(name) == holds(state, name, address) }

  found = including(state, address)
  if state.holder_of(address) is none and not kept_out.has(state.kept_out, address) { return found }
  found.filter(name => not is_giving_way(state, name))
}

pub spec fn is_open_to_hosts(state: State, address: Addr) -> Bool {
  every name: Text {
    if includes(state, name, address) { gives_way(state, name) }
  }
}

// Whether no network stands in the way of a host that reports this address.
pub fn all_give_way(state: State, address: Addr) -> Bool {
  claim result == is_open_to_hosts(state, address)

  including(state, address).all(name => is_giving_way(state, name))
}

pub fn any_gives_way(state: State, address: Addr) -> Bool {
  claim result == any name: Text { includes(state, name, address) and gives_way(state, name) }

  including(state, address).any(name => is_giving_way(state, name))
}

// Keeps the addresses that no network gives way for. There may be too many to look up one by one.
pub fn outside_giving_way(state: State, take addresses: List<Addr>) -> List<Addr> {
  claim every address: Addr {
    result.has(address)
      == ((old addresses).has(address)
        and not any name: Text { includes(state, name, address) and gives_way(state, name) })
  }

  for row in state.networks.all() {
    invariant every address: Addr {
      addresses.has(address)
        == ((old addresses).has(address) and not any name: Text {
          not _rest.rows_left().has(name)
            and includes(state, name, address)
            and gives_way(state, name)
        })
    }

    if addresses.is_empty() { break }
    network = row.value()
    if network.gives_way {
      addresses.retain(address => not network.addresses.has(address))
    }
  }

  addresses
}

pub fn is_giving_way(state: State, name: Str) -> Bool {
  claim result == gives_way(state, name)

  state.networks.read(name, network => network.gives_way) == true
}

// All that the networks which give way have to leave out.
pub fn taken(state: State) -> AddressSet {
  claim every address: Addr {
    in_ranges(result.ranges, address) == is_taken(state, address)
  }

  AddressSet.of_each(held_addresses(state) + kept_out.addresses(state.kept_out))
}

fn held_addresses(state: State) -> List<Addr> {
  claim every address: Addr { result.has(address) == is_held(state, address) }

  var found = List<Addr>()
  for row in state.hosts.all() {
    invariant every address: Addr {
      found.has(address) == any name: Text {
        not _rest.rows_left().has(name)
          and state.hosts.row(name) is some(host)
          and host.addresses.has(address)
      }
    }

    found.append(row.read(host => host.addresses))
  }

  found
}

// The names of the networks that were saved with this address, in order.
fn including(state: State, address: Addr) -> List<Text> {
  claim every name: Text { result.has(name) == includes(state, name, address) }

  if state.networks.size() == 0 { return [] }
  var nearby = Set<Text>()
  around = blocks.around(address)
  for at, block in around {
    invariant every name: Text {
      if around[..at].any(done => is_filed_under(state, name, done)) { nearby.has(name) }
    }

    nearby.extend(state.networks.all_with_key(it => it.block, block).keys())
  }

  nearby.keys()
    .filter(name => state.networks.read(name, network => network.addresses.has(address)) == true)
    .sorted()
}

spec fn is_filed_under(state: State, name: Str, block: Block) -> Bool {
  state.networks.row(name) is some(network)
    and any range in network.addresses.ranges { blocks.holding(range) == block }
}

spec fn takes_from(state: State, network: Network, name: Str) -> Bool {
  state.hosts.row(name) is some(host)
    and any address in host.addresses { in_ranges(network.addresses.ranges, address) }
}

// Finds a host that has one of the network's addresses.
pub fn host_in(state: State, network: Network) -> (Text, Addr)? {
  claim match result {
    some((name, _)) => takes_from(state, network, name)
    none => every name: Text { not takes_from(state, network, name) }
  }

  for row in state.hosts.all() {
    taken = row.read(host => host.addresses.filter(address => network.addresses.has(address)))
    if taken.first() is some(address) { return (row.key(), address) }
  }

  none
}
