// The route by which a host reports its addresses.
import addr { Addr }
import error
import json { Json }
import server/http
import server/verbs { Verbs }
import ./access { Agent }
import ./ranges
import ./state { database, Host, State }

pub fn add_routes(edit router: http.Router<Text>) { router.write("POST /check-in", check_in) }

type ReportedAddress = Addr
  where identifies_a_host(it), "can't be a loopback, link-local, multicast or unspecified address"

fn identifies_a_host(address: Addr) -> Bool { address.scope() is :private | :public | :special }

type ReportedAddresses = List<ReportedAddress>
  where it.size <= 256, "must have at most 256 addresses"

data Report is Json { addresses: ReportedAddresses }
data Instructions is Json { contested: List<Addr> }

// A check-in is safe to repeat, and a stored reply would be out of date, so this doesn't use
// `database.write` and its idempotency keys.
fn check_in(agent: Agent, report: Report) -> Instructions {
  host = database.change(agent.caller, (state, tx) => {
    record_addresses(edit state, agent.name, report.addresses, tx.now)
  })

  Instructions { contested: host.contested }
}

// Gives the host the addresses that no other host has, and frees those that it no longer reports.
// Refusing the whole report instead would lock out two hosts that have swapped addresses.
pub fn record_addresses(edit state: State, name: Str, reported: [Addr], now: Moment) -> Host {
  var host = error.found(state.hosts.get(name))
  var addresses = reported.map(address => address.unmapped())
  addresses.sort_by(address => ranges.sort_key(address))
  addresses.dedup()

  host.contested =
    addresses.filter(address => state.holder_of(address) is some((holder, _)) and holder != name)
  host.addresses = addresses.filter(address => not host.contested.has(address))
  host.checked_in_at = now
  state.hosts.put(name, host)
  host
}
