// The route by which a host reports its addresses and rules, and is told how to change its rules.
import addr { Addr }
import error
import json { Json }
import server/http { Request }
import server/verbs { Verbs }
import ./access { Agent }
import ./firewall { Rule }
import ./plans
import ./policies
import ./ranges
import ./state { database, Host, RuleSets, State }

// There's room for `policies.max_rules` of the longest kind.
const large_reports = http.Options { max_body: 32 << 20, cpu: 5s }

pub fn add_routes(edit router: http.Router<Text>) {
  // allow(mass-assignment): a host is meant to report every field of its rules.
  router.with(large_reports, group => group.write("POST /check-in", check_in))
}

type ReportedAddress = Addr
  where identifies_a_host(it), "can't be a loopback, link-local, multicast or unspecified address"

fn identifies_a_host(address: Addr) -> Bool { address.scope() is :private | :public | :special }

type ReportedAddresses = List<ReportedAddress>
  where it.size <= 256, "must have at most 256 addresses"

type InstalledRules = List<Rule>
  where it.size <= policies.max_rules, "must have at most 200000 rules"

data Report is Json { addresses: ReportedAddresses, installed: InstalledRules }

// `partial` is sent only if the host needs too many rules, so that these just take access away.
data Instructions is Json {
  add: List<Rule>,
  remove: List<Rule>,
  contested: List<Addr>,
  partial: Bool?,
}

// A check-in is safe to repeat, and a stored reply would be out of date, so this doesn't use
// `database.write` and its idempotency keys.
fn check_in(agent: Agent, request: Request, report: Report) -> Instructions {
  host = database.change(agent.caller, (state, tx) => {
    save_rules(edit state.installed, agent.name, report.installed)
    record_addresses(edit state, agent.name, report.addresses, tx.now)
  })

  // This can take a while, so it's kept out of the changes, where other writers would wait for it.
  plan = database.read(request, state => {
    plans.of(state, error.found(state.hosts.get(agent.name)).labels, report.installed)
  })

  // This has to be saved before the host can act on it, or a rule that it has removed could still
  // count as confirmed.
  database.change(agent.caller, (state, _) => {
    if state.hosts.get(agent.name)?.check_ins != host.check_ins {
      fail error.conflict("This host has checked in again since.", code: "superseded")
    }

    save_rules(edit state.sent, agent.name, plan.rules)
  })

  if not plan.is_whole and plan.changes.remove.is_empty() { fail policies.too_many_rules() }
  Instructions {
    add: plan.changes.add,
    remove: plan.changes.remove,
    contested: host.contested,
    partial: if plan.is_whole { none } else { true },
  }
}

// Most check-ins change no rules, and then there's no need to write them to the disk again.
fn save_rules(edit saved: RuleSets, name: Str, rules: List<Rule>) {
  if saved.read(name, earlier => earlier == rules) != true { saved.put(name, rules) }
}

// Gives the host the addresses that no other host has, and frees those that it no longer reports.
// Refusing the whole report instead would lock out two hosts that have swapped addresses.
pub fn record_addresses(edit state: State, name: Str, reported: [Addr], now: Moment) -> Host {
  var host = error.found(state.hosts.get(name))
  var addresses = reported.map(address => address.unmapped())
  addresses.sort_by(address => ranges.sort_key(address))
  addresses.dedup()

  host.contested =
    addresses.filter(address => state.holder_of(address) is some((holder, _)) and holder != name)
  host.addresses = addresses.filter(address => not host.contested.has(address))
  host.checked_in_at = now
  host.check_ins += 1
  state.hosts.put(name, host)
  host
}
