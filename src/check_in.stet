// The route by which a host reports its addresses and rules, and is told how to change its rules.
import addr { Addr }
import error
import json { Json }
import server/http { Request }
import server/verbs { Verbs }
import ./access { Agent }
import ./firewall { Rule }
import ./kept_out
import ./networks
import ./plans { Plan }
import ./policies
import ./ranges
import ./retired_senders
import ./state { database, Host, RuleSets, Sequence, State, if_room, is_out_of_room }

// There's room for `max_installed` rules of the longest kind.
const large_reports = http.Options { max_body: 64 << 20, cpu: 5s }

pub fn add_routes(edit router: http.Router<Text>) {
  // allow(mass-assignment): a host is meant to report every field of its rules.
  router.with(large_reports, group => group.write("POST /check-in", check_in))
}

type ReportedAddress = Addr
  where identifies_a_host(it), "can't be a loopback, link-local, multicast or unspecified address"

fn identifies_a_host(address: Addr) -> Bool { address.scope() is :private | :public | :special }

type ReportedAddresses = List<ReportedAddress>
  where it.size <= 256, "must have at most 256 addresses"

const max_installed = 2 * policies.max_rules

type InstalledRules = List<Rule> where it.size <= max_installed, "must have at most 400000 rules"

data HostReport { addresses: ReportedAddresses, installed: InstalledRules, sequence: Sequence? }
HostReport is Json { null_is_none = false }

// `partial` is sent only if the host needs too many rules, so that these just take access away.
data Instructions is Json {
  add: List<Rule>,
  remove: List<Rule>,
  contested: List<Addr>,
  partial: Bool?,
}

// A check-in is safe to retry, and a stored reply would be out of date, so this doesn't use
// `database.write` and its idempotency keys. If its rules don't fit in the store, it's answered all
// the same, and the host counts as having confirmed nothing.
fn check_in(agent: Agent, request: Request, report: HostReport) -> Instructions {
  // A host that stops between its additions and its removals can still report what it has.
  claim if succeeds and report.installed.size <= policies.max_rules {
    report.installed.size + result.add.size <= max_installed
  }

  host = save_report(agent, report)
  plan = settle_plan(agent, request, host, report.installed)
  if not plan.is_whole and plan.changes.remove.is_empty() { fail policies.too_many_rules() }
  Instructions {
    add: plan.changes.add,
    remove: plan.changes.remove,
    contested: host.contested,
    partial: if plan.is_whole { none } else { true },
  }
}

// ## Its steps

// Saves as much of the report as there's room for. Whatever doesn't fit, the host's earlier rules
// stop counting if it no longer has them.
fn save_report(agent: Agent, report: HostReport) -> Host {
  if if_room(() => save_whole_report(agent, report)) is some(host) { return host }
  save_addresses(agent, report) catch e {
    if is_out_of_room(e) { forget_lost_rules(agent, report) }
    fail e
  }
}

// How an attempt to settle on a plan ended. It's `overtaken` if it may take away access that was
// granted meanwhile, and `unsaved` if it was withdrawn or there was no room for it.
type Attempt = settled(Plan) | overtaken | unsaved

// The plan has to be saved before the host can act on it, or a rule that it has removed could still
// count as confirmed. A first plan that's overtaken gets a second try before the last resort, since
// that leaves every host that needs this one not ready for a while.
fn settle_plan(agent: Agent, request: Request, host: Host, installed: [Rule]) -> Plan {
  var attempt = try_plan(agent, request, host, installed)
  if attempt is :overtaken { attempt = try_plan(agent, request, host, installed) }
  match take attempt {
    :settled(plan) => plan
    :overtaken | :unsaved => plan_while_withdrawn(agent, request, host, installed)
  }
}

// Once a plan is saved, no host can become ready by a rule that it removes. One may have done so
// before, if the fleet has changed, so it's then compared with the policies again.
fn try_plan(agent: Agent, request: Request, host: Host, installed: [Rule]) -> Attempt {
  draft = draft_plan(request, agent.name, installed)
  outcome = if_room(() => save_plan(agent, host, draft)) else return :unsaved
  match outcome {
    :saved => :settled(draft)
    :stale => if still_holds(request, agent.name, draft) { :settled(draft) } else { :overtaken }
    :withdrawn => :unsaved
  }
}

// No host can become ready by this one's rules meanwhile, so this plan can't go stale.
fn plan_while_withdrawn(agent: Agent, request: Request, host: Host, installed: [Rule]) -> Plan {
  save_sent(agent, host, [])
  plan = draft_plan(request, agent.name, installed)
  _ = if_room(() => save_sent(agent, host, plan.rules))
  plan
}

// This can take a while, so it's kept out of the changes, where other writers would wait for it.
fn draft_plan(request: Request, name: Str, installed: [Rule]) -> Plan {
  database.read(request, state => {
    plans.of(state, error.found(state.hosts.get(name)).labels, installed)
  })
}

fn still_holds(request: Request, name: Str, draft: Plan) -> Bool {
  database.read(request, state => {
    draft.still_holds(state, error.found(state.hosts.get(name)).labels)
  })
}

// ## Saving

// A check-in is how access is taken away, so its changes may use the store's reserve, which takes
// only small ones.
fn save<T: Copy + Owned>(
  agent: Agent,
  change: pure fn(edit State, Moment) -> T fails error.Error,
) -> T {
  database.change(agent.caller, (state, tx) => {
    tx.allow_when_full()
    change(edit state, tx.now)
  })
}

fn save_whole_report(agent: Agent, report: HostReport) -> Host {
  save(agent, (state, now) => record_report(edit state, agent.name, report, with_rules: true, now))
}

fn save_addresses(agent: Agent, report: HostReport) -> Host {
  save(agent, (state, now) => record_report(edit state, agent.name, report, with_rules: false, now))
}

fn forget_lost_rules(agent: Agent, report: HostReport) {
  save(agent, (state, _) => {
    check_order(error.found(state.hosts.get(agent.name)), report)
    forget_other_rules(edit state.installed, agent.name, report.installed)
  })
}

fn save_plan(agent: Agent, host: Host, draft: Plan) -> Outcome {
  save(agent, (state, _) => record_plan(edit state, agent.name, host.check_ins, draft))
}

fn save_sent(agent: Agent, host: Host, rules: List<Rule>) {
  save(agent, (state, _) => record_sent(edit state, agent.name, host.check_ins, rules))
}

// Gives the host the addresses that no other host has and no network insists on, and frees those
// that it no longer reports. Refusing the whole report instead would lock out two hosts that have
// swapped addresses.
fn record_report(
  edit state: State,
  name: Str,
  report: HostReport,
  with_rules: Bool,
  now: Moment,
) -> Host {
  claim succeeds == is_next(old state, name, report)
  claim if fails { identical(state, old state) }
  claim identical(state, State {
    ..old state,
    hosts: state.hosts,
    installed: state.installed,
    kept_out: state.kept_out,
    retired_senders: state.retired_senders,
  })

  // It frees no retired host's address, unless this host gets it.
  claim every address: Addr {
    kept_out.has(state.kept_out, address)
      == (kept_out.has(old state.kept_out, address)
        and (fails or not result.addresses.has(address)))
  }

  // An address stops counting as a retired host's just when this host gets it.
  claim if succeeds {
    every address: Addr {
      retired_senders.of(state.retired_senders, address)
        == if result.addresses.has(address) {
          none
        } else {
          retired_senders.of(old state.retired_senders, address)
        }
    }
  }

  claim if succeeds {
    state.hosts.row(name) == result and result.sequence == report.sequence
  }

  // No rule that it didn't report is left to count as confirmed.
  claim if succeeds {
    state.installed.row(name) == report.installed
      or (not with_rules and state.installed.row(name) is none)
  }

  claim every other: Text {
    other == name
      or (state.hosts.row(other) == (old state).hosts.row(other)
        and state.installed.row(other) == (old state).installed.row(other))
  }

  claim if succeeds {
    every address: Addr {
      (result.addresses.has(address) or result.contested.has(address))
        == report.addresses.any(reported => reported.unmapped() == address)
    }
  }

  claim if succeeds {
    every address in result.addresses {
      every network: Text { not networks.holds(state, network, address) }
    }
  }

  // It takes nothing from another host or from a network that doesn't give way, and gets the rest.
  claim if succeeds {
    every address in result.addresses { is_free_for(old state, name, address) }
  }

  claim if succeeds {
    every address in result.contested { not is_free_for(old state, name, address) }
  }

  var host = error.found(state.hosts.get(name))
  check_order(host, report)
  host.sequence = report.sequence
  addresses = in_one_spelling(report.addresses)
  host.contested = addresses.filter(address => {
    (state.holder_of(address) is some((holder, _)) and holder != name)
      or not networks.all_give_way(state, address)
  })

  host.addresses = addresses.filter(address => not host.contested.has(address))
  host.checked_in_at = now
  host.check_ins += 1
  state.hosts.put(name, host)
  kept_out.remove(edit state.kept_out, host.addresses)
  retired_senders.remove(edit state.retired_senders, host.addresses)
  if with_rules {
    save_rules(edit state.installed, name, report.installed)
  } else {
    forget_other_rules(edit state.installed, name, report.installed)
  }

  host
}

spec fn is_free_for(state: State, name: Str, address: Addr) -> Bool {
  networks.is_open_to_hosts(state, address) and every other: Text {
    other == name or state.hosts.row(other) is not some(host) or not host.addresses.has(address)
  }
}

// Whether there's such a host, and it has no last number or the report has a higher one.
spec fn is_next(state: State, name: Str, report: HostReport) -> Bool {
  state.hosts.row(name) is some(host) and match (host.sequence, report.sequence) {
    (none, _) => true
    (some(last), some(number)) => last < number
    (some(_), none) => false
  }
}

fn check_order(host: Host, report: HostReport) {
  last = host.sequence else return
  number = report.sequence
    else fail error.conflict("This host numbers its check-ins.", code: "sequence_needed")
  if number <= last { fail superseded() }
}

fn superseded() -> error.Error {
  error.conflict("This host has checked in again since.", code: "superseded")
}

// Returns the addresses in order and without repeats.
fn in_one_spelling(reported: [Addr]) -> List<Addr> {
  claim every address: Addr {
    result.has(address) == reported.any(each => each.unmapped() == address)
  }

  Set.of(reported.map(address => address.unmapped()))
    .keys()
    .sorted_by(address => ranges.sort_key(address))
}

// `withdrawn` means that the host counts as having confirmed nothing, until another plan is saved.
type Outcome = saved | stale | withdrawn

// Saves the rules that the host is about to be told to have, and says whether they may take away
// access that has been granted since. Such a draft is withdrawn if the host is over the limit, as
// there are no desired rules to compare it with.
fn record_plan(edit state: State, name: Str, check_ins: Int, draft: Plan) -> Outcome {
  claim succeeds == ((old state).hosts.row(name)?.check_ins == check_ins)
  claim identical(state, State { ..old state, sent: state.sent })
  claim every other: Text {
    other == name or state.sent.row(other) == (old state).sent.row(other)
  }

  // A plan is settled only if it's up to date, or shuts out no packet that's allowed at this
  // moment.
  claim if succeeds and (old state).hosts.row(name) is some(host) {
    state.sent.row(name) is some(sent) and match result {
      :saved => sent == draft.rules
        and (not draft.cuts_off(old state, host.labels) or draft.is_from(old state))
      :stale => sent == draft.rules
      :withdrawn => sent.is_empty() and not draft.is_whole
    }
  }

  is_stale = draft.is_stale(state)
  if is_stale and not draft.is_whole {
    record_sent(edit state, name, check_ins, [])
    return :withdrawn
  }

  record_sent(edit state, name, check_ins, draft.rules)
  if is_stale { :stale } else { :saved }
}

fn record_sent(edit state: State, name: Str, check_ins: Int, rules: List<Rule>) {
  claim succeeds == ((old state).hosts.row(name)?.check_ins == check_ins)
  claim identical(state, State { ..old state, sent: state.sent })
  claim if succeeds { state.sent.row(name) == rules }
  claim every other: Text {
    other == name or state.sent.row(other) == (old state).sent.row(other)
  }

  if error.found(state.hosts.get(name)).check_ins != check_ins { fail superseded() }
  save_rules(edit state.sent, name, rules)
}

// Most check-ins change no rules, and then there's no need to write them to the disk again.
fn save_rules(edit saved: RuleSets, name: Str, rules: List<Rule>) {
  if saved.read(name, earlier => earlier == rules) != true { saved.put(name, rules) }
}

// An empty list wouldn't do, since a host that should have no rules would then pass for in sync.
fn forget_other_rules(edit saved: RuleSets, name: Str, rules: List<Rule>) {
  if saved.read(name, earlier => earlier == rules) == false { saved.remove(name) }
}
