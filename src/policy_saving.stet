// The route by which an owner replaces an application's policy.
import error
import json { Json }
import server/http { Request, Response }
import server/verbs { Verbs }
import ./access { Person }
import ./applications
import ./names { Name }
import ./policies
import ./state { database, Application, Grant, Grants, State }

pub fn add_routes(edit router: http.Router<Text>) {
  router.with(http.Options { cpu: 5s }, group => {
    group.write("PUT /applications/:name/policy", set_policy)
  })
}

// `revision` is that of the policy which this one is meant to replace.
pub data NewPolicy { allow: Grants, revision: Int? }
pub NewPolicy is Json

// The policy is measured first, since other writers would have to wait for that. It's measured
// again if the answer depended on a policy that has been replaced meanwhile.
fn set_policy(person: Person, request: Request, name: Name, new: NewPolicy) -> Response {
  loop {
    size = read_size(person, request, name, new)
    return write_policy(person, request, name, new, size) catch e {
      if e.code == replaced_meanwhile { continue }
      fail e
    }
  }
}

const replaced_meanwhile = "replaced_meanwhile"

fn read_size(person: Person, request: Request, name: Name, new: NewPolicy) -> PolicySize {
  database.read(request, state => measure(state, person.caller.id, person.caller.role, name, new))
}

fn write_policy(
  person: Person,
  request: Request,
  name: Name,
  new: NewPolicy,
  size: PolicySize,
) -> Response {
  database.write(request, person.caller, (state, tx) => {
    if state.applications.read(name, current => takes_less_room(new.allow, current.allow)) == true {
      tx.allow_when_full()
    }

    saved = save_policy(edit state, tx.user_id, tx.role, name, new, size) else {
      tx.rollback()  // Otherwise the request couldn't write again.
      fail error.conflict("The policy has just been replaced.", code: replaced_meanwhile)
    }

    http.json_of(200, applications.view(name, saved))
  })
}

// What `set_policy` does if nothing changes between its two steps.
pub fn measure_and_save(
  edit state: State,
  user_id: Str,
  role: Int,
  name: Str,
  new: NewPolicy,
) -> Application {
  claim succeeds
    == ((old state).applications.row(name) is some(current)
      and access.may_set_policy(user_id, role, current)
      and (new.revision else current.revision) == current.revision
      and new.allow.all(grant => has_source(old state, grant))
      and (new.allow.all(grant => current.allow.has(grant))
        or policies.fits(old state, Application { ..current, allow: new.allow })
        or (only_narrows(new.allow, current.allow) and not policies.fits(old state, current))))

  claim if succeeds { has_policy(state, old state, name, new.allow, result) }

  size = measure(state, user_id, role, name, new)
  saved = save_policy(edit state, user_id, role, name, new, size)

  // So `set_policy` goes around again only if something has changed.
  prove saved is not none
  saved else panic("it has just been measured")
}

// Whether the application has been given this policy, and is all that has changed.
spec fn has_policy(
  state: State,
  before: State,
  name: Str,
  allow: Grants,
  saved: Application,
) -> Bool {
  identical(state, State { ..before, applications: state.applications })
    and state.applications.differs_only_at(before.applications, name)
    and state.applications.row(name) == saved
    and before.applications.row(name) is some(current)
    and saved.allow == allow
    and saved.labels == current.labels
    and saved.owners == current.owners
    and saved.revision == current.revision + 1
}

// How a new policy stands with the limit on rules. One that's over it is excused if it narrows a
// current one that is too, since refusing it would only keep access open.
type PolicySize = unmeasured | fits | over(current: Grants, is_excused: Bool)

// It leaves a policy unmeasured if its size makes no difference.
fn measure(state: State, user_id: Str, role: Int, name: Str, new: NewPolicy) -> PolicySize {
  // Refusing is left to the write, which checks again. A repeat of a request that has been saved
  // has to get its first reply from there, though its `revision` is now past.
  current = check_request(state, user_id, role, name, new) catch _ { return :unmeasured }
  if only_takes_out(new.allow, current.allow) { return :unmeasured }
  if policies.fits(state, Application { ..current, allow: new.allow }) { return :fits }
  :over(current.allow, only_narrows(new.allow, current.allow) and not policies.fits(state, current))
}

// Returns the application as it's saved, or none if the policy has to be measured again.
fn save_policy(
  edit state: State,
  user_id: Str,
  role: Int,
  name: Str,
  new: NewPolicy,
  size: PolicySize,
) -> Application? {
  claim if succeeds {
    (old state).applications.row(name) is some(current)
      and access.may_set_policy(user_id, role, current)
  }

  // An owner can take any grants out of any policy, whether or not it could be measured.
  claim if (old state).applications.row(name) is some(current)
      and access.may_set_policy(user_id, role, current)
      and (new.revision else current.revision) == current.revision
      and new.allow.all(grant => current.allow.has(grant) and has_source(old state, grant)) {
    succeeds and result is not none
  }

  claim if succeeds and result is some(saved) {
    has_policy(state, old state, name, new.allow, saved)
  } else {
    identical(state, old state)
  }

  var application = check_request(state, user_id, role, name, new)
  if not only_takes_out(new.allow, application.allow) {
    match size {
      :fits => {}
      :over(current, is_excused) if current == application.allow => if not is_excused {
        fail policies.too_many_rules()
      }
      else => return none
    }
  }

  application.allow = new.allow
  application.revision += 1
  state.applications.put(name, application)
  application
}

// Returns the application as it is now, unless the policy is refused for something besides its
// size.
fn check_request(state: State, user_id: Str, role: Int, name: Str, new: NewPolicy) -> Application {
  application = error.found(state.applications.get(name))
  if not access.may_set_policy(user_id, role, application) {
    fail error.forbidden("You don't own this application.", code: "not_owner")
  }

  if new.revision is some(revision) and revision != application.revision {
    fail error.conflict(
      "The policy is now at revision {application.revision}.",
      code: "policy_changed",
    )
  }

  for at, grant in new.allow {
    if grant.from is some(from) and not state.applications.has(from) {
      fail error.bad_request("allow[{at}].from isn't an application.", code: "unknown_application")
    }

    if grant.network is some(network) and not state.networks.has(network) {
      fail error.bad_request("allow[{at}].network isn't a network.", code: "unknown_network")
    }
  }

  application
}

spec fn has_source(state: State, grant: Grant) -> Bool {
  (grant.from is some(from) and state.applications.has(from))
    or (grant.network is some(network) and state.networks.has(network))
}

// ## Ways for a policy to be less than the current one

// Whether each of the new grants is one of the current ones. Such a policy is never measured, so
// that an owner can take a grant out of one that has grown too large to work out.
fn only_takes_out(new: Grants, current: Grants) -> Bool {
  present = Set.of(current)
  new.all(grant => present.has(grant))
}

// Whether each of the new grants lies within one of the current ones, so that it adds no access.
// Such a policy is still measured, since it may cut a rule into many.
fn only_narrows(new: Grants, current: Grants) -> Bool {
  new.all(grant => current.any(wider => {
    wider.ports.first <= grant.ports.first
      and grant.ports.last <= wider.ports.last
      and wider.protocol == grant.protocol
      and wider.from == grant.from
      and wider.network == grant.network
  }))
}

// This decides whether a policy may be saved when the store is full. That's a matter of space and
// not of access, so it holds even if some of the grants are new.
fn takes_less_room(new: Grants, current: Grants) -> Bool { new.size < current.size }
