// Who is calling, and what they may do. Administrators' tokens come from a setting. They issue the
// owners' and hosts' tokens, of which only hashes are stored.
import codec
import error
import server/auth
import server/config
import server/http
import server/saved_state { AppUser, Tx }
import server/verbs
import ./state { database, Application, State }

pub const host_role = 1
pub const owner_role = 2
pub const admin_role = 3

pub type Admin = http.Staff<Text>

// An owner or an administrator.
pub type Person = verbs.HasRole<Text, owner_role>

// The program on a host that checks in for it.
pub check Agent { pub caller: http.SignedIn<Text>, pub name: Text }

pub Agent is verbs.Caller<Text> {
  checks = ["host"]

  fn admit(take by: http.SignedIn<Text>, _given: (), edit _tx: verbs.NoDatabase) -> Agent {
    if by.role != host_role {
      fail error.forbidden("Only a host can do this.", code: "not_a_host")
    }

    name: Text = by.id.strip_prefix(host_prefix) else panic("a host's id has the prefix")
    Agent { caller: by, name }
  }
}

const host_prefix = "host:"

pub fn host_id(name: Str) -> Text { "{host_prefix}{name}" }
pub fn owner_id(name: Str) -> Text { "owner:{name}" }

// Call this when a name is given out. Otherwise a write that used an idempotency key of the name's
// last holder would get that one's reply, and not be done.
pub fn forget_replies_to(edit tx: Tx, user_id: Str) {
  while tx.remove_idempotency_keys(user_id) {}
}

// For the routes that call that, which takes about a second for a caller who had the most keys.
pub const time_to_forget = http.Options { cpu: 5s }

pub fn sign_in(admins: config.Tokens, request: http.SignInRequest) -> auth.SignIn<Text> {
  if auth.verify_token(request.bearer(), admins) is some(proof) {
    return auth.by_proof(proof, admin_role)
  }

  auth.by_hash(request.bearer(), hash => find_holder(database.state(), codec.hex(hash)))
}

fn find_holder(state: State, token_hash: Str) -> auth.LookupResult<Text> {
  if state.hosts.find(it => it.token, token_hash) is some((name, _)) {
    return :found(host_id(name), host_role)
  }

  (name, _) = state.owners.find(it => it.token, token_hash) else return :unknown
  :found(owner_id(name), owner_role)
}

// A token can be revoked while a request that used it is waiting for its turn to save.
pub fn check_not_revoked(state: State, user: AppUser) {
  if user.key_hash is some(hash) and find_holder(state, hash) is :unknown {
    fail error.new(401, "This token has been revoked.", code: "token_revoked")
  }
}

pub fn is_host(user_id: Str, role: Int, name: Str) -> Bool {
  role == host_role and user_id == host_id(name)
}

pub fn may_see_host(caller: http.SignedIn<Text>, name: Str) -> Bool {
  caller.role >= owner_role or is_host(caller.id, caller.role, name)
}

pub fn may_set_policy(user_id: Str, role: Int, application: Application) -> Bool {
  // A route and the store's rules both ask this, so neither would catch a slip here.
  claim result == match role {
    3 => true
    2 => any name in application.owners { user_id == "owner:{name}" }
    else => false
  }

  is_listed = application.owners.any(name => owner_id(name) == user_id)
  role == admin_role or (role == owner_role and is_listed)
}
