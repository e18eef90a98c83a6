// Who is calling, and what they may do. Administrators' tokens come from a setting. They issue the
// owners' tokens, of which only hashes are stored.
import codec
import error
import server/auth
import server/config
import server/http
import server/saved_state { AppUser }
import server/verbs
import ./state { database, Application, State }

pub const owner_role = 2
pub const admin_role = 3

pub type Admin = http.Staff<Text>

// An owner or an administrator.
pub type Person = verbs.HasRole<Text, owner_role>

pub fn owner_id(name: Str) -> Text { "owner:{name}" }

pub fn sign_in(admins: config.Tokens, request: http.SignInRequest) -> auth.SignIn<Text> {
  if auth.verify_token(request.bearer(), admins) is some(proof) {
    return auth.by_proof(proof, admin_role)
  }

  auth.by_hash(request.bearer(), hash => find_holder(database.state(), codec.hex(hash)))
}

fn find_holder(state: State, token_hash: Str) -> auth.LookupResult<Text> {
  (name, _) = state.owners.find(it => it.token, token_hash) else return :unknown
  :found(owner_id(name), owner_role)
}

// A token can be revoked while a request that used it is waiting for its turn to save.
pub fn check_not_revoked(state: State, user: AppUser) {
  if user.key_hash is some(hash) and find_holder(state, hash) is :unknown {
    fail error.new(401, "This token has been revoked.", code: "token_revoked")
  }
}

pub fn may_set_policy(user_id: Str, role: Int, application: Application) -> Bool {
  is_listed = application.owners.any(name => owner_id(name) == user_id)
  role == admin_role or (role == owner_role and is_listed)
}
