// The routes by which administrators give application owners their tokens.
import codec
import error
import json { Json }
import server/auth
import server/http { Request, Response }
import server/verbs { Verbs }
import ./access { Admin, Person }
import ./names { Name }
import ./paging { Page, Wanted }
import ./state { database, Owner }

pub fn add_routes(edit router: http.Router<Text>) {
  router.read("GET /owners", list)
  router.with(access.time_to_forget, group => group.write("POST /owners", add))
  router.write("POST /owners/:name/token", replace_token)
  router.write("DELETE /owners/:name", remove)
}

data Named is Json { name: Name }

fn list(_: Person, request: Request, wanted: Wanted) -> Page<Text> {
  database.read(request, state => {
    page = state.owners.all().page<Text>(wanted.from, wanted.limit, (name, _) => name)
    Page { items: page.items, next: page.next }
  })
}

fn add(admin: Admin, request: Request, new: Named) -> Response {
  token = auth.new_token()
  database.write(request, admin, (state, tx) => {
    if state.owners.has(new.name) {
      fail error.conflict("That name is in use.", code: "name_taken")
    }

    access.forget_replies_to(edit tx, access.owner_id(new.name))
    state.owners.insert(new.name, Owner { token_hash: codec.hex(token.hash) })
    http.json_of(201, new).with_token("token", token)
  })
}

fn replace_token(admin: Admin, request: Request, name: Name) -> Response {
  token = auth.new_token()
  database.write(request, admin, (state, _) => {
    is_found = state.owners.update(name, owner => { owner.token_hash = codec.hex(token.hash) })
    if not is_found { fail error.not_found() }
    http.json_of(200, Named { name }).with_token("token", token)
  })
}

fn remove(admin: Admin, request: Request, name: Name) -> Response {
  database.write(request, admin, (state, _) => {
    if not state.owners.has(name) { fail error.not_found() }
    state.owners.remove(name)
    for owned in state.applications.all_with_key(it => it.owner, name).keys() {
      _ = state.applications.update(owned, row => row.owners.retain(owner => owner != name))
    }

    http.empty(204)
  })
}
