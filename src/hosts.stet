// The routes by which administrators manage hosts.
import codec
import error
import json { Json }
import server/auth
import server/http { Request, Response }
import server/verbs { Verbs }
import ./access { Admin }
import ./names { Labels, Name }
import ./state { database, Host }

pub fn add_routes(edit router: http.Router<Text>) { router.write("POST /hosts", enroll) }

data NewHost is Json { name: Name, labels: Labels = [] }

fn enroll(admin: Admin, request: Request, new: NewHost) -> Response {
  token = auth.new_token()
  host = Host { token_hash: codec.hex(token.hash), labels: names.normalized(new.labels) }
  database.write(request, admin, (state, _) => {
    if state.hosts.has(new.name) {
      fail error.conflict("That name is in use.", code: "name_taken")
    }

    state.hosts.insert(new.name, host)
    http.json_of(201, NewHost { name: new.name, labels: host.labels }).with_token("token", token)
  })
}
