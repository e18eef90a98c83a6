// The routes by which administrators define applications.
import error
import json { Json }
import server/http { Request, Response }
import server/verbs { Verbs }
import ./access { Admin, Person }
import ./names { Name }
import ./paging { Page, Wanted }
import ./state { database, Application, Grants, OwnerNames, Selector }

pub fn add_routes(edit router: http.Router<Text>) {
  router.read("GET /applications", list)
  router.read("GET /applications/:name", show)
  router.write("PUT /applications/:name", put)
  router.write("DELETE /applications/:name", remove)
}

pub data ApplicationView {
  name: Text,
  labels: Selector,
  owners: OwnerNames,
  allow: Grants,
  revision: Int,
}

pub ApplicationView is Json

pub fn view(name: Str, application: Application) -> ApplicationView {
  Application { labels, owners, allow, revision } = application
  ApplicationView { name, labels, owners, allow, revision }
}

fn list(_: Person, request: Request, wanted: Wanted) -> Page<ApplicationView> {
  database.read(request, state => {
    page = state.applications.all().page(wanted.from, wanted.limit, (name, row) => view(name, row))
    Page { items: page.items, next: page.next }
  })
}

fn show(_: Person, name: Name) -> ApplicationView {
  view(name, error.found(database.state().applications.get(name)))
}

data Definition is Json { labels: Selector, owners: OwnerNames }

// Creates an application, or changes its labels and owners and keeps its policy.
fn put(admin: Admin, request: Request, name: Name, new: Definition) -> Response {
  database.write(request, admin, (state, _) => {
    is_known = new.owners.all(owner => state.owners.has(owner))
    error.check(is_known, "One of those owners doesn't exist.", code: "unknown_owner")

    existing = state.applications.get(name)
    application = Application {
      labels: names.normalized(new.labels),
      owners: new.owners,
      allow: existing?.allow else [],
      revision: existing?.revision else 0,
    }

    state.applications.put(name, application)
    http.json_of(if existing is none { 201 } else { 200 }, view(name, application))
  })
}

// A grant can't outlive the application that it names, or the next to take that name would get it.
fn remove(admin: Admin, request: Request, name: Name) -> Response {
  database.write(request, admin, (state, _) => {
    if not state.applications.has(name) { fail error.not_found() }
    state.applications.remove(name)
    if state.applications.count_by(it => it.source, name) > 0 {
      fail error.conflict("Another application's policy names this one.", code: "in_use")
    }

    http.empty(204)
  })
}
