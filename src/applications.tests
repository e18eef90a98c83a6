import server/scenarios
import ./scenes { add_owner, admin, allow, define, policy, with_server }

with scenarios

test "a removed owner's applications don't pass to the next person with that name" {
  with_server(() => {
    _ = add_owner("ann")
    define("db", ["ann", "ann"])
    expect admin().delete("/owners/ann").status() == 204
    expect add_owner("ann").put("/applications/db/policy", policy([])).status() == 403
  })
}

test "an application can't be removed while another's policy names it" {
  with_server(() => {
    for name in ["db", "web"] { define(name) }
    allow("web", ["web tcp 80"])
    allow("db", ["web tcp 5432", "web udp 53"])
    expect admin().delete("/applications/web").text_at("error") == "in_use"
    expect admin().get("/applications").int_at("items.size") == 2
    allow("db", [])
    expect admin().delete("/applications/web").status() == 204
    expect admin().get("/applications/web").status() == 404
  })
}

test "bad definitions and policies are refused" {
  with_server(() => {
    for body in [`{"labels":[],"owners":[]}`, `{"labels":["db"],"owners":["nobody"]}`] {
      expect admin().put("/applications/db", body).status() == 400
    }

    expect admin().put("/applications/db/policy", policy([])).status() == 404
    define("db")
    for grant in ["nothing tcp 80", "db icmp 80", "db tcp 0", "db tcp 90-80"] {
      expect admin().put("/applications/db/policy", policy([grant])).status() == 400
    }

    expect admin().put("/applications/db/policy", `{}`).status() == 400
  })
}
