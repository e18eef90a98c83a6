import server/scenarios { anonymous, as_user }
import ./scenes { add_owner, admin, allow, define, policy, with_server }

with scenarios

test "an owner's token works until it's replaced or they're removed" {
  with_server(() => {
    ann = add_owner("ann")
    expect ann.get("/owners").text_at("items.0") == "ann"
    expect admin().post("/owners", `{"name":"ann"}`).status() == 409

    renewed = as_user("ann").with_login(admin().post("/owners/ann/token", ""))
    expect ann.get("/owners").status() == 401
    expect renewed.get("/owners").status() == 200

    expect admin().delete("/owners/ann").status() == 204
    expect renewed.get("/owners").status() == 401
    expect admin().delete("/owners/ann").status() == 404
    expect admin().post("/owners/ann/token", "").status() == 404
  })
}

test "owners are listed in pages" {
  with_server(() => {
    for name in ["bo", "ann"] { _ = add_owner(name) }
    first = admin().get("/owners?limit=1")
    expect first.json_at("items") == `["ann"]`
    expect admin().get("/owners?from={first.text_at("next")}").body
      == `{"items":["bo"],"next":null}`
  })
}

test "a new owner's policy is saved, though a removed one with that name used the same key" {
  with_server(() => {
    for _ in 0..2 {
      ann = add_owner("ann").with_header("idempotency-key", "close-db")
      define("db", ["ann"])
      allow("db", ["db tcp 5432"])
      revision = ann.put("/applications/db/policy", policy([])).int_at("revision")
      expect admin().get("/applications/db").json_at("allow") == "[]"

      // Her own repeat still isn't done twice.
      expect ann.put("/applications/db/policy", policy([])).int_at("revision") == revision
      expect admin().delete("/owners/ann").status() == 204
    }
  })
}
