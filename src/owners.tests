import server/scenarios { anonymous, as_user }
import ./scenes { add_owner, admin, with_server }

with scenarios

test "an owner's token works until it's replaced or they're removed" {
  with_server(() => {
    ann = add_owner("ann")
    expect ann.get("/owners").text_at("items.0") == "ann"
    expect admin().post("/owners", `{"name":"ann"}`).status() == 409

    renewed = as_user("ann").with_login(admin().post("/owners/ann/token", ""))
    expect ann.get("/owners").status() == 401
    expect renewed.get("/owners").status() == 200

    expect admin().delete("/owners/ann").status() == 204
    expect renewed.get("/owners").status() == 401
    expect admin().delete("/owners/ann").status() == 404
    expect admin().post("/owners/ann/token", "").status() == 404
  })
}

test "owners are listed in pages" {
  with_server(() => {
    for name in ["bo", "ann"] { _ = add_owner(name) }
    first = admin().get("/owners?limit=1")
    expect first.json_at("items") == `["ann"]`
    expect admin().get("/owners?from={first.text_at("next")}").body
      == `{"items":["bo"],"next":null}`
  })
}
