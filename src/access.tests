import tasks
import server/scenarios { Reply, wait }
import ./scenes { add_owner, admin, define, enroll, policy, report, retire, with_server }

with scenarios

// Revokes a token while the body of a request that used it is still arriving.
fn overtake(request: fn() -> Reply, revoke: fn()) -> Reply {
  (reply, _) = tasks.all(request, () => {
    wait(100ms)
    revoke()
  })

  reply
}

test "a retired host's check-in that's on its way doesn't pass for the next host with its name" {
  with_server(() => {
    web1 = enroll("web1", []).with_slow_body(500ms)
    reply = overtake(
      () => report(web1, ["10.0.0.1"]),
      () => {
        retire("web1")
        _ = enroll("web1", [])
      },
    )

    expect reply.text_at("error") == "token_revoked"
    expect admin().get("/hosts/web1").json_at("addresses") == "[]"
  })
}

test "a policy that's on its way isn't saved once its owner's token is replaced" {
  with_server(() => {
    ann = add_owner("ann").with_slow_body(500ms)
    define("db", ["ann"])
    reply = overtake(
      () => ann.put("/applications/db/policy", policy([])),
      () => { expect admin().post("/owners/ann/token", "").status() == 200 },
    )

    expect reply.text_at("error") == "token_revoked"
    expect admin().get("/applications/db").int_at("revision") == 0
  })
}

test "a read can't be held open until after its token is replaced" {
  with_server(() => {
    ann = add_owner("ann").with_slow_body(10s)
    define("db", ["ann"])
    reply = overtake(
      () => ann.post("/applications/db/policy/test", policy([])),
      () => { expect admin().post("/owners/ann/token", "").status() == 200 },
    )

    // The library signs a slow request in again, and leaves it to the retry to get 401.
    expect reply.status() == 503
  })
}
