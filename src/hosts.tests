import server/scenarios
import ./scenes { add_owner, admin, enroll, with_server }

with scenarios

test "an administrator labels and retires a host, and an owner can only look" {
  with_server(() => {
    ann = add_owner("ann")
    _ = enroll("web1", [])
    labels = `{"labels":["web","env=prod","web"]}`
    expect ann.put("/hosts/web1/labels", labels).status() == 403
    expect admin().put("/hosts/web1/labels", labels).status() == 200
    expect ann.get("/hosts").json_at("items.0.labels") == `["env=prod","web"]`

    expect ann.delete("/hosts/web1").status() == 403
    expect admin().delete("/hosts/web1").status() == 204
    expect ann.get("/hosts").int_at("items.size") == 0
    expect admin().delete("/hosts/web1").status() == 404
    expect admin().put("/hosts/web1/labels", labels).status() == 404
    expect admin().post("/hosts/web1/token", "").status() == 404
  })
}
