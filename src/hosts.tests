import server/scenarios
import ./scenes { add_owner, admin, boot, define, enroll, test_policy, with_server }

with scenarios

test "an administrator labels and retires a host, and an owner can only look" {
  with_server(() => {
    ann = add_owner("ann")
    _ = enroll("web1", [])
    labels = `{"labels":["web","env=prod","web"]}`
    expect ann.put("/hosts/web1/labels", labels).status() == 403
    expect admin().put("/hosts/web1/labels", labels).status() == 200
    expect ann.get("/hosts").json_at("items.0.labels") == `["env=prod","web"]`

    expect ann.delete("/hosts/web1").status() == 403
    expect admin().delete("/hosts/web1").status() == 204
    expect ann.get("/hosts").int_at("items.size") == 0
    expect admin().delete("/hosts/web1").status() == 404
    expect admin().put("/hosts/web1/labels", labels).status() == 404
    expect admin().post("/hosts/web1/token", "").status() == 404
  })
}

test "a new host's report is recorded, though a retired one with its name used the same key" {
  with_server(() => {
    _ = boot("web1", ["web"], ["10.0.0.1"])
    for name in ["db", "cache"] {
      define(name)
      var host = boot("host1", [name], ["10.0.1.1"])
      host.client = host.client.with_header("idempotency-key", "report-1")
      expect host.accept("10.0.0.1", 5432).int_at("recorded") == 1
      expect test_policy(name, []).int_at("checked") == 1
      expect admin().delete("/hosts/host1").status() == 204
    }
  })
}
