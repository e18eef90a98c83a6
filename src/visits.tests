import server/scenarios { day, move_clock, stored_rows, wait }
import ./scenes { boot, public_addresses, with_networks }

with scenarios

fn row_counts() -> List<Int> {
  wait(5s)
  ["kinds", "visitors", "earlier"].map<Int>(name => stored_rows("visits.{name}").size)
}

test "a connection is recorded if a network holds its source" {
  with_networks((web1, _) => {
    reply = web1.accept_all(["192.0.2.7", "::ffff:8.8.8.8", "10.9.9.9", "10.0.1.1"], 22)
    expect reply.body == `{"recorded":3,"unknown_sources":["10.9.9.9"]}`
  })
}

test "a kind keeps 100 addresses and one row for the rest, for a week" {
  with_networks((web1, _) => {
    web2 = boot("web2", ["web"], ["10.0.0.5"])
    for batch, host in [web1, web2] {
      expect host.accept_all(public_addresses(batch, 250), 443).int_at("recorded") == 250
    }

    move_clock(day * 7 - 1m)
    expect row_counts() == [1, 101, 2]
    move_clock(1m)
    expect row_counts() == [0, 0, 0]
  })
}
