import server/scenarios { day, move_clock, stored_rows, wait }
import ./address_sets { AddressSet }
import ./names { Labels }
import ./ranges { Addresses }
import ./scenes { boot, define, retire, with_server }
import ./state { Host, Network }

test "hosts with the same labels share a connection, which is kept for a week after its last report"
    with scenarios {
  with_server(() => {
    db1 = boot("db1", ["db"], ["10.0.1.1"])
    for i in 1..=2 {
      _ = boot("web{i}", ["web"], ["10.0.0.{i}"])
      expect db1.accept("::ffff:10.0.0.{i}", 5432).int_at("recorded") == 1
      move_clock(day * 6)
      wait(5s)
      expect stored_rows("connections").size == 1
      expect stored_rows("earlier_parties").is_empty()  // web1 goes a week after its own report.
    }

    move_clock(day)
    wait(5s)
    expect stored_rows("connections").is_empty()
  })
}

test "a source that isn't a host is sent back" with scenarios {
  with_server(() => {
    reply = boot("db1", ["db"], ["10.0.1.1"]).accept("192.0.2.7", 5432)
    expect reply.body == `{"recorded":0,"unknown_sources":["192.0.2.7"]}`
  })
}

test "at the quota, a connection can be reported again but a new one is refused" {
  var state = State {}
  state.hosts.put("db1", Host {
    token_hash: "",
    labels: Frozen.of<Labels>([]),
    addresses: [:v4(1)],
  })

  known = Accepted { source: :v4(1), protocol: :tcp, port: 1 }
  for _ in 0..2 {
    expect record(edit state, "db1", [known], Moment.epoch(), quota: 1).recorded == 1
  }

  new = Accepted { ..known, port: 2 }
  expect record(edit state, "db1", [new], Moment.epoch(), quota: 1) fails error.Error {
    status: 409,
    ..,
  }
}

test "a network's addresses use no quota, and its kinds of connection have their own" {
  var state = State {}
  state.hosts.put("db1", Host {
    token_hash: "",
    labels: Frozen.of<Labels>([]),
    addresses: [:v4(0)],
  })

  addresses = Frozen.of(AddressSet.of([Addresses { first: :v4(1), last: :v4(999) }]))
  state.networks.put("internet", Network { addresses })

  seen =
    List.filled_by(1000, number => Accepted { source: :v4(u32(number)), protocol: :tcp, port: 1 })
  expect record(edit state, "db1", seen, Moment.epoch(), quota: 1).recorded == 1000
  new = Accepted { ..seen[1], port: 2 }
  expect record(edit state, "db1", [new], Moment.epoch(), quota: 1) fails error.Error {
    status: 409,
    ..,
  }
}

test "the hosts that a connection names have a quota too" {
  var state = State {}
  for number in 0..=11 {
    labels = Frozen.of<Labels>([])
    state.hosts.put("h{number}", Host {
      token_hash: "{number}",
      labels,
      addresses: [:v4(u32(number))],
    })
  }

  seen =
    List.filled_by(12, number => Accepted { source: :v4(u32(number)), protocol: :tcp, port: 1 })
  expect record(edit state, "h0", seen[..11], Moment.epoch(), quota: 1).recorded == 11
  expect record(edit state, "h0", seen[11..], Moment.epoch(), quota: 1) fails error.Error {
    status: 409,
    ..,
  }
}

test "a retired host's labels and addresses are kept for a week" with scenarios {
  with_server(() => {
    _ = boot("web1", ["web"], ["10.0.0.1"])
    retire("web1")
    move_clock(day * 7 - 1m)
    wait(5s)
    expect stored_rows("former_labels").size == 1 and stored_rows("last_holders").size == 1
    move_clock(1m)
    wait(5s)
    expect stored_rows("former_labels").is_empty() and stored_rows("last_holders").is_empty()
  })
}

test "the applications that made a connection are kept for a week after they last did"
    with scenarios {
  with_server(() => {
    define("db")
    _ = boot("web1", ["web"], ["10.0.0.1"])
    db1 = boot("db1", ["db"], ["10.0.1.1"])
    for _ in 0..2 { _ = db1.accept("10.0.0.1", 5432) }
    expect stored_rows("workloads").size == 2 and stored_rows("earlier_reports").is_empty()

    define("web")
    move_clock(day * 7 - 1m)
    _ = db1.accept("10.0.0.1", 5432)
    wait(5s)
    expect stored_rows("workloads").size == 3 and stored_rows("earlier_reports").size == 1

    move_clock(1m)
    wait(5s)
    expect stored_rows("workloads").size == 2 and stored_rows("earlier_reports").is_empty()
    move_clock(day * 7)
    wait(5s)
    expect stored_rows("workloads").is_empty()
  })
}
