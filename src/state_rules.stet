// The rules that every change to the stored data has to follow. `State.rules` checks them as each
// change is saved.
part of state

// ## Hosts

fn check_host_rules(before: State, after: State, edit tx: Tx) {
  is_admin = tx.role == access.admin_role
  tx.guard_rule(
    "a host changes only what it reports about itself",
    is_admin or only_own_report(before, after, tx),
  )
  tx.guard_rule("only a host confirms its rules", only_own_rules(before, after, tx))
  tx.guard_rule(
    "a numbered report gives way only to a later one",
    is_admin or reports_are_in_order(before, after),
  )
}

fn only_own_report(before: State, after: State, tx: Tx) -> Bool {
  after.hosts.all_changes(before.hosts, (name, was, now) => {
    access.is_host(tx.user_id, tx.role, name)
      and was is some(a)
      and now is some(b)
      and a.labels == b.labels
      and a.token_hash == b.token_hash
  })
}

fn only_own_rules(before: State, after: State, tx: Tx) -> Bool {
  only_own_changed(before.installed, after.installed, tx)
    and only_own_changed(before.sent, after.sent, tx)
}

fn only_own_changed(before: RuleSets, after: RuleSets, tx: Tx) -> Bool {
  after.all_changes(before, (name, _, now) => {
    access.is_host(tx.user_id, tx.role, name) or (now is none and tx.role == access.admin_role)
  })
}

fn reports_are_in_order(before: State, after: State) -> Bool {
  hosts_in_order = after.hosts.all_changes(before.hosts, (name, was, now) => {
    was == now or is_in_order(before, after, name)
  })

  rules_in_order = after.installed.all_changes(before.installed, (name, _, now) => {
    now is none or is_in_order(before, after, name)
  })

  hosts_in_order and rules_in_order
}

fn is_in_order(before: State, after: State, name: Str) -> Bool {
  last = before.hosts.get(name)?.sequence else return true
  after.hosts.get(name)?.sequence is some(next) and next > last
}

fn leaves_no_rules(before: State, after: State) -> Bool {
  after.hosts.all_changes(before.hosts, (name, _, now) => {
    now is not none or not (after.installed.has(name) or after.sent.has(name))
  })
}

fn has_own_serials(before: State, after: State) -> Bool {
  after.last_serial >= before.last_serial
    and after.hosts.all_changes(before.hosts, (_, was, now) => match (was, now) {
      (some(a), some(b)) => a.serial == b.serial
      (none, some(new)) => before.last_serial < new.serial <= after.last_serial
      (_, none) => true
    })
}

// ## Recent connections

fn check_history_rules(before: State, after: State, edit tx: Tx) {
  tx.guard_rule(
    "a connection is reported by its target, and kept until it expires",
    keeps_connections(before, after, tx),
  )
  tx.guard_rule(
    "a connection's earlier hosts are kept in the same way",
    keeps_parties(before, after, tx),
  )
  tx.guard_rule(
    "the labels that a host gives up are kept until they expire",
    keeps_labels(before, after, tx),
  )
  tx.guard_rule(
    "an address counts as a retired host's until that expires or another host gets it",
    keeps_retired_senders(before, after, tx.now),
  )

  tx.guard_rule(
    "the applications that made a connection are kept until they expire",
    keeps_workloads(before, after, tx),
  )

  tx.guard_rule(
    "a connection from a network is reported by a host, and kept until it expires",
    after.visits.keeps_recent(before.visits, tx.role == access.host_role, tx.now),
  )
}

fn keeps_connections(before: State, after: State, tx: Tx) -> Bool {
  after.connections.all_changes(before.connections, (_, was, now) => match now {
    some(connection) => access.is_host(tx.user_id, tx.role, connection.target_host)
    none => was is some(connection) and connection.expires_at() <= tx.now
  })
}

fn keeps_parties(before: State, after: State, tx: Tx) -> Bool {
  after.earlier_parties.all_changes(before.earlier_parties, (key, was, now) => {
    if now is none {
      return was is some(last_seen) and expiry(last_seen) <= tx.now
    }

    after.connections.get(keys.without_3(key)) is some(connection)
      and access.is_host(tx.user_id, tx.role, connection.target_host)
  })
}

fn keeps_labels(before: State, after: State, tx: Tx) -> Bool {
  saves_them = after.hosts.all_changes(before.hosts, (name, was, now) => {
    host = was else return true
    now?.labels == host.labels
      or after.former_labels.get((name, host.serial, names.digest(host.labels)))
        == FormerLabels { labels: host.labels, until: tx.now }
  })

  saves_them and after.former_labels.all_changes(before.former_labels, (_, was, now) => match now {
    some(_) => tx.role == access.admin_role
    none => was is some(former) and expiry(former.until) <= tx.now
  })
}

fn keeps_retired_senders(before: State, after: State, now: Moment) -> Bool {
  honest = after.retired_senders.all_changes(
    before.retired_senders,
    (address, was, new) => match new {
      some(sender) => before.hosts.find(it => it.address, address) is some((name, host))
        and not after.hosts.has(name)
        and sender == RetiredSender { former_key: parties.former_key(name, host), retired_at: now }
      none => after.hosts.count_by(it => it.address, address) > 0
        or (was is some(sender) and expiry(sender.retired_at) <= now)
    },
  )

  honest
    and after.hosts.all_new_values(
      before.hosts,
      host => host.addresses,
      held => held.all(address => retired_senders.of(after.retired_senders, address) is none),
    )
}

fn keeps_workloads(before: State, after: State, tx: Tx) -> Bool {
  keeps_lists = after.workloads.all_changes(before.workloads, (_, was, now) => match (was, now) {
    (some(a), some(b)) => a.applications == b.applications and a.last_seen <= b.last_seen
    (some(a), none) => expiry(a.last_seen) <= tx.now
    (none, _) => true
  })

  honest_connections = after.connections.all_changes(before.connections, (key, was, now) => {
    connection = now else return true
    ran = connection.ran else return false
    [ran.source, ran.target].all(number => {
      after.workloads.get(number) is some(workload) and connection.last_seen <= workload.last_seen
    })
      and (was?.ran is not some(then)
        or then == ran
        or after.earlier_reports.get(workloads.key_of(key, then)) == was?.report())
  })

  honest_reports = after.earlier_reports.all_changes(before.earlier_reports, (key, was, now) => {
    if now is none {
      return was is some(report) and expiry(report.last_seen) <= tx.now
    }

    now == before.connections.get(keys.without_2(key))?.report()
  })

  keeps_lists and honest_connections and honest_reports
}

// ## Networks

fn check_network_rules(before: State, after: State, edit tx: Tx) {
  is_admin = tx.role == access.admin_role
  tx.guard_rule(
    "only an administrator manages networks",
    is_admin or has_same_networks(before, after),
  )
  tx.guard_rule("no address is both a host's and a network's", shares_no_address(before, after))
  tx.guard_rule(
    "a retired host's address doesn't pass to a network that gave way",
    keeps_retired_out(before, after, is_admin),
  )
}

fn has_same_networks(before: State, after: State) -> Bool {
  after.networks.all_changes(before.networks, (_, was, now) => was == now)
}

fn shares_no_address(before: State, after: State) -> Bool {
  after.hosts.all_new_values(
    before.hosts,
    host => host.addresses,
    held => held.all(address => networks.all_give_way(after, address)),
  )
    and after.networks.all_changes(before.networks, (_, _, now) => {
      now is not some(network) or network.gives_way or networks.host_in(after, network) is none
    })
}

fn keeps_retired_out(before: State, after: State, is_admin: Bool) -> Bool {
  leaves_out = after.hosts.all_changes(before.hosts, (_, was, now) => match (was, now) {
    (some(host), none) => host.addresses.all(address => networks.holding(after, address).is_empty())
    else => true
  })

  var forgotten = List<Addr>()
  honest = after.kept_out.all_changes(before.kept_out, (_, was, now) => {
    if was is some(address) and now is none {
      if after.holder_of(address) is not none { return true }
      forgotten.push(address)
    }

    is_admin
  })

  leaves_out and honest and networks.outside_giving_way(after, forgotten) == forgotten
}

// ## Applications and their owners

fn check_application_rules(before: State, after: State, edit tx: Tx) {
  is_admin = tx.role == access.admin_role
  tx.guard_rule("only an administrator manages owners", is_admin or has_same_owners(before, after))
  tx.guard_rule(
    "an owner changes only their own policies",
    is_admin or only_own_policies(before, after, tx),
  )

  // Otherwise, whatever took a removed name next would inherit its rights.
  tx.guard_rule(
    "a policy names only applications that exist",
    named_applications_exist(before, after),
  )
  tx.guard_rule("a policy names only networks that exist", named_networks_exist(before, after))
  tx.guard_rule("an application's owners exist", named_owners_exist(before, after))
}

fn has_same_owners(before: State, after: State) -> Bool {
  after.owners.all_changes(before.owners, (_, was, now) => was == now)
}

fn only_own_policies(before: State, after: State, tx: Tx) -> Bool {
  after.applications.all_changes(before.applications, (_, was, now) => {
    was is some(a)
      and now is some(b)
      and a.labels == b.labels
      and a.owners == b.owners
      and access.may_set_policy(tx.user_id, tx.role, a)
  })
}

fn named_applications_exist(before: State, after: State) -> Bool {
  after.applications.all_changes(before.applications, (name, _, now) => {
    application = now else return after.applications.count_by(it => it.source, name) == 0
    application.allow.all(grant => grant.from is not some(from) or after.applications.has(from))
  })
}

fn named_networks_exist(before: State, after: State) -> Bool {
  after.applications.all_new_values(
    before.applications,
    row => row.allow,
    allow => allow.all(grant => grant.network is not some(name) or after.networks.has(name)),
  )
    and after.networks.all_changes(before.networks, (name, _, now) => {
      now is not none or after.applications.count_by(it => it.network, name) == 0
    })
}

fn named_owners_exist(before: State, after: State) -> Bool {
  after.applications.all_new_values(
    before.applications,
    row => row.owners,
    listed => listed.all(name => after.owners.has(name)),
  )
    and after.owners.all_changes(before.owners, (name, _, now) => {
      now is not none or after.applications.count_by(it => it.owner, name) == 0
    })
}
