# Notes

## Rules that must always hold
1. A host's rules admit exactly what the policies allow, from applications and from networks.
   Combining them never lets in another address or port, and never drops one.
2. A host that makes the additions and removals it's sent ends up with exactly its rules. One that
   needs more rules than it may have can't meet this or rule 1, but still meets rule 4.
3. A new host isn't reported ready until every host that it needs has confirmed rules that let it in.
4. A retired host's token no longer works, and its address is in nobody's rules. A host that still has
   a rule for it is told to remove that, even while the fleet changes, up to the size of policy that
   README.md gives. This yields to an administrator who saves a network with the address, as by turning
   `gives_way` off or shortening `except`.
5. Only an application's owners and the administrators can change who may reach it, and only
   administrators change networks. A host can't choose its labels, or take another host's address.
6. Testing a policy changes nothing, and shows every recent connection that it would cut off. That
   includes one whose hosts or applications have been relabeled, and one that was reported from a
   recently retired host's address. However much other traffic follows, one from outside the fleet is
   still tested as from the networks that held it.
7. A numbered check-in that arrives after a later one changes nothing.
8. With numbered check-ins, neither lateness nor full memory makes a host ready by a rule that's gone.
   On a full disk, a host can stay ready by one.
9. No address is ever both a host's and a network's, so a grant to a network never lets in a host.
   Only a network that gives way ever loses an address to one.
10. An owner can always take a grant out of a policy.

## Other rules

### Policies and rules
- A host's rules come from all of the applications that it runs, so any of their owners can open any
  of its ports.
- Sources are combined into ranges, and not CIDR networks, since that takes fewer rules. An installed
  rule may be reported as a network, and is named as a range in `remove`.
- A grant's `from` or `network` of null gets 400. One that doesn't exist gets 400 `unknown_application`
  or `unknown_network`.
- A `revision` that isn't the current one gets 409 `policy_changed`. An application that's removed and
  made again starts at 0. A policy's test is advice, and saving the policy doesn't depend on it.
- An application can't be removed while another's policy names it. Removing an owner takes them off
  their applications.

### Addresses
- An address belongs to the host that reported it first, until that one stops reporting it or is
  retired. A host that has it as `contested` gets it at its first check-in after it's free.
- Any host may take any free address, even a public one or a retired host's. That address then has only
  this host's access.
- A report with a loopback, link-local, multicast or unspecified address gets 400. An IPv4-mapped
  address counts as IPv4.
- A network's entry gets 400 if either of its ends is IPv4-mapped. A wider one, such as `::/0`, is
  kept whole, and holds no IPv4 address.
- A network may be saved with an address that a host only has as `contested`.
- A kept-out address is left out of every network that gives way, even one that's saved later. A network
  that doesn't give way may be saved with it, and then holds it.
- A retired host is forgotten, apart from its recent connections, labels and addresses, and its name can
  be used again. A new host or owner with an old name has none of its connections or idempotency keys.

### Check-ins and readiness
- A host isn't ready until it has an address, runs an application and has no contested address.
  Its own rules count only if it may reach itself. `in_sync` covers them.
- Readiness is worked out whenever it's asked for, so a host stops being ready while a host that it
  has come to need hasn't confirmed.
- A needed host that has never checked in holds others up, and one that goes silent keeps its last
  confirmation. An application that has no hosts holds nobody up.
- A rule that a host has been told to remove, and not to replace, no longer counts as confirmed.
- A check-in's reply doesn't take away access that was granted while it was being worked out. It's
  worked out again, and meanwhile the host that was granted it may not be ready.
- A host counts as having confirmed nothing, until its reply has been worked out once more, if that
  may have happened twice in one check-in, or if it's over the limit on rules and the fleet changes at
  all while it's having access taken away.
- If a host's check-ins overlap, the earlier may get 409 `superseded` after its report was saved.
- A number becomes a host's last just when its check-in's addresses are saved, even if the reply is
  then an error such as `too_many_rules`. A `sequence` of null gets 400.
- A host isn't `in_sync` if there was no room to keep the rules that it reported. If there was none for
  its addresses either, its earlier rules still stop counting, unless it reported the same ones.

### Connections between hosts
- Connections are timed when they're reported. Those with the same labels at each end, protocol and port
  are one kind, and each host that made or accepted it is remembered for a week after it last did.
- A retired host's address counts as its own again if a network stops holding it within the week, but
  not if another host has had it. One that it only had as `contested` never does.
- A kind of connection is tested between each of its sources and each of its targets, with the labels
  that they had then and any that they've had since, even if they're retired. So a warning may name
  two hosts that never met, or labels that never did. One host stands for all whose labels are the
  same, apart from those that no application uses.
- A connection is also tested between the applications that its two hosts ran when it was reported,
  under those applications' policies, for a week from that report. One that an earlier release stored
  without its applications goes by labels alone.
- For that second test, an application is known by its name. While it's removed it allows nothing and is
  allowed nothing, and one that's made again with its name takes over its connections.
- A host's applications count together, so a connection is cut off only if no policy of the target's
  applications lets in any of the source's, even if they've since moved to different hosts.
- `from` lists every application that a connection's source runs, or in the second test, that it ran.
- Each way of testing a connection gives its own answer, so after a move it can be in `cut_off` by its
  applications and in `never_allowed` by its labels. `checked` counts it again for its applications
  only if its labels no longer pick just those.

### Connections from networks
- A kind's latest addresses go by the order within a report too, and one that's reported again becomes
  the latest. The rest count until a week after the last of them was reported.
- An address that no network holds now, as when a host has it, is tried as from none. So it's in
  `never_allowed` with `networks: []`, whatever its second try gives.
- An address is tried with the host that accepted it last, by that host's labels then and since, and by
  the applications that it ran. If other hosts or applications accepted it that week too, it's tried with
  all that have lost an address of its kind to another, so a warning may name a host that it never
  reached. Those are followed from when they last accepted that kind.
- `checked` counts an address's two tries as one if they're as from the same networks. Of its entries
  that differ only in `last_seen`, the latest is listed.

### Limits
- A host may have 32 labels and 256 addresses, and an application 32 labels, 100 owners and 1,000
  grants. There's no quota for the whole fleet, and no rate limit.
- A report may have 5,000 connections, and hosts with the same labels 100,000 kinds in all. Those may
  name 1,000,000 hosts besides their latest two, counting a host once for each kind. Apart from those,
  they may have 100,000 kinds from networks, which may name 1,000,000 targets. A report that goes over a
  quota is refused whole, and a policy's test doesn't say that any were.
- A policy that by itself is over the limit on rules gets 409 `too_many_rules`, unless it only takes
  grants out, or the current one is over too and each new grant lies within a current one.
- Nothing else is refused for that limit. So a host can be taken over it with no warning, by new hosts, a
  saved network, the policies of several applications together, or taking out a grant that joined other
  rules up.
- A host that's over that limit still has its report saved. It gets a `partial` reply if it has
  something to remove, and otherwise 409 `too_many_rules`. It keeps what it has that is still allowed.
  If cutting an address out of its ranges leaves over 200,000 rules, the excess is dropped, and some
  allowed traffic with it.
- A read gets 504 after 30 s, or 507 past 256 MB. Asking whether a host is ready can take 0.7 s for
  each needed host that has the most rules, and a policy's test has room for 300,000 connections
  or so.
