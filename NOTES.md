# Notes

## Open questions
- **Should a retired host's address go back to a network that gave way to it?** It doesn't, since
  SPEC.md and rule 4 say that it disappears from every host's rules, and retiring a host would
  otherwise give it the network's access. But whoever gets that public address next is shut out, and
  each such address splits a rule. To give its addresses back, a host checks in without them first.
- **Should rule 15 hold for policies that are too large to work out?** It doesn't past about two million
  ranges, which README.md gives. Networks can grow to that after a policy is saved, and its hosts'
  check-ins then fail until grants are taken out. A limit on networks would prevent it, but none is given.

## Rules that must always hold
1. A host's rules admit exactly what the policies allow, from applications and from networks.
   Combining them never lets in another address or port, and never drops one.
2. A host that makes the additions and removals it's sent ends up with exactly its rules.
3. A new host isn't reported ready until every host that it needs has confirmed rules that let it in.
4. A retired host's address is in nobody's rules, and its token no longer works.
5. Only an application's owners and the administrators can change who may reach it. A host can't
   choose its labels, or take another host's address.
6. Testing a policy changes nothing, and shows every recent connection that it would cut off, both
   between its hosts and between the applications that made it, however they've been relabeled.
7. A numbered check-in that arrives after a later one changes nothing.
8. With numbered check-ins, neither lateness nor a full store makes a host ready by a rule that's gone.
9. No address is ever both a host's and a network's, and only administrators change networks.
10. However much other traffic follows, a recent connection is still tested as from the networks that
    held it.
11. A grant to a network never lets in an address that a host holds.
12. A network that doesn't give way never loses an address to a host.
13. A policy's test counts a connection from a recently retired host's address as that host's, until
    another host or a network has the address.
14. An owner can always take a grant out of a policy.
15. A host that's within the limit on rules is told to remove a retired host's address, even while the
    fleet changes.

## Other rules
- Rules admit inbound TCP and UDP, and whatever they don't admit is denied. So an application's policy
  says who may reach it, and the hosts that a host "needs" are those that it may reach.
- A policy names applications and networks, and never addresses. A grant's `from` or `network` of null
  gets 400, and an unknown network gets `unknown_network`.
- A network's entry counts as IPv4-mapped if either of its ends is. A wider one, such as `::/0`, is
  kept whole, and holds no IPv4 address.
- Saving a network isn't refused for taking a host over the limit on rules, or for an address that a
  host only has as `contested`. A host gets such an address at its next check-in once every network
  that includes it gives way.
- If a host is retired with an address that a network gave way for, every network that gives way
  leaves it out, even one that's saved later. That lasts until another host gets the address, or no
  such network includes it. A network that doesn't give way may be saved with it, and then holds it.
- A host's rules come from all of the applications that it runs, so any of their owners can open any
  of its ports. Every owner can read about every host, application and network.
- Sources are combined into ranges, and not CIDR networks, since that takes fewer rules. An installed
  rule may be reported as a network, and is named as a range in `remove`.
- An address belongs to the host that reported it first, until that one stops reporting it or is
  retired. Another that reports it is told that it's `contested`, and gets it at a later check-in.
- A host may report any address that no other host or network has, even one outside the fleet or a
  retired host's, and any that a network gives way for. That address then has only this host's access.
- A report with a loopback, link-local, multicast or unspecified address gets 400. An IPv4-mapped
  address counts as IPv4.
- A host isn't ready until it has an address, runs an application and has no contested address.
  Its own rules count only if it may reach itself. `in_sync` covers them. An application that has
  no hosts holds nobody up.
- Readiness is worked out whenever it's asked for, so a host stops being ready while a host that it
  has come to need hasn't confirmed.
- A needed host that has never checked in holds others up. One that goes silent keeps its addresses
  and its last confirmation until it's retired.
- A rule that a host has been told to remove, and not to replace, no longer counts as confirmed.
- A check-in's reply doesn't take away access that was granted while it was being worked out. It's
  worked out again, and meanwhile the host that was granted it may not be ready.
- A host counts as having confirmed nothing, until its reply has been worked out once more, if that
  may have happened twice in one check-in, or if it's over the limit and the fleet changes at all
  while it's having access taken away.
- If the store has no room for a host's rules, it's still told what to add and remove. It counts as
  having confirmed nothing until a check-in finds room, and isn't `in_sync` if its report wasn't kept.
- If there's no room for its new addresses either, it gets 507 and its number isn't used up. Its
  earlier rules still stop counting, unless it reported the same ones.
- If a host's check-ins overlap, the earlier may get 409 `superseded` after its report was saved.
- A number becomes a host's last just when its check-in's addresses are saved, even if the reply is
  then an error such as `too_many_rules`. A `sequence` of null gets 400.
- A retired host is forgotten, apart from its recent connections, labels and addresses, and its name can
  be used again. A new host or owner with an old name has none of its connections or idempotency keys.
- A retired host's address counts as its own again if a network stops holding it within the week, but
  not if another host has had it. One that it only had as `contested` never does.
- An application can't be removed while another's policy names it. Removing an owner takes them off
  their applications.
- A policy's test is advice, and saving the policy doesn't depend on it. A `revision` that isn't the
  current one gets 409 `policy_changed`. An application that's removed and made again starts at 0.
- "Recently" is seven days, so that a weekly job is seen.
- Connections are timed, and tied to a source host, when they're reported. One that counts as no host's
  or network's isn't kept. Those with the same labels at each end, protocol and port are one kind, and
  each host that made or accepted it is remembered for a week after it last did.
- A kind of connection is tested between each of its sources and each of its targets, with the labels
  that they had then and any that they've had since, even if they're retired. So a warning may name
  two hosts that never met, or labels that never did. One host stands for all whose labels are the
  same, apart from those that no application uses.
- A connection is also tested between the applications that its two hosts ran when it was reported,
  under those applications' policies, for a week from that report. One that was stored by a release
  before this rule goes by labels alone.
- A host's applications count together, so a connection is cut off only if no policy of the target's
  applications lets in any of the source's, even if they've since moved to different hosts.
- For that test, an application is known by its name. While it's removed it allows nothing and is
  allowed nothing, and one that's made again with its name takes over its connections.
- `from` lists every application that a connection's source runs, or in that second test, that it ran.
  `never_allowed` lists the connections that neither the current policies nor the new one allow.
- Each way of testing a connection gives its own answer, so after a move it can be in `cut_off` by its
  applications and in `never_allowed` by its labels. `checked` counts it again for its applications
  only if its labels no longer pick just those.
- Connections from networks are one kind if they have the same target labels, protocol, port and
  networks when reported. Its latest addresses go by the order within a report too, and one that's
  reported again becomes the latest. The rest count until a week after the last of them was reported.
- An address that no network holds now, as when a host has it, is tried as from none. So it's in
  `never_allowed` with `networks: []`, whatever its second try gives.
- An address from a network is tried with the host that accepted it last, by that host's labels then
  and since, and by the applications that it ran. If other hosts or applications accepted it that week
  too, it's tried with all that have lost an address of its kind to another, so a warning may name a
  host that it never reached. Those are followed from when they last accepted that kind.
- `checked` counts an address's two tries as one if they're as from the same networks. Of its entries
  that differ only in `last_seen`, the latest is listed.
- A host may have 32 labels and 256 addresses, and an application 32 labels, 100 owners and 1,000
  grants. A report may have 5,000 connections, and hosts with the same labels 100,000 kinds in all.
  Those may name 1,000,000 hosts besides their latest two, counting a host once for each kind.
  Apart from those, they may have 100,000 kinds from networks, which may name 1,000,000 targets.
  A report that goes over a quota is refused whole, and a policy's test doesn't say that any were.
  There's no quota for the whole fleet, and no rate limit.
- A host may have 200,000 rules, once they're combined. A policy that by itself is over that gets
  409 `too_many_rules`, unless the current one is too and each new grant lies within a current one.
  If a host goes over, its check-ins still save its report. They get a `partial` reply if it has
  something to remove, and otherwise that error.
- A policy whose grants are all in the current one is saved without being measured, by rule 14. So
  taking out a grant that joined other rules up can take a host over the limit, with no warning.
- Each policy is measured alone, so one owner can take a shared host over that limit. Rules 1 and 2
  then can't be met, but rule 4 still is. The host gains no access, and keeps what it has that is
  still allowed. If cutting an address out of its ranges leaves over 200,000 rules, the excess is
  dropped, and some allowed traffic with it.
- A read gets 504 after 30 s, or 507 past 256 MB. Asking whether a host is ready can take 0.7 s for
  each needed host that has the most rules, and a policy's test has room for 300,000 connections
  or so.
