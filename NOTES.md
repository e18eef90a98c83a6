# Notes

## Open questions
- **May a host report any address that no other host has?** Today it may, even one outside the fleet,
  and that address gets its access. Administrators could instead list the networks that hosts use.
- **Should connections follow an application to all-new hosts with new labels?** They follow hosts.
  So if its labels are changed to pick only new hosts, a test shows none of its traffic as cut off
  until those have reported some. Keeping its old labels for a week would, with more false warnings.
- **Should a policy be refused if it takes a host over the limit together with others?** Each is
  measured alone, so one owner can stop a shared host from gaining access for another's application.
  Measuring every host would make saving much slower.
- **How much may the fleet store and ask for?** The quotas on connections are for each set of labels,
  and there's no total or rate limit. A report that goes over one is refused whole, and a test doesn't
  say that any were. If they fill the store, all but small check-ins get 507 until some expire.
- **What about a host that needs more rules than it may have?** It can't be given exactly its rules,
  so rules 1 and 2 can't be met, but rule 4 still is. It gains no access, and keeps what it has that
  is still allowed. If cutting an address out of its ranges leaves over 200,000 rules, the excess is
  dropped, and some allowed traffic with it, since that's safer than keeping a retired address.
- **Which way do rules face?** The spec doesn't say. They admit inbound TCP and UDP, and whatever
  they don't admit is denied. So an application's policy says who may reach it, and the hosts that
  a host "needs" are those that it may reach.
- **Is "ready" for good?** No. It's worked out whenever it's asked for, so a host stops being ready
  while a host that it has come to need hasn't confirmed.
- **May a retired host's address be used again?** Yes. It comes back only when another host checks
  in with it, and then it has only that host's access.
- **How recent is "recently"?** Seven days, so that a weekly job is seen.

## Rules that must always hold
1. A host's rules admit exactly what the policies allow. Combining them never lets in another
   address or port, and never drops one.
2. A host that makes the additions and removals it's sent ends up with exactly its rules.
3. A new host isn't reported ready until every host that it needs has confirmed rules that let it in.
4. A retired host's address is in nobody's rules, and its token no longer works.
5. Only an application's owners and the administrators can change who may reach it. A host can't
   choose its labels, or take another host's address.
6. Testing a policy shows every recent connection that it would cut off, and changes nothing.
7. A numbered check-in that arrives after a later one changes nothing.

## Other rules
- A policy names only applications, and never addresses. Traffic from outside the fleet needs rules
  that this service doesn't manage.
- A host's rules come from all of the applications that it runs, so any of their owners can open any
  of its ports. Every owner can read about every host and application.
- Sources are combined into ranges, and not CIDR networks, since that takes fewer rules. An installed
  rule may be reported as a network, and is named as a range in `remove`.
- An address belongs to the host that reported it first, until that one stops reporting it or is
  retired. Another that reports it is told that it's `contested`, and gets it at a later check-in.
- A report with a loopback, link-local, multicast or unspecified address gets 400. An IPv4-mapped
  address counts as IPv4.
- A host isn't ready until it has an address, runs an application and has no contested address.
  Its own rules count only if it may reach itself. `in_sync` covers them. An application that has
  no hosts holds nobody up.
- A needed host that has never checked in holds others up. One that goes silent keeps its addresses
  and its last confirmation until it's retired.
- A rule that a host has been told to remove, and not to replace, no longer counts as confirmed.
- A check-in's reply doesn't take away access that was granted while it was being worked out.
- If the fleet changes while a host that's over the limit is having access taken away, that host
  counts as having confirmed nothing until its reply has been worked out again.
- If a host's check-ins overlap, the earlier may get 409 `superseded` after its report was saved.
- A number becomes a host's last just when its check-in's addresses are saved, even if the reply is
  then an error such as `too_many_rules`. A `sequence` of null gets 400.
- A retired host is forgotten, apart from its recent connections and labels, and its name can be
  used again. A new host or owner with an old name has none of its connections or idempotency keys.
- An application can't be removed while another's policy names it. Removing an owner takes them off
  their applications.
- A policy's test is advice, and saving the policy doesn't depend on it. A `revision` that isn't the
  current one gets 409 `policy_changed`. An application that's removed and made again starts at 0.
- Connections are timed, and tied to a source host, when they're reported. One from an address that
  no host has isn't kept. Those with the same labels at each end, protocol and port are one kind,
  and each host that made or accepted it is remembered for a week after it last did.
- A kind of connection is tested between each of its sources and each of its targets, with the labels
  that they had then and any that they've had since, even if they're retired. So a warning may name
  two hosts that never met, or labels that never did. One host stands for all whose labels are the
  same, apart from those that no application uses.
- `from` lists every application that a connection's source runs. `never_allowed` lists the
  connections that neither the current policies nor the new one allow.
- A host may have 32 labels and 256 addresses, and an application 32 labels, 100 owners and 1,000
  grants. A report may have 5,000 connections, and hosts with the same labels 100,000 kinds in all.
  Those may name 1,000,000 hosts besides their latest two, counting a host once for each kind.
- A host may have 200,000 rules, once they're combined. A policy that by itself is over that gets
  409 `too_many_rules`, unless the current one is too and each new grant lies within a current one.
  If a host goes over, its check-ins still save its report. They get a `partial` reply if it has
  something to remove, and otherwise that error.
- A read gets 504 after 30 s, or 507 past 256 MB. Asking whether a host is ready can take 0.7 s for
  each needed host that has the most rules, and a policy's test has room for 300,000 connections
  or so.
