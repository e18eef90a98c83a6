# Notes

## Open questions
- **Which way do rules face?** The spec doesn't say. They admit inbound TCP and UDP, and whatever
  they don't admit is denied. So an application's policy says who may reach it, and the hosts that
  a host "needs" are those that it may reach.
- **Is "ready" for good?** No. It's worked out whenever it's asked for, so a host stops being ready
  while a host that it has come to need hasn't confirmed.
- **May a retired host's address be used again?** Yes. It comes back only when another host checks
  in with it, and then it has only that host's access.
- **How recent is "recently"?** Seven days, so that a weekly job is seen.

## Rules that must always hold
1. A host's rules admit exactly what the policies allow. Combining them never lets in another
   address or port, and never drops one.
2. A host that makes the additions and removals it's sent ends up with exactly its rules.
3. A new host isn't reported ready until every host that it needs has confirmed rules that let it in.
4. A retired host's address is in nobody's rules, and its token no longer works.
5. Only an application's owners and the administrators can change who may reach it. A host can't
   choose its labels, or take another host's address.
6. Testing a policy shows every recent connection that it would cut off, and changes nothing.
