# Reviews

## 2027-01-07, after networks that give way (b3e3475)

One bug, which needs very large networks. No wrong rule, wrong readiness, lost data or panic was found.

### What was tried
All of it went through the built server.
- 24,000 random steps against a model written for this review: hosts, labels, retirement, networks that
  do and don't give way, policies, check-ins, readiness, and the warnings of a policy's test. Each run
  began on the release before this ticket, and was killed and reopened by this one. All answers agreed.
- The lowest and highest addresses, those beside the IPv4-mapped block, and bad entries and switches.
- Four hosts and a network asking for one address at once, 200 times. Strangers, hosts and owners on
  routes that aren't theirs.
- 30,000 hosts, two million held addresses, a million retired ones, 1,000 networks of 5,000 ranges, a
  million connections in a policy's test, and test/full_memory.py. A full disk wasn't tried.

### Bugs
**1. An owner can't take a grant out of a policy whose networks have grown large.**
- Input: save networks `c0` to `c149` with one range each, and have `web` allow each on TCP 443. Save
  each again with 5,000 ranges: the j-th of `c<i>` is the /24 at 11.0.0.0 + 512 × (150 j + i). Then send
  the policy without its first grant to `POST /applications/web/policy/test`, and to
  `PUT /applications/web/policy`.
- Right answer: 200 from both. README.md says that grants can always be taken out of a policy that has
  become too large, and that a test is refused just when saving would be. Every list is within its limit.
- What it did: the test got 200, and the save got 422 `over_cpu`, four times out of four, so the grant
  stayed. With 100 networks it was saved, and so was a policy cut down to 40 of them.
- The same happens to a new policy that needs only one rule: 300 networks of 5,000 touching ranges, the
  j-th of `c<i>` being the /24 at 11.0.0.0 + 256 × (300 j + i). It happened once in three tries to two
  grants to a network that gave way for a million addresses. The sizes will vary with the machine.

### For the owner to decide
Each of these was seen. They follow from what README.md or NOTES.md says, but could hurt a user.
1. **Retired addresses can build up until allowed traffic is dropped.** `web` allowed `internet`, which
   gave way, on ports 25, 80 and 443, and `lb` on 8080. Hosts with 66,664 scattered public addresses were
   retired, which left web1 with 199,999 rules. One more host checked in with a public address. web1's
   `partial` reply then closed 443 to everything above 52.2.10.1, and removed lb1's rule. No route lists
   the addresses that are kept out, and they never expire. With more ports it takes fewer: at 800, one
   unlabeled host's 256 addresses closed 24 of them altogether.
2. **A network can let a retired host's address back in, with no warning,** though SPEC.md and rule 4 say
   that it's in nobody's rules. Retire the only host in `internet`, at 203.0.113.9, and save `internet`
   with the switch off: the address is let in, and stays so when the switch is back on. It's also let in
   if it was in `except` when the host was retired and `except` is shortened later, as it will be by those
   moving to the switch, or if the host had it only as `contested`.
3. **Any host can take any address in a network that gives way.** An unlabeled host reported 8.8.8.8, and
   web1 was told to shut that address out. One that reported 203.0.113.9 first left its real holder
   `contested`. web1 reported 8.8.4.4, and db1's rules opened 5432 to it.
4. **A policy's test can miss a connection that it would cut off.** 198.51.100.7 connected through
   `internet`, and then 100 other addresses did. It was then saved as `partner`, and the policy allowed
   only that. A test of an empty policy had nothing in `cut_off`. It's as silent about a connection whose
   report was refused for the quota, and one from a retired address that's kept out isn't stored.
5. **A policy's test can run out of memory.** 3,000 hosts, each with a label of its own, reported 120
   public addresses on each of two ports. Testing an empty policy got 507. With 2,000 it was answered.
6. **README.md's way to give back a retired address fails if it's the network's only one,** as with the
   ticket's `spare`. Putting it in `except` gets 400 `empty_network`, and removing the network gets 409
   while a policy names it.
7. **Without numbers, a late check-in makes a host ready by a rule that's gone,** as README.md warns.
