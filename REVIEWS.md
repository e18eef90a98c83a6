# Reviews

## 2027-01-07, a second look at the same code (4b18026)

Three bugs, all of time or memory on large inputs that are within the limits. No wrong rule, wrong
readiness, lost data or panic was found, apart from the gaps listed for the owner. The sizes will vary
with the machine. The earlier review's bug and gaps, below, are still open.

### What was tried
It went through the built server, except for the first item.
- Expiry: 16,000 random steps with kills, on a copy whose week was four seconds. Each recent connection
  that a policy cut off between its applications or networks was warned of, and no port was listed after
  its connections had expired. A simulated clock was also set back between reports.
- Three numbered agents that gave up on requests and skipped removals, while six hosts were enrolled and
  retired over and over. In 5,000 times that one was ready, its targets let it in.
- A data file that couldn't grow, as on a full disk, and one cut short, damaged, missing or opened twice.
  Memory filled by connections and by rules, and then retiring, revoking, narrowing and restarting.
- Idempotency keys, paging, misspelled and repeated fields, and odd ports, addresses and numbers.
- 2,000 hosts that all need each other, replacing 400,000 rules while the fleet changes, 10,000
  applications, ten million stored public addresses, and 1,000 networks that overlap.

### Bugs
**1. While the fleet changes, a host with many overlapping networks is never told to remove a retired
host's address.**
- Input: save networks `n0` to `n998` with one address each. Have `web` allow each `n<i>` on TCP
  10000 + 2 i, and `lb` on 8080, with lb1 at 10.0.0.9. Save each network again with 190 ranges: the j-th
  of `n<i>` is the 1,000 addresses from 11.0.0.0 + 2000 j + i. web1 checks in and gets 189,811 rules.
  Retire lb1. web1 then reports those rules, while an unlabeled host changes its address every 2 s.
- Right answer: 200, with lb1's rule in `remove`, by SPEC.md and rules 2 and 4. web1 is within the limit
  on rules, and README.md says that any check-in can be retried.
- What it did: 500 `unsure` after 11 s, four times out of four, so web1 kept lb1's rule. The other host's
  check-ins waited for up to 4.7 s. Once that host stopped, web1 got the right answer in 6 s.

**2. A policy's test times out on 10,000 connections if the fleet has many applications.**
- Input: define `a0` to `a1999`, where `a<i>` has the labels `prod` and `app=<i>`, and 20 grants to these
  applications on separate ports. Define `prod` and `db` by those labels, and have `db` allow `prod` on
  TCP 5432. Enroll 10,000 hosts with an address each, and the labels `prod`, `app=<k mod 2000>` and
  `id=<k>`. db1 reports one connection to 5432 from each. Test an empty policy for `db`.
- Right answer: 200, with 10,000 entries in `cut_off`, by SPEC.md and rule 6. NOTES.md says that a test
  has room for 300,000 connections or so, and recording these took 0.2 s.
- What it did: 504 after 30 s, both times. Saving that policy got 200 at once, so the owner can cut
  everyone off but can't be warned of it. With 5,000 hosts and 1,000 applications it took 3 s, and with
  5,000 of each it got 504. So did 5,000 hosts among 10,000 applications, with no `id` labels.

**3. One owner's test of a policy can use up the server's memory, so that others' writes are refused.**
- Input: with `STET_MEMORY=1G`, save 1,000 networks of 100 ranges each. For each, draw 200 different /24
  boundaries between 11.0.0.0 and 120.0.0.0, sort them and pair them off. An owner tests a policy that
  allows each `n<i>` on TCP 10000 + 2 i, while an administrator enrolls a host every 50 ms.
- Right answer: 200, since the policy needs only 100,000 rules, and 201 for each host, since the server
  was using 20 MB. NOTES.md says that a read is stopped at 256 MB.
- What it did: the server grew to nearly 1 GB, the test got 503 after 10 s, and 10 of 178 enrollments got
  507. With `STET_MEMORY=8G`, check-ins under such a policy took it to 3 GB. With 300 networks the test
  took 1 s and 300 MB.

### For the owner to decide
Each of these was seen. They follow from what README.md or NOTES.md says, but could hurt a user.
1. **A connection that's reported after its source has gone is missed by a policy's test.** batch1
   was retired before db1 reported a connection from it. That wasn't stored, and a test of dropping
   `batch` had nothing in `cut_off`. When a web host had the address by then, the connection was counted
   as web's, and not even db1 was told. Short-lived hosts, such as a weekly job's, are the likely case.
2. **A dead host's access passes to whoever gets its address.** web1 went silent, and guest1 reported
   its 10.0.0.4. guest1 was told that it's `contested`, but db1's rules still opened 5432 to it. That
   lasts until someone retires web1.
3. **An address that every host has keeps all but one from being ready.** Two web hosts reported Docker's
   172.17.0.1. The second wasn't ready, and db1's rules opened 5432 to that address. README.md doesn't
   tell an agent to leave such addresses out.
4. **The owner of any application on a host can open all of its ports.** The owner of `logs`, which runs
   on every `prod` host, allowed `internet` on TCP 1-65535. That opened db1's 5432, without `db`'s owners.
5. **On a full disk, a host stays ready by a rule that's gone,** though rule 8 says that a full store
   never does that. With no write possible, db1's numbered report of no rules got 507, and web1 stayed
   ready. `/healthz` still gave 200.
6. **One application's public traffic slows every owner's test, and can stop its own.** Four relays
   reported 100 public addresses on each of 8,000 UDP ports, and a test of an empty policy got 507. At the
   quota of 100,000 kinds, a test of their unchanged policy got 504, and one for `db`, which had a single
   connection, took 20 s.
7. **Hosts that all reach each other need memory by the square of their number.** With scattered
   addresses and five ports, 1,000 took 0.7 GB and 2,000 took 2.7 GB. README.md gives no way to size
   `STET_MEMORY`, and once it's full, hosts stop becoming ready while every check-in still gets 200.

## 2027-01-07, after networks that give way (b3e3475)

One bug, which needs very large networks. No wrong rule, wrong readiness, lost data or panic was found.

### What was tried
All of it went through the built server.
- 24,000 random steps against a model written for this review: hosts, labels, retirement, networks that
  do and don't give way, policies, check-ins, readiness, and the warnings of a policy's test. Each run
  began on the release before this ticket, and was killed and reopened by this one. All answers agreed.
- The lowest and highest addresses, those beside the IPv4-mapped block, and bad entries and switches.
- Four hosts and a network asking for one address at once, 200 times. Strangers, hosts and owners on
  routes that aren't theirs.
- 30,000 hosts, two million held addresses, a million retired ones, 1,000 networks of 5,000 ranges, a
  million connections in a policy's test, and test/full_memory.py. A full disk wasn't tried.

### Bugs
**1. An owner can't take a grant out of a policy whose networks have grown large.**
- Input: save networks `c0` to `c149` with one range each, and have `web` allow each on TCP 443. Save
  each again with 5,000 ranges: the j-th of `c<i>` is the /24 at 11.0.0.0 + 512 × (150 j + i). Then send
  the policy without its first grant to `POST /applications/web/policy/test`, and to
  `PUT /applications/web/policy`.
- Right answer: 200 from both. README.md says that grants can always be taken out of a policy that has
  become too large, and that a test is refused just when saving would be. Every list is within its limit.
- What it did: the test got 200, and the save got 422 `over_cpu`, four times out of four, so the grant
  stayed. With 100 networks it was saved, and so was a policy cut down to 40 of them.
- The same happens to a new policy that needs only one rule: 300 networks of 5,000 touching ranges, the
  j-th of `c<i>` being the /24 at 11.0.0.0 + 256 × (300 j + i). It happened once in three tries to two
  grants to a network that gave way for a million addresses. The sizes will vary with the machine.

### For the owner to decide
Each of these was seen. They follow from what README.md or NOTES.md says, but could hurt a user.
1. **Retired addresses can build up until allowed traffic is dropped.** `web` allowed `internet`, which
   gave way, on ports 25, 80 and 443, and `lb` on 8080. Hosts with 66,664 scattered public addresses were
   retired, which left web1 with 199,999 rules. One more host checked in with a public address. web1's
   `partial` reply then closed 443 to everything above 52.2.10.1, and removed lb1's rule. No route lists
   the addresses that are kept out, and they never expire. With more ports it takes fewer: at 800, one
   unlabeled host's 256 addresses closed 24 of them altogether.
2. **A network can let a retired host's address back in, with no warning,** though SPEC.md and rule 4 say
   that it's in nobody's rules. Retire the only host in `internet`, at 203.0.113.9, and save `internet`
   with the switch off: the address is let in, and stays so when the switch is back on. It's also let in
   if it was in `except` when the host was retired and `except` is shortened later, as it will be by those
   moving to the switch, or if the host had it only as `contested`.
3. **Any host can take any address in a network that gives way.** An unlabeled host reported 8.8.8.8, and
   web1 was told to shut that address out. One that reported 203.0.113.9 first left its real holder
   `contested`. web1 reported 8.8.4.4, and db1's rules opened 5432 to it.
4. **A policy's test can miss a connection that it would cut off.** 198.51.100.7 connected through
   `internet`, and then 100 other addresses did. It was then saved as `partner`, and the policy allowed
   only that. A test of an empty policy had nothing in `cut_off`. It's as silent about a connection whose
   report was refused for the quota, and one from a retired address that's kept out isn't stored.
5. **A policy's test can run out of memory.** 3,000 hosts, each with a label of its own, reported 120
   public addresses on each of two ports. Testing an empty policy got 507. With 2,000 it was answered.
6. **README.md's way to give back a retired address fails if it's the network's only one,** as with the
   ticket's `spare`. Putting it in `except` gets 400 `empty_network`, and removing the network gets 409
   while a policy names it.
7. **Without numbers, a late check-in makes a host ready by a rule that's gone,** as README.md warns.
