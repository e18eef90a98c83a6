# Host firewall rule distributor

An HTTP service that turns statements such as "web may reach db on TCP 5432" into compact inbound
firewall rules for each host, and keeps them current as addresses change. Administrators enroll and
label hosts, owners write their applications' policies, and each host checks in to learn what to add
and remove. A policy may also let in networks outside the fleet. NOTES.md has the decisions that
SPEC.md left open.

## Running it

    stet build
    export ADMIN=$(openssl rand -hex 24)
    ADMIN_TOKENS=root:$ADMIN tmp/main &

`ADMIN_TOKENS` is a list of `name:token` pairs, separated by commas. `HOST` and `PORT` default to
127.0.0.1:8080, and `DATA`, the folder for its data, to `data`. Put TLS in front of it, and set
`HOSTS` to the names that it's called by.

    api() { curl -s -X $2 127.0.0.1:8080$3 -H "Authorization: Bearer $1" ${4:+--json "$4"}; echo; }
    token() { sed 's/.*"token":"\([^"]*\)".*/\1/'; }

    ANN=$(api $ADMIN POST /owners '{"name":"ann"}' | token)
    WEB1=$(api $ADMIN POST /hosts '{"name":"web1","labels":["web"]}' | token)
    DB1=$(api $ADMIN POST /hosts '{"name":"db1","labels":["db"]}' | token)
    api $ADMIN PUT /applications/web '{"labels":["web"],"owners":[]}'
    api $ADMIN PUT /applications/db '{"labels":["db"],"owners":["ann"]}'
    api $ANN PUT /applications/db/policy '{"allow":[{"from":"web","protocol":"tcp","ports":"5432"}]}'

    # db1 is told to add one rule, and web1 is ready once db1 has reported it.
    api $WEB1 POST /check-in '{"addresses":["10.0.0.4","10.0.0.5"],"installed":[],"sequence":1}'
    api $DB1 POST /check-in '{"addresses":["10.0.1.1"],"installed":[],"sequence":1}'
    RULE='{"protocol":"tcp","sources":"10.0.0.4-10.0.0.5","ports":"5432"}'
    api $DB1 POST /check-in '{"addresses":["10.0.1.1"],"installed":['$RULE'],"sequence":2}'
    api $WEB1 GET /hosts/web1

    # An empty policy would cut web off.
    api $DB1 POST /connections '{"connections":[{"source":"10.0.0.4","protocol":"tcp","port":5432}]}'
    api $ANN POST /applications/db/policy/test '{"allow":[]}'

    # web1 is told to add two rules for the public, and an empty policy would cut off 8.8.8.8.
    api $ADMIN PUT /networks/internet '{"addresses":["0.0.0.0/0"],"except":["10.0.0.0/8"]}'
    api $ADMIN PUT /applications/web/policy '{"allow":[{"network":"internet","protocol":"tcp","ports":"443"}]}'
    api $WEB1 POST /check-in '{"addresses":["10.0.0.4","10.0.0.5"],"installed":[],"sequence":2}'
    api $WEB1 POST /connections '{"connections":[{"source":"8.8.8.8","protocol":"tcp","port":443}]}'
    api $ADMIN POST /applications/web/policy/test '{"allow":[]}'

## Routes

| Route | Who | Body | Reply |
|-|-|-|-|
| `POST /hosts` | admin | `name`, `labels` | The host, and its `token`, shown once |
| `PUT /hosts/:name/labels` | admin | `labels` | The host |
| `DELETE /hosts/:name` | admin | | 204, and the host is retired |
| `POST /owners` | admin | `name` | `name`, `token` |
| `DELETE /owners/:name` | admin | | 204 |
| `POST /hosts/:name/token`, `/owners/:name/token` | admin | | A `token` that replaces the old one |
| `PUT /applications/:name` | admin | `labels`, `owners` | The application |
| `DELETE /applications/:name` | admin | | 204 |
| `PUT /applications/:name/policy` | admin, its owners | `allow`, and optionally the `revision` it replaces | The application |
| `POST /applications/:name/policy/test` | admin, its owners | The same | `cut_off`, `never_allowed`, `checked`, `revision` |
| `PUT /networks/:name` | admin | `addresses`, and optionally `except` and `gives_way` | `name`, the `addresses` that are left, and `gives_way` if it's true |
| `DELETE /networks/:name` | admin | | 204, or 409 `in_use` while a policy names it |
| `GET /networks/:name` | admin, owners | | `name`, `addresses`, and `gives_way` if it's true |
| `GET /hosts`, `/owners`, `/applications`, `/networks` | admin, owners | | `items`, and `next` to pass as `?from=`. `?limit=` is 1 to 1000 |
| `GET /applications/:name` | admin, owners | | `labels`, `owners`, `allow`, `revision` |
| `GET /hosts/:name` | admin, owners, that host | | The host, `applications`, `ready`, `waiting_for`, and any last `sequence` |
| `GET /hosts/:name/rules` | admin, owners | | Its desired `rules`, and whether it's `in_sync` |
| `POST /check-in` | host | `addresses`, `installed`, and optionally `sequence` | `add`, `remove`, `contested`, and sometimes `partial` |
| `POST /connections` | host | The inbound `connections` that it accepted | `recorded`, `unknown_sources` |
| `GET /healthz` | anyone | | 200 |

A host runs each application whose labels it has all of. `protocol` is `tcp` or `udp`, `ports` is
`"443"` or `"8000-8010"`, and `sources` is an IPv4 or IPv6 address or a range. An error is
`{"error": code, "message": text}`.

A host's agent, which isn't included, should keep these rules in a chain of their own, and deny what
they don't admit. It sends one check-in at a time, makes the additions before the removals, and then
checks in again to confirm them. Any check-in can be retried. `"partial": true` means that the host
needs over 200,000 rules. It should still make the changes, which only take access away. A report may
have 400,000 rules, so an agent that repeated interruptions have left with more sends its oldest.

**An agent should number its check-ins.** It gives every attempt, retries included, a higher
`sequence`, from 1 to 9007199254740991, and may skip numbers. It ignores the reply to an attempt that
it has given up on. A number that isn't above the host's last gets 409 `superseded`, and once there is
a last, a check-in without one gets 409 `sequence_needed`. Neither changes anything. An agent that has
lost its place reads the last from `GET /hosts/:name`, and replacing the host's token clears it.
Without numbers, the last check-in to arrive is believed. One that was held up can then bring back old
addresses, or make another host ready by a rule that's gone, until the next check-in.

**A late report of a connection counts as from whoever holds the address by then,** since it doesn't say
when the connection was made. For seven days after a host is retired, an address that it held still
counts as its own, with its last labels. That ends once another host gets the address, and while a
network holds it, the connection is the network's. An address that's being kept out of a network isn't
held by it. None of this changes any host's rules, or who may take the address. Hosts that were retired
while the store was full, or by an earlier release, aren't remembered in this way.

## Networks

A network names addresses outside the fleet, such as an office's or a load balancer's, and a grant has
either `from` or `network`. `addresses` and `except` each list up to 5,000 IPv4 or IPv6 addresses,
ranges or CIDR networks. Networks may overlap each other. Unless it gives way, saving one that includes
a host's address gets 409 `address_in_use`, and a host that reports an address in it is told that it's
`contested`.

**Save a network with `"gives_way": true` if hosts get their addresses from it,** as they do public
ones. It's false if it's left out, also when replacing.

    api $ADMIN PUT /networks/internet '{"addresses":["0.0.0.0/0"],"except":["10.0.0.0/8"],"gives_way":true}'

A host gets an address if no other host has it, and every network that includes it gives way. Grants
to those networks then leave it out, and a connection from it is that host's. When the host checks in
without it, it's theirs again. Other hosts learn of either change at their next check-in. Reading the
network still shows its `addresses` as they were saved.

**Retiring a host doesn't give its addresses back,** since they have to disappear from every host's
rules. Networks that give way leave each one out until another host gets it, or none of them includes
it any longer. So have a host check in with no addresses before it's retired, if it has really given
them up. To give one back later, save those networks with it in `except`, and then again without.

A connection from a network is kept for seven days. A policy's test tries it as from the networks that
hold its address now, and as from those together with the ones that held it then. Its entry has
`source`, the `networks` that it was tried as, `from: []` and no `source_host`.

**Connections with the same target labels, protocol, port and networks keep only their latest 100
addresses.** The rest are tried together, as from the networks that held them, and give one entry with
no `source`.

A report gets one second of CPU time, and each connection takes longer the more networks hold its
address. 5,000 connections that were each in 400 networks took half of that. With 1,000 they got 422
`over_cpu`, and had to be sent in smaller reports.

## Large policies

Working out a policy or a host's rules takes time and memory by the address ranges that the grants name,
counting a network's once for each of its grants. **Up to about two million ranges can be worked out,**
such as 400 networks of 5,000, and that takes a few seconds. More may fit if they join up or are on
different ports. Otherwise the request runs out of memory or time, and gets 500, 503, 504 or 507. A
policy isn't saved then, and a host that runs it is told nothing, not even to remove a rule.

**Grants can always be taken out.** A policy whose grants are all in the current one is tested and saved
without working out its rules, however large it is. Any other change, even narrowing a grant's ports, has
to be worked out, so take grants out first.

## When the store is full

Once three quarters of `STET_MEMORY` is in use, writes that add data get 507, until connections
expire or the server is given more. Hosts can still be retired, grants can be taken out, and a check-in
is still told what to add and remove. That's tested for 10,000 rules with `STET_MEMORY=300M`. These limits
remain:
- A host whose rules don't fit counts as having confirmed nothing, so those that need it aren't ready
  until it checks in when there's room.
- A retired host's addresses aren't remembered, so a later connection from one isn't kept.
- A check-in that adds many addresses at once gets 507. Ten fit, and fifty didn't.
- A check-in needs memory of its own, about ten times its body's size, so a far larger one may be
  refused.
- A full disk may refuse any check-in, retirement or policy. The host is then told to remove nothing, and
  the service doesn't learn of rules that it has lost.

## What's proved, and what isn't

These are proved of the functions that work out each answer, for any stored data, taking the store's
word for its tables and indexes. They don't cover running out of time or memory, so a very large request
may be refused whatever they say. A host's "desired rules" are what it should have now. Its firewall
keeps the old ones until it has checked in and made the changes.

**Rules**
- A host's desired rules admit exactly the addresses and ports that the policies allow, from
  applications and from networks. Each address that they admit is an enrolled host's or a network's. No
  two rules overlap, or could be joined into one.
- They're refused only if over 200,000 such rules are left after combining.
- Making the additions and removals leaves a host with exactly its desired rules. If those are refused,
  it gains no access and loses what's no longer allowed. It keeps the rest, unless that takes 200,000
  rules or more, when allowed traffic may be dropped.
- A host that has at most 200,000 rules is never told to add more than its next report may list.
- Retiring a host takes the addresses that it holds out of every host's desired rules, even where a
  network gave way to it, and takes out no others. This relies on nothing else holding them, which is
  checked as every change is saved. It doesn't cover its `contested` addresses, or later changes: a
  network that's saved afterwards can let a retired address in again.

**Networks**
- A network is saved with exactly its `addresses` less its `except`, as the fewest ranges, in order.
  Reading its entries, and which networks are refused, are only tested.
- A check-in gives a host a reported address just when no other host has it, and every network that
  includes it gives way.
- A grant to a network that gives way lets in no address that a host holds, or that's being kept out as
  a retired host's. That no other network includes a host's address is checked as every change is saved.
- Once a connection from a network is stored, later ones don't crowd it out or change the networks that
  it's stored under. It stays by its address, or among the rest.
- A policy's test tries a stored address as from the networks that hold it now, and as from those
  together with the ones that it's stored under. The rest are tried only as from the latter.
- Everything else about these connections is only tested: that a report stores them, under the right
  networks and with the latest 100 addresses, and that a policy's test finds them, follows their targets
  and warns of them.

**Readiness**

A check-in saves the host's report first, and then the rules that its reply leaves the host with.
- A host is ready only if each host that it may reach has reported rules that let it in, and was
  last sent rules that do. `waiting_for` is exactly those that haven't.
- Once a host has numbered a check-in, its report is refused just when it has no higher number, and
  then changes nothing.
- Otherwise the report's number and rules are saved, and each address as either held or contested. So are
  the rules that the reply leaves it with. No other host's addresses, report or reply are changed.
- If a report is saved without its rules for lack of room, no rule that it left out still counts as
  confirmed. The rest of what happens when the store is full is only tested.
- A reply takes away no access that's allowed when it's saved, or else when it's checked just afterwards,
  unless it leaves the host with 200,000 rules. This is proved in three parts, which only tests put
  together: a reply that takes access away is marked for checking if a counter has moved, any change to
  desired rules moves that counter, and it passes the check only if it takes away nothing that's allowed.
- If the counter has moved and the reply is for a host that's over the limit, that counts as having
  confirmed nothing. Working out and saving a reply after that, or after a failed check, is only tested.

**Testing a policy**
- A test is refused for the same reasons as saving the policy, if nothing changes meanwhile. Otherwise
  `cut_off` has each of the last week's stored connections between hosts that's allowed before saving and
  not after. Hosts count with their labels then, their current ones and those stored in between, and one
  may stand for others that run the same applications.
- `cut_off` also has each of those connections that saving cuts off between the applications that made
  it, whatever labels they have now. It has no other connections between hosts. Putting the two lists
  into the reply, and each entry's `from`, are only tested.
- A reported connection counts as from the host that has its address. If none does, it counts as from
  the retired host that's remembered for that address, just when that was retired in the last seven days,
  its labels are still stored and no network holds the address.
- A retirement that remembers a host's addresses stores its name, serial and last labels for each. A
  check-in ends that for just the addresses that its host gets. Whether there's room to remember them is
  only tested.
- A report that's accepted keeps both hosts of each connection that counts as a host's, and the
  applications that they run. It forgets no earlier host, and no earlier report between other
  applications. The labels saved with it are only tested.
- Only an administrator or one of the application's owners can save its policy. They can take any grants
  out of it, whatever its size, unless they name a `revision` that's past. That its rules aren't worked
  out then, and that a full store allows it, are only tested.

The compiler checks that rules are worked out only by five functions that read the store, so no writer
waits for that, and that a policy's test and a report of connections don't call the search through every
application for one host.

It's proved for every route that a retired host's reported and sent rules go with it, and that a new
host is never given an earlier one's serial number, which is how connections tell hosts apart.

These are checked as every change is saved, and not proved:
- Who may change what.
- No two hosts have one address, and no host has one from a network that doesn't give way.
- A retired host's address stays out of the networks that give way, until a host gets it or none of them
  includes it.
- An address is remembered only for the host that's retired with it, and until that expires or another
  host gets it.
- A numbered report is replaced only by a later one.
- Connections, their applications and the labels that hosts give up are kept until they expire.
- An application names only applications, networks and owners that exist.

The rest is only tested. That includes the routes and their JSON, the order of a check-in's steps, the
quotas, when a policy is too large to save, and that a token stops working when it's revoked and shows
in nobody else's replies. The tests compare the server with a model that tries every packet, over TCP,
UDP, IPv4 and IPv6, as hosts, applications and networks are changed and removed. They also race
requests, and crash it. test/largest.py sends the built server 400,000 rules, 100,000 kinds of
connection and 2,000 hosts, and test/full_memory.py fills its memory. test/large_networks.py sends it
the largest networks and a million public addresses, test/giving_way.py 1,000 networks that give way
and 200,000 addresses for one to leave out, and test/report_in_large_fleet.py a report from 5,000 hosts among
10,000 applications. test/policy_test_in_large_fleet.py tests policies among 10,000 hosts and 2,000 applications,
test/overlapping.py and test/shared_hosts.py bound the memory that overlapping sources take,
test/many_ranges.py saves policies of up to 1,500,000 ranges, and test/changing_fleet.py takes a rule out
of 189,811 while the fleet changes.
