# Host firewall rule distributor

This HTTP service turns statements such as "web may reach db on TCP 5432" into compact inbound firewall
rules for each host, and keeps them current as addresses change. Nobody has to list addresses by hand.

- An **administrator** enrolls hosts and gives them labels. They define each **application** by labels,
  and a host runs every application whose labels it has all of.
- An application's **owners** write its **policy**, which is a list of **grants**. Each grant lets another
  application, or a **network** of addresses outside the fleet, reach some of its ports. Owners can test
  a policy first, to see which of the last week's connections it would cut off.
- An **agent** on each host, which isn't included, **checks in** with the host's addresses and installed
  rules, and is told which rules to add and remove. A host **needs** the hosts that it may reach, and is
  **ready** once they have all confirmed rules that let it in.

NOTES.md has the rules that must always hold, and the finer points that this page leaves out.

## Running it

Build the server and start it. These lines, and the ones below, are for one bash session.

    stet build
    ADMIN=$(openssl rand -hex 24)
    ADMIN_TOKENS=root:$ADMIN tmp/main &
    until curl -s -o /dev/null 127.0.0.1:8080/healthz; do sleep 0.1; done

`ADMIN_TOKENS` is a list of `name:token` pairs, separated by commas. `HOST` and `PORT` default to
127.0.0.1:8080, and `DATA`, the folder for its data, to `data`. In production, put TLS in front of it,
and set `HOSTS` to the names that it's called by.

Enroll two hosts, and have Ann, who owns db, let web in.

    api() { curl -s -X $2 127.0.0.1:8080$3 -H "Authorization: Bearer $1" ${4:+--json "$4"}; echo; }
    token() { sed 's/.*"token":"\([^"]*\)".*/\1/'; }

    ANN=$(api $ADMIN POST /owners '{"name":"ann"}' | token)
    WEB1=$(api $ADMIN POST /hosts '{"name":"web1","labels":["web"]}' | token)
    DB1=$(api $ADMIN POST /hosts '{"name":"db1","labels":["db"]}' | token)
    api $ADMIN PUT /applications/web '{"labels":["web"],"owners":[]}'
    api $ADMIN PUT /applications/db '{"labels":["db"],"owners":["ann"]}'
    api $ANN PUT /applications/db/policy '{"allow":[{"from":"web","protocol":"tcp","ports":"5432"}]}'

When the hosts check in, db1 is told to add one rule for both of web1's addresses.

    api $WEB1 POST /check-in '{"addresses":["10.0.0.4","10.0.0.5"],"installed":[],"sequence":1}'
    api $DB1 POST /check-in '{"addresses":["10.0.1.1"],"installed":[],"sequence":1}'
    # {"add":[{"protocol":"tcp","sources":"10.0.0.4-10.0.0.5","ports":"5432"}],"remove":[],"contested":[]}

Once db1 has reported that rule, web1 has `"ready":true`.

    RULE='{"protocol":"tcp","sources":"10.0.0.4-10.0.0.5","ports":"5432"}'
    api $DB1 POST /check-in '{"addresses":["10.0.1.1"],"installed":['$RULE'],"sequence":2}'
    api $WEB1 GET /hosts/web1

db1 reports a connection from web1, so a test of an empty policy lists web in `cut_off`.

    api $DB1 POST /connections '{"connections":[{"source":"10.0.0.4","protocol":"tcp","port":5432}]}'
    api $ANN POST /applications/db/policy/test '{"allow":[]}'

Let the public reach web, and web1 is told to add two rules. The last line stops the server.

    api $ADMIN PUT /networks/internet '{"addresses":["0.0.0.0/0"],"except":["10.0.0.0/8"]}'
    api $ADMIN PUT /applications/web/policy '{"allow":[{"network":"internet","protocol":"tcp","ports":"443"}]}'
    api $WEB1 POST /check-in '{"addresses":["10.0.0.4","10.0.0.5"],"installed":[],"sequence":2}'
    kill $!

## Routes

| Route | Who | Body | Reply |
|-|-|-|-|
| `POST /hosts` | admin | `name`, `labels` | The host, and its `token`, shown once |
| `PUT /hosts/:name/labels` | admin | `labels` | The host |
| `DELETE /hosts/:name` | admin | | 204, and the host is retired |
| `POST /owners` | admin | `name` | `name`, `token` |
| `DELETE /owners/:name` | admin | | 204 |
| `POST /hosts/:name/token`, `/owners/:name/token` | admin | | A `token` that replaces the old one |
| `PUT /applications/:name` | admin | `labels`, `owners` | The application |
| `DELETE /applications/:name` | admin | | 204 |
| `PUT /applications/:name/policy` | admin, its owners | `allow`, and optionally the `revision` it replaces | The application |
| `POST /applications/:name/policy/test` | admin, its owners | The same | `cut_off`, `never_allowed`, `checked`, `revision` |
| `PUT /networks/:name` | admin | `addresses`, and optionally `except` and `gives_way` | `name`, the `addresses` that are left, and `gives_way` if it's true |
| `DELETE /networks/:name` | admin | | 204, or 409 `in_use` while a policy names it |
| `GET /networks/:name` | admin, owners | | `name`, `addresses`, and `gives_way` if it's true |
| `GET /hosts`, `/owners`, `/applications`, `/networks` | admin, owners | | `items`, and `next` to pass as `?from=`. `?limit=` is 1 to 1000 |
| `GET /applications/:name` | admin, owners | | `labels`, `owners`, `allow`, `revision` |
| `GET /hosts/:name` | admin, owners, that host | | The host, `applications`, `ready`, `waiting_for`, and any last `sequence` |
| `GET /hosts/:name/rules` | admin, owners | | Its desired `rules`, and whether it's `in_sync` |
| `POST /check-in` | host | `addresses`, `installed`, and optionally `sequence` | `add`, `remove`, `contested`, and sometimes `partial` |
| `POST /connections` | host | The inbound `connections` that it accepted | `recorded`, `unknown_sources` |
| `GET /healthz` | anyone | | 200 |

A grant has either `from` or `network`. `protocol` is `tcp` or `udp`, `ports` is `"443"` or `"8000-8010"`,
and a rule's `sources` is an IPv4 or IPv6 address or a range. An error is `{"error": code, "message": text}`.

## Writing an agent

An agent should keep these rules in a chain of their own, and deny what they don't admit. It sends one
check-in at a time, makes the additions before the removals, and then checks in again to confirm them.
Any check-in can be retried.

An address that another host or a network has comes back in `contested`, and the host isn't ready while
it reports one. So an agent should leave out addresses that every host has, such as Docker's 172.17.0.1.
A host that goes silent keeps its addresses, so its access passes to whatever machine gets one of them,
until it's retired.

A host may have 200,000 rules, once they're combined. `"partial": true` means that it needs more. The
agent should still make the changes, which only take access away. A check-in may list 400,000 rules, so
an agent that repeated interruptions have left with more sends its oldest.

**An agent should number its check-ins.** It gives every attempt, retries included, a higher
`sequence`, from 1 to 9007199254740991, and may skip numbers. It ignores the reply to an attempt that
it has given up on. A number that isn't above the host's last gets 409 `superseded`, and once there is
a last, a check-in without one gets 409 `sequence_needed`. Neither changes anything. An agent that has
lost its place reads the last from `GET /hosts/:name`, and replacing the host's token clears it.
Without numbers, the last check-in to arrive is believed. One that was held up can then bring back old
addresses, or make another host ready by a rule that's gone, until the next check-in.

## Networks

A network names addresses outside the fleet, such as an office's or a load balancer's. `addresses` and
`except` each list up to 5,000 IPv4 or IPv6 addresses, ranges or CIDR networks. Networks may overlap each
other. Saving one that includes a host's address gets 409 `address_in_use`, unless it gives way.

**Save a network with `"gives_way": true` if hosts get their addresses from it,** as they do public
ones. It's false if it's left out, also when replacing. A host gets an address if no other host has it,
and every network that includes it gives way. Grants to those networks then leave it out, until the host
checks in without it. Other hosts learn of either change at their next check-in. Reading the network
still shows its `addresses` as they were saved.

**Retiring a host doesn't give its addresses back.** Each is *kept out* of the networks that give way,
until another host gets it or none of them includes it any longer. Kept-out addresses never expire, and
each splits a rule in two. So if a host has really given its addresses up, have it check in with none
before it's retired.

To give one back later, save those networks with it in `except`, and then again without. That can't give
back a network's only address, since a network can't be empty, but turning `gives_way` off and on does.

## Testing a policy

Hosts report the connections that they accept, which are kept for seven days, so that a weekly job is
seen. A test saves nothing. Its `cut_off` lists the connections that are allowed now and wouldn't be, and
`never_allowed` lists those that neither the current policies nor the new one allow.

**A connection counts as from whoever holds its address when it's reported.** If nobody does, it counts as
from a host that was retired with that address in the last seven days, with its last labels, unless
another host has had the address since. A network doesn't hold an address that's kept out of it. Any
other source is sent back in `unknown_sources`, and isn't kept. So is the address of a host that was
retired while the store was full, or by a release that didn't remember retired hosts.

A connection from a network is tried as from the networks that hold its address now, and as from those
together with the ones that held it then. Its entry has `source`, the `networks` that it was tried as,
`from: []` and no `source_host`. Connections with the same target labels, protocol, port and networks are
one kind, which keeps only its latest 100 addresses. The rest are tried together, as from the networks
that held them, and give one entry with no `source`.

## How large it can grow

**A policy or a host's rules may have about two million address ranges,** counting a network's once for
each of its grants. That's 400 networks of 5,000, which take a few seconds to work out. More may fit if
they join up or are on different ports. Otherwise the request runs out of memory or time, and gets 500,
503, 504 or 507. A policy isn't saved then. Networks can also grow past this size after it's saved, and a
host that runs it is then told nothing, not even to remove a rule.

A policy whose grants are all in the current one is tested and saved without working out its rules,
however large it is. Any other change, even narrowing a grant's ports, has to be worked out, so take
grants out first.

A report of connections gets one second of CPU time, and each connection takes longer the more networks
hold its address. 5,000 connections that were each in 400 networks took half of that. With 1,000 networks
they got 422 `over_cpu`, and had to be sent in smaller reports.

Hosts that all reach each other need memory by the square of their number. With scattered addresses and
five ports, 1,000 took 0.7 GB and 2,000 took 2.7 GB.

**The store is full once three quarters of `STET_MEMORY` is in use.** Writes that add data then get 507,
until connections expire or the server is given more. Hosts can still be retired, grants can be taken
out, and a check-in is still told what to add and remove, within these limits:
- A host whose rules don't fit counts as having confirmed nothing, so those that need it aren't ready
  until it checks in when there's room.
- A check-in that adds many addresses at once gets 507. Ten fit, and fifty didn't.
- A check-in needs memory of its own, about ten times its body's size. 10,000 rules fit with
  `STET_MEMORY=300M`, but a far larger one may be refused.

A full disk may refuse any check-in, retirement or policy, and a host is then told to remove nothing.

## What's proved, and what's only tested

`stet prove` shows the following for any stored data. It covers the functions that work out each answer,
and takes the store's word for its tables. It doesn't cover running out of time or memory.

- **Rules.** The rules that a host should have admit exactly what the policies allow, and only from
  enrolled hosts and networks. No two overlap or could be joined, and they're refused only if over
  200,000 are left. Making the additions and removals leaves a host with exactly those rules.
- **Too many rules.** A host that needs more gains no access, and loses what's no longer allowed. It keeps
  the rest, unless that takes 200,000 rules or more. A host within the limit is never told to add more
  than its next check-in may list.
- **Retiring a host** takes its addresses, and no others, out of the rules that hosts should have. This
  relies on nothing else holding them, and doesn't cover `contested` addresses or later changes. A new
  host with its name gets none of its confirmed rules, and is stored under a number of its own, which is
  how connections tell the two apart.
- **Addresses.** A network is saved with exactly its `addresses` less its `except`. A host gets an address
  just when no other host has it, and every network that includes it gives way. A grant to a network that
  gives way lets in no address that a host holds or that's kept out.
- **Readiness.** A host is ready only if each host that it needs has reported rules that let it in, and
  was last sent rules that do. `waiting_for` is exactly those that haven't.
- **Check-ins.** Once a host numbers them, its report is refused just when it has no higher number, and
  then changes nothing. A saved report changes no other host's addresses or confirmed rules, and no rule
  that it left out still counts as confirmed, even if there was no room for its rules.
- **Saving a policy.** Only an administrator or one of the application's owners can save it. They can
  take any grants out, unless they name a `revision` that's past.
- **Testing a policy.** A test is refused just when saving at that moment would be. Otherwise it finds
  each of the last week's stored connections between hosts that saving would cut off, and no other between
  hosts. It goes by the labels that the hosts had then or have had since, and by the applications that
  they ran then. One host may stand for others that run the same applications. Putting these in the reply
  is only tested.
- **Reported connections** count as from the host or retired host that "Testing a policy" describes. Each
  is stored with both hosts and their applications, and no earlier ones are forgotten. The labels that
  are stored with it are only tested.
- **Connections from networks,** once they're stored, aren't crowded out by later ones, and are tried as
  from the networks described above. Storing them, finding them and warning of them are only tested.

A reply shouldn't take away access that was granted while it was being worked out. Noticing that the
fleet has changed is proved, and so is checking the reply again, but the order of those steps and any
further try are only tested. The compiler checks that rules are never worked out while other writers wait.

**These are checked as every change is saved,** and aren't proved: who may change what, that no address has
two holders, that a retired host's address stays out of the networks that give way, that a numbered
check-in is replaced only by a later one, that connections and what's remembered of retired hosts are
kept until they expire, and that an application names only what exists. src/state_rules.stet has them.

**The rest is only tested.** That includes the routes and their JSON, tokens, the quotas, which networks
are refused, when a policy is too large, and the rest of what happens when the store is full.
`stet test` compares the server with a slow model that tries every packet, races its requests and crashes
it. With `--scripts` it also runs the scripts in test/, which send the built server its largest inputs and
fill its memory. Each of those says at its top what it sends.
