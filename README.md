# Weighted Service Target Registry

This is an HTTP service that tells a client which server to use for one of your internal services. It
keeps its data in Postgres, and any number of running *copies* of it can share one database.

A *target* is a host and a port that offer a service, with a priority and a weight. The targets of a service
that have the same priority form a *tier*. When a client *resolves* the service, it's given one target from
the lowest-numbered tier, chosen at random in proportion to the weights. A weight of 0 counts as 1, so that
such a target still gets a trickle of traffic.

People who log in with a password are *operators*, and an *admin* is an operator who can add others.
An operator enrolls a *machine* and issues it a key, with which it registers and deregisters its own targets.
It can give them a *lease*, so that they expire if it crashes.

All of the targets together are the *zone*. Programs that want all of it, called *resolvers*, poll its
*listing*, which has a version number and is compressed only once for each change.

## Run it
Build the server, and start it with a development database and a first admin:

    stet build
    export ADMIN_NAME=admin ADMIN_PASSWORD='a long password of your own'
    kit/bin/with-database tmp/main

Once it prints `ready 8080`, run this in another bash shell. It needs curl and jq. Each line that begins
with `#>` shows a reply.

    api() { curl -s -w '\n' "localhost:8080$1" -H 'content-type: application/json' "${@:2}"; }
    password='a long password of your own'

    # The admin logs in, enrolls a machine for the service "web", and issues its key.
    token=$(api /login -d "{\"name\":\"admin\",\"password\":\"$password\"}" | jq -r .token)
    api /machines/box-1 -X PUT --oauth2-bearer $token -d '{"services":["web"]}'
    key=$(api /machines/box-1/key --oauth2-bearer $token -d "{\"password\":\"$password\"}" | jq -r .key)
    api /machines --oauth2-bearer $token
    #> {"items":[{"name":"box-1","services":["web"]}]}

    # The machine starts, and registers its target.
    api /services/web/targets/10.0.0.5/443 -X PUT --oauth2-bearer $key -d '{"priority":10,"weight":5}'
    #> {"version":1}

    # A client asks which target to use, and a resolver fetches the listing.
    api /services/web/resolve
    #> {"service":"web","host":"10.0.0.5","port":443,"priority":10,"weight":5}
    api /zone --compressed
    #> {"version":1,"targets":[{"service":"web","host":"10.0.0.5","port":443,"priority":10,"weight":5}]}

    # The machine deregisters as it stops, and clients are no longer sent to it.
    api /services/web/targets/10.0.0.5/443 -X DELETE --oauth2-bearer $key
    #> {"version":2}
    api /services/web/resolve
    #> {"error":"That service has no live target.","code":"no_target"}

To use a real database, set `DATABASE_URL` and run `tmp/main`. It listens on `HOST` and `PORT`, which are
127.0.0.1 and 8080 unless you set them, and `HOSTS` lists the names that it answers to.
[Sizing a server](#sizing-a-server) says how many connections and how much memory it needs.

## Routes
| Who | Route | What it does |
|---|---|---|
| anyone | `GET /services/:service/resolve?avoid=` | Returns one target, or 404 if the service has none or its lowest tier is all avoided. `avoid` is optional |
| anyone | `GET /services/:service/targets` | Lists all of the service's targets |
| anyone | `GET /zone` | Returns the listing, as `{version, targets}`. Send its `ETag` as `If-None-Match` to get 304 until it changes |
| machine, operator | `PUT /services/:service/targets/:host/:port` `{priority, weight, lease}` | Registers or changes a target, and returns the zone's `version`. Only a machine may send a `lease`, and leaving it out removes one |
| machine, operator | `DELETE /services/:service/targets/:host/:port` | Deregisters it, and returns the `version` |
| machine | `POST /renew` | Starts all of its leases afresh, and returns its `targets`, each with its `lease` or `null` |
| operator | `GET /machines/:name/targets` | Returns the same reply, with each target's `seconds_left`. It renews nothing |
| operator | `PUT /machines/:name` `{services}` | Enrolls a machine. Its targets in any other service are deregistered |
| operator | `POST /machines/:name/key` `{password}` | Issues its `key`, and ends the last one |
| operator | `GET /machines?after=` | Lists a page of machines, as `items` |
| operator | `DELETE /machines/:name` | Removes a machine, with its key and targets |
| anyone | `POST /login` `{name, password}` | Returns an operator's `token` |
| operator | `POST /logout`, `POST /password` `{password, new_password}` | Ends the session, or changes the password |
| admin | `POST /operators` `{name, password, admin_password}` | Adds an operator. `admin_password` is the caller's own, and a wrong one gets 403 `bad_password` |
| admin | `GET /operators`, `DELETE /operators/:id` | Lists and removes operators, including earlier admins |
| anyone | `GET /healthz` | Returns 200 while the server is up |

An operator sends their token, and a machine its key, as `Authorization: Bearer …`. A request that writes
anything is called a *change*, even if it's a login, unless it's a *renewal*, which is `POST /renew`.

`GET /machines` comes in pages of 1,000. Send a page's `next` as `after` to get the one that follows. The last
page has no `next`.

A service is a DNS name, and a host is a DNS name or an IP address. Priorities and weights are 0 to
65,535, and a lease is 2 to 86,400 seconds.

Send an `Idempotency-Key` with a `PUT` or a `DELETE`, so that a late retry of it can't undo a newer one.
For a day, a retry gets the first answer. That includes a 403, a 404 or a 409, so use a new key to try
again after one of those.

## Try again
A client that can't connect asks again, and names what it has tried, as in `?avoid=a:1,[2001:db8::1]:443`.
It's never sent to one of those, and the choice among the rest of the tier is by weight:

    tried=
    while reply=$(api /services/web/resolve -f -G --data-urlencode "avoid=$tried"); do
      target=$(jq -r '(.host | if contains(":") then "[\(.)]" else . end) + ":\(.port)"' <<< "$reply")
      curl -fsg -m 2 "http://$target/" && break
      tried=${tried:+$tried,}$target
    done

That ends when a target answers, or when the resolution is refused:

| Status | When |
|---|---|
| 404 `all_avoided` | All of the lowest tier is avoided. Wait, and start again with an empty list |
| 404 `no_target` | The service has no targets |
| 400 | There are over 20 entries, one of them is malformed, or `avoid` is sent twice |

An entry is a host, a colon and a port, with brackets around an IPv6 address and nothing else. The host may
be spelled in any way, and an entry that matches nothing is harmless. Nothing is remembered.

**Avoiding a tier doesn't open the next.** An avoided target is still live, so clients only reach a standby
once every better target has expired or been deregistered.

## Leases
A target with a `lease` lasts for that many seconds after its machine last registered or renewed it. The
server then deregisters it within 2 seconds, and logs `lease expired: service … host … port … machine …`.
One renewal covers all of a machine's targets, and its reply shows which of them are left. So a machine
registers, renews, and registers again whatever it has lost:

    targets='web/targets/10.0.0.5/443 web/targets/10.0.0.5/8443'
    register() {
      api /services/$1 -X PUT -m 30 --oauth2-bearer $key -d '{"priority":10,"weight":5,"lease":30}' &
    }

    for target in $targets; do register $target; done
    while sleep 10; do
      reply=$(api /renew -X POST -f -m 5 --oauth2-bearer $key) || continue
      held=$(jq -r '.targets[] | "\(.service)/targets/\(.host)/\(.port)"' <<< "$reply")
      for target in $targets; do grep -qxF $target <<< "$held" || register $target; done
    done

It registers in the background, since a registration may wait behind other changes, and renewals have to
go on meanwhile. If you send an `Idempotency-Key`, use a new one to register again, or that's only a retry.

**A machine that restarts at a new address has to deregister its old one,** since its renewals keep that
alive too.

**To choose a length,** decide how long clients may be sent to a crashed machine. That's its lease, plus 2
seconds, plus the time between a resolver's polls. Renew every third of the lease, so that one lost
renewal costs nothing. Make the other two thirds longer than any pause or network fault that a healthy
machine should outlast, and at least 5 seconds, since a shorter outage of ours may not be made up for.
30 seconds suits most. Shorter leases also mean more renewals: a copy handles 500 a second with room to
spare, and logs an audit line for each.

Renewals don't wait for changes. An expiry waits behind an unfinished one, and until it's done, a renewal
still saves the target.

Upgrade every copy before machines send leases, since an older build refuses them and can't renew. A
database role that deletes or moves targets by hand needs `select` and `delete` on the table `lease`.

## Outages
An outage is any time in which no copy can take renewals, whether the copies are stopped, the database is
away, or a lock or a `reindex` is in the way. After 5 seconds of one, every lease starts afresh from when
renewals are taken again. A backlog of changes is no outage, and nor is an open transaction that lets
renewals through, apart from the exceptions below.

Twice a second, each copy *rehearses* a renewal for a machine that doesn't exist, over the connections that
real ones use. It reads the keys, writes the row of the table `heartbeat` whose `machine_id` is 0, and reads
the targets. If it can't, it logs `can't take renewals`. An outage is a gap of over 2 seconds in which no copy
got through that and recorded it in the table `uptime`. So the rule has these exceptions:
- **A fault of under 2 seconds isn't made up for,** even if it keeps coming back.
- **Nor is one that a rehearsal doesn't meet.** That's anything on the way to a copy, such as a network
  fault, a load balancer or a flood of connections, and a fault in just some machines' rows. A renewal waits
  up to 30 seconds for a lock on its own row, and its targets don't expire while that's held.
- **One working copy is enough.** Machines that can't renew at theirs have to try another. After a failover,
  each copy drops its silent connections and takes renewals again within about 5 seconds.
- **A few things count though renewals may get through.** They're a lock that stops writes to the table
  `uptime`, one that shuts out readers of any index of a table that renewals use, and a database that takes
  over a second for a step of the rehearsal, or 1.5 for all of it.
- **Each outage gives a crashed machine a new lease too.** Repeated ones may keep its targets for as long as
  they go on.
- **Upgrade every copy,** since an older build can take itself to be up when it isn't.

## Replace an admin
An admin may remove ordinary operators and earlier admins, but not themselves or a later admin. To shut
out one who has left, or whose password is known:

1. Restart a copy of the server with a new `ADMIN_PASSWORD`, and an `ADMIN_NAME` that no admin has ever
   had and no operator has now. That adds the latest admin. With any other name it adds nobody, so a
   removed admin never comes back.
2. Log in as the new admin, and find the old one's `id` in `GET /operators`.
3. Send `DELETE /operators/:id`. After its 204, their sessions have ended and they can't log in.
4. The operators whom they added, the keys that they issued and all targets stay. If you don't trust
   those, remove the operators, give the machines new keys, and check `GET /machines` and `GET /zone`.
   Read every page of the machines, or you may miss one that they enrolled.

Admins who were added before they could be removed count as equally old. None of them may remove
another, and any admin who's added now may remove them all.

## Limits
- **Reads are public.** Anyone who can reach the server can see every host and port.
- **Any operator may change any target.** Nobody owns a service.
- **A target with no lease is live until it's deregistered.** There's no health check. Clients are sent
  to a crashed machine until its target expires or an operator removes it, and until then a new machine
  at its address gets 403 for that target.
- **Only our own outage is made up for.** If machines can't reach a copy that can take renewals, their
  targets expire.
- **The largest expiries are late.** On four cores, 100,000 targets that run out at once are gone in just
  under 2 seconds. If all have the longest names, it takes 5 to 10.
- **A renewal can wait for the commit of its own machine's expiry,** to learn what it has lost. That's
  milliseconds, or about a second in the largest expiries, and a few such renewals at once delay the rest.
  So does a lock that's taken by hand on the table `heartbeat`. Once too many renewals are
  waiting, more get 503.
- **A lock that shuts out readers of the sessions reaches further than operators.** While it lasts,
  operators' waiting requests can also delay resolutions and other changes.
- **An expiry isn't logged** if its copy crashes or loses the database just as it commits.
- **A machine is trusted within its services.** It can take all of their traffic by registering any host
  at priority 0, and its next registration undoes a weight that an operator gave its target.
- **Retries are only promised for `PUT` and `DELETE`.** A refused `POST` isn't remembered, so a late
  retry of it is carried out if it has since become possible.
- **A row that's written by hand has to use the spelling that replies use.** One with a host such as
  `DB1.Internal` is resolved, but deregistering it gets 404, so it has to be removed by hand. It can be
  avoided, unless its host is no DNS name or IP address at all.
- **A machine may have 1,000 targets, a service 10,000 and the zone 100,000.** One more gets 409.
- **There's no rate limit.** With 90,000 targets on four cores, about 100 new ones are registered a
  second. A service of 10,000 resolves about 200 times a second, and a flood of those delays the others.

## Sizing a server
**Connections.** Each copy has four pools of connections to Postgres, so that waiting changes can't use them
all up. It keeps 4 for polls of the listing, 5 for leases and 4 for looking up keys. Everything else shares a
general pool of `SQL_POOL` connections, which is 16 unless you set it. Postgres's `max_connections` has to
allow for them all.

**Memory.** `STET_MEMORY` sets a copy's memory limit, as in `STET_MEMORY=512M`. With 100,000 targets of the
longest names, the listing gets 507 at a limit of 256 MB, and is served at 512.

Downloads of the listing may add up to a quarter of the limit, and more than that get 503. So allow four times
its size for each resolver that downloads it at once. At 100,000 targets it's 2 to 4 MB in gzip.

**Waiting requests.** A *slot* is room for one request to run or wait. Changes, renewals and polls share 3 slots
for each MiB of the memory limit. Changes may take three quarters of them, which is 2.25 for each MiB, or 21% of
`ulimit -Hn` if that's less. Renewals have an eighth to themselves and may borrow from the changes, which leaves
an eighth for polls.

A change gets 503 if there's no slot for it, or if it waits for more than 30 seconds (60 with a password). While
a lock shuts out readers of the sessions or the accounts, 64 of operators' requests wait, and the rest get 503.
A poll is answered from what's committed, however many changes are unfinished or waiting. Only a lock that shuts
out all readers, as a `truncate` does, can delay it.

## What's proved, and what's only tested
What's proved holds for every input, and `stet prove` checks it. What's only tested holds for the cases that
`stet test --scripts` tries. A proof sees which statements are sent to Postgres, but not what they do, so each
one stops at the SQL. Proofs also trust Stet's server library. The numbers in the headings are those of the
rules in NOTES.md.

### Resolutions (1, 2, 3 and 13)
**Proved**
- The choice is from the lowest-numbered tier of the targets that it's given, avoided or not.
- It's never a target that matches an entry of this request's `avoid`. No entry is dropped, and nothing
  else is avoided.
- One random draw decides among the rest of the tier, out of their total weight plus their count of
  zero-weight targets. Each is chosen for exactly as many draws as its weight, or for one if that's zero.
- Each resolution asks the database afresh, and chooses once among all the rows that come back. Its
  reply is that choice. Once it has the rows, it only refuses if there are none, or if all of the
  lowest tier is avoided.

**Only tested**
- The query returns all of that service's targets and no others, and so none that has been
  deregistered. That's compared with a plain list, and tried on the largest service and on names that are
  nearly alike.
- An entry's host and port are read correctly, every spelling of a host matches, and the right refusal is sent.
  After each generated change, a client tries again until it's refused, and is compared with the plain list.
- One request's `avoid` affects neither the listing nor other requests, even those sent at the same time.

### The listing (3, 4, 5 and 8)
**Proved**
- A listing's version and targets come from one snapshot, and its body is their JSON.
- A poll is sent a kept listing only if the database named its edition during that poll, or if its
  build began after the poll arrived. Otherwise the poll builds one. An *edition* is a version with a random
  stamp, which tells two of the same number apart after the database is restored from a backup.
- Nothing but a build uses gzip, and a build compresses at most once. A poll builds at most once, while
  it holds a permit, and only if the cache had nothing for the edition that it last read. It then gives
  the cache what it built.
- A poll only reaches the database through the reader that's kept for polls.

**Only tested**
- A snapshot's targets are those of its version, and each write makes a new version. Tests
  force a change to commit between the reads, even a `truncate` or a rewrite of the table. Others race
  changes, also across two copies of the server, and inject crashes and lost connections.
- There's one permit and one cache, so each copy of the server builds at most once for a
  change. A script also measures that polls use too little CPU to be compressing.
- Polls are given that reader and connections of its own, and so don't wait for changes. Generated
  runs poll while every kind of change waits behind an open transaction, and a script has 200 wait.

### Slots (8 and 12)
**Proved,** of the server that `main` runs
- Once its caller has been looked up, every change runs within a limit on slots.
- Logging in, and confirming, changing or hashing a password, are only done by routes for changes, and so within
  that limit. That trusts the library to run the handler of the route that it matched. `ADMIN_PASSWORD` is
  hashed at startup, before there are any slots.
- A renewal's key is only looked up within a limit on slots, and the renewal is only recorded within one.

**Only tested**
- The limits are of the right sizes to leave room for polls and renewals. Scripts have hundreds of logins,
  other changes or renewals wait at once.
- Only a few operators' requests wait behind a lock on the sessions or the accounts, so renewals still get in.

### Rights (6 and 14)
**Proved,** for every route, including any that's added later
- Apart from expiry, a target is only changed or deleted by an operator, or by the machine that its row
  names as its owner. The caller and the row are read in the transaction that writes, which has locked the zone.
- A new target is stored with the machine that adds it as its owner, or with none if an operator does.
  A machine only adds one to a service that it's enrolled for.
- Only an operator clears a machine's targets, and whoever signs in with a key never counts as one.
- The program has no other statement that writes a target.
- Every route that writes needs a credential, apart from logging in.
- A request only adds an operator or issues a key once the library has confirmed its caller's password.

The checks of rights are also proved to refuse nothing else, apart from an operator who asks for a lease.

**Only tested**
- Each statement reads or writes just the rows that it should, and a valid request is
  accepted. Generated requests from every kind of caller are compared with a plain list.
- A wrong password is refused, and guesses are slowed.
- Signing in finds the right caller and a machine's services, and a machine's key works on no operator's route.
- Passwords, tokens and keys reach neither the log nor the database, and a stranger or a
  machine can't tell how other machines are enrolled.

### Changes and retries (3 and 7)
**Proved**
- A deregistration is only accepted once a delete has been sent for the target that it names.
- A registration is only accepted once a priority and a weight have been sent for the target that it
  names, or were found there already.

**Only tested**
- Those two numbers are copied correctly from the request.
- A retry gets the first answer and changes nothing, even if that was a refusal or the machine has a
  new key. Each generated run ends by retrying its requests.

### Admins (9)
**Proved:** An operator is only removed with the permission of the admin who asks, which the library
limits to lower roles.

**Only tested:** A later admin's role is higher, and a removed one stays out. Generated starts
and removals are compared with a plain list. Other tests have admins remove each other at once, and
start several copies of the server with new admins at once.

### Leases (10 to 12)
**Proved**
- Only the machine that owns a target can set its lease, or remove the lease and leave the target. Its
  registration is only accepted once the lease that it gave, or the lack of one, has been sent. An
  operator's registration is never accepted with a lease.
- All that a renewal's handler can write is a heartbeat, which is the time of a machine's last renewal. It's
  for the machine whose key signed in, and the only other statement that records one is a rehearsal's. The
  targets are read after that.
- A copy only records that it's up once each step of a rehearsal has succeeded.
- An expiry only deletes what the search for expired targets returned, in the same transaction and with
  the zone locked. It sends no delete if that found nothing.
- The function that works out `seconds_left` rounds up, and never goes below 0.

**Only tested**
- Every accepted renewal records a heartbeat, and its reply lists the targets that were read. A
  rehearsal's heartbeat is no machine's.
- The search finds just the leases that have run out, so nothing expires early or late, and
  a heartbeat makes no version. Generated registrations, renewals, waits and outages are compared
  with a plain list. A script has machines renew just as two copies expire their targets.
- A rehearsal fails when a renewal would, so leases start afresh after an outage, with the
  exceptions in Outages. Tests try a crash, a shutdown and a lost or silent database. Another locks, reindexes or
  breaks six tables in eleven ways, and goes by whether real renewals were taken. Scripts check that restarting
  one of two copies is no outage, and that an idle second copy doesn't hide one.
- A copy soon takes renewals after a failover. That's tried with fleets and failovers of several sizes.
- Renewals don't wait behind any kind of change, and hold up neither polls nor resolutions. Scripts
  have machines renew at a copy that has never seen them, where thousands of changes have been sent.
- Each expiry is logged once, and a target which is written by hand has no lease.

No test gives copies different clocks. The statements take every time from the database.

### The rest
The spelling of names, the limits, and the largest zone that they allow are only tested. Postgres checks
at each write that a target's key is unique, its numbers are in range and its machine exists.

The scripts in test/ need Linux, python3 and psql. The gate doesn't run those in slow/, which have the
largest fleets.
