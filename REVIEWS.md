# Reviews

## 2027-01-07, at b29a52b
This review found two bugs. In both, healthy machines lose their targets because the server can't take
their renewals, and doesn't count that time as an outage.

### Bugs, worst first

**1. After the database goes silent for 6 seconds, a busy fleet's targets all expire.**
- **Input:** Run one copy, with a TCP proxy between it and Postgres. 1,000 machines each register a target
  with a lease of 8. Each renews 2.7 seconds after its last try, and waits up to 5 for a reply. That's 375
  renewals a second, and follows the README's advice. The proxy then closes its Postgres side of every
  open connection, and leaves the server's side open but silent, as a failover can. It closes new
  connections for 6 seconds, and then passes them as usual.
- **Right answer:** Nothing expires. The outage is ours, which README.md says is made up for (rule 13),
  and every machine kept sending renewals to the copy.
- **What it did:** All 1,000 targets expired, in both of two runs. Leases started afresh about 6 seconds
  after the cut, but renewals went on hanging or getting 503 until about 15. The first 200s listed no
  targets. The fleet of slow/fleet.py (500 machines, a lease of 5, a renewal each second) also lost every
  target, in both of two runs.
- **What survived:** leases of 15 at 500 renewals a second, and leases of 9, 15 and 30 at 100 or fewer.

**2. A `reindex` that shuts out readers of the keys expires every lease.**
- **Input:** 50 machines each register a target in `web` with a lease of 30, and renew every 10 seconds.
  In one psql session, run `begin; select count(*) from st_key;` and leave it open for 40 seconds. In
  another, run `reindex table st_key`. That waits for the first, and every new reader of the table waits
  behind it.
- **Right answer:** Nothing expires. NOTES.md says that a lock that shuts out all readers counts as an
  outage, and that every lease starts afresh after 2 seconds of one on a table that renewals read. With
  `vacuum full st_key` in place of the `reindex`, all 50 targets are kept.
- **What it did:** Renewals hung, all 50 targets expired, and `GET /services/web/resolve` got 404
  `no_target`. It also happens with one machine and a lease of 6, if `begin; reindex table st_key;` is
  left open for 10 seconds.

### Gaps for the owner to decide
These aren't counted as bugs, since README.md or NOTES.md names or implies each. All were seen.
- **A delayed renewal can cost a target.** With `lock table heartbeat in share mode` held for 20 seconds,
  a lone machine's lease of 15 expired while its renewals waited. With 3 or 50 machines, none did. The
  delay has been accepted, but neither file mentions the loss.
- **Avoiding the lowest tier doesn't reach a standby.** With `p:1` at priority 0 and `s:1` at 1,
  `avoid=p:1` gets `all_avoided`. If `p:1` has crashed and has no lease, that lasts until someone removes it.
- **A machine keeps its old address alive.** If it restarts within its lease and registers a new host or
  port, its renewals keep the old target too. The README's loop never deregisters that.
- **An operator can't drain one of a machine's targets.** Its next registration undid priority 9 and
  weight 0. It can also register a deleted target again, which the README's loop does at its next renewal.
- **A machine can take its services' traffic,** by registering any host at priority 0 and weight 65,535.
- **A crashed machine's target with no lease stays,** and another machine gets 403 for that address.
- **A late retry of a refused `POST /machines/:name/key` ends a working key.** It got 404, and then the
  machine was enrolled and given a key. The retry got 201, and the machine's renewals then got 401.
- **A row that's written by hand as `DB1.Internal`** is resolved, but deregistering it gets 404.
- **The largest expiry took 8 seconds,** during which clients can be sent to those targets.

### What else was tried, with no fault found
- Odd hosts, ports, bodies and queries. Each host that was accepted could be avoided and deregistered.
  Encodings and forms of `If-None-Match` on the listing. Shares over 5,500 draws, with and without `avoid`.
- Machines' keys on operators' routes, and on each other's targets. Retries after a new key, a new
  password and a `kill -9`, and 40 of one request at once across two copies.
- 15,000 racing changes on two copies. All 19,000 listings matched their versions, no version was built
  twice by a copy, and no deregistered target was served.
- 3,000 resolvers on a zone of 90,000 that changed each second, a flood of renewals with false keys,
  200 changes behind an open transaction, and the largest zone.
- A full lock on each table, and a `reindex` of each of the others that leases use, during renewals.

## 2027-01-07, at b64d9eb
This second review looked where the one above didn't, and found one more bug. The code is the same, so
the two above are still open.

### Bug

**3. Renewals wait behind a backlog of registrations, and healthy machines' targets expire.**
- **Input:** Run two copies, A and B, with default settings on four cores. The zone has 90,000 targets. 50
  machines each register a target at A with a lease of 15, renew 5 seconds after each try, and wait up to 5
  for a reply. Over 5 seconds, 500 other machines start, and each sends B 10 registrations at once, as the
  README's loop does. Then stop A, as in a rolling restart, and send the 50 machines' renewals to B. Nobody
  takes a lock by hand, and the database is healthy.
- **Right answer:** Each renewal gets 200 at once, and nothing expires. Rule 12 says that a renewal never
  waits for someone's unfinished or waiting change, and none of its exceptions applies. README.md says
  "Renewals don't wait for changes", and that they go on while a registration waits.
- **What it did:** For 20 seconds, B accepted registrations and answered no renewal in time. All 50 targets
  expired. They did with leases of 9 too.
- **A smaller input,** with no large zone: leave `begin; update target set weight = 2 where host = 'x';` open
  for 25 seconds, where `x` is an operator's target. Send B 1,000 registrations from 100 other machines, and
  then stop A. Renewals hung or got 503 until the rollback, and then all 50 targets expired, in both of two
  runs. With leases of 30, renewed every 10 seconds, and the transaction open for 29, 41 expired.
- **With one copy:** Open that transaction, restart the copy at once, and send it the registrations. Of the 50
  leases of 15, 46 expired behind 1,000 registrations, and 44 behind 700.
- **With one copy and no restart:** The 500 machines that were starting broke rule 12 too. With leases of 15,
  313 of their renewals got 503 or no reply in 5 seconds, though no target expired.
- **What survived:** Backlogs of 200 and 400 delayed no renewal, and one of 550 delayed a few. 1,000 machines
  that were already renewing at the busy copy kept their targets, and so did leases of 30 when the
  transaction stayed open for 50 seconds. test/stuck_leases.py has a backlog of 200.

### Gaps for the owner to decide
All were seen, and none is counted as a bug.
- **Repeated outages can keep a crashed machine's target for as long as they go on,** since each starts its
  lease afresh. A lease of 5 was still there after 28 seconds, in which `lease` was locked for 2.6 seconds
  out of every 5.6.
- **An admin's session can add an operator without the admin's password.** So whoever steals one can get a
  password of their own, which is all that issuing a machine's key asks for.
- **`GET /machines` stops at 1,000 machines,** and gives a `next` to send as `after`. README.md doesn't say so,
  though "Replace an admin" relies on that list to find machines that can't be trusted.
- **The largest listing needs more than 256 MB.** With 100,000 targets of nearly the longest names, `GET /zone`
  got 507 at memory limits of 128 and 256 MB, and 200 at 512. Short names fit in 128. README.md gives no minimum.

### What else was tried, with no fault found
- Requests that were begun before their admin was removed or their key was replaced, and whose bodies came
  afterward. All got 401. An operator's removal waits for a change of theirs that's already waiting.
- A key whose issuer was removed, and replacing another such key as a different admin.
- `pg_dump` and `pg_restore` of 95,000 leased targets, and then 450 renewals a second from 1,000 machines.
  The listing was the same, and nothing expired.
- `vacuum full zone` behind an open transaction, with 3,000 resolvers waiting, with and without a memory
  limit of 512 MB. Renewals and resolutions went on.
- 4,000 strangers resolving a service of 10,000 without a pause, even as machines moved to that copy.
  Renewals went on. Under 1,500 such strangers, only the crashed machine's target expired.
- 1,000 machines starting at once with 10 targets each, using the README's loop, in a zone of 85,000. The
  backlog cleared in about 80 seconds.
- Machines with 7,000 services each, odd queries and paths, `HEAD`, and stale tokens on public routes.
