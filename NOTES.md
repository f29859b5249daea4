# Notes

## Open questions
- Is it acceptable that a lock on the table `uptime` counts as an outage, though renewals get through? Rule 18
  says that it's none, but no copy can then record whether it's up. Keeping a crashed machine's targets for
  longer seemed safer than risking healthy ones.

## Rules that must always hold
1. A client is only sent to the lowest-numbered tier that has a live target.
2. Each target in that tier gets its share: as many draws as its weight, or one if that's zero. One that
   the request avoids gets none.
3. Once a target is deregistered, no later resolution returns it.
4. A listing shows exactly what was registered at the version that it carries.
5. The listing is compressed once for a change, however many resolvers ask for it.
6. A machine changes only its own targets, and a stranger changes nothing.
7. For a day after a `PUT` or a `DELETE` is answered, a retry under its `Idempotency-Key` changes nothing.
8. A poll of the listing never waits for someone's unfinished change.
9. An admin is only ever removed by a later admin, so one always remains.
10. A target never expires until a whole lease has passed since its machine last registered or renewed it.
11. A renewal never changes what's registered, or the listing's version.
12. A renewal never waits for someone's unfinished or waiting change, however many there are, even at a
    copy that its machine has never used. It holds up no poll or resolution.
    The exceptions are that it may wait for the commit of its own machine's expiry, for a lock that's taken
    by hand on `heartbeat` or that shuts out all readers, and behind other renewals that wait for those.
    Once waiting renewals fill their share of the slots, more get 503.
13. An outage is any time in which no copy can take renewals, whatever the reason. After 5 seconds of one,
    every lease starts afresh from when renewals are taken again.
14. A client is never sent to a target that it asked to avoid.
15. What one request avoids makes no difference to any other request, or to the listing.
16. Nobody can add an operator or issue a machine's key with a token alone.
17. A machine that renews as README.md advises never loses a target because no copy could take its renewals,
    or because changes were waiting. README.md's Outages gives the limits of this and of rule 13.
18. While renewals are being taken, a crashed machine's targets expire on time. A backlog of changes is no
    outage, and nor is an open transaction that lets renewals through, though the expiry may wait behind it.

## Other rules
- A tier's draws start at zero and stop just short of its total weight plus its count of zero-weight
  targets. So weights 0 and 1 get the same share.
- A name's case and its final dot make no difference, and nor does the way an IP address is written.
  Replies have the lower-case or shortest form. A name that ends in a number, such as `10.1`, isn't a
  host.
- The version starts at 0, and goes up by one for each change. A registration that changes nothing
  makes no new version. A write to the `target` table by hand makes one too.
- If the database can't be reached, resolutions and the listing get 503, and never an old answer.
- A target belongs to whoever first registered it. An operator's change to a machine's target leaves it
  the machine's, so the machine's next registration replaces that priority and weight.
- A machine may register any host and port, under the services that it's enrolled for.
- A machine's key outlasts the operator who issued it. To end it, issue another or remove the machine.
- A machine's idempotency keys pass to its new key, but not to a new machine of the same name.
- An admin's `role` is their rank: a later admin's is higher, and an ordinary operator's is 0. Admins
  who were stored before there were ranks all have 1, and no new admin does.
- Starting the server with an admin's name again doesn't change their rank or their password.
- A lease is counted by the database's clock. A registration that had to wait starts it after the wait.
- A lease belongs to one registration of a target. A write by hand that deletes the target, or changes
  its service, host, port or machine, ends the lease. One that changes its priority or weight doesn't.
- An operator may send `"lease": null`. Like leaving it out, that leaves a machine's lease running.
- `POST /renew` ignores an `Idempotency-Key`, so each one renews.
- A copy that has been told to stop no longer counts as running, even while its last requests finish.
- A renewal checks its key just before it writes, but doesn't hold it. So one that overlaps the issuing of
  a new key may still count.
- A client that avoids the whole of the lowest tier isn't sent to a standby, since rule 1 has no exception.
- Repeated outages may keep a crashed machine's target for as long as they go on.
- A repeat counts toward the 20 entries of `avoid`, and an empty `avoid=` counts as a first or second one.
