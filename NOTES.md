# Notes

## Rules that must always hold
1. A client is only sent to the lowest-numbered tier that has a live target.
2. Each target in that tier gets as many draws as its weight, or one if that's zero, unless it's avoided.
3. Once a target is deregistered, no later resolution returns it.
4. A listing shows exactly what was registered at the version that it carries.
5. The listing is compressed once for a change, however many resolvers ask for it.
6. A machine changes only its own targets, and a stranger changes nothing.
7. For a day after a `PUT` or a `DELETE` is answered, a retry under its `Idempotency-Key` changes nothing.
8. A poll of the listing never waits for someone's unfinished change.
9. An admin is only ever removed by a later admin, so one always remains.
10. A target expires once a whole lease has passed since its machine last registered or renewed it, and since
    the last outage ended. It never expires sooner, though the expiry may wait behind a change. So a
    machine that renews as README.md advises loses no target to an outage or to waiting changes.
    An outage is a time in which no copy can take renewals, whatever the reason, and one of 5 seconds always
    counts. Nothing that lets renewals through is one. README.md's Outages gives the exceptions both ways,
    such as a lock on `uptime`, which counts as an outage.
11. A renewal never changes what's registered, or the listing's version.
12. A renewal never waits for someone's unfinished or waiting change, however many there are, even at a
    copy that its machine has never used. It holds up no poll or resolution.
    The exceptions are that it may wait for the commit of its own machine's expiry, for a lock that's taken
    by hand on `heartbeat` or that shuts out all readers, and behind other renewals that wait for those.
    Once waiting renewals fill their share of the slots, more get 503.
13. A client is never sent to a target that it asked to avoid, and what it avoids makes no difference to any
    other request, or to the listing.
14. Nobody can add an operator or issue a machine's key with a token alone.

## Other rules
- A name's case and its final dot make no difference, and nor does the way an IP address is written.
  Replies have the lower-case or shortest form. A name that ends in a number, such as `10.1`, isn't a
  host.
- The version starts at 0, and goes up by one for each change to the targets, even one that's made by hand.
  A registration that changes nothing makes no new version.
- If the database can't be reached, resolutions and the listing get 503, and never an old answer.
- A target belongs to whoever first registered it, even after an operator changes it.
- A machine's key outlasts any operator who issued it.
- A machine's idempotency keys pass to its new key, but not to a new machine of the same name.
- An admin's `role` is their rank: a later admin's is higher, and an ordinary operator's is 0. Admins
  who were stored before there were ranks all have 1, and no new admin does.
- Starting the server with an admin's name again doesn't change their rank or their password.
- A lease is counted by the database's clock. A registration that had to wait starts it after the wait.
- A lease belongs to one registration of a target. A write by hand that deletes the target, or changes
  its service, host, port or machine, ends the lease. One that changes its priority or weight doesn't.
- An operator may send `"lease": null`. Like leaving it out, that leaves a machine's lease running.
- `POST /renew` ignores an `Idempotency-Key`, so each one renews.
- A copy that has been told to stop no longer counts as running, even while its last requests finish.
- A renewal checks its key just before it writes, but doesn't hold it. So one that overlaps the issuing of
  a new key may still count.
- A repeat counts toward the 20 entries of `avoid`, and an empty `avoid=` counts as a first or second one.
