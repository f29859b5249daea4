# Notes

## Open questions
- **What makes a target live?** SPEC.md names no health check and no expiry, so a target is live from
  its registration until it's deregistered. A machine that crashes stays in the zone until it comes
  back and deregisters, or an operator removes it. Until then clients are sent to it, and a new machine
  that inherits its address gets 403 for that target. The alternative is a lease that machines renew.
- **Who may read?** Resolutions and the zone listing need no credentials, as in DNS. Anyone who can
  reach the server can see every host and port.
- **Does an operator own a service?** No. Operators are one team, and each may change any target.
- **How far is a machine trusted?** It may register any host at any priority under its services. So one
  key can take all of a service's traffic with priority 0, and that includes a key which an operator
  issued before they were removed. Its next registration also undoes an operator's weight of zero. The
  alternative is to enroll its hosts and priorities too, and to let an operator's weight stand.
- **Should an admin be removable?** Today none is, even by a second admin who's added through a new
  `ADMIN_NAME`. So one who leaves keeps their access until someone edits the database.
- **Should a refused `POST` be remembered?** It isn't, because it has a password. So a late retry of a
  refused request for a key, or for a new operator, is carried out if it has since become possible.
- **Are rows written by hand supported?** Their spelling isn't checked. A host such as `DB1.Internal` is
  resolved, but deregistering it gets 404. The alternative is a constraint that refuses such a row.
- **How large a zone and crowd must it serve?** Nothing limits a caller's rate. With 90,000 targets on
  four cores, about 100 new ones are registered a second. A service of 10,000
  resolves about 200 times a second, and a flood of those delays every other service.

## Rules that must always hold
1. A client is only sent to the lowest-numbered tier that has a live target.
2. Each target in that tier gets its share: as many draws as its weight, or one if that's zero.
3. Once a target is deregistered, no later resolution returns it.
4. A listing shows exactly what was registered at the version that it carries.
5. The listing is compressed once for a change, however many resolvers ask for it.
6. A machine changes only its own targets, and a stranger changes nothing.
7. For a day after a `PUT` or a `DELETE` is answered, a retry under its `Idempotency-Key` changes nothing.
8. A poll of the listing never waits for someone's unfinished change.

## Other rules
- A tier's draws start at zero and stop just short of its total weight plus its count of zero-weight
  targets. So weights 0 and 1 get the same share.
- A name's case and its final dot make no difference, and nor does the way an IP address is written.
  Replies have the lower-case or shortest form. A name that ends in a number, such as `10.1`, isn't a
  host.
- The version starts at 0, and goes up by one for each change. A registration that changes nothing
  makes no new version. A write to the `target` table by hand makes one too.
- If the database can't be reached, resolutions and the listing get 503, and never an old answer.
- A target belongs to whoever first registered it. An operator's change to a machine's target leaves it
  the machine's, so the machine's next registration replaces that priority and weight.
- A machine may register any host and port, under the services that it's enrolled for.
- A machine's key outlasts the operator who issued it. To end it, issue another or remove the machine.
- A machine's idempotency keys pass to its new key, but not to a new machine of the same name.
