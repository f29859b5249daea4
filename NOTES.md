# Notes

## Open questions
None.

## Rules that must always hold
1. A client is only sent to the lowest-numbered tier that has a live target.
2. Each target in that tier gets its share: as many draws as its weight, or one if that's zero.
3. Once a target is deregistered, no later resolution returns it.
4. A listing shows exactly what was registered at the version that it carries.
5. The listing is compressed once for a change, however many resolvers ask for it.
6. A machine changes only its own targets, and a stranger changes nothing.
7. For a day after a `PUT` or a `DELETE` is answered, a retry under its `Idempotency-Key` changes nothing.
8. A poll of the listing never waits for someone's unfinished change.
9. An admin is only ever removed by a later admin, so one always remains.

## Other rules
- A tier's draws start at zero and stop just short of its total weight plus its count of zero-weight
  targets. So weights 0 and 1 get the same share.
- A name's case and its final dot make no difference, and nor does the way an IP address is written.
  Replies have the lower-case or shortest form. A name that ends in a number, such as `10.1`, isn't a
  host.
- The version starts at 0, and goes up by one for each change. A registration that changes nothing
  makes no new version. A write to the `target` table by hand makes one too.
- If the database can't be reached, resolutions and the listing get 503, and never an old answer.
- A target belongs to whoever first registered it. An operator's change to a machine's target leaves it
  the machine's, so the machine's next registration replaces that priority and weight.
- A machine may register any host and port, under the services that it's enrolled for.
- A machine's key outlasts the operator who issued it. To end it, issue another or remove the machine.
- A machine's idempotency keys pass to its new key, but not to a new machine of the same name.
- An admin's `role` is their rank: a later admin's is higher, and an ordinary operator's is 0. Admins
  who were stored before there were ranks all have 1, and no new admin does.
- Starting the server with an admin's name again doesn't change their rank or their password.
