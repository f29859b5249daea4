# Weighted Service Target Registry

An HTTP service on Postgres. Operators and machines register targets for a service. A client asks
which to use, and gets a weighted random choice from the lowest-numbered priority tier. Resolvers poll
the listing of the whole zone, which is compressed once for each change.

## Run it
    stet build
    export ADMIN_NAME=admin ADMIN_PASSWORD='a long password of your own'
    kit/bin/with-database tmp/main

That starts a development database too. For a real one, set `DATABASE_URL` and run `tmp/main`. Any
number of copies can share it. It listens on `HOST` and `PORT` (127.0.0.1 and 8080), and `HOSTS` lists
the names that it answers to. In another shell:

    api() { curl -s "localhost:8080$1" -H 'content-type: application/json' "${@:2}"; }
    password='a long password of your own'

    # An operator enrolls a machine, and gets its key.
    token=$(api /login -d "{\"name\":\"admin\",\"password\":\"$password\"}" | jq -r .token)
    api /machines/box-1 -X PUT --oauth2-bearer $token -d '{"services":["web"]}'
    key=$(api /machines/box-1/key --oauth2-bearer $token -d "{\"password\":\"$password\"}" | jq -r .key)

    # The machine starts, is found, and stops.
    api /services/web/targets/10.0.0.5/443 -X PUT --oauth2-bearer $key -d '{"priority":10,"weight":5}'
    api /services/web/resolve
    api /zone --compressed
    api /services/web/targets/10.0.0.5/443 -X DELETE --oauth2-bearer $key

## Routes
| Who | Route | What it does |
|---|---|---|
| anyone | `GET /services/:service/resolve` | One target, or 404 if the service has none |
| anyone | `GET /services/:service/targets` | All of the service's targets |
| anyone | `GET /zone` | `{version, targets}`. Send its `ETag` as `If-None-Match` to get 304 until it changes |
| machine, operator | `PUT /services/:service/targets/:host/:port` `{priority, weight}` | Registers or changes a target, and returns the zone's `version` |
| machine, operator | `DELETE /services/:service/targets/:host/:port` | Deregisters it, and returns the `version` |
| operator | `PUT /machines/:name` `{services}` | Enrolls a machine. Its targets in any other service are deregistered |
| operator | `POST /machines/:name/key` `{password}` | Issues its `key`, and ends the last one |
| operator | `GET /machines`, `DELETE /machines/:name` | Lists machines, or removes one with its key and targets |
| anyone | `POST /login` `{name, password}` | An operator's `token` |
| operator | `POST /logout`, `POST /password` `{password, new_password}` | Ends the session, or changes the password |
| admin | `POST /operators` `{name, password}`, `GET /operators`, `DELETE /operators/:id` | Adds, lists and removes operators |
| anyone | `GET /healthz` | 200 while the server is up |

A service is a DNS name, and a host is a DNS name or an IP address. Priorities and weights are 0 to
65,535. A machine may have 1,000 targets, a service 10,000 and the zone 100,000, and one more gets 409.
Send an `Idempotency-Key` with a change, so that a late retry of it can't undo a newer one.

## What's proved, and what's only tested
The numbers are those of the rules in NOTES.md.

**Proved**
- Given a service's targets, the choice returns one from the lowest-numbered tier, and returns nothing
  only if there are none (1).
- One random draw decides, out of the tier's total weight plus its count of zero-weight targets. Each
  target is chosen for exactly as many draws as its weight, or for one if that's zero (2).
- The checks of rights refuse a machine exactly when it isn't enrolled for the service, or doesn't own
  the target, and never refuse an operator (6).

**Only tested**
- Reading a service's targets from the database for that choice, and so that a deregistered target is
  in no later resolution (3).
- Each listing matches the registrations at its version (4). This is compared with a model while
  changes race, also across two copies of the server.
- Each copy of the server builds and compresses a listing at most once for a change (5).
- Signing in, finding a target's owner, and that every change makes the checks of rights (6).
- The spelling of names, the limits, and the largest zone that they allow.

The scripts in test/ need python3 and psql.
