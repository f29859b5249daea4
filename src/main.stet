// A registry of weighted service targets, on Postgres. Any number of copies can share the database.
// NOTES.md lists the rules that must always hold.

import cores
import gzip
import net
import semaphore
import settings
import system
import server/api_keys_sql
import server/config
import server/db { Db }
import server/http
import server/members
import server/session
import server/session_sql
import server/slots
import ./access
import ./admins
import ./callers
import ./database
import ./expiry
import ./jobs
import ./leases
import ./listing
import ./lookup
import ./machines
import ./names { TargetKey }
import ./operators
import ./polls
import ./pools
import ./registry
import ./rehearsals
import ./renewals
import ./shares
import ./uptime
import ./zone

// ## Who writes a target
// These cover every route, including any that's added later. Each starts again in each transaction.

// The caller is an operator, or else the machine that the stored row names as its owner.
spec fn may_change(key: TargetKey) -> Bool {
  any access.lock_targets_as(_, _) returned (actor, _) {
    any registry.find(_, _, found) returned some(stored) {
      found == key and (actor is :operator or actor is :machine(id, _) and stored.machine_id == id)
    }
  }
}

claim before registry.update(_, _, key, _) inside db.change { may_change(key) }
claim before registry.delete(_, _, key) inside db.change { may_change(key) }

// A new target belongs to whoever adds it, and a machine only adds one to a service of its own.
claim before registry.insert(_, _, key, _, owner) inside db.change {
  any access.lock_targets_as(_, _) returned (actor, _) {
    match actor {
      :operator => owner is none
      :machine(id, services) => owner == id and services.has(key.service)
    }
  }
}

claim before registry.delete_of_machine(_, _, _, _) inside db.change {
  access.lock_targets_as returned (:operator, _)
}

// The server itself only deletes targets that it has just found to be expired, with the zone
// locked. It never sends an empty delete, which would make a version.
claim before expiry.delete_expired(_, _, expired) inside db.transaction {
  not expired.is_empty()
    and access.lock_targets returned _
    and any expiry.find_expired(_, _) returned (found, _) { found == expired }
}

// A lease is only set or removed by the machine that owns the target, or has just added it.
claim before registry.set_lease(_, _, key, owner, _) inside db.change {
  any access.lock_targets_as(_, _) returned (:machine(id, _), _) {
    owner == id
      and (registry.insert(_, _, key, _, some(id)) returned _
        or any registry.find(_, _, found) returned some(stored) {
          found == key and stored.machine_id == id
        })
  }
}

// No other statement writes. Only the registry's and expiry's can change targets (package.stet).
claim never uses Db.write except [
  registry.insert,
  registry.update,
  registry.delete,
  registry.delete_of_machine,
  registry.set_lease,
  expiry.delete_expired,
  access.lock_for_delete,
  leases.record_heartbeat,
  rehearsals.renew_stand_in,
  machines.upsert,
  machines.set_key,
  machines.delete,
  admins.next_role,
  uptime.record,
]

// ## Heartbeats and uptime

// Nothing but a renewal writes a machine's heartbeat.
claim never uses leases.record_heartbeat except [renewals.Recorder.renew]

// A copy only records that it's up at the end of a rehearsal.
claim never uses uptime.record except [rehearsals.finish_rehearsal]

claim before rehearsals.finish_rehearsal() inside rehearsals.rehearse {
  rehearsals.read_keys returned _
}

// ## Who adds and removes credentials

// An account or a key outlasts the session that made it, so a token alone is never enough. The same
// request has to have had its caller's password accepted.
claim before members.add_account(_, _, _, _) inside http.run_route {
  members.confirm_caller returned _
}

claim before api_keys_sql.add(_, issuer, _, _, _, _, _, _, _) inside http.run_route {
  any members.confirm_caller(_, confirmed, _, _) returned _ { identical(confirmed, issuer) }
}

// An operator is always removed with a staff caller's own permission, which only covers roles below
// theirs.
claim before members.remove_account(_, _, permission, _) inside db.change {
  any members.as_staff(_) returned own { identical(own, permission) }
}

// ## The listing

// Its version and its targets are read in one of the database's snapshots.
claim before zone.snapshot_in(_) inside db.snapshot { true }

// Nothing is compressed except by a build of the listing.
claim never uses gzip.compress except [listing.build]

// A poll asks the cache again, builds and keeps the result, all while it holds the turn.
claim never uses listing.build except [listing.current_listing]
claim before listing.build(_) inside semaphore.with_permit { listing.Cache.fresh returned none }

claim before listing.Cache.keep(_, kept) inside semaphore.with_permit {
  any listing.build(_) returned built { identical(built, kept) }
}

// ## Slots
// Changes and renewals take the same kind of slot as polls, so each is counted (shares.stet).

// Every route runs within a limit on slots, unless it only reads or is a renewal.
claim before http.Arrived.run(_, _, _) inside slots.try_run, shares.run_outside_shares { true }

claim before shares.run_outside_shares(arrived, _, route) inside shares.Limited.answer {
  not route.writes or arrived.request().path == "/renew"
}

// A request's password is only checked or hashed by a route that's neither of those, and so within
// the limit. A proof can't follow a request from `Arrived.run` to its handler. But a handler counts
// as inside the function that adds its route, and these two claim to add only changes.
claim before members.log_in_by_name(_, _) inside operators.add_password_routes { true }
claim before members.new_password(_, _, _, _, _, _) inside operators.add_password_routes { true }
claim before members.hash_password(_, _) inside operators.add_password_routes { true }

claim before members.confirm_caller(_, _, _, _) inside operators.add_password_routes,
    machines.add_key_route {
  true
}

// A renewal is within a limit too, both as its key is looked up and as it's recorded.
claim before api_keys_sql.by_api_key(_, _) inside slots.try_run, shares.sign_in_outside_shares {
  true
}

claim before shares.sign_in_outside_shares(request, _, _) inside shares.sign_in {
  request.without_body().path != "/renew"
}

claim before renewals.Heartbeats.renew(_) inside slots.try_run { true }

// ## The server

fn add_routes(edit router: http.Router<Text>) {
  // A stranger can only read, or try to log in.
  claim before http.Router.adds(_, route, _) {
    not route.writes or route.entry is :credential | :staff or route.text == "POST /login"
  }

  listing.add_routes(edit router)
  lookup.add_routes(edit router)
  machines.add_routes(edit router)
  operators.add_routes(edit router)
  registry.add_routes(edit router)
  renewals.add_routes(edit router)
  expiry.add_job(edit router)
  rehearsals.add_job(edit router)
  router.health("/healthz", () => true)
}

// This opens the general pool, for whatever `main` hasn't given a pool of its own.
fn serve(host: Host, port: net.Port, http_config: http.Config, find_key: shares.Lookup) {
  with db.Pool = db.new_pool(),
      listing.Listings = listing.Cache.new(),
      listing.BuildTurn = semaphore.Semaphore.new(1) {
    var general = pools.open(:general)
    general.migrate<database.Migrations>()
    with Db = general { admins.add_from_env() }

    // The cores share what's created above. Each has its own copy of what's created in this call.
    cores.each(config.core_count(port), _ => {
      with Db = general, session.Sessions = session_sql.in_db() {
        http.serve(
          host,
          port,
          http_config,
          request => shares.sign_in(request, find_key, callers.by_session),
          http.json_errors,
          add_routes,
          order: shares.Limited {},
        )
      }
    })
  }
}

// HOSTS lists the names that the server answers to, and DATABASE_URL names the database.
fn main() {
  system.private_file_modes()  // so that this machine's other users can't read what it saves
  host = settings.host("HOST") else "127.0.0.1"
  port = settings.port("PORT") else 8080
  http_config = http.Config { max_body: 65_536, staff_role: access.admin_role }

  // Check the settings first, since a migration can't be undone.
  http_config.validate(host)

  // Each pool is followed by what uses it. This one is for polls.
  with db.Pool = db.new_pool(),
      Db = pools.open(:polls),
      polls.Committed = polls.Reader {},
      // This one is for leases.
      db.Pool = db.new_pool(),
      Db = pools.open(:leases),
      renewals.Heartbeats = renewals.Recorder {},
      jobs.Step = expiry.Sweep {},
      jobs.Step = rehearsals.LeaseStep {},
      // This one is for keys.
      db.Pool = db.new_pool(),
      Db = pools.open(:keys),
      jobs.Step = rehearsals.KeyStep {} {
    // A port can't return a `SignIn`, so the lookup of keys gets its pool by being named here.
    // allow(unused-provider): it keeps the pool for keys, whichever one `serve` opens
    serve(host, port, http_config, callers.by_key)
  }
}
