// Registering and deregistering targets. Each change begins by locking the zone, so changes take
// turns, and what one has checked is still true when it commits.
import error
import json { Json }
import sql { Row }
import server/db { Tx }
import server/http { Attempt, SignedIn }
import server/row
import server/verbs { Verbs }
import ./access { LockedTargets }
import ./names { TargetKey }
import ./quota { Usage }
import ./retries
import ./rights { Actor }
import ./shares
import ./target { Lease, Priority, Weight }
import ./zone

pub fn add_routes(edit router: http.Router<Text>) {
  router.with(http.Options { ..shares.long_slot, caller_kinds: ["_", "device"] }, group => {
    group.change("PUT /services/:service/targets/:host/:port", register)
    group.change("DELETE /services/:service/targets/:host/:port", deregister)
  })
}

data Registration is Json { priority: Priority, weight: Weight, lease: Lease? }
data Ranking is Row { priority: Priority, weight: Weight }

fn Registration.ranking(self) -> Ranking { Ranking { priority: @priority, weight: @weight } }

// `machine_id` is the machine that registered it, or none if an operator did.
data Stored is Row { ranking: Ranking, machine_id: Int? }

// The zone's version when the change was done. The listing of that version shows it.
data Done is Json { version: Int }

fn done(edit tx: Tx) -> Done { Done { version: zone.edition_in(edit tx).version } }

fn has_key(key: TargetKey) -> sql.Fragment<access.Targets> {
  "service = {key.service} and host = {key.host} and port = {key.port}"
}

fn usage_beside(edit tx: Tx, targets: LockedTargets, key: TargetKey, actor: Actor) -> Usage {
  row.required(tx.one<Usage>("""
    select (select count(*) from {targets}) as in_zone,
      (select count(*) from {targets} where service = {key.service}) as in_service,
      (select count(*) from {targets} where machine_id = {actor.machine_id()}) as of_machine
    """))
}

// ## Statements
// The claims in main.stet say who may reach each of these, and that nothing else here writes.

fn find(edit tx: Tx, targets: LockedTargets, key: TargetKey) -> Stored? {
  tx.one<Stored>("select * from {targets} where {has_key(key)}")
}

fn insert(edit tx: Tx, targets: LockedTargets, key: TargetKey, ranking: Ranking, owner: Int?) {
  tx.execute("""
    insert into {targets} (service, host, port, priority, weight, machine_id)
    values ({key.service}, {key.host}, {key.port}, {ranking.priority}, {ranking.weight}, {owner})
    """)
}

fn update(edit tx: Tx, targets: LockedTargets, key: TargetKey, ranking: Ranking) {
  tx.must_change("""
    update {targets} set priority = {ranking.priority}, weight = {ranking.weight}
    where {has_key(key)}
    """)
}

fn delete(edit tx: Tx, targets: LockedTargets, key: TargetKey) {
  tx.must_change("delete from {targets} where {has_key(key)}")
}

fn delete_of_machine(edit tx: Tx, targets: LockedTargets, machine_id: Int, kept: [Text]) {
  is_lost: sql.Fragment<access.Targets> = "machine_id = {machine_id} and service <> all({kept})"
  if tx.one<Int>("select port from {targets} where {is_lost} limit 1") is not none {
    tx.must_change("delete from {targets} where {is_lost}")
  }
}

// The delete does any waiting, so none of the new lease is used up by that. `now()` would be from
// when the transaction began.
fn set_lease(edit tx: Tx, targets: LockedTargets, key: TargetKey, owner: Int, lease: Lease?) {
  stored = access.locked_leases(targets)
  remove_old: sql.Statement = "delete from {stored} where {has_key(key)}"
  seconds = lease else return tx.execute(remove_old)
  _ = tx.execute_and_count(remove_old)
  tx.execute("""
    insert into {stored} (service, host, port, machine_id, seconds, started_at)
    values ({key.service}, {key.host}, {key.port}, {owner}, {seconds}, clock_timestamp())
    """)
}

// ## Changes

fn register(
  caller: SignedIn<Text>,
  edit tx: Tx,
  service: Str,
  host: Str,
  port: Int,
  sent: Registration,
) -> Attempt<Done> {
  claim if succeeds and result is :passed(_) {
    any put(_, _, key, ranking, lease) returned _ {
      TargetKey.parse(service, host, port) returned key
        and ranking == sent.ranking()
        and lease == sent.lease
    }
  }

  key = TargetKey.parse(service, host, port)
  retries.attempt(edit tx, same => put(caller, edit same, key, sent.ranking(), sent.lease))
}

// Every write to a target makes a new version for all resolvers to download, so a repeat only
// writes the lease.
fn put(
  caller: SignedIn<Text>,
  edit tx: Tx,
  key: TargetKey,
  ranking: Ranking,
  lease: Lease?,
) -> Done {
  // It's only confirmed if that ranking was written for the target, or was there already.
  claim if succeeds {
    insert(_, _, key, ranking, _) returned _
      or update(_, _, key, ranking) returned _
      or any find(_, _, found) returned some(stored) { found == key and stored.ranking == ranking }
  }

  // A machine's is also only confirmed once its lease has been started afresh, or removed.
  claim if succeeds {
    any access.lock_targets_as(_, _) returned (actor, _) {
      match actor {
        :operator => lease is none
        :machine(id, _) => set_lease(_, _, key, id, lease) returned _
      }
    }
  }

  (actor, targets) = access.lock_targets_as(caller, edit tx)
  rights.check_lease(actor, lease)
  rights.check_service(actor, key.service)

  match find(edit tx, targets, key) {
    none => {
      usage_beside(edit tx, targets, key, actor).check_room()
      insert(edit tx, targets, key, ranking, actor.machine_id())
    }
    some(stored) => {
      rights.check_owner(actor, stored.machine_id)
      if stored.ranking != ranking { update(edit tx, targets, key, ranking) }
    }
  }

  // This comes last, so that no wait uses up any of the lease.
  if actor is :machine(id, _) { set_lease(edit tx, targets, key, id, lease) }
  done(edit tx)
}

fn deregister(
  caller: SignedIn<Text>,
  edit tx: Tx,
  service: Str,
  host: Str,
  port: Int,
) -> Attempt<Done> {
  claim if succeeds and result is :passed(_) {
    any remove(_, _, key) returned _ { TargetKey.parse(service, host, port) returned key }
  }

  key = TargetKey.parse(service, host, port)
  retries.attempt(edit tx, same => remove(caller, edit same, key))
}

fn remove(caller: SignedIn<Text>, edit tx: Tx, key: TargetKey) -> Done {
  // It's only confirmed if that target was deleted.
  claim if succeeds { delete(_, _, key) returned _ }

  (actor, targets) = access.lock_targets_as(caller, edit tx)
  stored = error.found(find(edit tx, targets, key))
  rights.check_owner(actor, stored.machine_id)
  delete(edit tx, targets, key)
  done(edit tx)
}

// Deregisters all of a machine's targets, apart from those of the services in `kept`.
pub fn deregister_machine(caller: SignedIn<Text>, edit tx: Tx, machine_id: Int, kept: [Text]) {
  (actor, targets) = access.lock_targets_as(caller, edit tx)
  if actor is not :operator { fail error.forbidden() }
  delete_of_machine(edit tx, targets, machine_id, kept)
}
