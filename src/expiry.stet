// Deregisters the targets whose leases have run out. Each copy of the server looks for them,
// whether or not any request comes.
import sql { Row }
import tasks
import server/db { Tx }
import server/http
import ./access { LockedTargets }
import ./jobs { Step }
import ./leases

// A step that runs out of time is tried again in the next round. The first never waits for a
// change, so its limit is short, to get past a connection that went silent in an outage.
const time_to_look = 2s
const time_to_deregister = 30s

pub fn add_job(edit router: http.Router<Text>) {
  router.background(() => jobs.repeat("check the leases", () => jobs.run<Sweep>()))
}

pub data Sweep {}

pub Sweep is Step<Sweep> {
  fn run(self) -> Step.run<Sweep> { jobs.outcome_of<Sweep>(sweep) }
}

// Looking first leaves the zone unlocked while there's nothing to do.
fn sweep() {
  if tasks.limit_waits(time_to_look, leases.has_any_run_out) {
    tasks.limit_waits(time_to_deregister, deregister_expired)
  }
}

fn deregister_expired() {
  while deregister_some_expired() {}
}

// Returns whether there were more than it had room for.
fn deregister_some_expired() -> Bool {
  (removed, has_more) = db.transaction(tx => {
    targets = access.lock_targets(edit tx)
    (expired, is_partial) = find_expired(edit tx, targets)

    // A renewal or another copy may have come first, and even an empty delete makes a version.
    if not expired.is_empty() { delete_expired(edit tx, targets, expired) }
    (expired, is_partial)
  })

  for Expired { service, host, port, machine } in removed {
    Log.line("lease expired: service {service} host {host} port {port} machine {machine}")
    _ = tasks.yield_now()  // There may be a line for every target in the zone.
  }

  has_more
}

// ## Statements
// The claims in main.stet say that only what was found is deleted.

data Expired is Row { service: Text, host: Text, port: Int, machine: Text }

// The whole zone fits in this if its names are of a usual length. Each batch searches all the
// leases, so smaller ones would be slow, and deleting one takes about ten times its size in memory.
const max_expired_bytes = 16 << 20

// This locks each machine's heartbeat and looks at it again, so a renewal either saves a target or
// finds it gone. Those renewals then wait for the commit, so from here on `tx` must wait for
// nothing. That's why it first takes the locks that a delete needs, and leaves locked rows for a
// later round.
fn find_expired(edit tx: Tx, targets: LockedTargets) -> (List<Expired>, Bool) {
  access.lock_for_delete(edit tx, targets)
  tx.all_up_to_bytes<Expired>(
    """
      select service, host, port, owner.name as machine
      from {targets} live
        join {access.locked_leases(targets)} using (service, host, port, machine_id)
        join {access.heartbeats()} using (machine_id)
        join {access.owners(targets)} owner on owner.id = machine_id
        cross join {access.uptime()}
      where {leases.has_run_out()}
      for update of live, lease, heartbeat skip locked
      """,
    max_expired_bytes,
  )
}

fn delete_expired(edit tx: Tx, targets: LockedTargets, expired: [Expired]) {
  tx.must_change("""
    delete from {targets} where (service, host, port) in (select * from unnest(
      {expired.map(each => copy each.service)}::text[],
      {expired.map(each => copy each.host)}::text[],
      {expired.map(each => each.port)}::integer[]))
    """)
}
