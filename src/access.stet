// Who is calling, and which rows they may reach. A statement takes each table from one of these
// functions.
import sql
import server/api_keys_sql
import server/db { Tx }
import server/http { SignedIn }
import server/members_sql
import server/row
import server/tables
import ./rights { Actor }
import ./target { Target }

// ## Callers

pub const accounts = members_sql.Accounts {}

// An ordinary operator's role is 0, and every admin's is at least this.
pub const admin_role = 1

// ## Tables

pub type Targets {}
Targets is tables.Shared { name = "target" }

pub type Machines {}
Machines is tables.Shared { name = "machine" }

pub fn machines(_operator: SignedIn<Text>) -> sql.Writable<Machines, sql.Everyone> {
  Machines.rows()
}

pub type LatestAdmin {}
LatestAdmin is tables.Shared { name = "latest_admin" }

pub fn latest_admin() -> sql.Writable<LatestAdmin, sql.Everyone> { LatestAdmin.rows() }

pub type Zone {}
Zone is tables.Shared { name = "zone" }

pub fn zone() -> sql.Rows<Zone> { Zone.rows().read_only() }

// Anyone may read these columns.
pub fn public_targets() -> sql.Rows<Target> {
  "select service, host, port, priority, weight from {Targets.rows()}"
}

pub fn targets_of(machine_id: Int) -> sql.Rows<Targets> {
  Targets.rows().where("machine_id = {machine_id}").read_only()
}

pub type LockedTargets = sql.Writable<Targets, sql.Everyone>

pub type Leases {}
Leases is tables.Shared { name = "lease" }

pub fn leases() -> sql.Rows<Leases> { Leases.rows().read_only() }

// The lock on the targets covers their leases too.
pub fn locked_leases(_targets: LockedTargets) -> sql.Writable<Leases, sql.Everyone> {
  Leases.rows()
}

// This is only for reading, but a statement that takes locks can't have read-only rows in it.
pub fn owners(_targets: LockedTargets) -> sql.Writable<Machines, sql.Everyone> { Machines.rows() }

pub type Heartbeats {}
Heartbeats is tables.Shared { name = "heartbeat" }

pub fn heartbeats() -> sql.Writable<Heartbeats, sql.Everyone> { Heartbeats.rows() }

pub type Uptime {}
Uptime is tables.Shared { name = "uptime" }

pub fn uptime() -> sql.Writable<Uptime, sql.Everyone> { Uptime.rows() }

// Waits for any other writer, and keeps the rest out until `tx` ends.
pub fn lock_targets(edit tx: Tx) -> LockedTargets {
  _ = row.required(tx.one<Int>("select version from {Zone.rows()} for update"))
  Targets.rows()
}

// Waits for whatever a delete would, as for a `create index`, but makes no version. The triggers of
// a delete write to the other two tables.
pub fn lock_for_delete(edit tx: Tx, _targets: LockedTargets) {
  tx.execute("lock table target, zone, lease in row exclusive mode")
}

// This is the only way for a request to write targets. It locks them for an operator or a machine,
// and says which it is. Neither a machine's key nor its services can be taken away before `tx` ends
// without that change seeing what `tx` wrote.
pub fn lock_targets_as(caller: SignedIn<Text>, edit tx: Tx) -> (Actor, LockedTargets) {
  claim if succeeds { lock_targets returned _ }

  // Whoever signed in with a key acts as that key's machine, and never as an operator.
  claim if succeeds {
    (result.0 is :operator) == (api_keys_sql.caller_key_id(caller) is none)
  }

  claim if succeeds and result.0 is :machine(id, _) {
    any api_keys_sql.lock_device(_, _) returned device { device.to_int() == id }
  }

  if api_keys_sql.caller_key_id(caller) is none { return (:operator, lock_targets(edit tx)) }

  // The key is locked before the zone, as it is when a machine is removed.
  id = api_keys_sql.lock_device(edit tx, caller).to_int() else panic("a device is a machine's id")
  targets = lock_targets(edit tx)
  services = tx.one<List<Text>>("select services from {Machines.rows()} where id = {id}")
  (:machine(id, row.required(services)), targets)
}
