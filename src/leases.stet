// When each lease runs out. Every time here is the database's, so the copies' clocks needn't agree.
import error
import sql { Row }
import server/api_keys_sql
import server/db
import server/http { SignedIn }
import server/row
import ./access
import ./target { Lease, Target }
import ./uptime

type End {}
pub type Condition {}

// These are for a statement that joins a lease with its machine's heartbeat and with `uptime`.
fn ends_at() -> sql.Fragment<End> {
  "greatest(started_at, renewed_at, {uptime.up_since()}) + seconds * interval '1 second'"
}

pub fn has_run_out() -> sql.Fragment<Condition> { "{ends_at()} <= statement_timestamp()" }

pub fn has_any_run_out() -> Bool {
  count = db.one<Int>("""
    select count(*) from {access.leases()} join {access.heartbeats()} using (machine_id)
      cross join {access.uptime()}
    where {has_run_out()}
    """)
  row.required(count) > 0
}

// `time_left` is negative if the lease has run out, and the target has yet to be deregistered.
pub data Held { target: Target, lease: Lease?, time_left: Duration? }
pub Held is Row

// Returns all of a machine's targets, in the listing's order.
pub fn held_by(machine_id: Int) -> List<Held> {
  db.all<Held>("""
    select service, host, port, priority, weight, seconds as lease,
      {ends_at()} - clock_timestamp() as time_left
    from {access.targets_of(machine_id)}
      left join {access.leases()} using (service, host, port, machine_id)
      left join {access.heartbeats()} using (machine_id)
      cross join {access.uptime()}
    order by service, host, port
    """)
}

fn record_heartbeat(machine_id: Int) {
  _ = db.must_change("""
    update {access.heartbeats()} set renewed_at = clock_timestamp() where machine_id = {machine_id}
    """)
}

// Starts all of a machine's leases afresh, and returns its targets. It doesn't hold the caller's
// key as other writes do, since it would then wait behind any change that has locked that.
pub fn renew(caller: SignedIn<Text>) -> List<Held> {
  // It only renews for the machine whose key was used.
  claim before record_heartbeat(id) {
    any api_keys_sql.device_of(_) returned device { device.to_int() == id }
  }

  // The targets are read after the heartbeat is saved, so it has saved every one that it returns.
  claim before held_by(id) { record_heartbeat(id) returned _ }
  claim if succeeds {
    any held_by(_) returned held { held == result }
  }

  machine_id = api_keys_sql.device_of(caller).to_int() else panic("a device is a machine's id")
  db.skip_caller_check(() => record_heartbeat(machine_id)) catch error.Error { status: 404, .. } {
    fail error.new(401, "This machine has been removed.", code: "removed")
  }

  held_by(machine_id)
}

pub fn seconds_left(time_left: Duration) -> Int {
  claim if time_left <= 0s { result == 0 }
  claim if time_left > 0s {
    (result - 1) * 1_000_000 < time_left.micros() <= result * 1_000_000
  }

  max(time_left.micros().ceil_div(1_000_000), 0)
}

expect [-1s, 0s, 1us, 1s, 1s + 1us, 24h].map(seconds_left) == [0, 0, 1, 1, 2, 86_400]
