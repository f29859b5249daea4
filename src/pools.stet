// The pools of connections to Postgres. A change holds its connection while it waits for a lock, so
// it could use up any pool that it shared. Whatever mustn't wait for one has a pool of its own.
import error
import tasks
import server/db

// - `polls` reads the listing. One build runs at a time, and the reads of an edition are short and
//   share their round trips.
// - `leases` is for renewals, their rehearsals and expiry.
// - `keys` looks up machines' keys, which also records when each was last used. If a key is locked,
//   the library would hold a connection for 50 ms before it gave up on that, which is too long for
//   hundreds of renewals a second.
// - `general` is for everything else, and SQL_POOL sets its size.
pub table Purpose | max_connections: Int? | lock_timeout: Duration? {
  polls           | 4                     | none
  leases          | 5                     | none
  keys            | 4                     | 1ms
  general         | none                  | none
}

// Provide this right after a new `db.Pool`, since two databases in one would share its limit.
pub fn open(purpose: Purpose) -> db.Database {
  // Every change to a target writes the zone's row, so they queue for its lock instead of
  // conflicting.
  var database = db.open_from_settings(db.all_read_committed())
  if purpose.max_connections is some(count) { database.set_max_connections(count) }
  database.lock_timeout = purpose.lock_timeout
  database
}

// ## Silent connections

// A step takes milliseconds, unless it's waiting for a lock or its connection has gone silent.
pub const time_for_step = 1s

// The library takes 5 to 10 seconds to notice a silent connection, which a short lease can't spare,
// but it closes one whose call runs out of time. The second try may wait, as for a lock.
pub fn get_past_silence<R>(step: fn() -> R fails error.Error) -> R {
  tasks.limit_waits(time_for_step, step) catch e {
    if e.status < 500 { fail e }
    step()
  }
}
