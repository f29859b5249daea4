// Machines renew their leases here. A renewal takes none of the locks, connections or slots that a
// change holds while it waits, or else one stuck transaction would let every lease run out.
import error
import format { Flat }
import json { Json }
import tasks
import server/db { Db }
import server/http { SignedIn }
import server/slots
import server/verbs { Verbs }
import ./changes
import ./leases { Held }
import ./target { Lease, Target }
import ./uptime

pub fn add_routes(edit router: http.Router<Text>) {
  // With a time limit it runs in a long slot, so renewals that wait leave resolutions the short
  // ones.
  options = http.Options { time_limit: 30s, caller_kinds: ["device"] }
  router.with(options, group => group.write("POST /renew", serve_renewal))
}

pub fn is_renewal(request: http.Request) -> Bool { request.path == "/renew" }

// ## Connections of their own

pub fn open_database(max_connections: Int = 5) -> db.Database {
  var database = db.open_from_settings(db.all_read_committed())
  database.set_max_connections(max_connections)
  database
}

// A step takes milliseconds, unless it's waiting for a lock or its connection has gone silent.
pub const time_for_step = 1s

// The library takes 5 to 10 seconds to notice a silent connection, which a short lease can't spare,
// but it closes one whose call runs out of time. The second try may wait, as for a lock.
pub fn get_past_silence<R>(step: fn() -> R fails error.Error) -> R {
  tasks.limit_waits(time_for_step, step) catch e {
    if e.status < 500 { fail e }
    step()
  }
}

// This is a port so that main can give it a pool that no other handler sees. A port can't return a
// `SignIn`, so main passes `callers.by_key` in a closure instead.
pub port Heartbeats {
  renew(caller: SignedIn<Text>) keeps within forever -> ok(List<Held>) | failed(error.Error)

  // Records that this copy is up, if it gets through a rehearsal of `renew`.
  record_uptime() keeps within forever -> ok | failed(error.Error)
}

pub data Recorder {}

pub Recorder is Heartbeats {
  fn renew(self, caller: SignedIn<Text>) -> Heartbeats.renew {
    claim if result is :ok(held) { leases.renew returned held }

    :ok(get_past_silence(() => leases.renew(caller)) catch e { return :failed(e) })
  }

  fn record_uptime(self) -> Heartbeats.record_uptime {
    claim before uptime.record() { leases.rehearse returned _ }

    {
      tasks.limit_waits(time_for_step, leases.rehearse)
      tasks.limit_waits(time_for_step, uptime.record)
      :ok
    } catch e {
      :failed(e)
    }
  }
}

pub fn interrupted() -> error.Error { error.new(503, "The renewal was interrupted.", code: "busy") }

// ## Slots

// Renewals take the same slots as polls, and keep them for as long as a lock shuts out all readers.
// An eighth are theirs alone, and they may use any that changes could.
pub fn leave_room_for_polls<R>(step: fn() -> R fails error.Error) -> R {
  capacity = http.capacity() else panic("the server is running")
  own = slots.Limit { name: "renewals", max_per_key: capacity.max_long_running / 8 }
  if slots.try_run(own, "all", step) is some(done) { return done }
  slots.try_run(changes.limit(), "all", step)
    else fail error.new(503, "Too many renewals are waiting.", code: "busy")
}

// ## Renewing

data Renewed { target: Flat<Target>, lease: Lease? }
Renewed is Json { writes_null = true }
data RenewedList is Json { targets: List<Renewed> }

fn serve_renewal(caller: SignedIn<Text>) -> RenewedList {
  // It writes nothing but a heartbeat, and only over the connections that are kept for leases.
  claim never uses Db.write except [leases.record_heartbeat]
  claim never uses Db except [Recorder.renew]

  targets = match take leave_room_for_polls(() => Heartbeats.renew(caller)) {
    :ok(targets) => targets
    :failed(e) => fail e
    :timed_out | :canceled | :malformed => fail interrupted()
  }

  RenewedList {
    targets: targets.map(held => Renewed { target: Flat(held.target), lease: held.lease }),
  }
}
