// Machines renew their leases here. A renewal needs none of the locks or connections that a change
// holds while it waits, and has slots that no change can take (shares.stet). Otherwise one stuck
// transaction would let every lease run out.
import error
import format { Flat }
import json { Json }
import server/db { Db }
import server/http { SignedIn }
import server/verbs { Verbs }
import ./leases { Held }
import ./pools
import ./shares
import ./target { Lease, Target }

pub fn add_routes(edit router: http.Router<Text>) {
  options = http.Options { ..shares.long_slot, caller_kinds: ["device"] }
  router.with(options, group => group.write("POST /renew", serve_renewal))
}

// ## Connections of their own

// This is a port so that main can give it the pool for leases, which no other handler sees.
pub port Heartbeats {
  renew(caller: SignedIn<Text>) keeps within forever -> ok(List<Held>) | failed(error.Error)
}

pub data Recorder {}

pub Recorder is Heartbeats {
  fn renew(self, caller: SignedIn<Text>) -> Heartbeats.renew {
    claim if result is :ok(held) { leases.renew returned held }

    :ok(pools.get_past_silence(() => leases.renew(caller)) catch e { return :failed(e) })
  }
}

// ## Renewing

data Renewed { target: Flat<Target>, lease: Lease? }
Renewed is Json { writes_null = true }
data RenewedList is Json { targets: List<Renewed> }

fn serve_renewal(caller: SignedIn<Text>) -> RenewedList {
  // It writes nothing but a heartbeat, and only over the connections that are kept for leases.
  claim never uses Db.write except [leases.record_heartbeat]
  claim never uses Db except [Recorder.renew]

  targets = match take shares.as_renewal(() => Heartbeats.renew(caller)) {
    :ok(targets) => targets
    :failed(e) => fail e
    :timed_out | :canceled | :malformed =>
      fail error.new(503, "The renewal was interrupted.", code: "busy")
  }

  RenewedList {
    targets: targets.map(held => Renewed { target: Flat(held.target), lease: held.lease }),
  }
}
