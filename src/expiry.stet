// Each copy of the server looks for leases that have run out, whether or not any request comes.
import error
import tasks
import server/http
import ./leases
import ./registry
import ./uptime

const interval = 500ms

// A step that runs out of time is tried again in the next round. The first two never wait for a
// change, so their limits are short, to get past a connection that went silent in an outage.
const time_to_record = 1s
const time_to_look = 2s
const time_to_deregister = 30s

pub fn add_jobs(edit router: http.Router<Text>) {
  router.background(() => { _ = Jobs.expire_leases() })

  // This is a job of its own, so that an expiry that waits behind a change isn't taken for an
  // outage.
  router.background(() => { _ = Jobs.record_uptime() })
}

// This is a port so that main can give it the connections that are kept for renewals. On the
// others, it would queue behind every waiting change.
pub port Jobs {
  expire_leases() keeps within forever -> stopped
  record_uptime() keeps within forever -> stopped
}

pub data Runner {}

pub Runner is Jobs {
  fn expire_leases(self) -> Jobs.expire_leases {
    repeat("check the leases", () => {
      // Looking first leaves the zone unlocked while there's nothing to do.
      if tasks.limit_waits(time_to_look, leases.has_any_run_out) {
        tasks.limit_waits(time_to_deregister, registry.deregister_expired)
      }
    })

    :stopped
  }

  fn record_uptime(self) -> Jobs.record_uptime {
    repeat("record that this copy is up", () => tasks.limit_waits(time_to_record, uptime.record))
    :stopped
  }
}

// The library would restart a job that failed, but after a delay that grows to a minute. It would
// also keep one running at shutdown, while the last requests finish and renewals are refused.
fn repeat(job: Literal, round: fn() fails error.Error) {
  var was_failing = false
  while not http.is_stopping() {
    {
      round()
      was_failing = false
    } catch e {
      if not was_failing { Log.line("can't {job}, and will keep trying: {e}") }
      was_failing = true
    }

    if tasks.sleep(interval) is not :woke { return }
  }
}
