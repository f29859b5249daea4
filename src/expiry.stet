// Each copy of the server looks for leases that have run out, whether or not any request comes.
import error
import tasks
import server/http
import ./leases
import ./registry

const interval = 500ms

// As for any other change. A round that runs out of time is followed by another.
const time_limit = 30s

pub fn add_jobs(edit router: http.Router<Text>) {
  router.background(() => { _ = Jobs.expire_leases() })
}

// This is a port so that main can give it the connections that are kept for renewals. On the
// others, it would queue behind every waiting change.
pub port Jobs {
  expire_leases() keeps within forever -> stopped
}

pub data Runner {}

pub Runner is Jobs {
  fn expire_leases(self) -> Jobs.expire_leases {
    repeat("check the leases", () => {
      // Looking first leaves the zone unlocked while there's nothing to do.
      if leases.has_any_run_out() { registry.deregister_expired() }
    })

    :stopped
  }
}

// The library would restart a job that failed, but after a delay that grows to a minute.
fn repeat(job: Literal, round: fn() fails error.Error) {
  var was_failing = false
  while not http.is_stopping() {
    {
      tasks.limit_waits(time_limit, round)
      was_failing = false
    } catch e {
      if not was_failing { Log.line("can't {job}, and will keep trying: {e}") }
      was_failing = true
    }

    if tasks.sleep(interval) is not :woke { return }
  }
}
