// Each copy of the server looks for leases that have run out, whether or not any request comes.
import tasks
import server/http
import ./leases
import ./registry
import ./rounds

// A step that runs out of time is tried again in the next round. The first never waits for a
// change, so its limit is short, to get past a connection that went silent in an outage.
const time_to_look = 2s
const time_to_deregister = 30s

pub fn add_job(edit router: http.Router<Text>) {
  router.background(() => { _ = Job.run() })
}

// This is a port so that main can give it the pool for leases. In the general one, it would queue
// behind every waiting change.
pub port Job {
  run() keeps within forever -> stopped
}

pub data Runner {}

pub Runner is Job {
  fn run(self) -> Job.run {
    rounds.repeat("check the leases", () => {
      // Looking first leaves the zone unlocked while there's nothing to do.
      if tasks.limit_waits(time_to_look, leases.has_any_run_out) {
        tasks.limit_waits(time_to_deregister, registry.deregister_expired)
      }
    })

    :stopped
  }
}
