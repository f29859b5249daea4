// A copy only counts as up while it could take a renewal. To find that out, it keeps going through
// the steps of one for a machine that doesn't exist, in the same slots and over the same
// connections. So whatever stops renewals stops this too.
import tasks
import server/http
import ./callers
import ./pools { time_for_step }
import ./renewals { Heartbeats }
import ./rounds
import ./shares

// This isn't part of the job that expires leases, or one that waits behind a change would be taken
// for an outage.
pub fn add_job(edit router: http.Router<Text>) {
  router.background(() => { _ = Job.run() })
}

// This is a port so that main can give it the pool for keys.
pub port Job {
  run() keeps within forever -> stopped
}

pub data Runner {}

pub Runner is Job {
  fn run(self) -> Job.run {
    rounds.repeat("take renewals", () => shares.as_renewal(rehearse))
    :stopped
  }
}

fn rehearse() {
  claim before Heartbeats.record_uptime() { callers.rehearse returned _ }

  // A step that runs out of time is tried again in the next round.
  tasks.limit_waits(time_for_step, callers.rehearse)
  match take Heartbeats.record_uptime() {
    :ok => {}
    :failed(e) => fail e
    :timed_out | :canceled | :malformed => fail renewals.interrupted()
  }
}
