// Runs a background job twice a second.
import error
import tasks
import server/http

const interval = 500ms

// The library would restart a job that failed, but after a delay that grows to a minute. It would
// also keep one running at shutdown, while the last requests finish and renewals are refused.
pub fn repeat(job: Literal, round: fn() fails error.Error) {
  var was_failing = false
  while not http.is_stopping() {
    {
      round()
      was_failing = false
    } catch e {
      if not was_failing { Log.line("can't {job}, and will keep trying: {e}") }
      was_failing = true
    }

    if tasks.sleep(interval) is not :woke { return }
  }
}
