// Background jobs, which run twice a second.
import error
import tasks
import server/http

const interval = 500ms

// The library would restart a job that failed, but after a delay that grows to a minute. It would
// also keep one running at shutdown, while the last requests finish and renewals are refused.
pub fn repeat(job: Literal, round: fn() fails error.Error) {
  var was_failing = false
  while not http.is_stopping() {
    {
      round()
      was_failing = false
    } catch e {
      if not was_failing { Log.line("can't {job}, and will keep trying: {e}") }
      was_failing = true
    }

    if tasks.sleep(interval) is not :woke { return }
  }
}

// A step of a job is a type `S` that provides `Step<S>`, so that main can choose its pool. In the
// general one, it would queue behind every waiting change.
pub port Step<S> {
  run() keeps within forever -> done | failed(error.Error)
}

// Turns `work` into a provider's answer.
pub fn outcome_of<S: Owned>(work: fn() fails error.Error) -> Step.run<S> {
  work() catch e { return :failed(e) }
  :done
}

pub fn run<S: Owned>() {
  match take Step<S>.run() {
    :done => {}
    :failed(e) => fail e
    :timed_out | :canceled | :malformed => fail error.new(503, "It was interrupted.", code: "busy")
  }
}
