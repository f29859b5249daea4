// Polls read the zone over connections of their own. A change holds a connection while it waits for
// a lock, and so can signing in, so either could use up any pool that it shared with them.
import error
import ./zone { Edition, Snapshot }

// This is a port so that main can give it the pool for polls, which no handler sees.
pub port Committed {
  edition() within forever -> ok(Edition) | failed(error.Error)
  snapshot() within forever -> ok(Snapshot) | failed(error.Error)
}

pub data Reader {}

pub Reader is Committed {
  fn edition(self) -> Committed.edition {
    claim if result is :ok(read) { zone.edition returned read }

    :ok(zone.edition() catch e { return :failed(e) })
  }

  fn snapshot(self) -> Committed.snapshot {
    claim if result is :ok(read) { zone.snapshot returned read }

    :ok(zone.snapshot() catch e { return :failed(e) })
  }
}

fn interrupted() -> error.Error { error.new(503, "The poll was interrupted.", code: "busy") }

pub fn edition() -> Edition {
  claim if succeeds { Committed.edition returned :ok(result) }

  match take Committed.edition() {
    :ok(edition) => edition
    :failed(e) => fail e
    :timed_out | :canceled | :malformed => fail interrupted()
  }
}

pub fn snapshot() -> Snapshot {
  claim if succeeds { Committed.snapshot returned :ok(result) }

  match take Committed.snapshot() {
    :ok(snapshot) => snapshot
    :failed(e) => fail e
    :timed_out | :canceled | :malformed => fail interrupted()
  }
}
