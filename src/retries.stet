// The library forgets the idempotency key of a change that fails. So a late retry of one that was
// refused could succeed, and undo something newer. This keeps the refusal under its key instead.
import server/db { Tx }
import server/http { Attempt }
import server/marks

// What `change` wrote before it was refused is undone. Only the statuses that depend on what's
// stored are kept, so a retry after an outage still goes through.
pub fn attempt<R>(edit tx: Tx, change: marks.Change<Tx, R>) -> Attempt<R> {
  reply = tx.savepoint(change) catch e {
    if e.status is 403 | 404 | 409 { return :refused(e) }
    fail e
  }

  :passed(reply)
}
