// The zone is every service's targets. The database gives it a new edition whenever they change.
import sql { Row }
import server/db { Tx }
import server/row
import ./access
import ./target { Target }

// A database that's restored from a backup uses version numbers again, so each edition also has a
// random stamp.
pub data Edition { version: Int, stamp: Text }
pub Edition is Row

fn edition_query() -> sql.Statement<Edition> { "select version, stamp from {access.zone()}" }

pub fn edition() -> Edition { row.required(db.one<Edition>(edition_query())) }

pub fn edition_in(edit tx: Tx) -> Edition { row.required(tx.one<Edition>(edition_query())) }

pub data Snapshot { edition: Edition, targets: List<Target> }

// Both statements see the same moment, so the targets are exactly those of the edition.
pub fn snapshot() -> Snapshot {
  db.snapshot(tx => Snapshot {
    edition: edition_in(edit tx),
    targets: tx.all<Target>("select * from {access.public_targets()} order by service, host, port"),
  })
}
