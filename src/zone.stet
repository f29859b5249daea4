// The zone is every service's targets. The database gives it a new edition whenever they change.
import sql { Row }
import server/db { Tx }
import server/row
import ./access
import ./target { Target }

// A database that's restored from a backup uses version numbers again, so each edition also has a
// random stamp.
pub data Edition { version: Int, stamp: Text }
pub Edition is Row

fn edition_query() -> sql.Statement<Edition> { "select version, stamp from {access.zone()}" }

pub fn edition() -> Edition { row.required(db.one<Edition>(edition_query())) }

pub fn edition_in(edit tx: Tx) -> Edition { row.required(tx.one<Edition>(edition_query())) }

pub data Snapshot { edition: Edition, targets: List<Target> }

// A `truncate` or a migration may give the table new storage, in which an older snapshot can't find
// its rows. pg_class is read as of the snapshot, but pg_relation_filenode is always up to date.
fn sees_its_own_targets(edit tx: Tx) -> Bool {
  row.required(tx.one<Bool>("""
    select relfilenode is not distinct from pg_relation_filenode(oid) from pg_class
    where oid = 'target'::regclass
    """))
}

// The statements all see the same moment, so the targets are exactly those of the edition.
fn snapshot_in(edit tx: Tx) -> Snapshot? {
  claim if succeeds and result is some(whole) {
    edition_in returned whole.edition
      and sees_its_own_targets returned true
      and any Tx.all<Target>(_, _) returned rows { rows == whole.targets }
  }

  edition = edition_in(edit tx)
  targets = tx.all<Target>("select * from {access.public_targets()} order by service, host, port")

  // This has to come last. Reading the table locks it, so its storage can no longer change.
  if sees_its_own_targets(edit tx) { Snapshot { edition, targets } } else { none }
}

pub fn snapshot() -> Snapshot {
  claim if succeeds {
    any snapshot_in(_) returned some(whole) { whole == result }
  }

  loop {
    if db.snapshot(tx => snapshot_in(edit tx)) is some(whole) { return whole }
  }
}
