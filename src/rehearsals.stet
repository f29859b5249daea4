// A copy only counts as up while it could take a renewal. To find that out, it keeps going through
// the steps of one for a machine that doesn't exist, in the same slots and over the same
// connections. So whatever stops renewals stops this too.
import tasks
import server/api_keys_sql
import server/db
import server/http
import server/row
import ./access
import ./jobs { Step }
import ./leases
import ./pools { time_for_step }
import ./shares
import ./uptime

// No machine has this id, since theirs start at 1.
const stand_in = 0

// This isn't part of the job that expires leases, or one that waits behind a change would be taken
// for an outage.
pub fn add_job(edit router: http.Router<Text>) {
  router.background(() => jobs.repeat("take renewals", () => shares.as_renewal(rehearse)))
}

// A step that fails or runs out of time ends the rehearsal, and the next one starts from the top.
fn rehearse() {
  jobs.run<KeyStep>()
  jobs.run<LeaseStep>()
}

// ## In the pool for keys

pub data KeyStep {}

pub KeyStep is Step<KeyStep> {
  fn run(self) -> Step.run<KeyStep> { jobs.outcome_of<KeyStep>(read_keys) }
}

// Reads the table of keys, as a renewal does to sign in. It finds none.
fn read_keys() {
  _ = tasks.limit_waits(time_for_step, () => api_keys_sql.list_device_keys("{stand_in}"))
}

// ## In the pool for leases

pub data LeaseStep {}

pub LeaseStep is Step<LeaseStep> {
  fn run(self) -> Step.run<LeaseStep> { jobs.outcome_of<LeaseStep>(finish_rehearsal) }
}

// A lock that would stop a real renewal is no failure of this one, so it isn't logged. But the copy
// doesn't count as up.
fn finish_rehearsal() {
  claim before uptime.record() {
    renew_stand_in returned _ and are_renewals_shut_out returned false
  }

  tasks.limit_waits(time_for_step, renew_stand_in)
  tasks.limit_waits(time_for_step, () => if not are_renewals_shut_out() { uptime.record() })
}

// Writes and reads what `leases.renew` does, but saves no lease. The row is added if it's missing,
// or tidying the table by hand would look like an outage that never ended.
fn renew_stand_in() {
  _ = db.must_change("""
    insert into {access.heartbeats()} (machine_id) values ({stand_in})
    on conflict (machine_id) do update set renewed_at = clock_timestamp()
    """)
  _ = leases.held_by(stand_in)
}

// Finds a lock that shuts out readers of a table that renewals use, or of one of its indexes. One
// that's still waiting to be granted counts, since readers queue behind it. A rehearsal could miss
// an index's, because a statement whose plan is cached only locks the indexes that it uses.
fn are_renewals_shut_out() -> Bool {
  row.required(db.one<Bool>("""
    select exists (
      select from pg_locks join pg_database on pg_database.oid = database
        left join pg_index on indexrelid = relation
      where datname = current_database() and mode = 'AccessExclusiveLock' and locktype = 'relation'
        and coalesce(indrelid, relation)
          = any('\{st_key, heartbeat, target, lease, uptime}'::regclass[]))
    """))
}
