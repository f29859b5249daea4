// Machines can't renew during our own outage, so leases only count from the end of the last one.
// Each copy of the server keeps recording that it's up (rehearsals.stet), and a gap in those
// records is an outage.
import sql
import server/db
import ./access

// A gap of 5 seconds has to count. A shorter one could use up a short lease too.
const longest_gap = 2s

pub type Since {}

// This is for a statement that has the row of `uptime`. It's the present moment during an outage,
// so nothing expires even before a copy has recorded that one ended.
pub fn up_since() -> sql.Fragment<Since> {
  """
    case when statement_timestamp() - seen_at > {longest_gap} then statement_timestamp()
      else resumed_at end
    """
}

pub fn record() {
  _ = db.must_change(
    "update {access.uptime()} set resumed_at = {up_since()}, seen_at = statement_timestamp()"
  )
}
