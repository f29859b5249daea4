// When each lease runs out. Every time here is the database's, so the copies' clocks needn't agree.
import sql { Row }
import server/db
import ./access
import ./target { Lease, Port, Target }

pub data Running {
  service: Text,
  host: Text,
  port: Port,
  machine_id: Int,
  seconds: Lease,
  ends_at: Moment,
}

pub Running is Row

pub fn running() -> sql.Rows<Running> {
  """
    select service, host, port, machine_id, seconds,
      started_at + seconds * interval '1 second' as ends_at
    from {access.leases()}
    """
}

// `time_left` is negative if the lease has run out, and the target has yet to be deregistered.
pub data Held { target: Target, lease: Lease?, time_left: Duration? }
pub Held is Row

// Returns all of a machine's targets, in the listing's order.
pub fn held_by(machine_id: Int) -> List<Held> {
  db.all<Held>("""
    select service, host, port, priority, weight, seconds as lease,
      ends_at - clock_timestamp() as time_left
    from {access.targets_of(machine_id)}
      left join {running()} running using (service, host, port, machine_id)
    order by service, host, port
    """)
}

pub fn seconds_left(time_left: Duration) -> Int {
  claim if time_left <= 0s { result == 0 }
  claim if time_left > 0s {
    (result - 1) * 1_000_000 < time_left.micros() <= result * 1_000_000
  }

  max(time_left.micros().ceil_div(1_000_000), 0)
}

expect [-1s, 0s, 1us, 1s, 1s + 1us, 24h].map(seconds_left) == [0, 0, 1, 1, 2, 86_400]
