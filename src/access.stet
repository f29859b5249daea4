// Who is calling, and which rows they may reach. A statement takes each table from one of these
// functions.
import sql
import server/tables
import ./target { Target }

// ## Tables

pub type Targets {}
Targets is tables.Shared { name = "target" }

// Anyone may read these columns.
pub fn public_targets() -> sql.Rows<Target> {
  "select service, host, port, priority, weight from {Targets.rows()}"
}
