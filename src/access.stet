// Who is calling, and which rows they may reach. A statement takes each table from one of these
// functions.
import sql
import server/auth
import server/db { Tx }
import server/http
import server/members_sql
import server/row
import server/tables
import ./target { Target }

// ## Callers

pub const accounts = members_sql.Accounts {}
pub const admin_role = 1

pub fn sign_in(request: http.SignInRequest) -> auth.SignIn<Text> {
  members_sql.identify_caller(request, accounts)
}

// ## Tables

pub type Targets {}
Targets is tables.Shared { name = "target" }

pub type Zone {}
Zone is tables.Shared { name = "zone" }

pub fn zone() -> sql.Rows<Zone> { Zone.rows().read_only() }

// Anyone may read these columns.
pub fn public_targets() -> sql.Rows<Target> {
  "select service, host, port, priority, weight from {Targets.rows()}"
}

// This is the only way to write targets. It waits for any other writer, and keeps the rest out
// until `tx` ends.
pub fn lock_targets(edit tx: Tx) -> sql.Writable<Targets, sql.Everyone> {
  _ = row.required(tx.one<Int>("select version from {Zone.rows()} for update"))
  Targets.rows()
}
