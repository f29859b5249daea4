// Admins are added by starting the server with a new ADMIN_NAME. Each gets a higher role than all
// before them, and the library only lets staff remove a member whose role is lower than their own.
import server/db { Tx }
import server/members
import server/row
import ./access { accounts }

// The row stays locked until `tx` ends, so roles rise in the order that admins are committed, even
// if several copies of the server start at once.
fn next_role(edit tx: Tx) -> Int {
  row.required(
    tx.execute_one<Int>("update {access.latest_admin()} set role = role + 1 returning role")
  )
}

// The library uses each name only once, so this neither promotes an admin nor brings one back.
pub fn add_from_env() {
  members.add_admin_from_env_with(
    "ADMIN_NAME",
    "ADMIN_PASSWORD",
    accounts,
    access.admin_role,
    (tx, admin) => {
      role = next_role(edit tx)
      members.set_role(edit tx, admin.id, role, members.allowed_by_app(), accounts)
    },
  )
}
