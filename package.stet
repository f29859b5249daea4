stet 55 sha384:26ddffcae810c9e652173bd82c143449b901fbec22662ef3d37be99e9c436ea6b13803723d2f2c6d0cbd96cded67af8a

// All that this program may access. If its code needs more, stet check says what to add.
limits src/main.stet
  may listen on ($HOST or 127.0.0.1):($PORT or 8080)
  may connect to $DATABASE_URL

  // One file says which rows a statement can reach. Plain SQL can reach any.
  only src/access may use server/tables
  nobody may use db.unchecked

  // Apart from expiry, every write to a target goes through the registry's checks. Every key is
  // issued by an operator.
  only src/registry may use src/access.lock_targets_as
  only src/access, src/expiry may use src/access.lock_targets
  only src/machines may use server/api_keys_sql.add
  only src/rehearsals may use server/api_keys_sql.list_device_keys

  // Only adding an admin sets a role, or goes round the library's comparison of roles.
  only src/admins may use members.set_role, members.allowed_by_app, src/access.latest_admin
  nobody may use members.as_self, members.delete_account

  // Nothing but a poll can take the connections that are kept for polls.
  only src/main, src/listing may use src/polls.stet

  // Only a renewal writes without holding its caller's key.
  only src/leases may use db.skip_caller_check
