// Operators enroll machines, say which services each may register for, and hand out their keys.
import error
import format { Flat }
import json { Json }
import sql { Row }
import server/account
import server/api_keys_sql
import server/auth
import server/db { Page, Tx }
import server/http { Attempt, Request, Response, SignedIn }
import server/idempotency_sql
import server/members
import server/owned
import server/row
import server/verbs { Verbs }
import ./access { accounts }
import ./leases
import ./names { MachineName, Service }
import ./registry
import ./retries
import ./shares
import ./target { Lease, Target }

pub fn add_routes(edit router: http.Router<Text>) {
  router.read("GET /machines", list_machines)
  router.read("GET /machines/:name/targets", list_targets)
  router.with(shares.long_slot, group => {
    group.change("PUT /machines/:name", enroll)
    group.change("DELETE /machines/:name", remove)
  })

  add_key_route(edit router)
}

fn add_key_route(edit router: http.Router<Text>) {
  claim before http.Router.adds(_, route, _) { shares.is_for_changes(route) }

  router.with(members.slow, group => group.write("POST /machines/:name/key", replace_key))
}

data Machine is Json, Row { name: Text, services: List<Text> }

fn list_machines(operator: SignedIn<Text>, paging: owned.Wanted<1_000>) -> Page<Machine> {
  db.page<Machine>(access.machines(operator), "name", paging.page())
}

data Watched { target: Flat<Target>, lease: Lease?, seconds_left: Int? }
Watched is Json { writes_null = true }
data WatchedList is Json { targets: List<Watched> }

fn list_targets(operator: SignedIn<Text>, name: Str) -> WatchedList {
  machine = MachineName.parse(name)
  id = db.one<Int>("select id from {access.machines(operator)} where name = {machine.text}")
  targets = leases.held_by(error.found(id)).map(held => Watched {
    target: Flat(held.target),
    lease: held.lease,
    seconds_left: held.time_left.map(leases.seconds_left),
  })

  WatchedList { targets }
}

data Enrollment is Json { services: List<Text> }

// Returns the machine's id.
fn upsert(operator: SignedIn<Text>, edit tx: Tx, name: MachineName, services: [Text]) -> Int {
  row.required(tx.execute_one<Int>("""
    insert into {access.machines(operator)} (name, services) values ({name.text}, {services}::text[])
    on conflict (name) do update set services = excluded.services
    returning id
    """))
}

fn enroll(operator: SignedIn<Text>, edit tx: Tx, name: Str, enrollment: Enrollment) {
  machine = MachineName.parse(name)
  var services = enrollment.services.map(service => Service.parse(service).name).sorted()
  services.dedup()
  id = upsert(operator, edit tx, machine, services)
  registry.deregister_machine(operator, edit tx, id, kept: services)
}

data Locked is Row { id: Int, key_id: Text? }

// Makes other operators' changes to the machine wait. The machine's own writes can go on. They hold
// its key, so blocking them would deadlock with revoking that.
fn lock_machine(operator: SignedIn<Text>, edit tx: Tx, name: MachineName) -> Locked {
  error.found(
    tx.one<Locked>(
      "select * from {access.machines(operator)} where name = {name.text} for no key update"
    )
  )
}

fn set_key(operator: SignedIn<Text>, edit tx: Tx, id: Int, key_id: Text) {
  tx.must_change("update {access.machines(operator)} set key_id = {key_id} where id = {id}")
}

fn delete(operator: SignedIn<Text>, edit tx: Tx, id: Int) {
  tx.must_change("delete from {access.machines(operator)} where id = {id}")
  tx.execute("delete from {access.heartbeats()} where machine_id = {id}")
}

// Revoking the key waits for the machine's writes, so no target of its can turn up afterward.
fn remove(operator: SignedIn<Text>, edit tx: Tx, name: Str) -> Attempt<()> {
  machine = MachineName.parse(name)
  retries.attempt(edit tx, same => {
    id = lock_machine(operator, edit same, machine).id
    api_keys_sql.revoke_device_keys(edit same, "{id}")
    registry.deregister_machine(operator, edit same, id, kept: [])
    delete(operator, edit same, id)
  })
}

data Confirmation is Json { password: account.Password }

// A key outlasts the session that made it, so this asks for the operator's password. The machine's
// last key stops working, and the new one takes over its idempotency keys.
fn replace_key(
  operator: SignedIn<Text>,
  request: Request,
  name: Str,
  given: Confirmation,
) -> Response {
  machine = MachineName.parse(name)
  members.confirm_caller(request, operator, given.password, accounts)
  idempotency_sql.write(request, operator, tx => {
    locked = lock_machine(operator, edit tx, machine)
    device = "{locked.id}"

    // It may still have a key, if an older build issued that.
    if locked.key_id is none { api_keys_sql.revoke_device_keys(edit tx, device) }

    token = auth.new_prefixed_token("key_")
    options = api_keys_sql.Options { sessions: accounts.sessions() }
    key = api_keys_sql.add(
      edit tx,
      operator,
      "machine",
      token,
      options,
      api_keys_sql.device_key_rights(device),
      max_keys: 1,
      replaces: locked.key_id.map(id => auth.Replaces { id }),
    )

    set_key(operator, edit tx, locked.id, key.id)
    http.json_with_token(201, "key", token)
  })
}
