// Polls and renewals that arrive while changes are waiting behind a transaction that someone has
// left open.
import sql
import tasks
import server/scenarios { Reply, TestClient, anonymous, wait }
import ./scenes { add_machine, deregister, register, with_server }

with scenarios

// A reply that takes longer than this fails the scene.
fn resolver() -> TestClient { anonymous().with_timeout(1s) }

// Sends `changes` while a transaction with `unfinished` in it is open, and calls `polls` once they
// have had time to queue. Returns their replies, which come after that's rolled back.
fn behind(unfinished: [Sql], changes: concurrent fn() -> List<Reply>, polls: fn()) -> List<Reply> {
  (_, replies) = tasks.all(
    () => scenes.leave_open(unfinished, () => {
      wait(3s)
      polls()
    }),
    () => {
      wait(1s)
      changes()
    },
  )

  replies
}

test "a poll gets the committed version at once while 50 registrations wait" {
  set_time_limit(120s)
  with_server(() => {
    admin = scenes.log_in("admin")
    machines = List.filled_by(50, n => add_machine(admin, "box-{n}", ["web"]))
    for target in ["a/1", "b/1"] { _ = register(admin, "web", target) }
    expect scenes.listing().int_at("version") == 2
    expect deregister(admin, "web", "b/1").int_at("version") == 3

    replies = behind(
      ["update target set weight = 9 where host = 'a'"],
      () => tasks.map(machines, machine => register(machine, "web", "{machine.name}/1")),
      () => {
        listing = resolver().get("/zone")
        expect listing.status() == 200
        expect listing.body
          == `{"version":3,"targets":[{"service":"web","host":"a","port":1,"priority":0,"weight":1}]}`
        again = resolver().with_header("if-none-match", listing.header("etag")).get("/zone")
        expect again.status() == 304
      },
    )

    expect replies.all(reply => reply.status() == 200)
    after = scenes.listing()
    expect (after.int_at("version"), after.int_at("targets.size")) == (53, 51)
  })
}

// ## Every kind of wait

// Each of these keeps out every change to a target, and lets readers in.
type Unfinished = insert | update | delete | targets_and_credentials | lock_of_every_table

fn Unfinished.statements(self) -> List<Sql> {
  match self {
    :insert => ["insert into target values ('web', 'draft', 1, 0, 1)"]
    :update => ["update target set weight = 9"]
    :delete => ["delete from target"]
    :targets_and_credentials => [
      "update target set weight = 9",
      "select from st_key for update",
      "select from st_session for update",
      "select from machine for update",
    ]
    :lock_of_every_table => [
      "lock table zone, target, lease, machine, st_key, st_member, st_session in exclusive mode",
    ]
  }
}

// Each is about a machine of its own, which has one target.
table Change | status: Int {
  register   | 200
  reweigh    | 200
  deregister | 200
  override   | 200
  enroll     | 204
  rekey      | 201
  remove     | 204
  log_in     | 200
}

fn Change.send(self, admin: TestClient, machine: TestClient) -> Reply {
  target = "{machine.name}/1"
  match self {
    :register => register(machine, "web", "{machine.name}/2")
    :reweigh => register(machine.with_header("idempotency-key", "k"), "web", target, weight: 2)
    :deregister => deregister(machine, "web", target)
    :override => register(admin, "web", target, weight: 0)
    :enroll => scenes.enroll(admin, machine.name, ["mail"])
    :rekey => scenes.request_key(admin, machine.name)
    :remove => admin.delete("/machines/{machine.name}")
    :log_in => scenes.request_login("admin")
  }
}

// What the server has kept when the polls arrive.
type Kept = nothing | older_listing | latest_listing

// `is_idle` lets some minutes pass first, so that signing in writes when a credential was last
// used.
data Jam { unfinished: Unfinished, kept: Kept, is_idle: Bool, connections: Int }

fn play(jam: Jam, changes: [Change]) {
  with_server(connections: jam.connections, () => {
    admin = scenes.log_in("admin")
    machines = List.filled_by(changes.size, n => add_machine(admin, "box-{n}", ["web"]))
    for machine in machines { _ = register(machine, "web", "{machine.name}/1") }
    if jam.kept is :older_listing { _ = scenes.listing() }
    version = register(admin, "web", "a/1").int_at("version")
    if jam.kept is :latest_listing { _ = scenes.listing() }
    if jam.is_idle { scenarios.move_clock(10m) }
    committed = anonymous().get("/services/web/targets").json_at("targets")

    replies = behind(
      jam.unfinished.statements(),
      () => tasks.map_index(changes.size, n => changes[n].send(admin, machines[n])),
      () => {
        // A resolver may send credentials, though it needs none.
        callers = [resolver(), admin.with_timeout(1s)]
        for listing in tasks.map(callers, caller => caller.get("/zone")) {
          expect (listing.int_at("version"), listing.json_at("targets")) == (version, committed)
        }

        // A new key may have been issued by now, since that doesn't wait for the zone.
        for n, reply in tasks.map(machines, machine => scenes.renew(machine.with_timeout(1s))) {
          if changes[n] is :rekey and reply.status() == 401 { continue }
          expect reply.int_at("targets.size") == 1 and reply.int_at("targets.0.weight") == 1
        }
      },
    )

    expect replies.map(reply => reply.status()) == changes.map(change => change.status)
  })
}

type Changes = List<Change> where it.size <= 12
type Connections = Int where 1 <= it <= 8

// The pools are small, so that a few changes can fill them.
test "no poll or renewal waits, whatever is unfinished and whichever changes wait behind it" (
  unfinished: Unfinished,
  kept: Kept,
  is_idle: Bool,
  connections: Connections,
  changes: Changes,
) {
  set_time_limit(120s)
  play(Jam { unfinished, kept, is_idle, connections }, changes)
}

test "no poll or renewal waits when changes of every kind outnumber the usual connections" {
  set_time_limit(120s)
  jam = Jam {
    unfinished: each(Unfinished.all),
    kept: :older_listing,
    is_idle: true,
    connections: 16,
  }

  play(jam, Change.all.flat_map(change => List.filled(4, change)))
}
