// Helpers for tests that run the real server beside an empty database, on a simulated network and
// clock.
import json { Json }
import keys { FakeKeys }
import sql
import tasks
import server/db { Schema }
import server/scenarios { Reply, TestClient, anonymous, as_user }
import server/test_db
import ./database
import ./main

pub fn password_of(name: Str) -> Text { "the password of {name}" }

// The test database accepts any client, so its password is empty.
pub fn database_keys() -> FakeKeys { FakeKeys.with_keys([("DATABASE_URL", "".bytes)]) }

pub fn with_server(inserts: [Sql] = [], connections: Int = 16, scene: fn()) {
  with Keys, KeyChecks = database_keys() {
    pool = "SQL_POOL={connections}"
    settings: [Str] = ["ADMIN_NAME=admin", "ADMIN_PASSWORD=the password of admin", pool]
    test_db.run(main.main, database.Migrations.steps, settings: settings, inserts: inserts, scene)
  }
}

// ## Behind the server's back

pub const add_web: Sql =
  "insert into target (service, host, port, priority, weight) values ('web', 'a', 80, 1, 2)"

type Ending = roll_back | commit(last_statement: Sql)

// Runs `statements` in a transaction, as someone might in psql, and keeps that open until
// `meanwhile` returns. Returns how many rows they read or wrote.
fn in_psql(statements: [Sql], ending: Ending, meanwhile: fn()) -> Int {
  with Keys, KeyChecks = database_keys() {
    var psql = test_db.of_scene()
    psql.idle_transaction_timeout = none
    with db.Pool = db.new_pool(), db.Db = psql {
      db.transaction_no_retry(tx => {
        counts = statements.map(statement => tx.execute_and_count(db.unchecked(statement)))
        meanwhile()
        match ending {
          :roll_back => tx.rollback()
          :commit(statement) => _ = tx.execute_and_count(db.unchecked(statement))
        }

        counts.sum()
      })
    }
  }
}

pub fn by_hand(statement: Sql) {
  _ = in_psql([], :commit(statement), () => {})
}

// Leaves a transaction open with `statements` in it until `meanwhile` returns, and then rolls back.
pub fn leave_open(statements: [Sql], meanwhile: fn()) {
  _ = in_psql(statements, :roll_back, meanwhile)
}

pub fn count_rows(query: Sql) -> Int {
  in_psql([query], :roll_back, () => {})
}

// Like `by_hand`, but the change commits while `reader` is waiting to read `table`.
pub fn interrupt<R: Copy + Owned>(table: Sql, change: Sql, reader: concurrent fn() -> R) -> R {
  waiters: Sql = """
    select 1 from pg_locks join pg_database on pg_database.oid = database
    where datname = current_database() and not granted
    """

  (answer, _) = tasks.all(
    () => {
      scenarios.wait(500ms)  // for the lock to be taken
      reader()
    },
    () => in_psql(["lock table {table}"], :commit(change), () => {
      expect scenarios.becomes_true(2s, () => count_rows(waiters) > 0)
    }),
  )

  answer
}

// ## Operators

pub fn credentials(name: Str, password: Str) -> Text {
  json.object().put("name", name).put("password", password).finish()
}

// This sends the operator's usual password, unless it's given another.
pub fn request_login(name: Str, password: Text? = none) -> Reply {
  anonymous().post("/login", credentials(name, password else password_of(name)))
}

pub fn login_status(name: Str, password: Text? = none) -> Int {
  request_login(name, password).status()
}

pub fn log_in(name: Str) -> TestClient { as_user(name).with_login(request_login(name)) }

pub fn request_operator(admin: TestClient, name: Str, admin_password: Str) -> Reply {
  body = json.object().put("name", name).put("password", password_of(name))
  admin.post("/operators", body.put("admin_password", admin_password).finish())
}

pub fn add_operator(name: Str) -> TestClient {
  expect request_operator(log_in("admin"), name, password_of("admin")).status() == 201
  log_in(name)
}

// ## Machines

pub fn enroll(operator: TestClient, machine: Str, services: List<Text>) -> Reply {
  operator.put("/machines/{machine}", json.object().put("services", services).finish())
}

pub fn request_key(operator: TestClient, machine: Str) -> Reply {
  body = json.object().put("password", password_of(operator.name)).finish()
  operator.post("/machines/{machine}/key", body)
}

// `issued` is the reply to `request_key`.
pub fn as_machine(name: Str, issued: Reply) -> TestClient {
  as_user(name).with_header("authorization", "Bearer {issued.text_at("key")}")
}

// Returns a client that has a new key for the machine.
pub fn add_machine(operator: TestClient, name: Str, services: List<Text>) -> TestClient {
  expect enroll(operator, name, services).status() == 204
  as_machine(name, request_key(operator, name))
}

// ## Targets

// `target` is a host and a port, as in "a/80".
pub fn register(
  client: TestClient,
  service: Str,
  target: Str,
  priority: Int = 0,
  weight: Int = 1,
) -> Reply {
  body = json.object().put("priority", priority).put("weight", weight).finish()
  client.put("/services/{service}/targets/{target}", body)
}

pub fn deregister(client: TestClient, service: Str, target: Str) -> Reply {
  client.delete("/services/{service}/targets/{target}")
}

// Returns the host that a client is sent to, or none if the service has no target.
pub fn resolve(service: Str) -> Text? {
  reply = anonymous().get("/services/{service}/resolve")
  if reply.status() == 404 { none } else { reply.text_at("host") }
}

pub fn listing() -> Reply { anonymous().get("/zone") }

data Listed is Json { host: Text }

// Returns the hosts in the listing, which has to be at `version`.
pub fn hosts_at(version: Int) -> List<Text> {
  reply = anonymous().with_timeout(1s).get("/zone")
  expect reply.int_at("version") == version
  json.decode<List<Listed>>(reply.json_at("targets")).map(target => copy target.host)
}

// ## Leases

// `one` and `two` are machines that are enrolled for "web".
pub data Fleet { admin: TestClient, one: TestClient, two: TestClient }

pub fn with_fleet(scene: fn(Fleet)) {
  with_server(() => {
    admin = log_in("admin")
    scene(Fleet {
      admin,
      one: add_machine(admin, "one", ["web"]),
      two: add_machine(admin, "two", ["web"]),
    })
  })
}

// Registers a target with a lease.
pub fn lease(client: TestClient, target: Str, seconds: Int, service: Str = "web") -> Reply {
  body = json.object().put("priority", 0).put("weight", 1).put("lease", seconds).finish()
  client.put("/services/{service}/targets/{target}", body)
}

pub fn renew(client: TestClient) -> Reply { client.post("/renew", "") }

data Watched is Json { host: Text, lease: Int?, seconds_left: Int? }

// Describes each of a machine's targets, as in "a 28/30" if the host a has 28 of its 30 seconds
// left.
pub fn leases_of(operator: TestClient, machine: Str) -> List<Text> {
  shown = operator.get("/machines/{machine}/targets").json_at("targets")
  json.decode<List<Watched>>(shown).map(target => match (target.seconds_left, target.lease) {
    (none, none) => copy target.host
    (some(left), some(seconds)) => "{target.host} {left}/{seconds}"
    else => panic("a target has both or neither")
  })
}
