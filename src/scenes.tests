// Helpers for tests that run the real server beside an empty database, on a simulated network and
// clock.
import keys { FakeKeys }
import sql
import server/db { Schema }
import server/test_db
import ./database
import ./main

pub fn with_server(inserts: [Sql] = [], scene: fn()) {
  // The test database accepts any client, so its password is empty.
  with Keys, KeyChecks = FakeKeys.with_keys([("DATABASE_URL", "".bytes)]) {
    test_db.run(main.main, database.Migrations.steps, inserts: inserts, scene)
  }
}
