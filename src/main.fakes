// Runs the real server beside a test database, on a simulated network and clock. A file of tests
// gets these providers by saying `with main`.
import keys { FakeKeys }
import sql
import server/db { Schema }
import server/scenarios
import server/test_db

with scenarios

pub const admin_token: Str = "the admin's token for tests"

// The test database accepts any client, so its password is empty.
with Keys, KeyChecks =
  FakeKeys.with_keys([("DATABASE_URL", "".bytes), ("ADMIN_TOKEN", admin_token.bytes)])

// The `statements` run on the empty tables, before the server starts.
pub fn with_server(statements: [Sql] = [], scene: fn()) {
  test_db.run(main, database.Migrations.steps, inserts: statements, scene)
}

// How many of the steps in src/database.stet come before "add_safety".
const steps_before_safety = 10

// Starts the server on rows that were stored before jobs had a safety, so it has to migrate them.
pub fn with_old_database(rows: Sql, scene: fn()) {
  test_db.run(main, database.Migrations.steps[..steps_before_safety], inserts: [rows], scene)
}
