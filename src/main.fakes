// Runs the real server beside a database, on a simulated network and clock. The tests in scenes/
// get these fakes by saying `with main`.
import keys { FakeKeys }
import sql
import server/db { Schema }
import server/scenarios
import server/test_db

with scenarios

pub const admin_token: Str = "the admin's token for tests"

// The test database accepts any client, so its password is empty.
with Keys, KeyChecks =
  FakeKeys.with_keys([("DATABASE_URL", "".bytes), ("ADMIN_TOKEN", admin_token.bytes)])

pub fn with_server(scene: fn()) { test_db.run(main, database.Migrations.steps, scene) }

// The databases that older builds left, and how many of the migrations each had run.
pub table OldDatabase      | migrations: Size {
  before_proposal_versions | 16
  before_token_issuers     | 19
}

// The server runs the rest of the migrations as it starts.
pub fn with_old_database(age: OldDatabase, inserts: [Sql], scene: fn()) {
  test_db.run(main, database.Migrations.steps[..age.migrations], inserts: inserts, scene)
}
