// Starts the real server beside an empty database, on a simulated network and clock. A test that
// does so is a scene, and scenes/ has a file of them for each subject, which says `with main`.
import keys { FakeKeys }
import sql
import server/db { Schema }
import server/scenarios
import server/test_db

pub const admin_token: Str = "the admin's token for tests"

with scenarios

// The test database accepts any client, so its password is empty.
with Keys, KeyChecks =
  FakeKeys.with_keys([("DATABASE_URL", "".bytes), ("ADMIN_TOKEN", admin_token.bytes)])

pub fn with_server(scene: fn()) { test_db.run(main, database.Migrations.steps, scene) }

// How many migrations the database had run before the one that each of these is named for.
pub const before_add_stock_less = 10
pub const before_add_ingredient_whole = 13
pub const before_forbid_first_admin_token = 14

// Starts the server on what an earlier version of it saved.
pub fn with_old_data(migrations: Size, rows: Sql, scene: fn()) {
  test_db.run(main, database.Migrations.steps[..migrations], inserts: [rows], scene)
}
