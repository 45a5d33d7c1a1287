// Runs the real server beside a database, on a simulated network and clock. The tests in api_tests/
// get its providers by saying `with main`.
import keys { FakeKeys }
import sql { Sql }
import tasks
import server/db { Schema }
import server/scenarios { Reply, TestClient, as_user }
import server/test_db

with scenarios

pub const admin_token: Str = "the admin's token for tests"

// The test database accepts any client, so its password is empty.
with Keys, KeyChecks =
  FakeKeys.with_keys([("DATABASE_URL", "".bytes), ("ADMIN_TOKEN", admin_token.bytes)])

// The database starts with just the admin, who is member 1.
pub fn with_server(scene: fn()) { test_db.run(main, database.Migrations.steps, scene) }

pub fn with_saved_rows(rows: Sql, scene: fn()) {
  test_db.run(main, database.Migrations.steps, inserts: [rows], scene)
}

// The rows were saved by an earlier build, so the server runs the rest of the migrations on them.
pub fn with_old_rows(rows: Sql, migrations_run: Size, scene: fn()) {
  test_db.run(main, database.Migrations.steps[..migrations_run], inserts: [rows], scene)
}

pub fn restart() {
  scenarios.kill()
  scenarios.start([])
}

pub fn with_token(name: Str, token: Str) -> TestClient {
  as_user(name).with_header("authorization", "Bearer {token}")
}

pub fn manager() -> TestClient { with_token("admin", admin_token) }

// Sends a request whose body takes two seconds to arrive, and runs `meanwhile` halfway through. If
// it took over three, the library would sign its caller in again.
pub fn slowly(
  client: TestClient,
  method: Str,
  path: Str,
  body: Str,
  meanwhile: fn() -> Reply,
) -> Reply {
  replies = tasks.map_index(2, i => {
    if i == 0 { return client.with_slow_body(2s).call(method, path, body) }
    scenarios.wait(1s)
    meanwhile()
  })

  expect replies[1].status() < 300
  replies[0]
}
