// These tests run the real server beside an empty database, on a simulated network and clock.
import json
import keys { FakeKeys }
import sql
import tasks
import server/db { Schema }
import server/scenarios { Reply, TestClient, anonymous, as_user }
import server/test_db

with scenarios

const admin_token: Str = "the admin's token for tests"

// The test database accepts any client, so its password is empty.
with Keys, KeyChecks =
  FakeKeys.with_keys([("DATABASE_URL", "".bytes), ("ADMIN_TOKEN", admin_token.bytes)])

fn with_server(scene: fn()) { test_db.run(main, database.Migrations.steps, scene) }

fn with_token(name: Str, token: Str) -> TestClient {
  as_user(name).with_header("authorization", "Bearer {token}")
}

fn manager() -> TestClient { with_token("admin", admin_token) }

// ## Members

fn add_member(name: Str, job: Str = "actor") -> Reply {
  manager().post("/members", json.object().text("name", name).text("job", job).finish())
}

test "the stage manager adds members, each with a name of their own" {
  with_server(() => {
    expect add_member("Ada").body == `{"id":2,"name":"Ada","job":"actor"}`
    expect add_member("ADA").text_at("code") == "name_taken"
    expect add_member(" ").status() == 400 and add_member("Bayo", "king").status() == 400
    expect anonymous().post("/members", `{"name":"Bayo","job":"actor"}`).status() == 401
  })
}

test "members who are added at once can't pass the limit" {
  fill: Sql = """
    insert into member (name, name_key, job) select n, n, 'actor' from generate_series(2, 199) n
    """
  test_db.run(main, database.Migrations.steps, inserts: [fill], () => {
    statuses = tasks.map_index(3, i => add_member("Actor {i}").status())
    expect statuses.sorted() == [201, 409, 409]
  })
}
