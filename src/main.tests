// These tests run the real server beside an empty database, on a simulated network and clock.
import json
import keys { FakeKeys }
import tasks
import server/db { Schema }
import server/scenarios {
  Reply, TestClient, anonymous, as_user, becomes_true, day, kill, start, wait,
}
import server/test_db

with scenarios

const admin_token: Str = "the admin's token for tests"

// The test database accepts any client, so its password is empty.
with Keys, KeyChecks =
  FakeKeys.with_keys([("DATABASE_URL", "".bytes), ("ADMIN_TOKEN", admin_token.bytes)])

fn with_server(scene: fn()) { test_db.run(main, database.Migrations.steps, scene) }

fn with_token(name: Str, token: Str) -> TestClient {
  as_user(name).with_header("authorization", "Bearer {token}")
}

fn admin() -> TestClient { with_token("admin", admin_token) }

fn add_worker(role: Str) -> TestClient {
  body = json.object().put("name", role).put("role", role).finish()
  id = admin().post("/accounts", body).int_at("id")
  with_token(role, admin().post("/accounts/{id}/token", "").text_at("token"))
}

test "only the admin hands out tokens, and a new token ends the last one" {
  with_server(() => {
    conductor = add_worker("conductor")
    expect anonymous().post("/accounts/2/token", "").status() == 401
    expect conductor.post("/accounts/2/token", "").status() == 403
    expect admin().post("/accounts/2/token", "").status() == 201
    expect conductor.post("/accounts/2/token", "").status() == 401
  })
}
