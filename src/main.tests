// These tests run the real server beside an empty database, on a simulated network and clock.
import json
import keys { FakeKeys }
import server/db { Schema }
import server/scenarios { Reply, TestClient, anonymous, as_user }
import server/test_db

with scenarios

const admin_token: Str = "the admin's token for tests"

// The test database accepts any client, so its password is empty.
with Keys, KeyChecks =
  FakeKeys.with_keys([("DATABASE_URL", "".bytes), ("ADMIN_TOKEN", admin_token.bytes)])

fn with_server(scene: fn()) { test_db.run(main, database.Migrations.steps, scene) }

fn with_token(name: Str, token: Str) -> TestClient {
  as_user(name).with_header("authorization", "Bearer {token}")
}

fn admin() -> TestClient { with_token("admin", admin_token) }

// ## Accounts

fn add_account(client: TestClient, name: Str, role: Str) -> Reply {
  client.post("/accounts", json.object().put("name", name).put("role", role).finish())
}

test "the administrator adds students and tutors, but no other administrator" {
  with_server(() => {
    expect add_account(admin(), "Ann", "student").body == `{"id":1,"name":"Ann","role":"student"}`
    expect add_account(admin(), "Tom", "tutor").status() == 201
    expect add_account(admin(), "Eve", "admin").status() == 400
    expect add_account(admin(), " ", "student").status() == 400
    expect add_account(anonymous(), "Eve", "student").status() == 401
    expect add_account(with_token("eve", "a guess at the token"), "Eve", "student").status() == 401
  })
}
