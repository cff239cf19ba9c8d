// These tests run the real server beside an empty database, on a simulated network and clock.
import json
import keys { FakeKeys }
import server/db { Schema }
import server/scenarios { Reply, TestClient, anonymous, as_user }
import server/test_db

with scenarios

const admin_token: Str = "the admin's token for tests"

// The test database accepts any client, so its password is empty.
with Keys, KeyChecks =
  FakeKeys.with_keys([("DATABASE_URL", "".bytes), ("ADMIN_TOKEN", admin_token.bytes)])

fn with_server(scene: fn()) { test_db.run(main, database.Migrations.steps, scene) }

fn with_token(name: Str, token: Str) -> TestClient {
  as_user(name).with_header("authorization", "Bearer {token}")
}

fn admin() -> TestClient { with_token("admin", admin_token) }

fn post_account(client: TestClient, name: Str, role: Str = "cook") -> Reply {
  client.post("/accounts", json.object().text("name", name).text("role", role).finish())
}

fn add_account(name: Str, role: Str = "cook") -> TestClient {
  with_token(name, post_account(admin(), name, role).text_at("token"))
}

// ## Accounts

test "only the admin adds accounts, and each has its own name" {
  with_server(() => {
    (ann, mo) = (add_account("Ann"), add_account("Mo", "moderator"))
    expect post_account(anonymous(), "Bo").status() == 401
    expect post_account(ann, "Bo").status() == 403 and post_account(mo, "Bo").status() == 403
    expect post_account(admin(), "ANN").text_at("code") == "name_taken"
    expect post_account(admin(), " ").status() == 400
  })
}
