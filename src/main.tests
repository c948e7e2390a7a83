// These tests run the real server beside an empty database, on a simulated network and clock.
import json
import keys { FakeKeys }
import server/db { Schema }
import server/scenarios { Reply, TestClient, anonymous, as_user, kill, start }
import server/test_db

with scenarios

// The test database accepts any client, so its password is empty.
with Keys, KeyChecks = FakeKeys.with_keys([("DATABASE_URL", "".bytes)])

fn with_server(scene: fn()) {
  settings: [Str] = ["SUPERVISOR_NAME=sue", "SUPERVISOR_PASSWORD=password of sue"]
  test_db.run(main, database.Migrations.steps, settings: settings, scene)
}

fn try_password(name: Str, password: Str) -> Reply {
  anonymous().post("/session", json.object().put("name", name).put("password", password).finish())
}

test "the first supervisor comes from the settings, and signs in with their password" {
  with_server(() => {
    expect try_password("sue", "password of sue").status() == 201
    expect try_password("Sue", "password of sue").text_at("token") != ""
    expect try_password("sue", "password of ann").status() == 401
    expect try_password("ann", "password of sue").status() == 401
  })
}
