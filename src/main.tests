// These tests run the real server beside an empty database, on a simulated network and clock.
import json
import keys { FakeKeys }
import server/db { Schema }
import server/scenarios { Reply, TestClient, anonymous, as_user, kill, start, wait }
import server/test_db

with scenarios

// The test database accepts any client, so its password is empty.
with Keys, KeyChecks = FakeKeys.with_keys([("DATABASE_URL", "".bytes)])

fn with_server(scene: fn()) {
  settings: [Str] = ["SUPERVISOR_NAME=sue", "SUPERVISOR_PASSWORD=password of sue"]
  test_db.run(main, database.Migrations.steps, settings: settings, scene)
}

fn try_password(name: Str, password: Str) -> Reply {
  anonymous().post("/session", json.object().put("name", name).put("password", password).finish())
}

test "the first supervisor comes from the settings, and signs in with their password" {
  with_server(() => {
    expect try_password("sue", "password of sue").status() == 201
    expect try_password("Sue", "password of sue").text_at("token") != ""
    expect try_password("sue", "password of ann").status() == 401
    expect try_password("ann", "password of sue").status() == 401
  })
}

fn sign_in(name: Str) -> TestClient {
  token = try_password(name, "password of {name}").text_at("token")
  as_user(name).with_header("authorization", "Bearer {token}")
}

fn is_signed_in(client: TestClient) -> Bool {
  status = client.get("/session").status()
  expect status == 200 or status == 401
  status == 200
}

test "a session says who is at the terminal, and outlasts a restart" {
  with_server(() => {
    sue = sign_in("sue")
    kill()
    start([])
    expect sue.get("/session").body == `{"name":"sue","role":"supervisor"}`
    expect not is_signed_in(anonymous())
  })
}

test "signing out ends one terminal's session, or all of them" {
  with_server(() => {
    (dock, office, belt) = (sign_in("sue"), sign_in("sue"), sign_in("sue"))
    expect dock.delete("/session").status() == 204
    expect not is_signed_in(dock) and is_signed_in(office) and is_signed_in(belt)
    expect office.delete("/sessions").status() == 204
    expect not is_signed_in(office) and not is_signed_in(belt)
  })
}

test "a session ends when it's left idle, and after twelve hours however much it's used" {
  with_server(() => {
    (left, busy) = (sign_in("sue"), sign_in("sue"))
    wait(8m)
    expect is_signed_in(busy)
    wait(8m)
    expect not is_signed_in(left)

    for _ in 0..71 {
      expect is_signed_in(busy)
      wait(10m)
    }

    expect not is_signed_in(busy)
  })
}
