// What the scenes in this folder share. A scene runs the real server beside a database of its own,
// on a simulated network and clock. Each of the other files has the scenes of one subject, and the
// helpers that only it uses.
import json
import keys { FakeKeys }
import sql
import server/db { Schema }
import server/scenarios { Reply, TestClient, anonymous, as_user }
import server/test_db
import /src/database
import /src/main

// ## Starting the server

// The test database accepts any client, so its password is empty.
pub fn fake_keys() -> FakeKeys { FakeKeys.with_keys([("DATABASE_URL", "".bytes)]) }

pub fn with_server(scene: fn()) { with_server_on(database.Migrations.steps, [], scene) }

// Before the server starts, its database has had `steps`, and then `inserts`.
pub fn with_server_on(steps: [db.Step], inserts: [Sql], scene: fn()) {
  settings: List<Str> = ["SUPERVISOR_NAME=sue", "SUPERVISOR_PASSWORD=password of sue"]
  test_db.run(main.main, steps, settings: settings, inserts: inserts, scene)
}

// ## Signing in

pub fn try_password(name: Str, password: Str) -> Reply {
  anonymous().post("/session", json.object().put("name", name).put("password", password).finish())
}

pub fn sign_in(name: Str, password: Str? = none) -> TestClient {
  token = try_password(name, password else "password of {name}").text_at("token")
  as_user(name).with_header("authorization", "Bearer {token}")
}

pub fn is_signed_in(client: TestClient) -> Bool {
  status = client.get("/session").status()
  expect status == 200 or status == 401
  status == 200
}

pub fn add_account(by: TestClient, name: Str, role: Str = "staff") -> Reply {
  body = json.object().put("name", name).put("role", role).put("password", "password of {name}")
  by.post("/accounts", body.finish())
}

// Returns the first supervisor and a member of staff, both signed in.
pub fn sue_and_ann() -> (TestClient, TestClient) {
  sue = sign_in("sue")
  expect add_account(sue, "ann").status() == 201
  (sue, sign_in("ann"))
}

// ## Editing

pub fn add(prefix: Str, chute: Str) -> Text {
  json.object().put("op", "add").put("prefix", prefix).put("chute", chute).finish()
}

pub fn put(id: Int, prefix: Str, chute: Str) -> Text {
  json.object()
    .put("op", "replace")
    .put("id", id)
    .put("prefix", prefix)
    .put("chute", chute)
    .finish()
}

pub fn remove(id: Int) -> Text { json.object().put("op", "remove").put("id", id).finish() }

pub fn send(client: TestClient, edits: [Text]) -> Reply {
  client.post("/draft/edits", `{"edits":[` + edits.join(",") + "]}")
}

// Returns the draft's new revision.
pub fn apply(client: TestClient, edits: [Text]) -> Int { send(client, edits).int_at("revision") }

// ## Approving, discarding and restoring

fn decision(revision: Int, moved: Int? = none) -> Text {
  var body = json.object().put("revision", revision)
  if moved is some(count) { body = body.put("moved", count) }
  body.finish()
}

pub fn approve(client: TestClient, revision: Int, moved: Int? = none) -> Reply {
  client.post("/draft/approve", decision(revision, moved))
}

pub fn discard(client: TestClient, revision: Int) -> Reply {
  client.post("/draft/discard", decision(revision))
}

pub fn restore(client: TestClient, version: Str, revision: Int, moved: Int? = none) -> Reply {
  client.post("/versions/{version}/restore", decision(revision, moved))
}

// Applies the edits and approves them. Returns the new version's number.
pub fn publish(supervisor: TestClient, edits: [Text]) -> Int {
  approve(supervisor, apply(supervisor, edits)).int_at("last_version")
}

// Version 1 sends code 10000 to A, and version 2 to B. Returns the draft's revision.
pub fn publish_two(supervisor: TestClient) -> Int {
  _ = publish(supervisor, [add("", "A")])
  _ = publish(supervisor, [add("10", "B")])
  supervisor.get("/draft").int_at("revision")
}

pub fn discard_batch(supervisor: TestClient) {
  expect discard(supervisor, supervisor.get("/draft").int_at("revision")).status() == 200
}

// ## Asking the server

pub const report_names: List<Text> = ["moves", "chutes", "idle"]

pub fn draft_state(client: TestClient) -> List<Text> {
  ["/draft", "/draft/entries", "/draft/edits"].map(path => client.get(path).body)
}

// Writes each version as its number, and then the one that it restores, if any.
pub fn history(client: TestClient) -> List<Text> {
  page = json.parse(client.get("/versions").body)
  page.at("items").items().map(version => {
    number = version.at("number").int()
    if version.at("restored_from").opt_int() is some(n) { "{number} from {n}" } else { "{number}" }
  })
}

// Returns the path of the page after the first. `path` has a query already.
pub fn second_page(client: TestClient, path: Str) -> Text {
  "{path}&after={client.get(path).text_at("next")}"
}

// ## Reading a reply

pub fn conflict_code(reply: Reply) -> Text {
  expect reply.status() == 409
  reply.text_at("code")
}

// Returns the true number that a refused approval or restore gives.
pub fn unconfirmed(reply: Reply) -> Int {
  expect conflict_code(reply) == "confirm_moves"
  reply.int_at("moved")
}

pub fn ids_of(reply: Reply) -> List<Int> {
  page = json.parse(reply.body)
  page.at("items").items().map(entry => entry.at("id").int())
}

// Writes each run as "first-last from to", with a dash for no chute.
pub fn runs_of(reply: Reply) -> List<Text> {
  page = json.parse(reply.body)
  page.at("items").items().map(run => {
    (from, to) = (run.at("from").opt_text() else "-", run.at("to").opt_text() else "-")
    "{run.at("first").text()}-{run.at("last").text()} {from} {to}"
  })
}

pub fn expect_moves(reply: Reply, moved: Int, runs: [Text]) {
  expect reply.int_at("moved") == moved and runs_of(reply) == runs
}

// Writes each row as "chute codes gained lost", and then "new" if it is.
pub fn chutes_of(reply: Reply) -> List<Text> {
  page = json.parse(reply.body)
  page.at("items").items().map(row => {
    counts = ["codes", "gained", "lost"].map(name => "{row.at(name).int()}").join(" ")
    "{row.at("chute").text()} {counts}{if row.at("new").bool() { " new" } else { "" }}"
  })
}
