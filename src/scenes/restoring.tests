// Going back to an earlier version.
import keys
import sql
import tasks
import server/db { Schema }
import server/scenarios { TestClient, anonymous, becomes_true, kill, start, wait }
import /src/database
import ./helpers {
  add, add_account, apply, approve, conflict_code, discard, draft_state, expect_moves, fake_keys,
  history, ids_of, publish, publish_two, put, remove, restore, send, sign_in, sue_and_ann,
  unconfirmed, with_server, with_server_on,
}

with scenarios
with Keys, keys.KeyChecks = fake_keys()

fn draft_ids(client: TestClient) -> List<Int> { ids_of(client.get("/draft/entries")) }

fn file_of(client: TestClient, version: Str) -> Text {
  reply = client.get("/versions/{version}/plan.csv")
  expect reply.status() == 200
  reply.body
}

test "a restore that moves more than 10,000 codes needs their exact number, as an approval does" {
  with_server(() => {
    sue = sign_in("sue")
    _ = publish(sue, [add("", "A")])
    _ = publish(sue, [add("99999", "B")])
    _ = publish(sue, [add("1", "B")])
    before = draft_state(sue)
    expect restore(sue, "1", 6)
      .text_at("error")
      .starts_with("Restoring version 1 moves 10,001 codes.")
    for wrong in [none, some(0), some(10_000), some(10_002)] {
      expect unconfirmed(restore(sue, "1", 6, wrong)) == 10_001
    }

    expect unconfirmed(restore(sue, "2", 6, 10_001)) == 10_000
    expect conflict_code(restore(sue, "3", 6, 7)) == "already_last"
    expect draft_state(sue) == before and history(sue).size == 3

    expect sue.get("/versions/1/moves?since=latest").int_at("moved") == 10_001
    expect restore(sue, "1", 6, 10_001).int_at("last_version") == 4
    expect restore(sue, "3", 7, 10_001).int_at("last_version") == 5
    expect restore(sue, "2", 8).int_at("last_version") == 6
  })
}

test "a restore needs a version that exists, whatever the draft's state, and a well-formed body" {
  with_server(() => {
    sue = sign_in("sue")
    expect restore(sue, "latest", 0).status() == 404
    seen = publish_two(sue)
    for bad in [`{"revision":null}`, `{"revision":4,"moved":null}`, `{"revision":4,"moved":-1}`] {
      expect sue.post("/versions/1/restore", bad).status() == 400
    }

    _ = apply(sue, [add("2", "C")])
    for name in ["0", "3", "-1", "x", "99999999999999999999"] {
      expect restore(sue, name, seen).status() == 404
    }

    expect history(sue) == ["2", "1"]
  })
}

// The migrations up to the one that adds `restored_from`.
fn steps_before_restores() -> List<db.Step> {
  steps = database.Migrations.steps
  added_at =
    steps.find_where(step => step.statement().with_placeholders().contains("restored_from"))
  copy steps[..added_at else panic("a step adds that column")]
}

test "versions that were stored before there were restores can be restored" {
  // Each block is one transaction, since a version is checked as it's committed.
  stored: Sql = """
    insert into account values ('old', 'supervisor', '', true);
    do $$ begin
      insert into draft_entry values (1, '', 'A'), (2, '010-019', 'B');
      insert into version values (1, 2, 'old', now());
      insert into version_entry select 1, * from draft_entry;
      update draft set revision = 3, last_version = 1;
    end $$;
    do $$ begin
      delete from draft_entry where id = 2;
      insert into version values (2, 1, 'old', now());
      insert into version_entry select 2, * from draft_entry;
      update draft set revision = 5, last_version = 2;
    end $$
    """

  with_server_on(steps_before_restores(), [stored], () => {
    sue = sign_in("sue")
    expect restore(sue, "1", 5).status() == 201
    expect history(sue) == ["3 from 1", "2", "1"] and file_of(sue, "3") == file_of(sue, "1")
    expect sue.get("/draft/codes/01500").int_at("entry.id") == 2
  })
}

test "restores that race an edit make one version at most, and the edit stays in the batch" {
  with_server(() => {
    (sue, ann) = sue_and_ann()
    seen = publish_two(sue)
    (edit_at, head_start) = (each(0..3), each(0ms, 10ms, 200ms))
    statuses = tasks.map_index(3, i => {
      if i != edit_at { return restore(sue, "1", seen).status() }
      wait(head_start)
      send(ann, [add("2", "UNSEEN")]).status()
    })

    restores = statuses.count(status => status == 201)
    expect statuses[edit_at] == 200 and restores <= 1
    expect statuses.count(status => status == 409) == 2 - restores
    expect history(ann).size == 2 + restores
    expect file_of(ann, "latest") == file_of(ann, if restores == 1 { "1" } else { "2" })
    expect ann.get("/draft/codes/20000").text_at("chute") == "UNSEEN"
    expect ann.get("/draft/edits").int_at("items.size") == 1
  })
}

test "a restore that waits behind an approval counts its moves from the version that that made" {
  with_server(() => {
    sue = sign_in("sue")
    _ = publish_two(sue)
    seen = apply(sue, [put(1, "", "B")])

    // Going back to version 1 moves 1,000 codes since version 2, but every code since version 3.
    _ = tasks.map_index(3, i => {
      if i == 0 { return approve(sue, seen, 99_000).int_at("revision") }
      var reply = restore(sue, "1", seen + 1)
      while conflict_code(reply) == "batch_changed" { reply = restore(sue, "1", seen + 1) }
      expect unconfirmed(reply) == 100_000
      0
    })
  })
}

test "a restore is saved whole and once, whatever fails" {
  set_time_limit(5m)
  with_server(() => {
    sue = sign_in("sue")
    (keyed, seen) = (sue.with_header("idempotency-key", "k"), publish_two(sue))
    _ = simulate(() => restore(keyed, "1", seen))
    expect becomes_true(5m, () => sue.get("/draft").end is :status(200))

    expect restore(keyed, "1", seen).body == `{"revision":5,"last_version":3,"batch_size":0}`
    expect history(sue) == ["3 from 1", "2", "1"]
    expect draft_ids(sue) == [1] and file_of(sue, "3") == file_of(sue, "1")
  })
}

// ## A supervisor goes back
// These steps run in order, on one service.

fn approve_good_and_bad_plans(sue: TestClient) {
  expect publish(sue, [add("", "MANUAL"), add("100-149", "B2"), add("8000-8099", "B9")]) == 1
  expect publish(sue, [put(2, "100-149", "C1"), remove(3), add("20435", "A1")]) == 2
  expect sue.get("/draft").int_at("revision") == 8
  for path in ["", "/1", "/2"] {
    expect not sue.get("/versions{path}").contains("restored_from")
  }
}

fn refuse_restores(sue: TestClient, ann: TestClient) {
  before = draft_state(sue)
  expect restore(anonymous(), "1", 8).status() == 401 and restore(ann, "1", 8).status() == 403
  expect sue.post("/versions/1/restore", `{}`).status() == 400
  expect conflict_code(restore(sue, "1", 7)) == "batch_changed"
  expect restore(sue, "9", 8).status() == 404
  for last in ["2", "latest"] {
    expect conflict_code(restore(sue, last, 8)) == "already_last"
  }

  expect draft_state(sue) == before and history(sue) == ["2", "1"]
}

fn restore_good_plan(tom: TestClient) {
  reply = restore(tom, "1", 8)
  expect reply.status() == 201 and reply.body == `{"revision":9,"last_version":3,"batch_size":0}`

  version = tom.get("/versions/3")
  expect version.int_at("restored_from") == 1 and version.int_at("entry_count") == 3
  expect version.text_at("approved_by") == "tom"
    and tom.get("/versions/latest").body == version.body
  expect tom.get("/versions/3/edits").int_at("items.size") == 0
  expect file_of(tom, "3") == file_of(tom, "1") and draft_ids(tom) == [1, 2, 3]
  for plan in ["/draft", "/versions/latest"] {
    found = tom.get("{plan}/codes/80050")
    expect found.text_at("chute") == "B9" and found.int_at("entry.id") == 3
  }

  expect tom.get("/versions/2/codes/80050").text_at("chute") == "MANUAL"
}

fn report_restored_moves(ann: TestClient) {
  page = ann.get("/versions/3/moves")
  runs: List<Text> = ["10000-14999 C1 B2", "20435-20435 A1 MANUAL", "80000-80999 MANUAL B9"]
  expect page.int_at("since") == 2
  expect_moves(page, 6_001, runs)
  expect_moves(ann.get("/versions/3/moves?since=1"), 0, [])
  expect_moves(ann.get("/draft/moves"), 0, [])
}

fn keep_open_batch(sue: TestClient, ann: TestClient) {
  expect send(ann, [add("555", "D4")]).body == `{"revision":10,"entry_ids":[10]}`
  before = draft_state(sue)
  expect conflict_code(restore(sue, "2", 9)) == "batch_changed"
  for version in ["2", "3"] {
    expect conflict_code(restore(sue, version, 10)) == "batch_open"
  }

  expect draft_state(sue) == before and sue.get("/draft/edits").int_at("items.0.entry_id") == 10
  expect discard(sue, 10).int_at("revision") == 11 and draft_ids(sue) == [1, 2, 3]
}

fn restore_twice_with_one_key(sue: TestClient) {
  for _ in 0..2 {
    reply = restore(sue.with_header("idempotency-key", "k"), "2", 11)
    expect reply.status() == 201 and reply.body == `{"revision":12,"last_version":4,"batch_size":0}`
  }

  expect history(sue).size == 4 and draft_ids(sue) == [1, 2, 7]
  expect conflict_code(send(sue, [remove(3)])) == "no_such_entry"
}

fn restore_restored_version(sue: TestClient) {
  kill()
  start([])
  expect restore(sue, "3", 12).status() == 201
  expect history(sue) == ["5 from 3", "4 from 2", "3 from 1", "2", "1"]
  expect file_of(sue, "5") == file_of(sue, "1")
  expect sue.get("/versions/2/edits").int_at("items.size") == 3
}

test "a supervisor goes back to an earlier version, and forth again" {
  with_server(() => {
    (sue, ann) = sue_and_ann()
    expect add_account(sue, "tom", "supervisor").status() == 201
    approve_good_and_bad_plans(sue)
    refuse_restores(sue, ann)
    restore_good_plan(sign_in("tom"))
    report_restored_moves(ann)
    keep_open_batch(sue, ann)
    restore_twice_with_one_key(sue)
    restore_restored_version(sue)
  })
}
