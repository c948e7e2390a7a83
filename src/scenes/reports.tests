// The reports of moves, chutes and idle entries. paging.tests has the rules for their cursors.
import keys
import server/scenarios { TestClient, anonymous }
import ./helpers {
  add, apply, approve, chutes_of, discard_batch, expect_moves, fake_keys, ids_of, publish, put,
  remove, runs_of, sign_in, sue_and_ann, unconfirmed, with_server,
}

with scenarios
with Keys, keys.KeyChecks = fake_keys()

test "moves compare with the version before, or with any that's asked for" {
  with_server(() => {
    (sue, ann) = sue_and_ann()
    expect ann.get("/draft/moves").body == `{"revision":0,"since":null,"moved":0,"items":[]}`
    expect ann.get("/draft/moves?since=latest").status() == 404
    _ = publish(sue, [add("", "A")])
    _ = publish(sue, [add("001", "B")])
    _ = apply(ann, [put(3, "001", "C")])

    everything = `[{"first":"00000","last":"99999","from":null,"to":"A"}]`
    expect ann.get("/versions/1/moves").body
      == `{"version":1,"since":null,"moved":100000,"items":` + everything + "}"
    for (path, since, run) in [
      ("/draft/moves", 2, "00100-00199 B C"),
      ("/draft/moves?since=1", 1, "00100-00199 A C"),
      ("/versions/latest/moves", 1, "00100-00199 A B"),
      ("/versions/1/moves?since=2", 2, "00100-00199 B A"),
    ] {
      reply = ann.get(path)
      expect reply.int_at("since") == since and reply.int_at("moved") == 100
      expect runs_of(reply) == [run]
    }

    for name in ["0", "3", "-1", "x", "99999999999999999999"] {
      expect ann.get("/versions/{name}/moves").status() == 404
      expect ann.get("/versions/1/moves?since={name}").status() == 404
    }

    expect ann.get("/draft/moves?since=").status() == 404
  })
}

test "a chute keeps the runs from or to it, and every page counts all of those" {
  with_server(() => {
    sue = sign_in("sue")
    _ = publish(sue, [add("", "A"), add("1", "B")])
    _ = apply(sue, [remove(2), add("2", "b"), add("33333", "B")])

    first = sue.get("/draft/moves?chute=B&limit=1")
    second = sue.get("/draft/moves?chute=B&limit=1&after={first.text_at("next")}")
    expect runs_of(first) == ["10000-19999 B A"] and runs_of(second) == ["33333-33333 A B"]
    expect first.int_at("moved") == 10_001 and second.int_at("moved") == 10_001
    expect not second.contains(`"next"`)
    for bad in ["", "B%202", "B_2", "B".repeat(33)] {
      expect sue.get("/draft/moves?chute={bad}").status() == 400
      expect sue.get("/versions/1/moves?chute={bad}").status() == 400
    }
  })
}

test "the chutes of both plans are listed in ASCII order, a page at a time" {
  with_server(() => {
    (sue, ann) = sue_and_ann()
    expect ann.get("/draft/chutes").body == `{"revision":0,"since":null,"items":[]}`
    _ = publish(sue, [add("", "a")])
    expect ann.get("/versions/1/chutes").body
      == `{"version":1,"since":null,"items":[{"chute":"a","codes":100000,"gained":100000,"lost":0,"new":true}]}`
    _ = publish(sue, [add("10", "9")])
    _ = apply(ann, [remove(3), add("100-104", "10"), add("2", "Z")])

    first = ann.get("/draft/chutes?limit=2")
    second = ann.get("/draft/chutes?limit=2&after={first.text_at("next")}")
    expect chutes_of(first) == ["10 500 500 0 new", "9 0 0 1000"]
    expect chutes_of(second) == ["Z 10000 10000 0 new", "a 89500 500 10000"]
    expect second.contains(`{"revision":7,"since":2,`) and not second.contains(`"next"`)

    expect chutes_of(ann.get("/versions/2/chutes")) == ["9 1000 1000 0 new", "a 99000 0 1000"]
    expect chutes_of(ann.get("/versions/1/chutes?since=latest"))
      == ["9 0 0 1000", "a 100000 1000 0"]
    expect ann.get("/draft/chutes?since=3").status() == 404
    expect ann.get("/draft/idle?after={first.text_at("next")}").status() == 400
  })
}

test "the idle entries of the draft and of a version are listed by id, a page at a time" {
  with_server(() => {
    (sue, ann) = sue_and_ann()
    expect ann.get("/draft/idle").body == `{"revision":0,"items":[]}`
    _ = publish(sue, [add("", "A"), add("1", "B"), add("10-19", "C"), add("15", "C")])

    // Replacing entry 2 moves its row to the end of the table.
    _ = apply(ann, [put(2, "1", "D"), add("", "A")])
    first = ann.get("/draft/idle?limit=2")
    expect first.int_at("revision") == 7
    expect first.json_at("items")
      == `[{"id":2,"prefix":"1","chute":"D"},{"id":4,"prefix":"15","chute":"C"}]`
    expect ann.get("/draft/idle?limit=1&after={first.text_at("next")}").body
      == `{"revision":7,"items":[{"id":7,"prefix":"","chute":"A"}]}`

    expect ann.get("/versions/latest/idle").body
      == `{"version":1,"items":[{"id":2,"prefix":"1","chute":"B"},{"id":4,"prefix":"15","chute":"C"}]}`
    expect ann.get("/versions/2/idle").status() == 404
  })
}

// ## A supervisor checks each batch
// These steps run in order, on one service.

const first_runs: List<Text> = [
  "00000-09999 - MANUAL",
  "10000-14999 - B2",
  "15000-79999 - MANUAL",
  "80000-89999 - B9",
  "90000-99999 - MANUAL",
]

fn approve_first_plan(sue: TestClient) {
  expect sue.get("/draft/moves").body == `{"revision":0,"since":null,"moved":0,"items":[]}`
  _ = apply(sue, [add("", "MANUAL"), add("100-149", "B2"), add("8000-8999", "B9")])
  page = sue.get("/draft/moves")
  expect page.int_at("revision") == 3
  expect_moves(page, 100_000, first_runs)
  expect approve(sue, 3).int_at("last_version") == 1
}

fn spot_wrong_chute_and_hidden_entries(sue: TestClient) {
  seen = apply(sue, [add("104", "B2"), add("10", "C1"), add("1205", "b2")])
  expect sue.get("/draft/moves").int_at("since") == 1
  expect_moves(sue.get("/draft/moves"), 10, ["12050-12059 B2 b2"])
  expect chutes_of(sue.get("/draft/chutes"))
    == ["B2 4990 0 10", "B9 10000 0 0", "C1 0 0 0 new", "MANUAL 85000 0 0", "b2 10 10 0 new"]
  expect ids_of(sue.get("/draft/idle")) == [5, 6]
  expect unconfirmed(approve(sue, seen, 0)) == 10
  discard_batch(sue)
}

fn confirm_wide_range(sue: TestClient, ann: TestClient) {
  _ = apply(sue, [put(3, "2042-8999", "B9")])
  expect_moves(sue.get("/draft/moves"), 59_580, ["20420-79999 MANUAL B9"])
  expect unconfirmed(approve(sue, 9)) == 59_580 and unconfirmed(approve(sue, 9, 59_579)) == 59_580
  expect sue.get("/draft").body == `{"revision":9,"last_version":1,"batch_size":1}`
  expect approve(sue, 8).text_at("code") == "batch_changed"
  expect approve(ann, 9, 59_580).status() == 403
  expect approve(sue, 9, 59_580).int_at("last_version") == 2
}

fn compare_versions(ann: TestClient) {
  paths = [
    "/versions/2/moves",
    "/versions/1/moves?since=latest",
    "/versions/2/moves?since=2",
    "/versions/1/moves",
    "/draft/moves?since=9",
  ]

  replies = paths.map(path => ann.get(path))
  expect_moves(replies[0], 59_580, ["20420-79999 MANUAL B9"])
  expect_moves(replies[1], 59_580, ["20420-79999 B9 MANUAL"])
  expect replies[0].int_at("since") == 1 and replies[1].int_at("since") == 2
  expect_moves(replies[2], 0, [])
  expect_moves(replies[3], 100_000, first_runs)
  expect replies[4].status() == 404
  for path in paths { expect anonymous().get(path).status() == 401 }
}

fn page_and_filter(sue: TestClient) {
  _ = apply(sue, [add("00-04", "A1"), add("05-09", "A1")])
  expect_moves(sue.get("/draft/moves"), 10_000, ["00000-09999 MANUAL A1"])

  seen = apply(sue, [add("15000", "B2")])
  first = sue.get("/draft/moves?limit=1")
  second = sue.get("/draft/moves?limit=1&after={first.text_at("next")}")
  expect_moves(first, 10_001, ["00000-09999 MANUAL A1"])
  expect_moves(second, 10_001, ["15000-15000 MANUAL B2"])
  expect_moves(sue.get("/draft/moves?chute=B2"), 1, ["15000-15000 MANUAL B2"])
  expect_moves(sue.get("/draft/moves?chute=B9"), 0, [])
  expect unconfirmed(approve(sue, seen)) == 10_001
  discard_batch(sue)
}

fn remove_default(sue: TestClient) {
  seen = apply(sue, [remove(1)])
  runs: List<Text> = ["00000-09999 MANUAL -", "15000-20419 MANUAL -", "90000-99999 MANUAL -"]
  expect_moves(sue.get("/draft/moves"), 25_420, runs)
  expect chutes_of(sue.get("/draft/chutes")).has("MANUAL 0 0 25420")
  expect approve(sue, seen).text_at("code") == "no_default"
  discard_batch(sue)
}

fn cover_default(sue: TestClient) {
  _ = apply(sue, [add("0-9", "MANUAL"), add("", "MANUAL")])
  expect_moves(sue.get("/draft/moves"), 0, [])
  expect ids_of(sue.get("/draft/idle")) == [18]
}

fn move_just_the_limit(sue: TestClient) {
  seen = apply(sue, [add("00-09", "A1")])
  expect sue.get("/draft/moves").int_at("moved") == 10_000
  expect approve(sue, seen).int_at("last_version") == 3
  expect ids_of(sue.get("/versions/3/idle")) == [18]
  runs: List<Text> = ["00000-09999 MANUAL A1", "20420-79999 MANUAL B9"]
  expect_moves(sue.get("/draft/moves?since=1"), 69_580, runs)
}

test "a supervisor checks each batch, and then approves or discards it" {
  with_server(() => {
    (sue, ann) = sue_and_ann()
    approve_first_plan(sue)
    spot_wrong_chute_and_hidden_entries(sue)
    confirm_wide_range(sue, ann)
    compare_versions(ann)
    page_and_filter(sue)
    remove_default(sue)
    cover_default(sue)
    move_just_the_limit(sue)
  })
}
