// One service goes through accounts, edits, pages and restores. These steps run in order. They
// spell out whole pages, cursors included, since a client may hold a `next` from an earlier build.
import keys
import server/scenarios { TestClient }
import ./helpers {
  add, add_account, apply, approve, conflict_code, fake_keys, put, restore, second_page, send,
  sue_and_ann, unconfirmed, with_server,
}

with scenarios
with Keys, keys.KeyChecks = fake_keys()

fn page_accounts(sue: TestClient) {
  expect add_account(sue, "bo").status() == 201 and sue.delete("/accounts/bo").status() == 204
  next = "g3x4h6u87GHB2PNCYm8bkCIGpAA"
  expect sue.get("/accounts?limit=2").body
    == `{"items":[{"name":"ann","role":"staff","is_closed":false},`
      + `{"name":"bo","role":"staff","is_closed":true}],"next":"`
      + next
      + `"}`
  expect sue.get("/accounts?limit=2&after={next}").body
    == `{"items":[{"name":"sue","role":"supervisor","is_closed":false}]}`
}

fn page_first_plan(sue: TestClient) {
  _ = apply(sue, [add("", "M"), add("100", "A"), add("300", "A"), add("500", "A")])
  expect sue.get("/draft/entries?limit=1").body
    == `{"revision":4,"items":[{"id":1,"prefix":"","chute":"M"}],`
      + `"next":"r4.g3x4h6u87GHB2PNBMRuT9rvsAA.1664124916"}`
  expect sue.get("/draft/edits?limit=1").text_at("next")
    == "r4.g3x4h6u87GHB2PNBMRsBSSwRAA.553002127"
  expect sue.get("/draft/moves?limit=1").body
    == `{"revision":4,"since":null,"moved":100000,`
      + `"items":[{"first":"00000","last":"09999","from":null,"to":"M"}],"next":"r4.9999.2380435872"}`
  expect sue.get("/draft/chutes?limit=1").body
    == `{"revision":4,"since":null,"items":[{"chute":"A","codes":300,"gained":300,"lost":0,"new":true}],`
      + `"next":"r4.A.2777611738"}`
  expect approve(sue, 4).int_at("last_version") == 1
}

fn replace_one_entry_twice(sue: TestClient, ann: TestClient) {
  expect send(ann, [put(2, "100", "X")]).status() == 200
  expect send(sue, [put(2, "100", "B")]).status() == 200
  expect sue.get("/draft/codes/10000").text_at("chute") == "B"

  batch = sue.get("/draft/edits")
  logged = List.filled_by(batch.int_at("items.size"), at => {
    ["edited_by", "old_chute", "new_chute"]
      .map(name => batch.text_at("items.{at}.{name}"))
      .join(" ")
  })

  expect logged == ["ann A X", "sue X B"]
}

fn conflict_with_replacement(sue: TestClient) {
  refused = send(sue, [put(3, "300-309", "C"), add("305", "D")])
  expect conflict_code(refused) == "ambiguous"
  expect refused.int_at("edit_index") == 1 and refused.text_at("postal_code") == "30500"
  expect refused.json_at("conflicts_with") == `{"id":3,"prefix":"300-309","chute":"C"}`
  expect sue.get("/draft").int_at("revision") == 7
  expect sue.get("/draft/entries").json_at("items.2") == `{"id":3,"prefix":"300","chute":"A"}`
}

fn filter_second_page(sue: TestClient) {
  _ = apply(sue, [put(3, "300", "C"), put(4, "500", "B")])
  expect sue.get(second_page(sue, "/draft/moves?limit=1") + "&chute=B").body
    == `{"revision":9,"since":1,"moved":200,`
      + `"items":[{"first":"50000","last":"50099","from":"A","to":"B"}]}`
}

fn page_batch_across_approval(sue: TestClient) {
  next = sue.get("/draft/edits?limit=1").text_at("next")
  expect approve(sue, 9).int_at("last_version") == 2
  expect conflict_code(sue.get("/versions/2/edits?after={next}")) == "plan_changed"
  expect sue.get("/versions/9/edits?after={next}").status() == 404
  expect sue.get("/versions/9/edits?after=x").status() == 404
}

fn restore_one_version_twice(sue: TestClient) {
  expect restore(sue, "1", 10).int_at("last_version") == 3
  expect unconfirmed(restore(sue, "1", 11, 1)) == 0
  again = restore(sue, "1", 11)
  expect again.status() == 201 and again.body == `{"revision":12,"last_version":4,"batch_size":0}`
  expect sue.get("/versions/4").int_at("restored_from") == 1
  expect sue.get("/versions/4/moves").body == `{"version":4,"since":3,"moved":0,"items":[]}`
}

fn undo_two_small_batches(sue: TestClient) {
  for prefix in ["6", "7"] {
    expect approve(sue, apply(sue, [add(prefix, "E")])).status() == 201
  }

  expect unconfirmed(restore(sue, "4", 16)) == 20_000
}

test "a whole shift of accounts, edits, pages and restores gets just these answers" {
  with_server(() => {
    (sue, ann) = sue_and_ann()
    page_accounts(sue)
    page_first_plan(sue)
    replace_one_entry_twice(sue, ann)
    conflict_with_replacement(sue)
    filter_second_page(sue)
    page_batch_across_approval(sue)
    restore_one_version_twice(sue)
    undo_two_small_batches(sue)
  })
}
