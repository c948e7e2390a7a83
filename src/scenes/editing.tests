// Editing the draft, and looking a code up in it.
import keys
import tasks
import server/scenarios { kill, start }
import ./helpers {
  add, apply, draft_state, fake_keys, put, remove, send, sign_in, sue_and_ann, with_server,
}

with scenarios
with Keys, keys.KeyChecks = fake_keys()

test "staff add, replace and remove entries, which outlast a restart" {
  with_server(() => {
    (_, ann) = sue_and_ann()
    added = send(ann, [add("", "MANUAL"), add("007-120", "B2"), add("9", "C")])
    expect added.body == `{"revision":3,"entry_ids":[1,2,3]}`
    expect apply(ann, [put(2, "007-119", "B3"), remove(3)]) == 5

    kill()
    start([])
    expect ann.get("/draft").body == `{"revision":5,"last_version":0,"batch_size":5}`
    expect ann.get("/draft/entries").json_at("items")
      == `[{"id":1,"prefix":"","chute":"MANUAL"},{"id":2,"prefix":"007-119","chute":"B3"}]`
  })
}

test "an ambiguous edit names the entry that it conflicts with, and changes nothing" {
  with_server(() => {
    sue = sign_in("sue")
    _ = apply(sue, [add("", "A"), add("100-149", "B")])
    before = draft_state(sue)

    refused = send(sue, [remove(1), add("140-160", "C")])
    expect refused.status() == 409 and refused.text_at("code") == "ambiguous"
    expect refused.text_at("error") == "Entry 2 (100-149) already matches 14000, with chute B."
    expect refused.json_at("conflicts_with") == `{"id":2,"prefix":"100-149","chute":"B"}`
    expect refused.int_at("edit_index") == 1 and refused.text_at("postal_code") == "14000"
    expect send(sue, [add("", "C")]).int_at("conflicts_with.id") == 1
    expect send(sue, [add("2", "C"), remove(99)]).text_at("code") == "no_such_entry"
    expect draft_state(sue) == before
  })
}

test "a conflict within one request doesn't give an id that was never saved" {
  with_server(() => {
    refused = send(sign_in("sue"), [add("", "A"), add("", "B")])
    expect refused.json_at("conflicts_with") == `{"prefix":"","chute":"A"}`
    expect refused.text_at("error")
      == "An earlier entry in this request (the default) already matches 00000, with chute A."
  })
}

test "a malformed edit changes nothing" {
  with_server(() => {
    sue = sign_in("sue")
    before = draft_state(sue)
    no_prefix = `{"op":"add","chute":"A"}`
    for bad in [add("123456", "A"), add("20-10", "A"), add("1", ""), add("1", "=A1"), no_prefix] {
      expect send(sue, [add("5", "A"), bad]).status() == 400
    }

    expect send(sue, []).status() == 400
    expect send(sue, List.filled(1001, add("5", "A"))).status() == 400
    expect draft_state(sue) == before
  })
}

test "of several conflicting edits at once, one is accepted and the others name it" {
  with_server(() => {
    (sue, ann) = sue_and_ann()
    replies =
      tasks.map_index(6, i => send(if i % 2 == 0 { sue } else { ann }, [add("1{i}-20", "C{i}")]))
    expect replies.count(reply => reply.status() == 200) == 1
    winner = ann.get("/draft/entries")
    expect winner.int_at("items.size") == 1
    for reply in replies {
      expect reply.status() == 200 or reply.json_at("conflicts_with") == winner.json_at("items.0")
    }
  })
}

test "of several compatible edits at once, none is lost" {
  with_server(() => {
    sue = sign_in("sue")
    revisions = tasks.map_index(6, i => apply(sue, [add("{i}", "C{i}")]))
    expect revisions.sorted() == [1, 2, 3, 4, 5, 6]
    expect sue.get("/draft/entries").int_at("items.size") == 6
  })
}

test "a retry doesn't apply its edits twice, even if a reply is lost" {
  with_server(() => {
    sue = sign_in("sue").with_header("idempotency-key", "k")
    _ = simulate(only: [:lost_reply], () => send(sue, [add("1", "A")]))
    expect apply(sue, [add("1", "A")]) == 1
    expect sue.get("/draft/entries").int_at("items.size") == 1
  })
}

test "the open batch shows who made each edit, and what it did" {
  with_server(() => {
    (sue, ann) = sue_and_ann()
    _ = apply(ann, [add("", "A")])
    _ = apply(sue, [put(1, "10-19", "B"), remove(1)])

    batch = ann.get("/draft/edits")
    expect batch.int_at("revision") == 3 and batch.int_at("items.size") == 3
    expect batch.contains(`"entry_id":1,"new_prefix":"","new_chute":"A","edited_by":"ann"`)
    expect batch.contains(`"old_prefix":"","old_chute":"A","new_prefix":"10-19","new_chute":"B"`)
    expect batch.contains(`"old_prefix":"10-19","old_chute":"B","edited_by":"sue"`)

    next = ann.get("/draft/edits?limit=2").text_at("next")
    expect ann.get("/draft/edits?after={next}").int_at("items.0.revision") == 3
  })
}

test "a typed code shows its chute in the draft, and the entry that decides it" {
  with_server(() => {
    (_, ann) = sue_and_ann()
    _ = apply(ann, [add("01-04", "B"), add("01234", "C")])
    expect ann.get("/draft/codes/01235").body
      == `{"postal_code":"01235","chute":"B","entry":{"id":1,"prefix":"01-04","chute":"B"}}`
    expect ann.get("/draft/codes/01234").text_at("chute") == "C"
    expect ann.get("/draft/codes/12340").text_at("code") == "no_entry"

    _ = apply(ann, [add("", "A")])
    expect ann.get("/draft/codes/12340").int_at("entry.id") == 3
    for typed in ["1234", "123456", "1234x"] {
      expect ann.get("/draft/codes/{typed}").status() == 400
    }
  })
}
