// Approving a batch or discarding it, and the versions that that makes.
import keys
import tasks
import server/scenarios { becomes_true, wait }
import server/test_db
import ./helpers {
  add, apply, approve, discard, draft_state, fake_keys, publish, put, remove, send, sign_in,
  sue_and_ann, unconfirmed, with_server,
}

with scenarios
with Keys, keys.KeyChecks = fake_keys()

test "each approved batch becomes the next version, and later edits leave it alone" {
  with_server(() => {
    (sue, ann) = sue_and_ann()
    revision = apply(ann, [add("", "A"), add("1", "B")])
    expect ann.get("/versions/latest").status() == 404
    expect approve(sue, revision).body == `{"revision":3,"last_version":1,"batch_size":0}`
    expect ann.get("/draft/edits").int_at("items.size") == 0

    revision_after = apply(ann, [put(2, "1", "C")])
    expect ann.get("/draft/codes/10000").text_at("chute") == "C"
    expect ann.get("/versions/latest/codes/10000").body
      == `{"postal_code":"10000","chute":"B","entry":{"id":2,"prefix":"1","chute":"B"},"version":1}`

    expect approve(sue, revision_after).int_at("last_version") == 2
    expect ann.get("/versions/latest/codes/10000").text_at("chute") == "C"
    expect ann.get("/versions/1/codes/10000").text_at("chute") == "B"
    expect ann.get("/versions/1").contains(`{"number":1,"entry_count":2,"approved_by":"sue"`)
    expect ann.get("/versions").int_at("items.0.number") == 2
    expect ann.get("/versions/1/edits").int_at("items.size") == 2
    expect ann.get("/versions/2/edits").int_at("items.size") == 1
    for name in ["0", "3", "x"] { expect ann.get("/versions/{name}/edits").status() == 404 }
  })
}

test "the sorter's file has a version's entries, longest first, and nothing that's unapproved" {
  with_server(() => {
    sue = sign_in("sue")
    expect sue.get("/versions/latest/plan.csv").status() == 404
    _ = publish(sue, [add("", "MANUAL"), add("01-04", "B"), add("01234", "C")])
    _ = publish(sue, [remove(3)])
    _ = apply(sue, [add("9", "UNAPPROVED")])

    header = "entry,first_prefix,last_prefix,chute\r\n"
    expect sue.get("/versions/1/plan.csv").body
      == header + "3,01234,01234,C\r\n2,01,04,B\r\n1,,,MANUAL\r\n"
    latest = sue.get("/versions/latest/plan.csv")
    expect latest.body == header + "2,01,04,B\r\n1,,,MANUAL\r\n"
    expect latest.header("content-disposition").contains("sort-plan-2.csv")
  })
}

test "an approval needs a supervisor, a batch that they've seen, and a default" {
  with_server(() => {
    (sue, ann) = sue_and_ann()
    expect approve(sue, 0).text_at("code") == "batch_empty"
    expect approve(sue, apply(ann, [add("1", "B")])).text_at("code") == "no_default"

    seen = apply(ann, [add("", "A")])
    expect approve(ann, seen).status() == 403
    _ = apply(ann, [add("2", "UNSEEN")])
    before = draft_state(sue)
    expect approve(sue, seen).text_at("code") == "batch_changed"
    expect draft_state(sue) == before and sue.get("/versions").int_at("items.size") == 0
  })
}

test "approvals that race an edit make one version at most, with only what was seen" {
  with_server(() => {
    (sue, ann) = sue_and_ann()
    seen = apply(ann, [add("", "A")])
    (edit_at, head_start) = (each(0..3), each(0ms, 50ms))
    statuses = tasks.map_index(3, i => {
      if i != edit_at { return approve(sue, seen).status() }
      wait(head_start)
      send(ann, [add("1", "UNSEEN")]).status()
    })

    approvals = statuses.count(status => status == 201)
    expect statuses[edit_at] == 200 and approvals <= 1
    expect statuses.count(status => status == 409) == 2 - approvals
    expect test_db.rows("select chute from version_entry").size == approvals
    expect ann.get("/draft/edits").int_at("items.size") == 2 - approvals
  })
}

test "an approval is saved whole or not at all, whatever fails" {
  set_time_limit(5m)
  with_server(() => {
    sue = sign_in("sue")
    seen = apply(sue, [add("", "A"), add("1", "B")])
    first = simulate(() => approve(sue, seen))
    expect becomes_true(5m, () => sue.get("/draft").end is :status(200))

    again = approve(sue, seen).status()
    expect again == 409 or (again == 201 and first.end is not :status(201))
    expect sue.get("/draft").body == `{"revision":3,"last_version":1,"batch_size":0}`
    expect sue.get("/versions/latest/codes/10000").text_at("chute") == "B"
    expect sue.get("/versions").int_at("items.size") == 1
  })
}

// ## Confirming a large move

test "a move of more than 10,000 codes needs their exact number, and a refusal changes nothing" {
  with_server(() => {
    sue = sign_in("sue")
    _ = publish(sue, [add("", "A")])
    expect publish(sue, [add("1", "B")]) == 2

    seen = apply(sue, [add("2", "B"), add("99999", "B")])
    before = draft_state(sue)
    expect unconfirmed(approve(sue, seen)) == 10_001
    for wrong in [0, 10_000, 10_002, 100_000] {
      expect unconfirmed(approve(sue, seen, wrong)) == 10_001
    }

    expect draft_state(sue) == before and sue.get("/versions").int_at("items.size") == 2

    // A refusal doesn't use up the request's key.
    keyed = sue.with_header("idempotency-key", "k")
    expect unconfirmed(approve(keyed, seen)) == 10_001
    for _ in 0..2 {
      expect approve(keyed, seen, 10_001).int_at("last_version") == 3
    }
  })
}

test "a number that isn't needed still has to be right, and the other refusals come first" {
  with_server(() => {
    sue = sign_in("sue")
    expect approve(sue, 0, 7).text_at("code") == "batch_empty"
    expect approve(sue, apply(sue, [add("1", "B")]), 7).text_at("code") == "no_default"
    seen = apply(sue, [add("", "A")])
    expect approve(sue, seen - 1, 7).text_at("code") == "batch_changed"
    expect unconfirmed(approve(sue, seen, 0)) == 100_000
    expect approve(sue, seen, 100_000).status() == 201

    harmless = apply(sue, [add("2", "A")])
    expect unconfirmed(approve(sue, harmless, 1)) == 0
    expect approve(sue, harmless, 0).status() == 201
  })
}

test "`moved` is a whole number from 0 to 100,000, and a discard doesn't take it" {
  with_server(() => {
    sue = sign_in("sue")
    _ = apply(sue, [add("", "A")])
    for bad in ["-1", "100001", "1.5", `"100000"`, "null", "true", "[]", "99999999999999999999"] {
      expect sue.post("/draft/approve", `{"revision":1,"moved":` + bad + "}").status() == 400
    }

    expect sue.post("/draft/discard", `{"revision":1,"moved":100000}`).status() == 400
    expect sue.get("/draft").int_at("revision") == 1
  })
}

test "an approval that waits behind another counts its moves from the version that that made" {
  with_server(() => {
    sue = sign_in("sue")
    _ = publish(sue, [add("", "A")])
    seen = apply(sue, [put(1, "", "B")])

    // Going back to A moves nothing since version 1, but every code since version 2.
    _ = tasks.map_index(3, i => {
      if i == 0 {
        expect approve(sue, seen, 100_000).status() == 201
        return apply(sue, [put(1, "", "A")])
      }

      var reply = approve(sue, seen + 2)
      while reply.text_at("code") == "batch_changed" { reply = approve(sue, seen + 2) }
      expect unconfirmed(reply) == 100_000
      0
    })
  })
}

// ## Discarding

test "a supervisor discards a batch, and the draft goes back to the last version" {
  with_server(() => {
    (sue, ann) = sue_and_ann()
    expect discard(sue, apply(ann, [add("5", "EARLY")])).status() == 200
    expect ann.get("/draft/entries").int_at("items.size") == 0

    _ = publish(sue, [add("", "A"), add("1", "B")])
    approved = ann.get("/draft/entries").json_at("items")
    seen = apply(ann, [remove(4), put(3, "", "C"), add("1", "D")])
    expect discard(ann, seen).status() == 403
    expect discard(sue, seen - 1).text_at("code") == "batch_changed"
    expect discard(sue, seen).body == `{"revision":9,"last_version":1,"batch_size":0}`

    expect ann.get("/draft/entries").json_at("items") == approved
    expect ann.get("/draft/edits").int_at("items.size") == 0
    expect ann.get("/versions/1/edits").int_at("items.size") == 2
    expect approve(sue, seen).text_at("code") == "batch_changed"
    expect discard(sue, 9).text_at("code") == "batch_empty"
  })
}

test "an approval or a discard that's sent again with its key leaves the next batch alone" {
  with_server(() => {
    sue = sign_in("sue")
    (keyed, approves) = (sue.with_header("idempotency-key", "k"), each(true, false))
    seen = apply(sue, [add("", "A")])
    first = if approves { approve(keyed, seen) } else { discard(keyed, seen) }
    expect first.int_at("revision") == seen + 1

    _ = apply(sue, [add("1", "LATER")])
    before = draft_state(sue)
    again = if approves { approve(keyed, seen) } else { discard(keyed, seen) }
    expect again.status() == first.status() and again.body == first.body
    expect draft_state(sue) == before
  })
}

test "a batch is approved or discarded, and not both" {
  with_server(() => {
    sue = sign_in("sue")
    _ = publish(sue, [add("", "OLD")])
    seen = apply(sue, [put(1, "", "NEW")])
    approver = each(0, 1)
    replies = tasks.map_index(2, i => if i == approver {
      approve(sue, seen, 100_000)
    } else {
      discard(sue, seen)
    })

    expect replies.count(reply => reply.status() == 409) == 1

    chute = if replies[approver].status() == 201 { "NEW" } else { "OLD" }
    expect sue.get("/draft/codes/00000").text_at("chute") == chute
    expect sue.get("/versions/latest/codes/00000").text_at("chute") == chute
  })
}
