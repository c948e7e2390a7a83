import ./draft { add, draft_of, entry, remove }

// Returns the draft at revision 6, and the plans of its two versions. They differ in 1,000 codes.
fn two_versions() -> (Draft, Plan, Plan) {
  var draft = draft_of([add("", "A"), add("10", "B")])
  first = approve(edit draft, 2, Plan(), none).entries
  _ = draft.apply_all([remove(2), add("10", "C")])
  second = approve(edit draft, 5, first, none).entries
  (draft, first, second)
}

test "a restore brings back a version's entries with their ids, and no id is given again" {
  (start, first, second) = two_versions()
  var draft = copy start
  restored = restore(edit draft, 6, 1, first, second, none)
  expect restored.number == 3 and restored.restored_from == 1 and restored.entries == first
  expect draft == Draft { head: Head { revision: 7, last_version: 3 }, entries: first }
  expect draft.is_valid() and draft.apply_all([add("2", "D")])[0].entry_id == 8
}

test "a restore's refusals come in order, and leave the draft as it was" {
  (start, first, second) = two_versions()
  var draft = copy start
  expect restore(edit draft, each(5, 7), 2, second, second, 7) fails :batch_changed
  expect restore(edit draft, 6, 2, second, second, 7) fails :already_last
  expect restore(edit draft, 6, 1, first, second, 7) fails :confirm_moves(1_000)
  expect draft == start

  // These edits cancel out, but they're still someone's batch.
  _ = draft.apply_all([add("2", "D"), remove(7)])
  edited = copy draft
  expect restore(edit draft, 6, 2, second, second, 7) fails :batch_changed
  expect restore(edit draft, 8, 2, second, second, 7) fails :batch_open
  expect restore(edit draft, 8, 1, first, second, none) fails :batch_open
  expect draft == edited
}

test "a stored version that's been damaged isn't restored" {
  (start, first, second) = two_versions()
  var draft = copy start, damaged = copy first
  damaged[3] = entry("10", "C")
  expect restore(edit draft, 6, 1, damaged, second, none) fails :damaged
  expect restore(edit draft, 6, 1, Plan(), second, none) fails :no_default
  expect draft == start
}
