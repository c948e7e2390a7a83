// What a supervisor decides: to approve the batch, to discard it, or to restore an earlier version.
// `seen` is the draft's revision when they looked. Nothing here touches the database.
import ./draft { Draft, Head }
import ./moves
import ./plan { Plan, check_unambiguous, has_default, is_unambiguous }
import ./postal { Code }

// `confirm_moves` holds the number of codes that really move.
pub type DecisionRefusal =
  | batch_changed
  | batch_empty
  | batch_open
  | already_last
  | no_default
  | damaged
  | confirm_moves(Int)

fn check_seen(head: Head, seen: Int) {
  if seen != head.revision { fail DecisionRefusal.batch_changed }
}

// ## Making a version
// An approval and a restore both end here. `base` is the last version's plan, or an empty one if
// there's none yet, and `expected` is how many codes the supervisor says will move.

// A plan that's fit for the sorter. Only `make_version` makes one, and nothing else is saved as a
// version.
pub type Approved {
  pub readonly number: Size,
  pub readonly entries: Plan,
  pub readonly restored_from: Int?,
}
  claim is_unambiguous(@entries) and has_default(@entries)

// The claims' own words for when a move is confirmed. They share nothing with `check_next_version`,
// not even its limit, so that one slip can't change both.
spec fn is_confirmed(head: Head, entries: Plan, base: Plan, expected: Int?) -> Bool {
  really_moved = moves.moved(base, entries, none)
  if expected is some(count) {
    count == really_moved
  } else {
    head.last_version == 0 or really_moved <= 10_000
  }
}

const max_unconfirmed_moves = 10_000

// Fails unless `entries` may be the next version after `base`.
fn check_next_version(head: Head, entries: Plan, base: Plan, expected: Int?) {
  if not has_default(entries) { fail DecisionRefusal.no_default }

  // No edit can cause this, but plans are read from a database that other programs can write.
  if not check_unambiguous(entries) { fail DecisionRefusal.damaged }

  moved = moves.count(moves.between(base, entries))
  is_large = head.last_version > 0 and moved > max_unconfirmed_moves
  if (is_large or expected is not none) and expected != moved {
    fail DecisionRefusal.confirm_moves(moved)
  }
}

// Makes `entries` the next version, and begins a new batch.
fn make_version(
  edit head: Head,
  entries: Plan,
  base: Plan,
  expected: Int?,
  restored_from: Int? = none,
) -> Approved {
  // Once the sorter has a plan, no large move reaches it unless the supervisor gave its exact size.
  claim if succeeds and result.number > 1 {
    moves.moved(base, result.entries, none) <= 10_000
      or (expected is some(count) and count == moves.moved(base, result.entries, none))
  }

  check_next_version(head, entries, base, expected)
  head = Head { revision: head.revision + 1, last_version: head.next_version() }
  Approved { number: head.last_version, entries, restored_from }
}

// ## Deciding on the batch

fn check_batch(head: Head, seen: Int) {
  check_seen(head, seen)
  if head.batch_size == 0 { fail DecisionRefusal.batch_empty }
}

// Makes the draft's entries the next version.
pub fn approve(edit draft: Draft, seen: Int, base: Plan, expected: Int?) -> Approved {
  spec is_fit = seen == old draft.head.revision
    and old draft.head.batch_size > 0
    and has_default(old draft.entries)
    and is_unambiguous(old draft.entries)
  spec really_moved = moves.moved(base, old draft.entries, none)

  claim succeeds == (is_fit and is_confirmed(old draft.head, old draft.entries, base, expected))

  // The other refusals come first, and this one gives the true number.
  claim if fails reason {
    if reason is :confirm_moves(count) { is_fit and count == really_moved } else { not is_fit }
  }

  claim if fails { identical(draft, old draft) }
  claim identical(draft.entries, old draft.entries)
  claim if succeeds {
    identical(result.entries, draft.entries) and result.number == draft.head.last_version
  }

  claim if succeeds { result.restored_from is none }

  claim if succeeds {
    draft.head.revision == old draft.head.revision + 1
      and draft.head.last_version == old draft.head.last_version + 1
      and draft.head.batch_size == 0
  }

  claim if (old draft).is_sound() { draft.is_sound() }

  // The sorter never gets a plan that leaves a parcel with nowhere to go.
  claim if succeeds {
    every code: Code {
      any _, entry in draft.entries { entry.prefix.matches(code) }
    }
  }

  check_batch(draft.head, seen)
  make_version(edit draft.head, draft.entries, base, expected)
}

// Drops the batch. `approved` is the last version's plan, or an empty one if there's none yet.
pub fn discard(edit draft: Draft, seen: Int, approved: Plan) {
  claim succeeds == (seen == old draft.head.revision and old draft.head.batch_size > 0)
  claim if fails { identical(draft, old draft) }
  claim if succeeds {
    identical(draft.entries, approved) and draft.head.batch_size == 0
  }

  claim draft.head.last_version == old draft.head.last_version

  // The revision doesn't go back with the entries, or the batch's ids would be given again.
  claim if succeeds { draft.head.revision == old draft.head.revision + 1 }

  check_batch(draft.head, seen)
  draft.head = Head { revision: draft.head.revision + 1, last_version: draft.head.last_version }
  draft.entries = approved
}

// ## Going back

// Makes `earlier`, which is version `number`'s plan, both the next version and the draft.
pub fn restore(
  edit draft: Draft,
  seen: Int,
  number: Int,
  earlier: Plan,
  base: Plan,
  expected: Int?,
) -> Approved {
  spec was = old draft.head
  spec is_allowed = seen == was.revision and was.batch_size == 0 and number != was.last_version
  spec is_fit = has_default(earlier) and is_unambiguous(earlier)
  spec really_moved = moves.moved(base, earlier, none)

  claim succeeds == (is_allowed and is_fit and is_confirmed(was, earlier, base, expected))

  // It gives the first refusal that applies.
  claim if fails reason {
    if seen != was.revision {
      reason is :batch_changed
    } else if was.batch_size > 0 {
      reason is :batch_open
    } else if number == was.last_version {
      reason is :already_last
    } else if is_fit {
      reason is :confirm_moves(count) and count == really_moved
    } else {
      reason is :no_default | :damaged
    }
  }

  claim if fails { identical(draft, old draft) }
  claim if succeeds {
    identical(result.entries, earlier) and identical(draft.entries, earlier)
  }

  claim if succeeds {
    result.number == draft.head.last_version and result.restored_from == number
  }

  claim if succeeds {
    draft.head.revision == was.revision + 1
      and draft.head.last_version == was.last_version + 1
      and draft.head.batch_size == 0
  }

  // Nobody's unapproved edit is dropped, or becomes part of a version.
  claim if was.batch_size > 0 { fails and identical(draft, old draft) }

  check_seen(draft.head, seen)
  if draft.head.batch_size > 0 { fail DecisionRefusal.batch_open }
  if number == draft.head.last_version { fail DecisionRefusal.already_last }

  approved = make_version(edit draft.head, earlier, base, expected, restored_from: number)
  draft.entries = earlier
  approved
}
