// The draft, which is the last approved plan with the open batch of edits applied to it, and how
// staff edit it. Nothing here touches the database.
import json { Json }
import sql { Row }
import ./plan { Entry, NumberedEntry, Plan, check_unambiguous, disagree, is_unambiguous }
import ./postal { Code }

// Every write loads the whole draft, so its size has a limit.
pub const max_entries = 50_000

pub data Head is Json, Row {
  revision: Size = 0,      // This rises with every edit, approval, discard and restore.
  last_version: Size = 0,  // This is 0 until the first approval.
  batch_size: Size = 0,
}

pub fn Head.next_version(self) -> Size { @last_version + 1 }

// The version that the draft started from, or none before the first approval.
pub fn Head.base(self) -> Int? {
  if @last_version == 0 { none } else { @last_version }
}

pub data Draft { head: Head = Head {}, entries: Plan = Plan() }

// An entry's id is the revision that added it, so no id is ever used twice.
pub fn Draft.is_valid(self) -> Bool {
  claim result == @is_sound()

  @entries.all((id, _) => id <= @head.revision) and check_unambiguous(@entries)
}

pub spec fn Draft.is_sound(self) -> Bool {
  (every id, _ in @entries { id <= @head.revision }) and is_unambiguous(@entries)
}

// ## Editing

pub data EntryId { id: Int }

pub type Edit = add(Entry) | replace(NumberedEntry) | remove(EntryId)
pub Edit is Json { tag = :member("op") }

// The entry that the edit takes out of the plan, if any.
fn Edit.old_id(self) -> Int? {
  match self {
    :add(_) => none
    :replace(entry) => entry.id
    :remove(entry) => entry.id
  }
}

// The entry that the edit puts in, if any.
fn Edit.new_entry(self) -> Entry? {
  match self {
    :add(entry) => entry
    :replace(entry) => Entry { prefix: entry.prefix, chute: entry.chute }
    :remove(_) => none
  }
}

// What an accepted edit did.
pub data Change { revision: Int, entry_id: Int, before: Entry?, after: Entry? }

// `code` would have two chutes, by the new entry and by this one.
pub data Conflict { id: Int, entry: Entry, code: Code }

pub type EditRefusal = ambiguous(Conflict) | no_such_entry | plan_full

// Returns none if the edit is allowed.
fn Draft.refusal(self, wanted: Edit) -> EditRefusal? {
  spec is_missing = wanted.old_id() is some(id) and not @entries.has(id)
  spec is_full = wanted is :add(_) and @entries.size >= max_entries

  // Each refusal is for a true reason, and a conflict names an entry that really does conflict.
  claim (result is some(:no_such_entry)) == is_missing
  claim if result is some(:plan_full) { is_full }
  claim if is_full { result is not none }
  claim if result is some(:ambiguous(conflict)) {
    @entries.get(conflict.id) == conflict.entry
      and wanted.old_id() != conflict.id
      and wanted.new_entry() is some(new)
      and disagree(new, conflict.entry, conflict.code)
  }

  claim if result is none and wanted.new_entry() is some(new) {
    every id, entry in @entries {
      wanted.old_id() == id or every code: Code { not disagree(new, entry, code) }
    }
  }

  old_id = wanted.old_id()
  if old_id is some(id) and not @entries.has(id) { return :no_such_entry }
  new = try wanted.new_entry()
  for id, entry in @entries {
    if new.conflict_with(entry) is some(code) and old_id != id {
      return :ambiguous(Conflict { id, entry, code })
    }
  }

  if old_id is none and @entries.size >= max_entries { :plan_full } else { none }
}

fn Draft.apply(edit self, wanted: Edit) -> Change {
  claim fails == ((old self).refusal(wanted) is not none)
  claim if fails reason { (old self).refusal(wanted) == reason }
  claim if fails { identical(self, old self) }
  claim if (old self).is_sound() { @is_sound() }

  // It does just what was asked, to just one entry, and reports that truly.
  claim if succeeds {
    match wanted {
      :add(new) => result.after == new and (result.before is none or not (old self).is_sound())
      :replace(new) => result.entry_id == new.id
        and result.after == Entry { prefix: new.prefix, chute: new.chute }
      :remove(gone) => result.entry_id == gone.id and result.after is none
    }
  }

  claim if succeeds {
    result.before == (old @entries).get(result.entry_id)
      and result.after == @entries.get(result.entry_id)
  }

  claim if succeeds {
    every other: Int {
      other == result.entry_id or @entries.get(other) == (old @entries).get(other)
    }
  }

  // It joins the open batch, so a supervisor who looked before it has an old revision.
  claim if succeeds {
    @head.revision == old @head.revision + 1
      and result.revision == @head.revision
      and @head.batch_size == old @head.batch_size + 1
  }

  claim @head.last_version == old @head.last_version

  // A new id is above every revision so far, and so above every id that was ever given.
  claim if succeeds and wanted is :add(_) { result.entry_id == @head.revision }
  claim if succeeds and wanted is not :add(_) { result.before is not none }
  claim @entries.size <= max(old @entries.size, max_entries)

  if @refusal(wanted) is some(reason) { fail reason }
  @head.revision += 1
  @head.batch_size += 1

  entry_id = wanted.old_id() else @head.revision
  change = Change {
    revision: @head.revision,
    entry_id,
    before: @entries.get(entry_id),
    after: wanted.new_entry(),
  }

  if change.after is some(entry) {
    @entries[entry_id] = entry
  } else {
    _ = @entries.swap_remove(entry_id)
  }

  change
}

// `index` counts a request's edits from 0.
pub data RefusedEdit { index: Int, reason: EditRefusal }

// This is `apply` in a form that a claim can call. It returns none if the edit is refused.
fn Draft.with_edit(self, wanted: Edit) -> (Draft, Change)? {
  var next = copy self
  change = next.apply(wanted) catch _ { return none }
  (next, change)
}

// The draft once these edits have been made one at a time, or none if any of them is refused.
spec fn Draft.after(self, edits: [Edit]) -> Draft? {
  last = edits.last() else return self
  before = try @after(edits[..edits.size - 1])
  before.with_edit(last)?.0
}

// Applies the edits in order. If one is refused, none of them is applied.
pub fn Draft.apply_all(edit self, edits: [Edit]) -> List<Change> {
  claim if fails { identical(self, old self) }
  claim if (old self).is_sound() { @is_sound() }
  claim if succeeds {
    result.size == edits.size and @head.revision == old @head.revision + edits.size
  }

  claim if succeeds { @head.batch_size == old @head.batch_size + edits.size }
  claim @head.last_version == old @head.last_version
  claim @entries.size <= max(old @entries.size, max_entries)
  claim if edits.is_empty() { identical(self, old self) }
  claim every id, _ in @entries {
    (old @entries).has(id) or old @head.revision < id <= @head.revision
  }

  // It does just what the edits would do one at a time, and reports each one's change.
  claim if succeeds {
    (old self).after(edits) is some(expected) and identical(self, expected)
  }

  claim if succeeds {
    every at, change in result {
      (old self).after(edits[..at]) is some(before) and before.with_edit(edits[at])?.1 == change
    }
  }

  // It fails only at the first edit that would be refused then, and with that edit's reason.
  claim if fails refused {
    0 <= refused.index < edits.size
      and (old self).after(edits[..refused.index]) is some(before)
      and before.refusal(edits[refused.index]) == refused.reason
  }

  var edited = copy self, changes = List<Change>()
  for index, wanted in edits {
    invariant @after(edits[..index]) is some(expected) and identical(edited, expected)
    invariant changes.size == index
    invariant every at, change in changes {
      @after(edits[..at]) is some(before) and before.with_edit(edits[at])?.1 == change
    }

    change = edited.apply(wanted) catch reason { fail RefusedEdit { index, reason } }
    changes.push(change)
  }

  self = edited
  changes
}
