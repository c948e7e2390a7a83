// The draft's rows. Every write to them goes through `update`.
import error
import sql
import server/db { Tx }
import server/db_group
import server/row
import server/tables as sql_tables
import ./draft { Draft, Head }
import ./plan { NumberedEntry, Plan, has_default }

type Heads {}
Heads is sql_tables.Shared { name = "draft" }

pub type Entries {}
Entries is sql_tables.Shared { name = "draft_entry" }

fn draft_tables(edit whole: Draft, edit tables: db_group.Tables) {
  tables.required_row("draft", edit whole.head)
  tables.rows("draft_entry (id)", edit whole.entries)
}

// Every saved change is made here, so these are proved for each route, and for any that's added.
fn keep_rules<T: Owned>(
  edit whole: Draft,
  change: pure fn(edit Draft) -> T fails error.Error,
) -> T {
  spec was = old whole

  // Any change puts what a supervisor has seen out of date.
  claim if succeeds {
    whole.head.revision > was.head.revision or identical(whole, was)
  }

  // A change adds edits to the batch, and counts each of them, or else it ends the batch or is a
  // restore.
  claim if succeeds {
    whole.head.batch_size - was.head.batch_size == whole.head.revision - was.head.revision
      or (whole.head.batch_size == 0 and was.head.batch_size > 0)
      or (whole.head.batch_size == 0 and whole.head.last_version != was.head.last_version)
  }

  // A version has the next number. If the batch has edits, the version is just the draft as it was,
  // so no edit comes in with it and none is dropped.
  claim if succeeds and whole.head.last_version != was.head.last_version {
    whole.head.last_version == was.head.last_version + 1
      and whole.head.batch_size == 0
      and (was.head.batch_size == 0 or identical(whole.entries, was.entries))
      and has_default(whole.entries)
  }

  // Only a discard or a restore may bring an old id back, along with the rest of a version.
  claim if succeeds and whole.head.batch_size > 0 {
    every id, _ in whole.entries {
      was.entries.has(id) or was.head.revision < id <= whole.head.revision
    }
  }

  claim if succeeds and whole.head.batch_size > 0 and was.is_sound() { whole.is_sound() }
  claim if succeeds and whole.head.batch_size > 0 {
    whole.entries.size <= max(was.entries.size, draft.max_entries)
  }

  // A new field won't compile until it's listed here. Decide what its rules are then.
  Draft { head: _, entries: _ } = whole
  change(edit whole)
}

// Locks the draft until the transaction ends, and saves what `change` does to it. Nothing is saved
// if `change` fails, or leaves it invalid. Returns the draft as it's now stored, too.
pub fn update<T: Owned>(
  edit tx: Tx,
  change: pure fn(edit Draft) -> T fails error.Error,
) -> (T, Draft) {
  prefer_indexes(edit tx)
  db_group.update(edit tx, db_group.key([]), Draft {}, draft_tables, Draft.is_valid, whole => {
    keep_rules(edit whole, change)
  })
}

// Each changed row is saved by a statement of its own. If Postgres last measured the table when it
// was nearly empty, it would read all of it for each one. So for the rest of the transaction, it
// has to use an index wherever there is one.
fn prefer_indexes(edit tx: Tx) {
  tx.execute("set local enable_seqscan = off")

  // A read that has no index now looks so costly that it would be compiled, and given to several
  // processes, which takes far longer than the read.
  tx.execute("set local jit = off")
  tx.execute("set local max_parallel_workers_per_gather = 0")
}

pub fn head(edit tx: Tx) -> Head { row.required(tx.one<Head>("select * from {Heads.rows()}")) }

pub fn entries() -> sql.Rows<Entries> { Entries.rows().read_only() }

pub fn read_plan(edit tx: Tx) -> Plan {
  plan.from_rows(tx.all<NumberedEntry>("select * from {Entries.rows()}"))
}
