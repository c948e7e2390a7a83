// The draft's rows. Every write to them goes through `update`.
import error
import sql
import server/db { Tx }
import server/db_group
import server/row
import server/tables as sql_tables
import ./draft { Draft, Head }
import ./plan { NumberedEntry, Plan }

type Heads {}
Heads is sql_tables.Shared { name = "draft" }

pub type Entries {}
Entries is sql_tables.Shared { name = "draft_entry" }

fn draft_tables(edit whole: Draft, edit tables: db_group.Tables) {
  tables.required_row("draft", edit whole.head)
  tables.rows("draft_entry (id)", edit whole.entries)
}

// Locks the draft until the transaction ends, and saves what `change` does to it. Nothing is saved
// if `change` fails, or leaves it invalid. Returns the draft as it's now stored, too.
pub fn update<T: Owned>(
  edit tx: Tx,
  change: pure fn(edit Draft) -> T fails error.Error,
) -> (T, Draft) {
  db_group.update(edit tx, db_group.key([]), Draft {}, draft_tables, Draft.is_valid, change)
}

pub fn head(edit tx: Tx) -> Head { row.required(tx.one<Head>("select * from {Heads.rows()}")) }

pub fn entries() -> sql.Rows<Entries> { Entries.rows().read_only() }

pub fn read_plan(edit tx: Tx) -> Plan {
  plan.from_rows(tx.all<NumberedEntry>("select * from {Entries.rows()}"))
}
