// The approved plans. Each has its own copy of the entries, which the database won't let change.
import error
import json { Json }
import sql { Row }
import server/db { Page, PageRequest, Tx }
import server/tables
import ./accounts { Supervisor }
import ./decisions { Approved }
import ./plan { NumberedEntry, Plan, holds }

pub data Version is Json, Row {
  number: Int,
  entry_count: Int,
  approved_by: Text,
  approved_at: Moment,
  restored_from: Int?,
}

// The version before this one, or none if it's the first.
pub fn Version.base(self) -> Int? {
  if @number == 1 { none } else { @number - 1 }
}

type Versions {}
Versions is tables.Shared { name = "version" }

type Entries {}
Entries is tables.Shared { name = "version_entry" }

data EntryRow is Row { version: Int, entry: NumberedEntry }

pub fn add(edit tx: Tx, supervisor: Supervisor, approved: Approved) {
  // The rows that are sent are the approved plan's entries, all of them, under its number.
  claim before Tx.insert_all<Entries, sql.Everyone, EntryRow>(_, _, sent, _) {
    sent.size == approved.entries.size
      and (every row in sent {
        row.version == approved.number and holds(approved.entries, row.entry)
      })
      and every id, _ in approved.entries {
        any row in sent { row.entry.id == id }
      }
  }

  claim if succeeds { Tx.insert_all returned _ }

  number = approved.number
  tx.insert(Versions.rows(), Version {
    number,
    entry_count: approved.entries.size,
    approved_by: supervisor.id,
    approved_at: Clock.now(),
    restored_from: approved.restored_from,
  })

  rows =
    approved.entries.map((id, entry) => EntryRow { version: number, entry: entry.numbered(id) })
  _ = tx.insert_all(Entries.rows(), rows)
}

// `name` is a number, or "latest". Fails with 404 if there's no such version.
pub fn find(edit tx: Tx, name: Str) -> Version {
  if name == "latest" {
    return tx.one<Version>("select * from {Versions.rows()} order by number desc limit 1")
      else fail error.not_found("No plan has been approved yet.")
  }

  number = error.found(name.to_int())
  error.found(tx.one<Version>("select * from {Versions.rows()} where number = {number}"))
}

pub fn list(wanted: PageRequest) -> Page<Version> {
  db.page<Version>(Versions.rows(), "number desc", wanted)
}

pub fn read_plan(edit tx: Tx, number: Int) -> Plan {
  plan.from_rows(tx.all<NumberedEntry>("select * from {Entries.rows()} where version = {number}"))
}

// With no version for a base, a plan is compared with an empty one.
pub fn read_base(edit tx: Tx, base: Int?) -> Plan {
  if base is some(number) { read_plan(edit tx, number) } else { Plan() }
}
