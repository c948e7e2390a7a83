// Who made each edit, and what it did. A batch is known by the version that it makes, so the open
// one is that of the version after the last.
import json { Json }
import sql { Row }
import server/db { PageRequest, Tx }
import server/http { SignedIn }
import server/tables
import ./accounts { Supervisor }
import ./draft { Change, Head }
import ./pages { Listing, PlanId, PlanPage }
import ./plan { Chute }
import ./postal { PrefixRange }

type Edits {}
Edits is tables.Shared { name = "plan_edit" }

// An added entry has nothing old, and a removed one nothing new.
pub data LoggedEdit is Json, Row {
  revision: Int,
  version: Int,
  entry_id: Int,
  old_prefix: PrefixRange?,
  old_chute: Chute?,
  new_prefix: PrefixRange?,
  new_chute: Chute?,
  edited_by: Text,
  edited_at: Moment,
}

pub fn record(edit tx: Tx, editor: SignedIn<Text>, version: Int, changes: [Change]) {
  now = Clock.now()
  logged = changes.map(change => LoggedEdit {
    revision: change.revision,
    version,
    entry_id: change.entry_id,
    old_prefix: change.before?.prefix,
    old_chute: change.before?.chute,
    new_prefix: change.after?.prefix,
    new_chute: change.after?.chute,
    edited_by: editor.id,
    edited_at: now,
  })

  _ = tx.insert_all(Edits.rows(), logged)
}

// The open batch is listed as part of the draft, at this head's revision.
pub fn list_open(edit tx: Tx, head: Head, wanted: PageRequest) -> PlanPage<LoggedEdit> {
  list(edit tx, head.next_version(), PlanId.of_draft(head.revision), wanted)
}

pub fn list_approved(edit tx: Tx, version: Int, wanted: PageRequest) -> PlanPage<LoggedEdit> {
  list(edit tx, version, PlanId.of_version(version), wanted)
}

fn list(edit tx: Tx, batch: Int, plan_id: PlanId, wanted: PageRequest) -> PlanPage<LoggedEdit> {
  listing = Listing { name: "edits", plan_id }
  listing.page(wanted, by_revision => {
    tx.page<LoggedEdit>(Edits.rows().where("version = {batch}"), "revision", by_revision)
  })
}

pub fn delete_open(edit tx: Tx, _: Supervisor, head: Head) {
  tx.execute("delete from {Edits.rows()} where version = {head.next_version()}")
}
