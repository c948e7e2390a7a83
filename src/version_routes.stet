// Supervisors decide on the open batch or restore a version, and anyone who's signed in reads the
// versions.
import json { Json }
import server/db { Page, Tx }
import server/http { Created, SignedIn }
import server/sheets
import server/verbs { Verbs }
import ./accounts { Supervisor }
import ./batches { LoggedEdit }
import ./decisions
import ./draft { Head }
import ./draft_store
import ./pages { PlanPage }
import ./plan { Plan }
import ./postal
import ./refusals
import ./request_limits { Paging, whole_plan }
import ./sorter_file
import ./versions { Version }

pub fn add_routes(edit router: http.Router<Text>) {
  router.read("GET /versions", list)
  router.query("GET /versions/:version", show)
  router.query("GET /versions/:version/edits", show_batch)
  router.with(whole_plan, group => {
    group.change("POST /draft/approve", approve)
    group.change("POST /draft/discard", discard)
    group.change("POST /versions/:version/restore", restore)
    group.query("GET /versions/:version/plan.csv", download)
  })
}

type CodeCount = Int where 0 <= it <= postal.code_count
data Approval { revision: Int, moved: CodeCount? }
Approval is Json { null_is_none = false }

// This is read before the draft is locked. The transaction is serializable, so the version is still
// the last by then.
fn read_last_plan(edit tx: Tx) -> Plan {
  // It's the last version's plan, or an empty one before the first approval.
  claim if succeeds {
    last draft_store.head returned head
      and if head.last_version == 0 {
        result.is_empty()
      } else {
        any versions.read_plan(_, number) returned stored {
          number == head.last_version and identical(result, stored)
        }
      }
  }

  head = draft_store.head(edit tx)
  versions.read_base(edit tx, head.base())
}

fn approve(supervisor: Supervisor, edit tx: Tx, seen: Approval) -> Created<Head> {
  // The supervisor approves the revision that they looked at, and a success means that it's saved.
  claim before decisions.approve(_, revision, _, _) { revision == seen.revision }
  claim if succeeds { versions.add returned _ }

  // The number is the supervisor's own, and it's checked against the last version.
  claim before decisions.approve(_, _, compared, expected) {
    expected == seen.moved and last read_last_plan returned stored and identical(compared, stored)
  }

  base = read_last_plan(edit tx)
  (approved, saved) = draft_store.update(edit tx, whole => {
    decisions.approve(edit whole, seen.revision, base, seen.moved) catch reason {
      fail refusals.of_decision(reason)
    }
  })

  versions.add(edit tx, supervisor, approved)
  Created(saved.head)
}

data Seen is Json { revision: Int }

fn discard(supervisor: Supervisor, edit tx: Tx, seen: Seen) -> Head {
  claim before decisions.discard(_, revision, restored) {
    revision == seen.revision
      and last read_last_plan returned stored
      and identical(restored, stored)
  }

  approved = read_last_plan(edit tx)
  (_, saved) = draft_store.update(edit tx, whole => {
    decisions.discard(edit whole, seen.revision, approved) catch reason {
      fail refusals.of_decision(reason)
    }
  })

  batches.delete_open(edit tx, supervisor, saved.head)
  saved.head
}

fn restore(supervisor: Supervisor, edit tx: Tx, version: Str, seen: Approval) -> Created<Head> {
  // The revision and the number of moves are the supervisor's own, and the moves are counted from
  // the last version.
  claim before decisions.restore(_, revision, _, _, compared, expected) {
    revision == seen.revision
      and expected == seen.moved
      and last read_last_plan returned stored
      and identical(compared, stored)
  }

  // The plan is that of the version that was asked for, and a success means that it's saved.
  claim before decisions.restore(_, _, source, entries, _, _) {
    any versions.find(_, name) returned found {
      name == version
        and source == found.number
        and any versions.read_plan(_, read) returned stored {
          read == source and identical(entries, stored)
        }
    }
  }

  claim if succeeds { versions.add returned _ }

  number = versions.find(edit tx, version).number
  earlier = versions.read_plan(edit tx, number)
  base = read_last_plan(edit tx)
  (approved, saved) = draft_store.update(edit tx, whole => {
    decisions.restore(edit whole, seen.revision, number, earlier, base, seen.moved) catch reason {
      fail refusals.of_restore(reason, number)
    }
  })

  versions.add(edit tx, supervisor, approved)
  Created(saved.head)
}

fn list(_: SignedIn<Text>, paging: Paging) -> Page<Version> { versions.list(paging.page()) }

fn show(_: SignedIn<Text>, edit tx: Tx, version: Str) -> Version { versions.find(edit tx, version) }

fn show_batch(
  _: SignedIn<Text>,
  edit tx: Tx,
  version: Str,
  paging: Paging,
) -> PlanPage<LoggedEdit> {
  number = versions.find(edit tx, version).number
  batches.list_approved(edit tx, number, paging.page())
}

fn download(_: SignedIn<Text>, edit tx: Tx, version: Str) -> http.Response {
  number = versions.find(edit tx, version).number
  sheets.download("sort-plan-{number}.csv", sorter_file.write(versions.read_plan(edit tx, number)))
}
