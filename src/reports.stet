// Anyone who's signed in sees what the draft or a version does to parcels. Each page is worked out
// in one query's transaction, which sees the database as it was at one moment.
import json { Json }
import server/db { Tx }
import server/http { SignedIn }
import server/verbs { Verbs }
import ./draft_routes { Paging }
import ./draft_store
import ./idle
import ./pages
import ./plan { NumberedEntry, Plan }
import ./versions

pub fn add_routes(edit router: http.Router<Text>) {
  router.with(draft_routes.whole_plan, group => {
    group.query("GET /draft/idle", idle_in_draft)
    group.query("GET /versions/:version/idle", idle_in_version)
  })
}

// The plan that a report is about. Only the draft has a revision.
data Subject { entries: Plan, revision: Int? }

fn read_draft(edit tx: Tx) -> Subject {
  head = draft_store.head(edit tx)
  Subject { entries: draft_store.read_plan(edit tx), revision: head.revision }
}

fn read_version(edit tx: Tx, name: Str) -> Subject {
  number = versions.find(edit tx, name).number
  Subject { entries: versions.read_plan(edit tx, number), revision: none }
}

// ## Idle entries

data IdlePage is Json { revision: Int?, items: List<NumberedEntry>, next: Text? }

fn idle_page(subject: Subject, paging: Paging) -> IdlePage {
  rows = idle.entries(subject.entries)
  page = pages.of("idle", rows, paging.page(), row => row.id, key => key.to_int())
  IdlePage { revision: subject.revision, items: page.items, next: page.next }
}

fn idle_in_draft(_: SignedIn<Text>, edit tx: Tx, paging: Paging) -> IdlePage {
  idle_page(read_draft(edit tx), paging)
}

fn idle_in_version(_: SignedIn<Text>, edit tx: Tx, version: Str, paging: Paging) -> IdlePage {
  idle_page(read_version(edit tx, version), paging)
}
