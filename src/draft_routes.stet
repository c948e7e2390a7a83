// Staff read and edit the draft.
import json { Json }
import server/db { Tx }
import server/http { SignedIn }
import server/verbs { Verbs }
import ./batches { LoggedEdit }
import ./draft { Edit, Head }
import ./draft_store
import ./pages { Listing, PlanId, PlanPage }
import ./plan { NumberedEntry }
import ./refusals
import ./request_limits { Paging, whole_plan }

pub fn add_routes(edit router: http.Router<Text>) {
  router.query("GET /draft", show)
  router.query("GET /draft/entries", list_entries)
  router.query("GET /draft/edits", show_batch)
  router.with(whole_plan, group => group.change("POST /draft/edits", apply_edits))
}

fn show(_: SignedIn<Text>, edit tx: Tx) -> Head { draft_store.head(edit tx) }

fn list_entries(_: SignedIn<Text>, edit tx: Tx, paging: Paging) -> PlanPage<NumberedEntry> {
  plan_id = PlanId.of_draft(draft_store.head(edit tx).revision)
  listing = Listing { name: "entries", plan_id }
  listing.page(paging.page(), wanted => tx.page<NumberedEntry>(draft_store.entries(), "id", wanted))
}

// The revision is read along with the edits, so approving it approves just those.
fn show_batch(_: SignedIn<Text>, edit tx: Tx, paging: Paging) -> PlanPage<LoggedEdit> {
  head = draft_store.head(edit tx)
  batches.list_open(edit tx, head, paging.page())
}

type EditList = List<Edit> where 1 <= it.size <= 1000, "must have 1 to 1000 edits"
data NewEdits is Json { edits: EditList }
data Applied is Json { revision: Int, entry_ids: List<Int> }

fn apply_edits(editor: SignedIn<Text>, edit tx: Tx, new: NewEdits) -> Applied {
  (changes, saved) = draft_store.update(edit tx, whole => {
    whole.apply_all(new.edits) catch refused { fail refusals.of_edit(refused, whole.head) }
  })

  batches.record(edit tx, editor, saved.head.next_version(), changes)
  Applied { revision: saved.head.revision, entry_ids: changes.map(change => change.entry_id) }
}
