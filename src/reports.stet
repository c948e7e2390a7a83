// Anyone who's signed in sees what the draft or a version does to parcels. Each page is worked out
// in one query's transaction, which sees the database as it was at one moment.
import format { Flat }
import json { Json }
import server/db { Tx }
import server/http { SignedIn }
import server/verbs { Verbs }
import ./chutes { Tally }
import ./draft_store
import ./idle
import ./moves { Run }
import ./pages { Listing, PlanId, PlanPage }
import ./plan { Chute, NumberedEntry, Plan }
import ./postal { code_text }
import ./request_limits { Paging, whole_plan }
import ./versions

pub fn add_routes(edit router: http.Router<Text>) {
  router.with(whole_plan, group => {
    group.query("GET /draft/moves", moves_in_draft)
    group.query("GET /versions/:version/moves", moves_in_version)
    group.query("GET /draft/chutes", chutes_in_draft)
    group.query("GET /versions/:version/chutes", chutes_in_version)
    group.query("GET /draft/idle", idle_in_draft)
    group.query("GET /versions/:version/idle", idle_in_version)
  })
}

// The plan that a report is about, and the version that it's compared with unless `since` is given.
data Subject { entries: Plan, plan_id: PlanId, base: Int? }

fn read_draft(edit tx: Tx) -> Subject {
  head = draft_store.head(edit tx)
  Subject {
    entries: draft_store.read_plan(edit tx),
    plan_id: PlanId.of_draft(head.revision),
    base: head.base(),
  }
}

fn read_version(edit tx: Tx, name: Str) -> Subject {
  version = versions.find(edit tx, name)
  Subject {
    entries: versions.read_plan(edit tx, version.number),
    plan_id: PlanId.of_version(version.number),
    base: version.base(),
  }
}

// An empty `since` or `chute` is refused. Ignoring it would answer another question.
data Since { since: Text? }
Since is http.Query { null_is_none = false }

// The list called `name`, which compares this plan with the base that's wanted.
fn Subject.comparison(self, edit tx: Tx, name: Str, wanted: Since) -> Listing {
  base: Int? = if wanted.since is some(since) {
    versions.find(edit tx, since).number
  } else {
    @base
  }

  Listing { name, plan_id: @plan_id, base }
}

// How a page of moves or of chutes begins. `since` is the base's number, or null if there's none.
data Heading { plan_id: Flat<PlanId>, since: Int? }
Heading is Json { writes_null = true }

fn heading_of(listing: Listing) -> Flat<Heading> {
  Flat(Heading { plan_id: Flat(listing.plan_id), since: listing.base })
}

// ## Moves

data Filter { chute: Chute? }
Filter is http.Query { null_is_none = false }

data ShownRun { first: Text, last: Text, from: Chute?, to: Chute? }
ShownRun is Json { writes_null = true }

fn show_run(run: Run) -> ShownRun {
  ShownRun { first: code_text(run.first), last: code_text(run.last), from: run.from, to: run.to }
}

data MovesPage is Json { heading: Flat<Heading>, moved: Int, items: List<ShownRun>, next: Text? }

fn moves_page(
  edit tx: Tx,
  subject: Subject,
  since: Since,
  filter: Filter,
  paging: Paging,
) -> MovesPage {
  // Every page counts the codes of all the pages.
  claim if succeeds {
    last versions.read_base returned compared
      and result.moved == moves.moved(compared, subject.entries, filter.chute)
  }

  listing = subject.comparison(edit tx, "moves", since)
  base = versions.read_base(edit tx, listing.base)
  runs = moves.between(base, subject.entries, filter.chute)
  page = listing.page_of(runs, paging.page(), run => Int(run.last), key => key.to_int())
  MovesPage {
    heading: heading_of(listing),
    moved: moves.count(runs),
    items: page.items.map(show_run),
    next: page.next,
  }
}

fn moves_in_draft(
  _: SignedIn<Text>,
  edit tx: Tx,
  since: Since,
  filter: Filter,
  paging: Paging,
) -> MovesPage {
  subject = read_draft(edit tx)
  moves_page(edit tx, subject, since, filter, paging)
}

fn moves_in_version(
  _: SignedIn<Text>,
  edit tx: Tx,
  version: Str,
  since: Since,
  filter: Filter,
  paging: Paging,
) -> MovesPage {
  subject = read_version(edit tx, version)
  moves_page(edit tx, subject, since, filter, paging)
}

// ## Chutes

data ChutesPage is Json { heading: Flat<Heading>, items: List<Tally>, next: Text? }

fn chutes_page(edit tx: Tx, subject: Subject, since: Since, paging: Paging) -> ChutesPage {
  listing = subject.comparison(edit tx, "chutes", since)
  base = versions.read_base(edit tx, listing.base)
  tallies = chutes.compare(base, subject.entries)
  page = listing.page_of(tallies, paging.page(), tally => tally.chute, key => Chute.of(key))
  ChutesPage { heading: heading_of(listing), items: page.items, next: page.next }
}

fn chutes_in_draft(_: SignedIn<Text>, edit tx: Tx, since: Since, paging: Paging) -> ChutesPage {
  subject = read_draft(edit tx)
  chutes_page(edit tx, subject, since, paging)
}

fn chutes_in_version(
  _: SignedIn<Text>,
  edit tx: Tx,
  version: Str,
  since: Since,
  paging: Paging,
) -> ChutesPage {
  subject = read_version(edit tx, version)
  chutes_page(edit tx, subject, since, paging)
}

// ## Idle entries

type IdlePage = PlanPage<NumberedEntry>

fn idle_page(subject: Subject, paging: Paging) -> IdlePage {
  listing = Listing { name: "idle", plan_id: subject.plan_id }
  listing.page_of(idle.entries(subject.entries), paging.page(), row => row.id, key => key.to_int())
}

fn idle_in_draft(_: SignedIn<Text>, edit tx: Tx, paging: Paging) -> IdlePage {
  idle_page(read_draft(edit tx), paging)
}

fn idle_in_version(_: SignedIn<Text>, edit tx: Tx, version: Str, paging: Paging) -> IdlePage {
  idle_page(read_version(edit tx, version), paging)
}
