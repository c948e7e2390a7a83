// Pages the lists of the draft and of the versions. A cursor is good only for the plan and the base
// that its page came from, so a list's pages never mix two plans.
import crc
import error
import format { Flat }
import json { Json }
import server/db { Page, PageRequest }

// Names one plan for good, since a revision of the draft never comes back, and a version never
// changes. It isn't a variant, because a page has to show it as a plain `revision` or `version`.
pub type PlanId { revision: Int? = none, version: Int? = none }
  where (revision is none) != (version is none)

pub PlanId is Json

pub fn PlanId.of_draft(revision: Int) -> PlanId { PlanId { revision } }
pub fn PlanId.of_version(version: Int) -> PlanId { PlanId { version } }

// One list of one plan. `base` is the version that the plan is compared with, if any.
pub data Listing { name: Text, plan_id: PlanId, base: Int? = none }

pub data PlanPage<T> { plan_id: Flat<PlanId>, items: List<T>, next: Text? }
pub PlanPage<T: Json> is Json

// ## Cursors
// A cursor is "SOURCE.POSITION.CHECKSUM". The checksum covers the list's name too, so one that's
// been altered or is from another list is refused.

fn PlanId.label(self) -> Text {
  if @revision is some(number) { return "r{number}" }
  number = @version else panic("a plan that isn't the draft is a version")
  "v{number}"
}

fn Listing.source(self) -> Text {
  if @base is some(number) { "{@plan_id.label()}-v{number}" } else { @plan_id.label() }
}

fn Listing.with_checksum(self, body: Str) -> Text { "{body}.{crc.crc32(0, "{@name}:{body}")}" }

fn Listing.cursor(self, position: Str) -> Text { @with_checksum("{@source()}.{position}") }

fn Listing.position(self, cursor: Str) -> Text {
  body = cursor.cut_last('.').0
  if cursor != @with_checksum(body) { fail bad_cursor() }

  (source, position) = body.cut('.')
  if source != @source() {
    fail error.conflict(
      "`after` is from another plan or base. Start again from the first page.",
      code: "plan_changed",
    )
  }

  position else fail bad_cursor()
}

fn bad_cursor() -> error.Error { error.bad_request("`after` isn't a `next` of this list.") }

// ## Pages

// `read` pages by position alone, as `db.page` does. It has to read the plan that this names, so
// for the draft it uses the snapshot that gave the revision.
pub fn Listing.page<T: Owned>(
  self,
  wanted: PageRequest,
  read: fn(PageRequest) -> Page<T> fails error.Error,
) -> PlanPage<T> {
  after: Text? = if wanted.after is some(cursor) { @position(cursor) } else { none }
  Page { items, next } = read(PageRequest { after, limit: wanted.limit })
  PlanPage { plan_id: Flat(@plan_id), items, next: next.map(position => @cursor(position)) }
}

// Pages a list that's worked out in memory. `items` are in the rising order of their keys.
pub fn Listing.page_of<T: Copy + Owned, K: Ordered + Shown + Owned>(
  self,
  items: [T],
  wanted: PageRequest,
  key: fn(T) -> K,
  read_key: fn(Str) -> K?,
) -> PlanPage<T> {
  @page(wanted, by_key => {
    var start = 0
    if by_key.after is some(written) {
      shown = read_key(written) else fail bad_cursor()
      start = items.partition_point(item => key(item) <= shown)
    }

    end = min(start + by_key.limit, items.size)
    next: Text? = if end < items.size { "{key(items[end - 1])}" } else { none }
    Page { items: copy items[start..end], next }
  })
}
