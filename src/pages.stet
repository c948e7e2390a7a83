// Pages the lists of the draft and of the versions. A cursor is good only for the plan and the base
// that its page came from, so a list's pages never mix two plans.
import crc
import error
import json { Json }
import server/db { Page, PageRequest }

// A revision of the draft never comes back, and a version never changes.
pub type PlanId = revision(Int) | version(Int)

// One list of one plan. `base` is the version that the plan is compared with, if any.
pub data Listing { name: Text, plan: PlanId, base: Int? = none }

// It has either a revision or a version.
pub data PlanPage<T> { revision: Int?, version: Int?, items: List<T>, next: Text? }
pub PlanPage<T: Json> is Json

// ## Cursors
// A cursor is "SOURCE.POSITION.CHECKSUM". The checksum covers the list's name too, so one that's
// been altered or is from another list is refused.

fn Listing.source(self) -> Text {
  plan = match @plan {
    :revision(number) => "r{number}"
    :version(number) => "v{number}"
  }

  if @base is some(number) { "{plan}-v{number}" } else { plan }
}

fn Listing.with_checksum(self, body: Str) -> Text { "{body}.{crc.crc32(0, "{@name}:{body}")}" }

fn Listing.cursor(self, position: Str) -> Text { @with_checksum("{@source()}.{position}") }

fn Listing.position(self, cursor: Str) -> Text {
  body = cursor.cut_last('.').0
  if cursor != @with_checksum(body) { fail bad_cursor() }

  (source, position) = body.cut('.')
  if source != @source() {
    fail error.conflict(
      "`after` is from another plan or base. Start again from the first page.",
      code: "plan_changed",
    )
  }

  position else fail bad_cursor()
}

fn bad_cursor() -> error.Error { error.bad_request("`after` isn't a `next` of this list.") }

// ## Pages

// `read` pages by position alone, as `db.page` does. It has to read the plan that this names, so
// for the draft it uses the snapshot that gave the revision.
pub fn Listing.page<T: Owned>(
  self,
  wanted: PageRequest,
  read: fn(PageRequest) -> Page<T> fails error.Error,
) -> PlanPage<T> {
  after: Text? = if wanted.after is some(cursor) { @position(cursor) } else { none }
  Page { items, next } = read(PageRequest { after, limit: wanted.limit })
  PlanPage {
    revision: if @plan is :revision(number) { number } else { none },
    version: if @plan is :version(number) { number } else { none },
    items,
    next: next.map(position => @cursor(position)),
  }
}

// Pages a list that's worked out in memory. `items` are in the rising order of their keys.
pub fn Listing.page_of<T: Copy + Owned, K: Ordered + Shown + Owned>(
  self,
  items: [T],
  wanted: PageRequest,
  key: fn(T) -> K,
  read_key: fn(Str) -> K?,
) -> PlanPage<T> {
  @page(wanted, by_key => {
    var start = 0
    if by_key.after is some(written) {
      shown = read_key(written) else fail bad_cursor()
      start = items.partition_point(item => key(item) <= shown)
    }

    end = min(start + by_key.limit, items.size)
    next: Text? = if end < items.size { "{key(items[end - 1])}" } else { none }
    Page { items: copy items[start..end], next }
  })
}
