// Pages a list that's worked out in memory, as `db.page` does one that's stored.
import error
import server/db { Page, PageRequest }

// `items` are in the rising order of their keys. A cursor has the list's name and the last key that
// was shown, so one from another list is refused.
pub fn of<T: Copy + Owned, K: Ordered + Shown + Owned>(
  name: Str,
  items: [T],
  wanted: PageRequest,
  key: fn(T) -> K,
  read_key: fn(Str) -> K?,
) -> Page<T> {
  var start = 0
  if wanted.after is some(cursor) {
    shown = read_key(cursor.strip_prefix("{name}.") else fail bad_cursor()) else fail bad_cursor()
    start = items.partition_point(item => key(item) <= shown)
  }

  end = min(start + wanted.limit, items.size)
  next: Text? = if end < items.size { "{name}.{key(items[end - 1])}" } else { none }
  Page { items: copy items[start..end], next }
}

fn bad_cursor() -> error.Error { error.bad_request("`after` isn't a `next` of this list.") }
