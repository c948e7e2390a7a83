// Pages a list that's worked out in memory, as `db.page` does one that's stored.
import crc
import error
import server/db { Page, PageRequest }

// It has the last key that was shown, and a checksum, so that one that's been altered or is from
// another list is refused.
pub fn cursor(list_name: Str, key: Str) -> Text { "{key}.{crc.crc32(0, "{list_name} {key}")}" }

// `items` are in the rising order of their keys.
pub fn of<T: Copy + Owned, K: Ordered + Shown + Owned>(
  name: Str,
  items: [T],
  wanted: PageRequest,
  key: fn(T) -> K,
  read_key: fn(Str) -> K?,
) -> Page<T> {
  var start = 0
  if wanted.after is some(after) {
    written = after.cut('.').0
    if after != cursor(name, written) { fail bad_cursor() }
    shown = read_key(written) else fail bad_cursor()
    start = items.partition_point(item => key(item) <= shown)
  }

  end = min(start + wanted.limit, items.size)
  next: Text? = if end < items.size { cursor(name, "{key(items[end - 1])}") } else { none }
  Page { items: copy items[start..end], next }
}

fn bad_cursor() -> error.Error { error.bad_request("`after` isn't a `next` of this list.") }
