import ./plan { Entry, deciding_id }
import ./postal { Code, PrefixRange }

// Reads the file as a sorter would, and returns the id and the chute of the first row that matches.
fn first_match(file: Str, code: Str) -> (Int, Text)? {
  for line in file.lines()[1..] {
    [id, first, last, chute] = line.split(',').list() else panic("a row has four cells")
    if first <= code[..first.size] <= last { return (try id.to_int(), chute) }
  }

  none
}

type Lane = north | south | east

test "the first row that matches a code is the entry that decides it" (
  ranges: List<(PrefixRange, Lane)>,
  code: Code,
) {
  // The ids fall, so that the file's order can't come from the Map's.
  var entries = Plan()
  for at, (prefix, lane) in ranges {
    entries[ranges.size - at] = Entry { prefix, chute: lane.name }
  }

  var sheet = write(entries)
  expect first_match(sheet.take_text(), code.zero_pad(5))
    == deciding_id(entries, code).map(id => (id, entries[id].chute))
}
