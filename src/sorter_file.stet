// The file that the sorter loads.
import csv
import ./plan { NumberedEntry, Plan, decides, holds }
import ./postal

// The longest prefixes come first, and then the oldest entries. So the first row that matches a
// code is the entry that decides it, and the default is the last row.
fn rows(entries: Plan) -> List<NumberedEntry> {
  claim result.size == entries.size
  claim every row in result { holds(entries, row) }
  claim every id, _ in entries {
    any row in result { row.id == id }
  }

  claim every typed: Text {
    if result.find_where(row => row.prefix.begins(typed)) is some(at) {
      decides(entries, result[at], typed)
    } else {
      every _, entry in entries { not entry.prefix.begins(typed) }
    }
  }

  entries.map((id, entry) => entry.numbered(id)).sorted_by(row => (-row.prefix.length, row.id))
}

spec fn spells(cell: [u8], number: Int, length: Int) -> Bool {
  cell.size == length and postal.is_digits(cell) and value_of_digits(cell, 10) == number
}

fn cells(row: NumberedEntry) -> List<Text> {
  claim never panics
  claim result.size == 4 and result[0] == signed_decimal(row.id) and result[3] == row.chute

  // The sorter learns a prefix's length from its cells, so they keep their leading zeros.
  claim spells(result[1], row.prefix.first, row.prefix.length)
  claim spells(result[2], row.prefix.last, row.prefix.length)

  ["{row.id}", row.prefix.first_text(), row.prefix.last_text(), row.chute]
}

const header: List<Text> = ["entry", "first_prefix", "last_prefix", "chute"]

pub fn write(entries: Plan) -> csv.Writer {
  // The text reads back as the header and those rows, in their order, with nothing else.
  claim csv.is_written_table(result.pending_text(), [header] + rows(entries).map(cells), ',', false)

  listed = rows(entries)
  spec table = [header] + listed.map(cells)
  var sheet = csv.Writer.for_programs(',')
  sheet.write_row(header)
  proof csv.written_table_grows(sheet.pending_text(), "", table, 0, sheet)
  for at, row in listed {
    // The text so far is the header and the rows before this one.
    invariant csv.is_written_table(sheet.pending_text(), table[..at + 1], ',', false)

    spec before = sheet.pending_text()
    sheet.write_row(cells(row))
    proof csv.written_table_grows(sheet.pending_text(), before, table, at + 1, sheet)
  }

  sheet
}
