// The file that the sorter loads.
import csv
import ./plan { Plan }

// The longest prefixes come first, and then the oldest entries. So the first row that matches a
// code is the entry that decides it, and the default is the last row.
pub fn write(entries: Plan) -> csv.Writer {
  var sheet = csv.Writer.for_programs(',')
  sheet.write_row(["entry", "first_prefix", "last_prefix", "chute"])
  for id in entries.keys().sorted_by(id => (-entries[id].prefix.length, id)) {
    entry = entries[id]
    sheet.write_row(["{id}", entry.prefix.first_text(), entry.prefix.last_text(), entry.chute])
  }

  sheet
}
