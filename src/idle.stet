// The entries that no lookup gives.
import ./plan { NumberedEntry, Plan }
import ./sweep

// Returns them in the order of their ids. The oldest default is left out, since approval needs it.
pub fn entries(plan: Plan) -> List<NumberedEntry> {
  var used = Set<Int>()
  for decider in sweep.deciding_ids(plan) {
    if decider is some(id) { used.add(id) }
  }

  rows = plan.map((id, entry) => entry.numbered(id)).sorted_by(row => row.id)
  oldest_default = rows.first_where(row => row.prefix.length == 0)?.id
  rows.filter(row => not used.has(row.id) and oldest_default != row.id)
}
