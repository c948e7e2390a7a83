// Looks up every code at once. A lookup reads the whole plan, and so does painting each entry onto
// its codes if the entries are wide, so either would take billions of steps on the largest one.
import ./plan { Chute, Plan }
import ./postal { code_count }

// An entry, with the first and the last code that it matches.
data Span { id: Int, length: Int, first: Int, last: Int }

fn outranks(a: Span, b: Span) -> Bool {
  a.length > b.length or (a.length == b.length and a.id < b.id)
}

// Returns the entries in the order of their first codes.
fn spans_of(plan: Plan) -> List<Span> {
  var spans = plan.map((id, entry) => {
    (first, last) = entry.prefix.codes()
    Span { id, length: entry.prefix.length, first, last }
  })

  spans.sort_by_int(span => span.first)
  spans
}

// Returns the id of the entry that decides each code, indexed by the code.
pub fn deciding_ids(plan: Plan) -> List<Int?> {
  spans = spans_of(plan)
  var ids = List<Int?>(), open = Heap<Span>(), started = 0
  for code in 0..code_count {
    while started < spans.size and spans[started].first <= code {
      open.push(spans[started], outranks)
      started += 1
    }

    // A span that has ended stays in the heap until it gets to the top.
    while open.peek() is some(top) and top.last < code { open.pop(outranks) }
    ids.push(open.peek()?.id)
  }

  ids
}

// Returns each code's chute, indexed by the code.
pub fn chutes(plan: Plan) -> List<Chute?> {
  deciding_ids(plan).map(decider => decider.map(id => plan[id].chute))
}
