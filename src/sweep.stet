// Looks up every code at once. A lookup reads the whole plan, and so does painting each entry onto
// its codes if the entries are wide, so either would take billions of steps on the largest one.
import ./plan { Chute, Plan, chute_of, deciding_id }
import ./postal { Code, code_count }

// An entry, with the first and the last code that it matches.
data Span { id: Int, length: Int, first: Int, last: Int }

fn outranks(a: Span, b: Span) -> Bool {
  a.length > b.length or (a.length == b.length and a.id < b.id)
}

spec fn is_span_of(plan: Plan, span: Span) -> Bool {
  plan.get(span.id) is some(entry) and span.length == entry.prefix.length and every code: Code {
    entry.prefix.matches(code) == (span.first <= code <= span.last)
  }
}

// Returns the entries in the order of their first codes.
fn spans_of(plan: Plan) -> List<Span> {
  claim every span in result { is_span_of(plan, span) }
  claim every id, _ in plan {
    any span in result { span.id == id }
  }

  claim every i, a in result {
    every j, b in result { i > j or a.first <= b.first }
  }

  var spans = plan.map((id, entry) => {
    (first, last) = entry.prefix.codes()
    Span { id, length: entry.prefix.length, first, last }
  })

  spans.sort_by_int(span => span.first)
  spans
}

// Returns the id of the entry that decides each code, indexed by the code.
pub fn deciding_ids(plan: Plan) -> List<Int?> {
  claim result.size == code_count
  claim every code: Code { result[code] == deciding_id(plan, code) }

  spans = spans_of(plan)
  var ids = List<Int?>(), open = Heap<Span>(), started = 0
  for code in 0..code_count {
    invariant 0 <= started <= spans.size and is_heap(open.items(), outranks)
    invariant every span in open.items() { is_span_of(plan, span) and span.first <= code }
    invariant every i in 0..started { spans[i].last < code or open.items().has(spans[i]) }
    invariant ids.size == code
    invariant every done: Code {
      if done < code { ids[done] == deciding_id(plan, done) }
    }

    while started < spans.size and spans[started].first <= code {
      invariant every i in 0..started { spans[i].last < code or open.items().has(spans[i]) }

      open.push(spans[started], outranks)
      started += 1
    }

    // A span that has ended stays in the heap until it gets to the top.
    while open.peek() is some(top) and top.last < code {
      invariant every span in open.items() { is_span_of(plan, span) and span.first <= code }

      open.pop(outranks)
    }

    prove every span in spans {
      if span.first <= code <= span.last { open.items().has(span) }
    }

    prove if open.peek() is some(top) {
      every span in open.items() { not outranks(span, top) }
    }

    prove open.peek()?.id == deciding_id(plan, code)
    ids.push(open.peek()?.id)
  }

  ids
}

// Returns each code's chute, indexed by the code.
pub fn chutes(plan: Plan) -> List<Chute?> {
  claim result.size == code_count
  claim every code: Code { result[code] == chute_of(plan, code) }

  deciding_ids(plan).map(decider => decider.map(id => plan[id].chute))
}
