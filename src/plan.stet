// A sort plan: which entry decides a code's chute, and when entries conflict.
import json { Json }
import sql { Row }
import ./postal { Code, PrefixRange }

// These characters need no quoting, and can't call a function in a spreadsheet that opens an
// export.
pub type Chute = Text
  where 1 <= it.size <= 32 and it.bytes.all(c => c.is_letter() or c.is_digit() or c == '-'),
    "must be 1 to 32 letters, digits or hyphens"

pub data Entry is Json, Row { prefix: PrefixRange, chute: Chute }

// The keys are the entries' ids, which rise as entries are added.
pub type Plan = Map<Int, Entry>

// An entry as it's stored and shown.
pub data NumberedEntry is Json, Row { id: Int, prefix: PrefixRange, chute: Chute }

pub fn Entry.numbered(self, id: Int) -> NumberedEntry {
  NumberedEntry { id, prefix: @prefix, chute: @chute }
}

pub spec fn holds(plan: Plan, row: NumberedEntry) -> Bool {
  plan.get(row.id) is some(entry) and entry.prefix == row.prefix and entry.chute == row.chute
}

pub fn from_rows(rows: [NumberedEntry]) -> Plan {
  claim if rows.all_distinct(row => row.id) {
    result.size == rows.size and every row in rows { holds(result, row) }
  }

  Map.of(rows, row => (row.id, Entry { prefix: row.prefix, chute: row.chute }))
}

// ## Ambiguity

pub spec fn disagree(a: Entry, b: Entry, code: Code) -> Bool {
  a.prefix.length == b.prefix.length
    and a.prefix.matches(code)
    and b.prefix.matches(code)
    and a.chute != b.chute
}

pub spec fn is_unambiguous(plan: Plan) -> Bool {
  every _, a in plan {
    every _, b in plan {
      every code: Code { not disagree(a, b, code) }
    }
  }
}

// Returns a code that the two entries would send to different chutes, with neither being longer.
pub fn Entry.conflict_with(self, other: Entry) -> Code? {
  claim if result is some(code) { disagree(self, other, code) }
  claim if result is none {
    every code: Code { not disagree(self, other, code) }
  }

  code = try @prefix.tie_with(other.prefix)
  if @chute == other.chute { none } else { code }
}

// ## Routing

// The spec's rule, for a code as it's typed: `row` is the plan's longest entry that the code begins
// with, and the oldest of those.
pub spec fn decides(plan: Plan, row: NumberedEntry, typed: [u8]) -> Bool {
  holds(plan, row) and row.prefix.begins(typed) and every id, other in plan {
    if other.prefix.begins(typed) {
      other.prefix.length < row.prefix.length
        or (other.prefix.length == row.prefix.length and row.id <= id)
    }
  }
}

// Returns the id of the longest entry that matches. If several are as long, it's the oldest.
pub fn deciding_id(plan: Plan, code: Code) -> Int? {
  claim (result is none) == every _, entry in plan { not entry.prefix.matches(code) }
  claim if result is some(id) { plan.has(id) and plan[id].prefix.matches(code) }
  claim if result is some(id) {
    every other_id, other in plan {
      if other.prefix.matches(code) {
        other.prefix.length < plan[id].prefix.length
          or (other.prefix.length == plan[id].prefix.length and id <= other_id)
      }
    }
  }

  // No parcel's chute hangs on which of two entries happened to be picked.
  claim if is_unambiguous(plan) and result is some(id) {
    every _, other in plan {
      if other.prefix.matches(code) and other.chute != plan[id].chute {
        other.prefix.length < plan[id].prefix.length
      }
    }
  }

  claim if has_default(plan) { result is not none }

  var best: (Int, Int)? = none
  for id, entry in plan {
    invariant if best is some((best_id, best_length)) {
      plan.get(best_id) is some(it) and it.prefix.length == best_length and it.prefix.matches(code)
    }

    invariant every seen_id, seen in plan {
      if not _rest.has(seen_id) and seen.prefix.matches(code) {
        best is some((best_id, best_length))
          and (seen.prefix.length < best_length
            or (seen.prefix.length == best_length and best_id <= seen_id))
      }
    }

    if not entry.prefix.matches(code) { continue }
    length = entry.prefix.length
    if best is some((best_id, best_length)) {
      if length < best_length or (length == best_length and best_id < id) { continue }
    }

    best = (id, length)
  }

  best?.0
}

// The chute that a lookup gives.
pub spec fn chute_of(plan: Plan, code: Code) -> Chute? {
  plan.get(try deciding_id(plan, code))?.chute
}

pub fn has_default(plan: Plan) -> Bool { plan.any((_, entry) => entry.prefix.length == 0) }

// ## Checking a whole plan

// Each length has its own stretch of one line, so only ranges of the same length can overlap on it.
fn Entry.start(self) -> Int { @prefix.length * postal.code_count + @prefix.first }
fn Entry.end(self) -> Int { @prefix.length * postal.code_count + @prefix.last }

spec fn clash(a: Entry, b: Entry) -> Bool {
  a.start() <= b.end() and b.start() <= a.end() and a.chute != b.chute
}

// This runs before every save, so it doesn't compare every pair. The earlier entries that overlap
// an entry all cover its start, and so agree with each other. It's enough to compare with the one
// that reaches furthest.
pub fn check_unambiguous(plan: Plan) -> Bool {
  claim result == is_unambiguous(plan)

  var entries = plan.values()
  entries.sort_by_int(entry => entry.start())
  var furthest = 0
  for at, entry in entries {
    invariant furthest == 0 or 0 < furthest < at
    invariant every i in 0..at { entries[i].end() <= entries[furthest].end() }
    invariant every i in 0..at {
      every j in 0..at { not clash(entries[i], entries[j]) }
    }

    if entry.conflict_with(entries[furthest]) is not none { return false }
    if entry.end() > entries[furthest].end() { furthest = at }
  }

  true
}
