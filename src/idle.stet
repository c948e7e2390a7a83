// The entries that no lookup gives.
import ./plan { NumberedEntry, Plan, chute_of, deciding_id, has_default, holds }
import ./postal { Code, code_count }
import ./sweep

spec fn is_oldest_default(plan: Plan, id: Int) -> Bool {
  plan.get(id) is some(entry)
    and entry.prefix.length == 0
    and every other_id, other in plan { other.prefix.length > 0 or id <= other_id }
}

// The oldest default is never idle, since approval needs it.
pub spec fn is_idle(plan: Plan, id: Int) -> Bool {
  plan.has(id)
    and not is_oldest_default(plan, id)
    and every code: Code { deciding_id(plan, code) != id }
}

pub fn entries(plan: Plan) -> List<NumberedEntry> {
  claim every row in result { holds(plan, row) and is_idle(plan, row.id) }
  claim every id, _ in plan {
    if is_idle(plan, id) {
      any row in result { row.id == id }
    }
  }

  claim every i in 1..result.size { result[i - 1].id < result[i].id }

  (used, kept) = (used_ids(plan), oldest_default(plan))
  ids = plan.keys().sorted().filter(id => not used.has(id) and kept != id)
  prove every id: Int { ids.has(id) == is_idle(plan, id) }
  prove every i in 1..ids.size { ids[i - 1] < ids[i] }
  ids.map(id => plan[id].numbered(id))
}

fn used_ids(plan: Plan) -> Set<Int> {
  claim every id: Int {
    result.has(id) == any code: Code { deciding_id(plan, code) == id }
  }

  deciders = sweep.deciding_ids(plan)
  var used = Set<Int>()
  for code in 0..code_count {
    invariant every id: Int {
      used.has(id) == any done: Code { done < code and deciding_id(plan, done) == id }
    }

    if deciders[code] is some(id) { used.add(id) }
  }

  used
}

fn oldest_default(plan: Plan) -> Int? {
  claim (result is not none) == has_default(plan)
  claim every id: Int { (result == id) == is_oldest_default(plan, id) }

  plan.keys().filter(id => plan[id].prefix.length == 0).min()
}

// `tidied` is the plan with all of its idle entries removed.
pub proof fn removal_is_harmless(plan: Plan, tidied: Plan) {
  require every id: Int {
    tidied.get(id) == if is_idle(plan, id) { none } else { plan.get(id) }
  }

  claim every code: Code { deciding_id(tidied, code) == deciding_id(plan, code) }
  claim every code: Code { chute_of(tidied, code) == chute_of(plan, code) }
  claim every id: Int { not is_idle(tidied, id) }
  claim has_default(tidied) == has_default(plan)

  prove if oldest_default(plan) is some(id) { tidied.get(id) == plan.get(id) }
}
