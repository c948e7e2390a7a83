// What a plan sends to each chute, beside what its base does.
import json { Json }
import ./plan { Chute, Plan }
import ./postal { code_count }
import ./sweep

// It's `new` if no entry of the base names it, whether or not any code reached it there.
pub data Tally is Json { chute: Chute, codes: Int, gained: Int, lost: Int, new: Bool }

// Returns a tally for each chute that an entry of either plan names, in ASCII order.
pub fn compare(base: Plan, plan: Plan) -> List<Tally> {
  (before, after) = (sweep.chutes(base), sweep.chutes(plan))
  var codes = Map<Chute, Int>(), gained = Map<Chute, Int>(), lost = Map<Chute, Int>()
  for code in 0..code_count {
    (from, to) = (before[code], after[code])
    if to is some(chute) { codes.increment(chute) }
    if from == to { continue }
    if to is some(chute) { gained.increment(chute) }
    if from is some(chute) { lost.increment(chute) }
  }

  known = named_in(base)
  known.union(named_in(plan)).keys().sorted().map(chute => Tally {
    chute,
    codes: codes.get(chute) else 0,
    gained: gained.get(chute) else 0,
    lost: lost.get(chute) else 0,
    new: not known.has(chute),
  })
}

fn named_in(plan: Plan) -> Set<Chute> { Set.of(plan.map((_, entry) => entry.chute)) }
