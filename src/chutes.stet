// What a plan sends to each chute, beside what its base does.
import json { Json }
import ./plan { Chute, Plan, chute_of }
import ./postal { Code, code_count }
import ./sweep

// It's `new` if no entry of the base names it, whether or not any code reached it there.
pub data Tally is Json { chute: Chute, codes: Int, gained: Int, lost: Int, new: Bool }

spec fn names(plan: Plan, chute: Chute) -> Bool {
  any _, entry in plan { entry.chute == chute }
}

// How many of the codes below `end` reach the chute.
spec fn reaching(plan: Plan, chute: Chute, end: Int) -> Int {
  range_list(0, end).count(n => Code.of(n) is some(code) and chute_of(plan, code) == chute)
}

// How many of them reach it in `plan`, and don't in `other`.
spec fn reaching_only(plan: Plan, other: Plan, chute: Chute, end: Int) -> Int {
  range_list(0, end).count(
    n => Code.of(n) is some(code)
      and chute_of(plan, code) == chute
      and chute_of(other, code) != chute
  )
}

// Returns a tally for each chute that an entry of either plan names, in ASCII order.
pub fn compare(base: Plan, plan: Plan) -> List<Tally> {
  claim every chute: Chute {
    (names(base, chute) or names(plan, chute)) == any tally in result { tally.chute == chute }
  }

  claim every i in 1..result.size { result[i - 1].chute < result[i].chute }
  claim every tally in result {
    tally.codes == reaching(plan, tally.chute, code_count)
      and tally.gained == reaching_only(plan, base, tally.chute, code_count)
      and tally.lost == reaching_only(base, plan, tally.chute, code_count)
      and tally.new == not names(base, tally.chute)
  }

  (before, after) = (sweep.chutes(base), sweep.chutes(plan))
  var codes = Map<Chute, Int>(), gained = Map<Chute, Int>(), lost = Map<Chute, Int>()
  for code in 0..code_count {
    invariant every chute: Chute { (codes.get(chute) else 0) == reaching(plan, chute, code) }
    invariant every chute: Chute {
      (gained.get(chute) else 0) == reaching_only(plan, base, chute, code)
    }

    invariant every chute: Chute {
      (lost.get(chute) else 0) == reaching_only(base, plan, chute, code)
    }

    (from, to) = (before[code], after[code])
    if to is some(chute) { codes.increment(chute) }
    if from == to { continue }
    if to is some(chute) { gained.increment(chute) }
    if from is some(chute) { lost.increment(chute) }
  }

  known = named_in(base)
  listed = in_order(known.union(named_in(plan)))
  listed.map(chute => Tally {
    chute,
    codes: codes.get(chute) else 0,
    gained: gained.get(chute) else 0,
    lost: lost.get(chute) else 0,
    new: not known.has(chute),
  })
}

fn named_in(plan: Plan) -> Set<Chute> {
  claim every chute: Chute { result.has(chute) == names(plan, chute) }

  Set.of(plan.map((_, entry) => entry.chute))
}

fn in_order(chutes: Set<Chute>) -> List<Chute> {
  claim every chute: Chute { result.has(chute) == chutes.has(chute) }
  claim every i in 1..result.size { result[i - 1] < result[i] }

  chutes.keys().sorted()
}
