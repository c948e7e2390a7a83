// The codes whose chutes differ between a base and a plan.
import ./plan { Chute, Plan }
import ./postal { Code, code_count }
import ./sweep

// The codes from `first` to `last` all go to `from` in the base, and to `to` in the plan.
pub data Run { first: Code, last: Code, from: Chute?, to: Chute? }

// Returns the runs of codes that move, in rising order. Each is as long as it can be.
pub fn between(base: Plan, plan: Plan) -> List<Run> {
  (before, after) = (sweep.chutes(base), sweep.chutes(plan))
  var runs = List<Run>()
  for code in 0..code_count {
    (from, to) = (before[code], after[code])
    if from == to { continue }
    if runs.last() is some(run) and run.last == code - 1 and run.from == from and run.to == to {
      runs[runs.size - 1].last = code
    } else {
      runs.push(Run { first: code, last: code, from, to })
    }
  }

  runs
}

pub fn touching(runs: [Run], chute: Chute) -> List<Run> {
  runs.filter(run => run.from == chute or run.to == chute)
}

pub fn count(runs: [Run]) -> Int { runs.sum(run => run.last - run.first + 1) }
