// The codes whose chutes differ between a base and a plan.
import ./plan { Chute, Plan, chute_of }
import ./postal { Code, code_count }
import ./sweep

// The codes from `first` to `last` all go to `from` in the base, and to `to` in the plan.
pub data Run { first: Code, last: Code, from: Chute?, to: Chute? }

// The code's lookups differ in chute. If `only` is given, one of them is that chute.
pub spec fn is_move(base: Plan, plan: Plan, only: Chute?, code: Code) -> Bool {
  (from, to) = (chute_of(base, code), chute_of(plan, code))
  from != to and (only is none or from == only or to == only)
}

// How many codes move.
pub spec fn moved(base: Plan, plan: Plan, only: Chute?) -> Int {
  moved_below(base, plan, only, code_count)
}

spec fn moved_below(base: Plan, plan: Plan, only: Chute?, end: Int) -> Int {
  range_list(0, end).count(n => Code.of(n) is some(code) and is_move(base, plan, only, code))
}

spec fn is_true_of(base: Plan, plan: Plan, only: Chute?, run: Run) -> Bool {
  run.first <= run.last and every code: Code {
    if run.first <= code <= run.last {
      is_move(base, plan, only, code)
        and run.from == chute_of(base, code)
        and run.to == chute_of(plan, code)
    }
  }
}

// `b` comes after `a`, and the two couldn't be one run.
spec fn is_apart(a: Run, b: Run) -> Bool {
  a.last < b.first and (a.last + 1 < b.first or a.from != b.from or a.to != b.to)
}

// Returns the runs of codes that move, in rising order. With `only`, it's those from or to that
// chute.
pub fn between(base: Plan, plan: Plan, only: Chute? = none) -> List<Run> {
  claim every run in result { is_true_of(base, plan, only, run) }
  claim every code: Code {
    if is_move(base, plan, only, code) {
      any run in result { run.first <= code <= run.last }
    }
  }

  // No code is listed twice, and each run is as long as it can be.
  claim every i, a in result {
    every j, b in result { i >= j or is_apart(a, b) }
  }

  claim result.sum(run => run.last - run.first + 1) == moved(base, plan, only)

  (before, after) = (sweep.chutes(base), sweep.chutes(plan))
  var runs = List<Run>()
  for code in 0..code_count {
    invariant every run in runs { is_true_of(base, plan, only, run) and run.last < code }
    invariant every done: Code {
      if done < code and is_move(base, plan, only, done) {
        any run in runs { run.first <= done <= run.last }
      }
    }

    invariant every i, a in runs {
      every j, b in runs { i >= j or is_apart(a, b) }
    }

    invariant runs.sum(run => run.last - run.first + 1) == moved_below(base, plan, only, code)

    (from, to) = (before[code], after[code])
    if from == to or (only is not none and from != only and to != only) { continue }
    if runs.last() is some(run) and run.last == code - 1 and run.from == from and run.to == to {
      runs[runs.size - 1].last = code
    } else {
      runs.push(Run { first: code, last: code, from, to })
    }
  }

  runs
}

pub fn count(runs: [Run]) -> Int { runs.sum(run => run.last - run.first + 1) }
