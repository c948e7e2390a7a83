// Plans for the tests of the reports.
import random
import ./plan { Chute, Entry, Plan, deciding_id }
import ./postal { Code, PrefixRange }

// Each row has a prefix and a chute. Their ids count from 1.
pub fn plan_of(rows: [(Str, Str)]) -> Plan {
  var plan = Plan()
  for at, (prefix, chute) in rows {
    plan[at + 1] = Entry { prefix: PrefixRange.read(prefix) else panic("it's a range"), chute }
  }

  plan
}

// Its entries often overlap or touch. Like a stored draft, it may be ambiguous, lack a default or
// be out of order.
pub fn random_plan(edit rng: random.Rng) -> Plan {
  var plan = Plan()
  for _ in 0..rng.below(10) {
    length = rng.below(6)
    (a, b) = (random_prefix(edit rng, length), random_prefix(edit rng, length))
    prefix = PrefixRange { length, first: min(a, b), last: max(a, b) }
    plan[rng.below(20)] = Entry { prefix, chute: ["A", "B", "a"][rng.below(3)] }
  }

  plan
}

fn random_prefix(edit rng: random.Rng, length: Int) -> Int {
  var prefix = 0
  for _ in 0..length { prefix = prefix * 10 + [0, 1, 9][rng.below(3)] }
  prefix
}

pub fn looked_up(plan: Plan, code: Code) -> Chute? { plan[try deciding_id(plan, code)].chute }
