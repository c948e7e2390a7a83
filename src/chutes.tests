import random
import ./samples { looked_up, plan_of, random_plan }

test "a chute that's named is listed even if no code reaches it, and then it isn't new" {
  base = plan_of([("0-9", "b"), ("", "Z"), ("", "-")])
  plan = plan_of([("", "Z"), ("10", "9"), ("1", "10")])
  expect compare(base, plan) == [
    Tally { chute: "-", codes: 0, gained: 0, lost: 0, new: false },
    Tally { chute: "10", codes: 9_000, gained: 9_000, lost: 0, new: true },
    Tally { chute: "9", codes: 1_000, gained: 1_000, lost: 0, new: true },
    Tally { chute: "Z", codes: 90_000, gained: 90_000, lost: 0, new: false },
    Tally { chute: "b", codes: 0, gained: 0, lost: 100_000, new: false },
  ]
}

test "each chute's counts agree with the lookups" (seed: Int) {
  var rng = random.new(seed)
  (base, plan) = (random_plan(edit rng), random_plan(edit rng))
  pairs = List.filled_by(code_count, code => (looked_up(base, code), looked_up(plan, code)))
  var expected = List<Tally>()
  for chute in ["A", "B", "a"] {
    new = not base.any((_, entry) => entry.chute == chute)
    if new and not plan.any((_, entry) => entry.chute == chute) { continue }
    expected.push(Tally {
      chute,
      codes: pairs.count(((_, to)) => to == chute),
      gained: pairs.count(((from, to)) => to == chute and from != chute),
      lost: pairs.count(((from, to)) => from == chute and to != chute),
      new,
    })
  }

  expect compare(base, plan) == expected
}
