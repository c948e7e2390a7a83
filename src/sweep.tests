import random
import ./plan { deciding_id }
import ./samples { plan_of, random_plan }

test "an entry decides again once a longer one inside it has ended" {
  ids = deciding_ids(plan_of([("10-14", "A"), ("120", "B"), ("99999", "C")]))
  expect ids[9_999] is none and ids[10_000] == 1 and ids[11_999] == 1
  expect ids[12_000] == 2 and ids[12_099] == 2 and ids[12_100] == 1
  expect ids[15_000] is none and ids[99_998] is none and ids[99_999] == 3
}

test "the sweep agrees with a lookup of every code" (seed: Int) {
  var rng = random.new(seed)
  plan = random_plan(edit rng)
  expect deciding_ids(plan) == List.filled_by(code_count, code => deciding_id(plan, code))
}
