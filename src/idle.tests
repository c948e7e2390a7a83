import random
import ./plan { deciding_id, has_default }
import ./samples { plan_of, random_plan }

fn idle_ids(rows: [(Str, Str)]) -> List<Int> { entries(plan_of(rows)).map(row => row.id) }

test "an entry is idle only if longer or older ones cover all of it between them" {
  expect idle_ids([("1", "A"), ("10-14", "B"), ("150-199", "C")]) == [1]
  expect idle_ids([("1", "A"), ("10-14", "B"), ("15000-19998", "C")]) == []
  expect idle_ids([("10-14", "A"), ("15-19", "A"), ("12-17", "A")]) == [3]
  expect idle_ids([("12-17", "A"), ("10-14", "A"), ("15-19", "A")]) == []
}

test "the oldest default is never idle, but a later one is" {
  expect idle_ids([("0-9", "A"), ("", "B"), ("", "B")]) == [3]
}

test "removing all the idle entries changes no lookup, and leaves none idle" (seed: Int) {
  var rng = random.new(seed)
  plan = random_plan(edit rng)
  var tidied = copy plan
  for row in entries(plan) { _ = tidied.swap_remove(row.id) }

  expect entries(tidied) == [] and has_default(tidied) == has_default(plan)
  for code in 0..code_count { expect deciding_id(tidied, code) == deciding_id(plan, code) }
}
