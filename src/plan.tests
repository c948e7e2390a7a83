import ./samples { plan_of }

test "the longest prefix decides, whatever order the entries are in" {
  plan = plan_of([("104", "C"), ("", "A"), ("10400-10409", "D"), ("10-14", "B")])
  expect deciding_id(plan, 10_409) == 3 and deciding_id(plan, 10_410) == 1
  expect deciding_id(plan, 14_999) == 4 and deciding_id(plan, 15_000) == 2
  expect deciding_id(plan, 1_040) == 2  // This is 01040.
}

test "a narrower range doesn't beat a longer prefix" {
  expect deciding_id(plan_of([("1", "A"), ("00-99", "B")]), 12_345) == 2
}

test "the oldest of two overlapping entries decides" {
  plan = plan_of([("10-19", "A"), ("15", "A")])
  expect check_unambiguous(plan) and deciding_id(plan, 15_000) == 1
}

test "a code has no entry in a plan that lacks a default" {
  expect deciding_id(Plan(), 0) is none and deciding_id(plan_of([("1", "A")]), 20_000) is none
}

test "a conflict is found behind the entries that sort between the two" {
  expect not check_unambiguous(plan_of([("10-50", "A"), ("11", "A"), ("12", "A"), ("50", "B")]))
  expect check_unambiguous(plan_of([("10-50", "A"), ("11", "A"), ("12", "A"), ("51", "B")]))
  expect not check_unambiguous(plan_of([("", "A"), ("", "B")]))
  expect check_unambiguous(plan_of([("", "A"), ("0", "B"), ("00", "C")]))
}
