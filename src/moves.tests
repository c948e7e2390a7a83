import random
import ./samples { looked_up, plan_of, random_plan }

test "another entry deciding for the same chute isn't a move, but another case is" {
  base = plan_of([("", "A"), ("1", "B2")])
  expect between(base, plan_of([("10-19", "B2"), ("", "A"), ("5", "A")])) == []
  expect between(base, plan_of([("", "A"), ("1", "b2")]))
    == [Run { first: 10_000, last: 19_999, from: "B2", to: "b2" }]
}

test "a run goes on across entries, and ends at a gap or where either chute changes" {
  base = plan_of([("0-1", "A"), ("2-9", "B")])
  plan = plan_of([("0", "C"), ("10-29", "C"), ("25000", "B"), ("3-8", "D")])
  expect between(base, plan) == [
    Run { first: 0, last: 19_999, from: "A", to: "C" },
    Run { first: 20_000, last: 24_999, from: "B", to: "C" },
    Run { first: 25_001, last: 29_999, from: "B", to: "C" },
    Run { first: 30_000, last: 89_999, from: "B", to: "D" },
    Run { first: 90_000, last: 99_999, from: "B", to: none },
  ]
}

test "the runs list just the codes whose lookups differ, once each and in order" (seed: Int) {
  var rng = random.new(seed)
  (base, plan) = (random_plan(edit rng), random_plan(edit rng))
  var expected = List<(Int, Chute?, Chute?)>(), listed = List<(Int, Chute?, Chute?)>()
  for code in 0..code_count {
    (from, to) = (looked_up(base, code), looked_up(plan, code))
    if from != to { expected.push((code, from, to)) }
  }

  runs = between(base, plan)
  for run in runs {
    expect listed.last() != (run.first - 1, run.from, run.to)
    for code in run.first..=run.last { listed.push((code, run.from, run.to)) }
  }

  expect listed == expected and count(runs) == expected.size
  expect between(base, plan, "A") == runs.filter(run => run.from == "A" or run.to == "A")
  expect count(between(base, plan, "A"))
    == expected.count(((_, from, to)) => from == "A" or to == "A")
}
