import random
import ./assessment { assess }
import ./bench { stock }
import ./plan { rehearse }
import ./planner
import ./random_setups { crowded_setup }
import ./samples { bulbs_for, by_bulbs }

test "what's left is numbered again, and rinses a flask only if it needs one" {
  bench = Bench(bulbs_for([1], flasks: 2))
  steps: List<Action> = [
    by_bulbs(1, stock, [5]),
    by_bulbs(2, stock, [10]),
    :discard(Discard { solution: 1 }),
    by_bulbs(3, 2, [10]),
    :discard(Discard { solution: 2 }),
    by_bulbs(4, 3, [10]),
  ]

  first_two: List<Action> = [by_bulbs(1, stock, [10]), by_bulbs(2, 1, [10])]
  expect steps_for(bench, steps, []) == []
  expect steps_for(bench, steps, [3]) == first_two
  expect steps_for(bench, steps, [4])
    == first_two + [:discard(Discard { solution: 1 }), by_bulbs(3, 2, [10])]
}

test "any of a plan's standards can be made without the others" (seed: Int) {
  set_time_limit(120s)
  var rng = random.new(seed), bench = Bench(crowded_setup(edit rng))
  whole = planner.plan(bench)
  standards = assess(whole.outcome(bench)).standards
  done = rng.below(whole.steps.size + 1)
  for step in whole.steps[..done] { bench.apply(step) }

  chosen = standards.filter_map(it => if rng.below(3) > 0 { it } else { none })
  trimmed = rehearse(bench, steps_for(bench, whole.steps[done..], chosen))
  for at in trimmed.missed { expect not chosen.any(number => standards[at] == number) }
}
