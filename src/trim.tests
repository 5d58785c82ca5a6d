import random
import ./assessment { assess }
import ./bench { stock }
import ./plan { rehearse }
import ./planner
import ./random_setups { crowded_setup }
import ./samples { bulb_5, discard, transfer, two_bulb_setup }

test "what's left is numbered again, and rinses a flask only if it needs one" {
  bench = Bench(two_bulb_setup([1], flasks: 2))
  steps: List<Action> = [
    transfer(1, stock, [bulb_5]),
    transfer(2, stock),
    discard(1),
    transfer(3, 2),
    discard(2),
    transfer(4, 3),
  ]

  first_two: List<Action> = [transfer(1, stock), transfer(2, 1)]
  expect steps_for(bench, steps, []) == []
  expect steps_for(bench, steps, [3]) == first_two
  expect steps_for(bench, steps, [4]) == first_two + [discard(1), transfer(3, 2)]
}

test "any of a plan's standards can be made without the others" (seed: Int) {
  set_time_limit(120s)
  var rng = random.new(seed), bench = Bench(crowded_setup(edit rng))
  whole = planner.plan(bench)
  standards = assess(whole.outcome(bench)).standards
  done = rng.below(whole.steps.size + 1)
  for step in whole.steps[..done] { bench.apply(step) }

  chosen = standards.filter_map(it => if rng.below(3) > 0 { it } else { none })
  trimmed = rehearse(bench, steps_for(bench, whole.steps[done..], chosen))
  for at in trimmed.missed { expect not chosen.any(number => standards[at] == number) }
}
