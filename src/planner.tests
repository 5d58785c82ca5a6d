import random
import ./bench { Draw, Spill, Transfer, stock }
import ./random_setups { feasible_setup, pick }
import ./samples { bench_from, lead, lead_for, reading, rejection }
import ./setup { Concentration, Flask, Milliliters, Pipette, PositiveVolume }

fn transfers(planned: Plan) -> List<Transfer> {
  planned.steps.filter_map(step => if step is :transfer(transfer) { transfer } else { none })
}

test "weak targets share an intermediate" {
  planned = plan(Bench(lead()))
  expect planned.missed == []
  expect transfers(planned).map(it => (it.source, it.drawn_ml(), it.flask_ml))
    == [(0, 10, 50), (1, 5, 100), (2, 10, 50), (3, 10, 100), (3, 5, 100)]
}

test "a target that can't be made is named, and the others are still planned" {
  planned = plan(Bench(lead_for([100, 2000, 50])))
  expect planned.missed == [1] and planned.steps.size == 2
}

test "an overfilled solution is less certain, but is used at its real strength if need be" {
  var bench = Bench(lead_for([10]))
  bench.apply(:transfer(Transfer { ..samples.tenfold(bench, stock), filled_ml: 105 }))
  expect transfers(plan(bench)).all(it => it.source != 1)

  bench.apply(:spill(Spill { solution: stock, left_ml: 0 }))
  [step] = transfers(plan(bench)) else panic("one step is enough")
  expect step.source == 1 and step.drawn_ml() == 10.5
}

test "nothing is drawn from a solution that's in doubt or rejected" {
  var bench = bench_from([stock, 1])
  bench.apply(each(reading(1, 120), rejection(1)))
  planned = plan(bench)
  expect planned.missed == [] and transfers(planned).all(it => it.source != 1 and it.source != 2)
}

test "a spill of the stock is worked around" {
  var bench = Bench(lead())
  bench.apply(:spill(Spill { solution: stock, left_ml: 1 }))
  expect plan(bench).missed == []
}

test "with only as many flasks as targets, the weakest is made first, and flasks are rinsed" {
  setup = Setup {
    ..lead(),
    pipettes: [lead().pipettes[2]],
    flasks: [Flask { size_ml: 100, count: 2, tolerance_ml: 0.1 }],
    targets: [Target { strength: 100, volume_ml: 100 }, Target { strength: 1, volume_ml: 100 }],
  }

  planned = plan(Bench(setup))
  expect planned.missed == [] and planned.steps.count(step => step is :discard(_)) == 2
}

test "a solution that's too weak for a float doesn't stop the search" {
  var bench = Bench(Setup { ..lead(), flasks: [Flask { ..lead().flasks[1], count: 200 }] })
  draws: List<Draw> = [Draw { pipette: "P1000", volume_ml: 0.1 }]
  for source in 0..120 {
    bench.apply(:transfer(Transfer { ..samples.tenfold(bench, source), draws }))
  }

  expect plan(bench).missed == []
}

// The search isn't exhaustive, so this uses fixed seeds, to notice if it gets worse.
test "targets that are known to be feasible are all planned" {
  set_time_limit(120s)
  for seed in 0..200 {
    setup = feasible_setup(seed) else continue
    expect plan(Bench(setup)).missed == []
  }
}

// `plan` panics if the bench refuses one of its steps.
test "a plan can be made after any slip, and loses no standard" (seed: Int) {
  set_time_limit(120s)
  var rng = random.new(seed), bench = Bench(feasible_setup(seed) else return)
  steps = plan(bench).steps
  for step in steps.first_items(rng.below(steps.size + 1)) { bench.apply(step) }

  solution = rng.below(bench.solutions.size)
  left_ml = bench.solutions[solution].left_ml.div(1 + rng.below(40), :floor)
  slips: List<Action> = [
    :spill(Spill { solution, left_ml }),
    reading(solution, 0),
    rejection(solution),
  ]
  bench.apply(pick(edit rng, slips))

  standards = assess(bench).standards
  expect plan(bench).missed.all(at => standards[at] is none)
}

test "any setup at all can be planned" (setup: Setup) {
  set_time_limit(120s)
  _ = plan(Bench(setup))
}
