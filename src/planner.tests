import random
import ./bench { Draw, stock }
import ./random_setups { feasible_setup, pick }
import ./sample_runs { outlook, run_for, target_figures }
import ./samples {
  bench_from, bulb, bulb_10, lead, lead_for, reading, rejection, setup_for, spill, target_of,
  transfer, transfers, with_draws,
}
import ./setup { Flask, Setup, Target }

test "weak targets share an intermediate" {
  planned = plan(Bench(lead()))
  expect planned.missed == []
  expect transfers(planned).map(it => (it.source, it.drawn_ml(), it.flask_ml))
    == [(0, 10, 50), (1, 5, 100), (2, 10, 50), (3, 10, 100), (3, 5, 100)]
}

test "a target that can't be made is named, and the others are still planned" {
  planned = plan(Bench(lead_for([100, 2000, 50])))
  expect planned.missed == [1] and planned.steps.size == 2
}

test "an overfilled solution is less certain, but is used at its real strength if need be" {
  var bench = Bench(lead_for([10]))
  bench.apply(transfer(1, stock, filled_ml: 105))
  expect transfers(plan(bench)).all(it => it.source != 1)

  bench.apply(spill(stock, 0))
  [step] = transfers(plan(bench)) else panic("one step is enough")
  expect step.source == 1 and step.drawn_ml() == 10.5
}

test "nothing is drawn from a solution that's in doubt or rejected" {
  var bench = bench_from([stock, 1])
  bench.apply(each(reading(1, 120), rejection(1)))
  planned = plan(bench)
  expect planned.missed == [] and transfers(planned).all(it => it.source != 1 and it.source != 2)
}

test "a spill of the stock is worked around" {
  var bench = Bench(lead())
  bench.apply(spill(stock, 1))
  expect plan(bench).missed == []
}

test "with only as many flasks as targets, the weakest is made first, and flasks are rinsed" {
  setup = Setup {
    ..lead(),
    pipettes: [bulb_10],
    flasks: [Flask { size_ml: 100, count: 2, tolerance_ml: 0.1 }],
    targets: [Target { strength: 100, volume_ml: 100 }, Target { strength: 1, volume_ml: 100 }],
  }

  planned = plan(Bench(setup))
  expect planned.missed == [] and planned.steps.count(step => step is :discard(_)) == 2
}

test "a dilution that takes many fillings is planned without a limit" {
  run = run_for(setup_for([target_of(250)]))
  expect run.plan.steps
    == [transfer(1, stock, List.filled(5, bulb_10)), transfer(2, 1, List.filled(5, bulb_10))]
  expect target_figures(run) == ["planned 2: 250 ± 0.5292%"]
}

test "a dilution of many fillings is planned beside a target whose limit takes a second pipette" {
  run = run_for(
    setup_for([target_of(250), target_of(1, limit: 0.6)], [bulb_10, bulb("spare 10", 10, 0.02)])
  )
  expect outlook(run).1 == [:planned, :planned]
}

test "a solution that's too weak for a float doesn't stop the search" {
  var bench = Bench(Setup { ..lead(), flasks: [Flask { ..lead().flasks[1], count: 200 }] })
  draws: List<Draw> = [Draw { pipette: "P1000", volume_ml: 0.1 }]
  for source in 0..120 { bench.apply(with_draws(transfer(source + 1, source), draws)) }

  expect plan(bench).missed == []
}

// The search isn't exhaustive, so this uses fixed seeds, to notice if it gets worse.
test "targets that are known to be feasible are all planned" {
  set_time_limit(120s)
  for seed in 0..200 {
    setup = feasible_setup(seed) else continue
    expect plan(Bench(setup)).missed == []
  }
}

// `plan` panics if the bench refuses one of its steps.
test "a plan can be made after any slip, and loses no standard" (seed: Int) {
  set_time_limit(120s)
  var rng = random.new(seed), bench = Bench(feasible_setup(seed) else return)
  steps = plan(bench).steps
  for step in steps.first_items(rng.below(steps.size + 1)) { bench.apply(step) }

  solution = rng.below(bench.solutions.size)
  left_ml = bench.solutions[solution].left_ml.div(1 + rng.below(40), :floor)
  slips: List<Action> = [spill(solution, left_ml), reading(solution, 0), rejection(solution)]
  bench.apply(pick(edit rng, slips))

  standards = assess(bench).standards
  expect plan(bench).missed.all(at => standards[at] is none)
}

test "any setup at all can be planned" (setup: Setup) {
  set_time_limit(120s)
  _ = plan(Bench(setup))
}
