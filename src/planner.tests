import random
import ./bench { Draw, Transfer, stock }
import ./forecast { Forecast }
import ./random_setups { crowded_setup, feasible_setup, limit_above, pick }
import ./samples {
  bench_from, bulb, bulb_10, lead, lead_for, p1000, reading, rejection, setup_for, spill, target_of,
  transfer, with_draws,
}
import ./setup { Flask, Milliliters, Setup, Target }

fn transfers(planned: Plan) -> List<Transfer> {
  planned.steps.filter_map(step => if step is :transfer(made) { made } else { none })
}

test "weak targets share an intermediate" {
  planned = plan(Bench(lead()))
  expect planned.missed == []
  expect transfers(planned).map(it => (it.source, it.drawn_ml(), it.flask_ml))
    == [(0, 10, 50), (1, 5, 100), (2, 10, 50), (3, 10, 100), (3, 5, 100)]
}

test "a target that can't be made is named, and the others are still planned" {
  planned = plan(Bench(lead_for([100, 2000, 50])))
  expect planned.missed == [1] and planned.steps.size == 2
}

test "an overfilled solution is less certain, but is used at its real strength if need be" {
  var bench = Bench(lead_for([10]))
  bench.apply(transfer(1, stock, filled_ml: 105))
  expect transfers(plan(bench)).all(it => it.source != 1)

  bench.apply(spill(stock, 0))
  [step] = transfers(plan(bench)) else panic("one step is enough")
  expect step.source == 1 and step.drawn_ml() == 10.5
}

test "nothing is drawn from a solution that's in doubt or rejected" {
  var bench = bench_from([stock, 1])
  bench.apply(each(reading(1, 120), rejection(1)))
  planned = plan(bench)
  expect planned.missed == [] and transfers(planned).all(it => it.source != 1 and it.source != 2)
}

test "a spill of the stock is worked around" {
  var bench = Bench(lead())
  bench.apply(spill(stock, 1))
  expect plan(bench).missed == []
}

test "with only as many flasks as targets, the weakest is made first, and flasks are rinsed" {
  setup = Setup {
    ..lead(),
    pipettes: [bulb_10],
    flasks: [Flask { size_ml: 100, count: 2, tolerance_ml: 0.1 }],
    targets: [Target { strength: 100, volume_ml: 100 }, Target { strength: 1, volume_ml: 100 }],
  }

  planned = plan(Bench(setup))
  expect planned.missed == [] and planned.steps.count(step => step is :discard(_)) == 2
}

test "a solution that's too weak for a float doesn't stop the search" {
  var bench = Bench(Setup { ..lead(), flasks: [Flask { ..lead().flasks[1], count: 200 }] })
  draws: List<Draw> = [Draw { pipette: "P1000", volume_ml: 0.1 }]
  for source in 0..120 { bench.apply(with_draws(transfer(source + 1, source), draws)) }

  expect plan(bench).missed == []
}

// The search isn't exhaustive, so this uses fixed seeds, to notice if it gets worse.
test "targets that are known to be feasible are all planned" {
  set_time_limit(120s)
  for seed in 0..200 {
    setup = feasible_setup(seed) else continue
    expect plan(Bench(setup)).missed == []
  }
}

test "limits that are known to be feasible are all met" {
  set_time_limit(120s)
  for seed in 0..200 {
    setup = feasible_setup(seed, has_limits: true) else continue
    expect plan(Bench(setup)).missed == []
  }
}

// Gives each target the tightest limit that the plan meets.
fn with_limits_met_by(usual: Plan, take setup: Setup) -> Setup {
  for at, standard in Forecast(Bench(setup), usual).standards {
    expected = standard else continue
    setup.targets[at].max_uncertainty_percent = limit_above(expected.uncertainty_percent)
  }

  setup
}

fn one_search(bench: Bench) -> Plan {
  search.plan_around(bench, assess(bench)).trimmed(bench, Room {})
}

test "limits that the usual plan meets cost no target" (seed: Int) {
  set_time_limit(120s)
  var rng = random.new(seed)
  setup = crowded_setup(edit rng)
  usual = plan(Bench(setup))
  bench = Bench(with_limits_met_by(usual, setup))
  limited = plan(bench)
  expect limited.missed.all(at => usual.missed.has(at))

  // If the quick search falls short, a run's own limits are tried before loose ones.
  heeding = one_search(bench)
  if heeding.missed.is_empty() and not one_search(Bench(setup)).missed.is_empty() {
    expect limited.steps == heeding.steps
  } else if limited.missed == usual.missed {
    expect limited.steps == usual.steps
  }
}

test "limits that ask for nothing gain no target" {
  set_time_limit(120s)
  for seed in 0..100 {
    var rng = random.new(seed), setup = crowded_setup(edit rng)
    if seed % 3 == 0 { setup.targets[0].max_uncertainty_percent = 0.6 }
    usual = plan(Bench(setup))
    for edit target in setup.targets {
      if not target.has_limit() { target.max_uncertainty_percent = 99 }
    }

    expect usual.missed.size <= plan(Bench(setup)).missed.size
  }
}

test "a limit that can't be met costs one target at most, and leaves no needless step" {
  set_time_limit(480s)
  for seed in 0..250 {
    var rng = random.new(seed), setup = crowded_setup(edit rng)
    usual = plan(Bench(setup))
    setup = with_limits_met_by(usual, setup)
    setup.targets[0].max_uncertainty_percent = 0.2
    bench = Bench(setup)
    limited = plan(bench)
    expect limited.missed.size <= usual.missed.count(at => at != 0) + 1

    (made, standards) = (transfers(limited), assess(limited.outcome(bench)).standards)
    expect made.all(
      it => standards.has(it.solution) or made.any(next => next.source == it.solution)
    )
  }
}

test "nothing is made for a limit that it would miss by less than a float can show" {
  var setup = Setup {
    ..setup_for([target_of(0.1, limit: 50)]),
    pipettes: [bulb("perfect", 10, 0)],
    flasks: [Flask { size_ml: 100_000, count: 1, tolerance_ml: 0 }],
  }

  setup.stock.uncertainty_percent = 50
  expect volumes(setup) == [(10, 100_000)]
  setup.flasks[0].tolerance_ml = 0.0001
  planned = plan(Bench(setup))
  expect planned.missed == [0] and planned.steps == []
}

test "with limits too, a confirmed standard is used up if sparing it would miss more" {
  whole_flask = Target { ..target_of(100, limit: 1), volume_ml: 100 }
  var setup = setup_for([whole_flask, target_of(10, limit: 1), target_of(1, limit: 1)])
  setup.stock.volume_ml = 10
  var bench = Bench(setup)
  bench.apply(transfer(1, stock))
  bench.apply(reading(1, 100))
  expect plan(bench).missed == [0]
}

fn volumes(setup: Setup) -> List<(Milliliters, Milliliters)> {
  planned = plan(Bench(setup))
  expect planned.missed == []
  transfers(planned).map(it => (it.drawn_ml(), Milliliters(it.flask_ml)))
}

test "a limit is met by a larger flask" {
  var setup = setup_for([target_of(100)])
  setup.flasks.push(Flask { size_ml: 1000, count: 1, tolerance_ml: 0.4 })
  expect volumes(setup) == [(10, 100)]
  expect volumes(Setup { ..setup, targets: [target_of(100, limit: 0.31)] }) == [(100, 1000)]
}

test "a limit is met by sharing a transfer evenly between two pipettes" {
  expect volumes(setup_for([target_of(600, limit: 0.283)], [bulb_10, bulb("spare 10", 10, 0.02)]))
    == [(60, 100)]
}

test "a limit is met by drawing as much as the target's tolerance allows" {
  setup = setup_for([target_of(5, limit: 1.83)], [p1000], flasks: 1)
  expect volumes(setup) == [(0.51, 100)]
}

// `plan` panics if the bench refuses one of its steps.
test "a plan can be made after any slip, and loses no standard" (seed: Int) {
  set_time_limit(120s)
  var rng = random.new(seed), bench = Bench(feasible_setup(seed) else return)
  steps = plan(bench).steps
  for step in steps.first_items(rng.below(steps.size + 1)) { bench.apply(step) }

  solution = rng.below(bench.solutions.size)
  left_ml = bench.solutions[solution].left_ml.div(1 + rng.below(40), :floor)
  slips: List<Action> = [spill(solution, left_ml), reading(solution, 0), rejection(solution)]
  bench.apply(pick(edit rng, slips))

  standards = assess(bench).standards
  expect plan(bench).missed.all(at => standards[at] is none)
}

test "any setup at all can be planned" (setup: Setup) {
  set_time_limit(120s)
  _ = plan(Bench(setup))
}
