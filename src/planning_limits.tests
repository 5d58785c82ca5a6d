// How plans meet their targets' limits on uncertainty, at first and after a slip.
import random
import ./assessment { assess }
import ./bench { Bench, stock }
import ./forecast { Forecast }
import ./guide { Guide }
import ./plan { Plan, Room }
import ./planner
import ./random_setups { crowded_setup, feasible_setup, limit_above }
import ./sample_runs { follow_guide, outlook, run_for, step_figures, target_figures }
import ./samples {
  bulb, bulb_10, bulb_5, discard, p1000, setup_for, target_of, transfer, transfers,
}
import ./search
import ./setup { Flask, Limit, Milliliters, Pipette, Setup, Strength }
import ./technician { expect_sound_guide }

test "a limit is met even if that takes more transfers" {
  expect step_figures(run_for(setup_for([target_of(10)], [bulb_10, p1000]))) == ["1: 10 ± 0.9522%"]
  run = run_for(setup_for([target_of(10, limit: 0.6)], [bulb_10, p1000]))
  expect outlook(run).0 == 2 and target_figures(run) == ["planned 2: 10 ± 0.5292%"]
}

test "a second pipette is used so that the first one's error doesn't repeat" {
  strict = target_of(10, limit: 0.45)
  expect outlook(run_for(setup_for([strict]))) == (0, [:no_plan_found])

  var run = run_for(setup_for([strict], [bulb_10, bulb("spare 10", 10, 0.02)]))
  expect outlook(run).0 == 2 and target_figures(run) == ["planned 2: 10 ± 0.4163%"]
  follow_guide(edit run)
  draws = run.bench.solutions.filter_map(it => it.made_by).flat_map(it => it.draws)
  expect draws.map(it => Text(it.pipette)).sorted() == ["10 mL", "spare 10"]
}

fn volumes(setup: Setup) -> List<(Milliliters, Milliliters)> {
  planned = planner.plan(Bench(setup))
  expect planned.missed == []
  transfers(planned).map(it => (it.drawn_ml(), Milliliters(it.flask_ml)))
}

test "a limit is met by a larger flask" {
  var setup = setup_for([target_of(100)])
  setup.flasks.push(Flask { size_ml: 1000, count: 1, tolerance_ml: 0.4 })
  expect volumes(setup) == [(10, 100)]
  expect volumes(Setup { ..setup, targets: [target_of(100, limit: 0.31)] }) == [(100, 1000)]
}

test "a limit is met by sharing a transfer evenly between two pipettes" {
  expect volumes(setup_for([target_of(600, limit: 0.283)], [bulb_10, bulb("spare 10", 10, 0.02)]))
    == [(60, 100)]
}

test "a limit is met by drawing as much as the target's tolerance allows" {
  setup = setup_for([target_of(5, limit: 1.83)], [p1000], flasks: 1)
  expect volumes(setup) == [(0.51, 100)]
}

test "a long series is planned within its limits" {
  strengths: List<Strength> = [1, 0.5, 0.1, 0.05, 0.01]
  pipettes: List<Pipette> = [bulb_10, p1000, bulb_5, bulb("2 mL", 2, 0.01)]
  unlimited = target_figures(run_for(setup_for(strengths.map(it => target_of(it)), pipettes)))
  expect unlimited[1].ends_with("1.0198%") and unlimited[3].ends_with("0.9452%")

  run = run_for(setup_for(strengths.map(it => target_of(it, limit: 0.9)), pipettes))
  for target in Guide("id", run).targets {
    expect target.progress is :planned
    expect target.expected is some(it) and it.uncertainty_percent <= 0.9
  }

  expect_sound_guide(run)
}

test "nothing is made for a limit that can't be met, and the other targets are still planned" {
  strict = target_of(10, limit: 0.3)
  alone = run_for(setup_for([strict], [bulb_10, p1000]))
  expect outlook(alone).0 == 0 and target_figures(alone) == ["no_plan_found none"]
  expect outlook(run_for(setup_for([strict, target_of(100)], [bulb_10, p1000])))
    == (1, [:no_plan_found, :planned])
}

test "nothing is made for a limit that it would miss by less than a float can show" {
  var setup = Setup {
    ..setup_for([target_of(0.1, limit: 50)]),
    pipettes: [bulb("perfect", 10, 0)],
    flasks: [Flask { size_ml: 100_000, count: 1, tolerance_ml: 0 }],
  }

  setup.stock.uncertainty_percent = 50
  expect volumes(setup) == [(10, 100_000)]
  setup.flasks[0].tolerance_ml = 0.0001
  planned = planner.plan(Bench(setup))
  expect planned.missed == [0] and planned.steps == []
}

test "an overfilled intermediate is only used if the limit can bear it" {
  limit: Limit = each(1, 0.6)
  var run = run_for(setup_for([target_of(10, limit)]))
  run.record(:act(transfer(1, stock, filled_ml: 100.5)))
  expect Guide("id", run).targets[0].too_uncertain == []
  if limit == 1 {
    expect run.plan.steps == [transfer(2, 1)]
    expect target_figures(run) == ["planned 2: 2000/201 ± 0.8613%"]
  } else {
    expect run.plan.steps == [transfer(2, stock), transfer(3, 2)]
    expect target_figures(run) == ["planned 3: 10 ± 0.5292%"]
  }
}

test "a solution that's too uncertain may be drawn from, or poured away" {
  var setup = setup_for([target_of(100, limit: 0.5), target_of(10)])
  setup.stock.volume_ml = 10
  var short_of_stock = run_for(setup)
  short_of_stock.record(:act(transfer(1, stock, filled_ml: 100.5)))
  expect short_of_stock.plan.steps == [transfer(2, 1)]

  setup = setup_for([target_of(100, limit: 0.5)], flasks: 1)
  var short_of_flasks = run_for(setup)
  short_of_flasks.record(:act(transfer(1, stock, filled_ml: 100.5)))
  expect short_of_flasks.plan.steps == [discard(1), transfer(2, stock)]
}

// Gives each target the tightest limit that the plan meets.
fn with_limits_met_by(unlimited: Plan, take setup: Setup) -> Setup {
  for at, standard in Forecast(Bench(setup), unlimited).standards {
    expected = standard else continue
    setup.targets[at].max_uncertainty_percent = limit_above(expected.uncertainty_percent)
  }

  setup
}

fn one_search(bench: Bench) -> Plan {
  search.plan_around(bench, assess(bench)).trimmed(bench, Room {})
}

test "limits cost a new run no target if its plan without them meets them" (seed: Int) {
  set_time_limit(120s)
  var rng = random.new(seed)
  setup = crowded_setup(edit rng)
  unlimited = planner.plan(Bench(setup))
  bench = Bench(with_limits_met_by(unlimited, setup))
  limited = planner.plan(bench)
  expect limited.missed.all(at => unlimited.missed.has(at))

  // If the quick search falls short, a run's own limits are tried before loose ones.
  heeding = one_search(bench)
  if heeding.missed.is_empty() and not one_search(Bench(setup)).missed.is_empty() {
    expect limited.steps == heeding.steps
  } else if limited.missed == unlimited.missed {
    expect limited.steps == unlimited.steps
  }
}

test "limits that ask for nothing gain no target" {
  set_time_limit(120s)
  for seed in 0..100 {
    var rng = random.new(seed), setup = crowded_setup(edit rng)
    if seed % 3 == 0 { setup.targets[0].max_uncertainty_percent = 0.6 }
    unlimited = planner.plan(Bench(setup))
    for edit target in setup.targets {
      if not target.has_limit() { target.max_uncertainty_percent = 99 }
    }

    expect unlimited.missed.size <= planner.plan(Bench(setup)).missed.size
  }
}

test "a limit that can't be met costs one target at most, and leaves no needless step" {
  set_time_limit(480s)
  for seed in 0..250 {
    var rng = random.new(seed), setup = crowded_setup(edit rng)
    unlimited = planner.plan(Bench(setup))
    setup = with_limits_met_by(unlimited, setup)
    setup.targets[0].max_uncertainty_percent = 0.2
    bench = Bench(setup)
    limited = planner.plan(bench)
    expect limited.missed.size <= unlimited.missed.count(at => at != 0) + 1

    (made, standards) = (transfers(limited), assess(limited.outcome(bench)).standards)
    expect made.all(
      it => standards.has(it.solution) or made.any(next => next.source == it.solution)
    )
  }
}

test "limits that are known to be feasible are all met" {
  set_time_limit(120s)
  for seed in 0..200 {
    setup = feasible_setup(seed, has_limits: true) else continue
    expect planner.plan(Bench(setup)).missed == []
  }
}
