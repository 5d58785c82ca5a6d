// Which of the standards on the bench a plan keeps, and when it uses one up.
import random
import ./assessment { assess }
import ./bench { Bench, stock }
import ./guide { Guide }
import ./planner
import ./random_setups { cramped_setup }
import ./run { Run }
import ./sample_runs { follow_guide, passing_reading, record_all, run_for }
import ./samples {
  bulb, bulb_10, bulb_5, correction, entered, flasks_of, reading, setup_for, target_of, transfer,
  whole_flask_setup,
}
import ./search
import ./setup { PositiveVolume, Strength, Target }

fn expect_confirmed_and_kept(run: Run, target: Size, solution: Size) {
  targets = Guide("id", run).targets
  expect targets.all(it => it.progress is not :no_plan_found)
  expect targets[target].progress is :confirmed and targets[target].solution == solution
  expect targets[target].expected?.solution == solution
}

test "an unread standard is given up before a confirmed one" {
  var setup =
    setup_for([target_of(10), Target { strength: 100, volume_ml: 25 }, target_of(200)], [bulb_5])
  setup.flasks = [flasks_of(2, 50), flasks_of(4, 25)]
  var run = run_for(setup)
  entries = [
    transfer(1, stock, [bulb_5], flask_ml: 50),
    transfer(2, 1, [bulb_5], flask_ml: 50, filled_ml: 52.5),
  ]
  record_all(edit run, entries)
  run.record(:correct(correction(2, [bulb_5], 50), entered(entries)))
  run.record(:act(reading(2, 10)))
  expect_confirmed_and_kept(run, target: 0, solution: 2)
}

test "a confirmed standard is kept if the wider search can plan around it" {
  wanted: List<(Strength, PositiveVolume)> = [(0.5, 100), (100, 25), (1, 50), (25, 50)]
  targets = wanted.map(((strength, volume_ml)) => Target { strength, volume_ml })
  var setup = setup_for(targets, [bulb_10, bulb("20 mL", 20, 0.03)])
  setup.stock.volume_ml = 25
  setup.flasks = [flasks_of(6, 250), flasks_of(2, 100), flasks_of(1, 25)]
  var run = run_for(setup)
  record_all(edit run, [transfer(1, stock), reading(1, 100)])
  expect_confirmed_and_kept(run, target: 1, solution: 1)
}

test "the steps stop counting on a spare solution once its reading makes it the standard" {
  // With two flasks the spare is to be poured away, and with three it's to be drawn from.
  flasks = each(2, 3)
  var run = run_for(whole_flask_setup([100, if flasks == 2 { 200 } else { 10 }], flasks))
  record_all(edit run, [transfer(1, stock), transfer(2, stock)])
  run.record(:act(reading(2, 100)))
  follow_guide(edit run)
  expect assess(run.bench).standards == [2, 3]
}

test "a confirmed standard is used up if another target can't be made otherwise" {
  var run = run_for(whole_flask_setup([100, 1], flasks: 2))
  run.record(:act(run.plan.steps[0]))
  run.record(:act(reading(1, 100)))
  follow_guide(edit run)
  expect assess(run.bench).standards == [4, 3]
}

test "a confirmed standard with a limit is used up if sparing it would miss more targets" {
  whole_flask = Target { ..target_of(100, limit: 1), volume_ml: 100 }
  var setup = setup_for([whole_flask, target_of(10, limit: 1), target_of(1, limit: 1)])
  setup.stock.volume_ml = 10
  var bench = Bench(setup)
  bench.apply(transfer(1, stock))
  bench.apply(reading(1, 100))
  expect planner.plan(bench).missed == [0]
}

// For each confirmed standard that's used up, sparing it along with those that are kept misses
// more, even with limits of 99%.
fn expect_only_needed_losses(run: Run) {
  confirmed = Guide("id", run).targets.filter(it => it.progress is :confirmed)
  kept = confirmed.filter(it => it.expected?.solution == it.solution).filter_map(it => it.solution)
  loose = run.bench.setup.targets.map(it => Target { ..it, max_uncertainty_percent: 99 })
  assessed = assess(run.bench)
  for lost in assessed.confirmed().filter(it => not kept.has(it)) {
    for bench in [run.bench, run.bench.with_targets(loose)] {
      sparing = search.plan_around(bench, assessed.sparing(kept + [lost]))
      expect sparing.missed.size > run.plan.missed.size
    }
  }
}

// The search isn't exhaustive, so this uses fixed seeds, to notice if it gets worse.
test "with few flasks, no confirmed standard is used up that could be planned around" {
  set_time_limit(480s)
  for seed in 0..60 {
    var rng = random.new(seed), run = run_for(cramped_setup(edit rng))

    // The technician leaves one target until last, and reads most of the other standards.
    others = run.bench.with_targets(run.bench.setup.targets[1..])
    record_all(edit run, planner.plan(others).steps)
    for standard in assess(run.bench).standards.filter_map(it => it) {
      if rng.below(4) == 0 { continue }
      run.record(:act(passing_reading(run, standard)))
      expect_only_needed_losses(run)
    }
  }
}
