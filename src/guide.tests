import random
import ./planner
import ./random_setups { cramped_setup }
import ./sample_runs {
  expect_each_step_needed, follow_guide, outlook, passing_reading, record_all, run_for,
  step_figures, target_figures,
}
import ./samples {
  bulb, bulb_10, bulb_5, correction, discard, entered, flasks_of, lead, lead_for, p1000, reading,
  rejection, setup_for, spill, target_of, transfer, two_bulb_setup, with_draws,
}
import ./search
import ./setup { Pipette, Setup, Target }
import ./technician { expect_sound_guide }

test "an instruction names each pipette once" {
  (bulk, rest) =
    (Draw { pipette: "10 mL", volume_ml: 10 }, Draw { pipette: "P1000", volume_ml: 0.37 })
  expect instruction(with_draws(transfer(1, stock), [bulk, bulk, rest]), [])
    == "From the stock, pipette 2 × 10 mL (10 mL) and 0.37 mL (P1000) into a clean 100 mL flask. "
      + "Fill it to the mark, mix, and label it solution 1."
  expect instruction(discard(3), []) == "Pour away solution 3, and rinse its flask."
}

test "each target shows how far it has got" {
  var run = run_for(lead_for([2000, 200, 100, 50]))
  for _ in 0..2 { run.record(:act(run.plan.steps[0])) }
  run.record(:act(reading(1, 200)))
  expect Guide("id", run).targets.map(target => (target.progress, target.solution))
    == [(:no_plan_found, none), (:confirmed, 1), (:awaiting_reading, 2), (:planned, none)]
}

test "a target isn't shown as confirmed if the steps use its standard up for good" {
  // All of the stock goes into solution 1, and the two weaker targets have to be drawn from it.
  var setup = Setup { ..lead_for([100, 10, 1]), pipettes: [bulb_10] }
  setup.stock.volume_ml = 10
  setup.targets[0].volume_ml = 100

  var run = run_for(setup)
  run.record(:act(transfer(1, stock)))
  run.record(:act(reading(1, 100)))
  expect Guide("id", run).targets.map(it => it.progress) == [:no_plan_found, :planned, :planned]
}

test "a suspect is only to be poured away if it's still in doubt after its advice" {
  var run = run_for(two_bulb_setup([100], flasks: 1))
  record_all(edit run, [transfer(1, stock), reading(1, 80)])
  expect Guide("id", run).steps[0] == Step {
    instruction: "Solution 1 is in doubt. Follow the advice on the suspects first. "
      + "If it's still in doubt, pour it away, and rinse its flask.",
    entry: discard(1),
  }

  run.record(:act(reading(1, 100)))
  expect Guide("id", run).steps == [] and Guide("id", run).targets[0].progress is :confirmed
}

test "an empty flask is just rinsed, even if what it held is in doubt" {
  var run = run_for(two_bulb_setup([10, 100], flasks: 2))
  record_all(edit run, [transfer(1, stock), transfer(2, 1), reading(1, 80)])
  run.record(:act(spill(1, 0)))
  discards = Guide("id", run).steps.filter(step => step.entry is :discard(_))
  expect discards.map(step => step.instruction.cut('.').0)
    == ["Pour away solution 1, and rinse its flask", "Solution 2 is in doubt"]
}

test "the guide lists no more transfers than the run has room for" {
  set_time_limit(120s)
  var setup = two_bulb_setup([100, 10])
  setup.stock.volume_ml = 2000

  var run = run_for(setup)
  for solution in 1..=200 {
    run.record(:act(transfer(solution, stock, [bulb_5])))
    run.record(:act(discard(solution)))
    match solution {
      199 => expect outlook(run) == (1, [:planned, :no_plan_found])
      200 => expect outlook(run) == (0, [:no_plan_found, :no_plan_found])
      else => expect outlook(run) == (2, [:planned, :planned])
    }
  }
}

test "the guide lists no more steps than the run has entries left" {
  set_time_limit(120s)
  var run = run_for(two_bulb_setup([100, 10]))
  for _ in 0..1999 { run.record(:act(reading(stock, 1000))) }
  expect outlook(run) == (1, [:planned, :no_plan_found])
  run.record(:act(Guide("id", run).steps[0].entry))
  expect outlook(run) == (0, [:awaiting_reading, :no_plan_found])
}

test "whatever is drawn by mistake, each solution in the steps is a source or a standard" {
  set_time_limit(120s)
  strengths: List<Strength> = [each(200, 20, 2), each(10, 1, 0.2)]
  var run = run_for(Setup {
    ..lead(),
    targets: strengths.map(strength => Target { strength, volume_ml: 20 }),
  })

  while run.plan.steps.first() is some(:transfer(planned)) {
    for pipette in lead().pipettes {
      for volume_ml in [pipette.min_ml, pipette.max_ml] {
        var slipped = copy run
        draws: List<Draw> = [Draw { pipette: pipette.name, volume_ml }]
        slipped.record(:act(:transfer(Transfer { ..planned, draws })))
        expect_each_step_needed(slipped)
      }
    }

    run.record(:act(:transfer(copy planned)))
  }
}

test "the guide shows what each step will make, and each target's standard" {
  var run = run_for(setup_for([target_of(1)]))
  expect Guide("id", run).targets[0].too_uncertain == []
  expect step_figures(run) == ["1: 100 ± 0.3266%", "2: 10 ± 0.5292%", "3: 1 ± 0.7483%"]
  expect target_figures(run) == ["planned 3: 1 ± 0.7483%"]
  follow_guide(edit run)
  expect target_figures(run) == ["awaiting_reading 3: 1 ± 0.7483%"]
}

test "a standard that's to be used up isn't the one that its target expects" {
  var setup = setup_for([Target { strength: 100, volume_ml: 100 }, target_of(1)], flasks: 2)
  var run = run_for(setup)
  run.record(:act(transfer(1, stock)))
  expect Guide("id", run).targets[0].solution == 1
  expect target_figures(run) == ["awaiting_reading 4: 100 ± 0.3266%", "planned 3: 1 ± 0.7483%"]
  expect step_figures(run)
    == ["2: 10 ± 0.5292%", "none", "3: 1 ± 0.7483%", "none", "4: 100 ± 0.3266%"]
}

test "a limit is met even if that takes more transfers" {
  expect step_figures(run_for(setup_for([target_of(10)], [bulb_10, p1000]))) == ["1: 10 ± 0.9522%"]
  run = run_for(setup_for([target_of(10, limit: 0.6)], [bulb_10, p1000]))
  expect outlook(run).0 == 2 and target_figures(run) == ["planned 2: 10 ± 0.5292%"]
}

test "nothing is made for a limit that can't be met, and the other targets are still planned" {
  strict = target_of(10, limit: 0.3)
  alone = run_for(setup_for([strict], [bulb_10, p1000]))
  expect outlook(alone).0 == 0 and target_figures(alone) == ["no_plan_found none"]
  expect outlook(run_for(setup_for([strict, target_of(100)], [bulb_10, p1000])))
    == (1, [:no_plan_found, :planned])
}

test "a second pipette is used so that the first one's error doesn't repeat" {
  strict = target_of(10, limit: 0.45)
  expect outlook(run_for(setup_for([strict]))) == (0, [:no_plan_found])

  var run = run_for(setup_for([strict], [bulb_10, bulb("spare 10", 10, 0.02)]))
  expect outlook(run).0 == 2 and target_figures(run) == ["planned 2: 10 ± 0.4163%"]
  follow_guide(edit run)
  draws = run.bench.solutions.filter_map(it => it.made_by).flat_map(it => it.draws)
  expect draws.map(it => Text(it.pipette)).sorted() == ["10 mL", "spare 10"]
}

test "an overfilled intermediate is only used if the limit can bear it" {
  limit: Limit = each(1, 0.6)
  var run = run_for(setup_for([target_of(10, limit)]))
  run.record(:act(transfer(1, stock, filled_ml: 100.5)))
  expect Guide("id", run).targets[0].too_uncertain == []
  if limit == 1 {
    expect run.plan.steps == [transfer(2, 1)]
    expect target_figures(run) == ["planned 2: 2000/201 ± 0.8613%"]
  } else {
    expect run.plan.steps == [transfer(2, stock), transfer(3, 2)]
    expect target_figures(run) == ["planned 3: 10 ± 0.5292%"]
  }
}

test "a solution that's too uncertain may be drawn from, or poured away" {
  var setup = setup_for([target_of(100, limit: 0.5), target_of(10)])
  setup.stock.volume_ml = 10
  var short_of_stock = run_for(setup)
  short_of_stock.record(:act(transfer(1, stock, filled_ml: 100.5)))
  expect short_of_stock.plan.steps == [transfer(2, 1)]

  setup = setup_for([target_of(100, limit: 0.5)], flasks: 1)
  var short_of_flasks = run_for(setup)
  short_of_flasks.record(:act(transfer(1, stock, filled_ml: 100.5)))
  expect short_of_flasks.plan.steps == [discard(1), transfer(2, stock)]
}

test "a long series is planned within its limits" {
  strengths: List<Strength> = [1, 0.5, 0.1, 0.05, 0.01]
  pipettes: List<Pipette> = [bulb_10, p1000, bulb_5, bulb("2 mL", 2, 0.01)]
  unlimited = target_figures(run_for(setup_for(strengths.map(it => target_of(it)), pipettes)))
  expect unlimited[1].ends_with("1.0198%") and unlimited[3].ends_with("0.9452%")

  run = run_for(setup_for(strengths.map(it => target_of(it, limit: 0.9)), pipettes))
  for target in Guide("id", run).targets {
    expect target.progress is :planned
    expect target.expected is some(it) and it.uncertainty_percent <= 0.9
  }

  expect_sound_guide(run)
}

fn suspects(run: Run) -> List<Text> {
  Guide("id", run).suspects.map(it => {
    Text("{it.solution}: {it.cause}, explains {it.explains}, or {it.not_ruled_out}")
  })
}

test "an old slip doesn't let the stock hide the parent that's at fault" {
  var run = run_for(setup_for([target_of(10), target_of(5)], [bulb_10, bulb_5]))
  record_all(edit run, [transfer(1, stock), reading(1, 80), rejection(1)])
  record_all(edit run, [transfer(2, stock), transfer(3, 2), transfer(4, 2, [bulb_5])])
  run.record(:act(reading(3, 8)))
  expect suspects(run)
    == ["0: shared_parent, explains [1, 3], or []", "3: own_reading, explains [3], or [2, 0]"]
  run.record(:act(reading(4, 4)))
  expect suspects(run)
    == ["0: shared_parent, explains [1, 3, 4], or []", "2: shared_parent, explains [3, 4], or [0]"]
  run.record(:act(reading(stock, 800)))
  expect suspects(run) == ["0: own_reading, explains [0, 1, 3, 4], or []"]
}

test "nothing is made for a target that an overfill has put out of reach" {
  var setup = setup_for([target_of(50), Target { strength: 10, volume_ml: 100 }])
  setup.flasks = [flasks_of(4, 50), flasks_of(3, 250), flasks_of(1, 25)]
  var run = run_for(setup)
  record_all(edit run, [
    transfer(1, stock, [bulb_10, bulb_10, bulb_10], flask_ml: 50),
    transfer(2, 1, [bulb_10, bulb_10], flask_ml: 25),
    transfer(3, 2, [bulb_10, bulb_10], flask_ml: 50),
  ])
  run.record(:act(discard(2)))
  run.record(:act(transfer(4, 3, [bulb_10, bulb_10], flask_ml: 25, filled_ml: 25.125)))
  expect Guide("id", run).targets[1].progress is :planned
  expect_each_step_needed(run)
}

test "a dilution that takes many fillings is planned without a limit" {
  run = run_for(setup_for([target_of(250)]))
  expect run.plan.steps
    == [transfer(1, stock, List.filled(5, bulb_10)), transfer(2, 1, List.filled(5, bulb_10))]
  expect target_figures(run) == ["planned 2: 250 ± 0.5292%"]
}

test "so it is beside a target whose limit takes a second pipette" {
  run = run_for(
    setup_for([target_of(250), target_of(1, limit: 0.6)], [bulb_10, bulb("spare 10", 10, 0.02)])
  )
  expect outlook(run).1 == [:planned, :planned]
}

fn expect_confirmed_and_kept(run: Run, target: Size, solution: Size) {
  targets = Guide("id", run).targets
  expect targets.all(it => it.progress is not :no_plan_found)
  expect targets[target].progress is :confirmed and targets[target].solution == solution
  expect targets[target].expected?.solution == solution
}

test "an unread standard is given up before a confirmed one" {
  var setup =
    setup_for([target_of(10), Target { strength: 100, volume_ml: 25 }, target_of(200)], [bulb_5])
  setup.flasks = [flasks_of(2, 50), flasks_of(4, 25)]
  var run = run_for(setup)
  entries = [
    transfer(1, stock, [bulb_5], flask_ml: 50),
    transfer(2, 1, [bulb_5], flask_ml: 50, filled_ml: 52.5),
  ]
  record_all(edit run, entries)
  run.record(:correct(correction(2, [bulb_5], 50), entered(entries)))
  run.record(:act(reading(2, 10)))
  expect_confirmed_and_kept(run, target: 0, solution: 2)
}

test "a confirmed standard is kept if the wider search can plan around it" {
  wanted: List<(Strength, PositiveVolume)> = [(0.5, 100), (100, 25), (1, 50), (25, 50)]
  targets = wanted.map(((strength, volume_ml)) => Target { strength, volume_ml })
  var setup = setup_for(targets, [bulb_10, bulb("20 mL", 20, 0.03)])
  setup.stock.volume_ml = 25
  setup.flasks = [flasks_of(6, 250), flasks_of(2, 100), flasks_of(1, 25)]
  var run = run_for(setup)
  record_all(edit run, [transfer(1, stock), reading(1, 100)])
  expect_confirmed_and_kept(run, target: 1, solution: 1)
}

// For each confirmed standard that's used up, sparing it along with those that are kept misses
// more, even with limits of 99%.
fn expect_only_needed_losses(run: Run) {
  confirmed = Guide("id", run).targets.filter(it => it.progress is :confirmed)
  kept = confirmed.filter(it => it.expected?.solution == it.solution).filter_map(it => it.solution)
  loose = run.bench.setup.targets.map(it => Target { ..it, max_uncertainty_percent: 99 })
  assessed = assess(run.bench)
  for lost in assessed.confirmed().filter(it => not kept.has(it)) {
    for bench in [run.bench, run.bench.with_targets(loose)] {
      sparing = search.plan_around(bench, assessed.sparing(kept + [lost]))
      expect sparing.missed.size > run.plan.missed.size
    }
  }
}

// The search isn't exhaustive, so this uses fixed seeds, to notice if it gets worse.
test "with few flasks, no confirmed standard is used up that could be planned around" {
  set_time_limit(480s)
  for seed in 0..60 {
    var rng = random.new(seed), run = run_for(cramped_setup(edit rng))

    // The technician leaves one target until last, and reads most of the other standards.
    others = run.bench.with_targets(run.bench.setup.targets[1..])
    record_all(edit run, planner.plan(others).steps)
    for standard in assess(run.bench).standards.filter_map(it => it) {
      if rng.below(4) == 0 { continue }
      run.record(:act(passing_reading(run, standard)))
      expect_only_needed_losses(run)
    }
  }
}
