import random
import ./bench { Draw, Transfer, stock }
import ./guide { Guide }
import ./random_setups { feasible_setup }
import ./sample_runs {
  expect_each_step_needed, follow_guide, lead_run_after, outlook, passing_reading, record_all,
  run_for, stamp,
}
import ./samples {
  bulb, bulb_10, bulb_5, correction, discard, entered, flasks_of, lead, lead_for, reading,
  rejection, setup_for, spill, target_of, transfer, two_bulb_setup, whole_flask_setup,
}
import ./setup { Concentration, Flask, PositiveVolume, Strength, Target }

fn overfill_next(edit run: Run, filled_ml: PositiveVolume) {
  :transfer(planned) = copy run.plan.steps[0] else panic("the sample needs no rinsing")
  run.record(:act(:transfer(Transfer { ..planned, filled_ml })))
}

test "following the plan makes every standard" {
  var run = run_for(lead())
  follow_guide(edit run)
  expect assess(run.bench).standards == [2, 4, 5] and run.entry_count == 5
}

test "harmless slips and passing readings leave the steps alone" {
  var run = run_for(lead())
  overfill_next(edit run, 50.1)
  run.record(:act(spill(1, 10)))
  run.record(:act(reading(1, 199)))
  expect run.plan == lead_run_after(1).plan
}

test "the steps are reworked after a slip that matters" {
  var run = lead_run_after(3)
  match each(0..5) {
    0 => overfill_next(edit run, 103)
    1 => run.record(:act(spill(3, 2)))
    2 => run.record(:act(spill(2, 59)))
    3 => run.record(:act(reading(3, 2.5)))
    else => run.record(:act(rejection(1)))
  }

  follow_guide(edit run)
  expect assess(run.bench).standards.all(standard => standard is not none)
}

test "a solution isn't remade once a second reading clears it" {
  var run = lead_run_after(5)
  run.record(:act(reading(4, 0.3)))
  expect run.plan.steps.size == 1
  run.record(:act(reading(4, 0.2)))
  expect run.plan.steps == []
}

test "a transfer that wasn't planned counts toward the targets" {
  var run = run_for(lead_for([200, 100]))
  run.record(:act(transfer(1, stock)))
  follow_guide(edit run)
  expect assess(run.bench).standards == [2, 1]
}

test "a slip that hits the target leaves nothing more to make" {
  // The first step is meant to make an intermediate in a 50 mL flask.
  var run = run_for(Setup { ..lead(), targets: [Target { strength: 2, volume_ml: 20 }] })
  :transfer(planned) = copy run.plan.steps[0] else panic("the sample needs no rinsing")
  run.record(:act(:transfer(Transfer {
    ..planned,
    draws: [Draw { pipette: "P1000", volume_ml: 0.1 }],
  })))

  expect assess(run.bench).standards == [1] and run.plan.steps == []
}

test "a mistyped reading that's put right doesn't cost a target" {
  var run = run_for(whole_flask_setup([100, 1], flasks: 2))
  run.record(:act(run.plan.steps[0]))
  run.record(:act(reading(1, 10)))
  run.record(:act(reading(1, 100)))
  expect run.plan.missed == []
}

test "at any step, mistyping any solution's reading and putting it right costs no target" {
  set_time_limit(120s)
  strengths = List<Strength>.filled_by(4, at => Concentration(0.1) * 10.pow(at))
  var run = run_for(
    whole_flask_setup(strengths.filter(_ => each(true, false)) + [0.01], flasks: each(2, 3, 4))
  )
  missed = run.plan.missed.size
  while run.plan.steps.first() is some(step) {
    run.record(:act(step))
    for number in run.bench.numbers() {
      var mistyped = copy run
      mistyped.record(:act(reading(number, 0)))
      mistyped.record(:act(passing_reading(run, number)))
      expect mistyped.plan.missed.size <= missed
    }
  }
}

test "a target that was missed is planned once a way to it turns up" {
  var setup = Setup {
    ..lead(),
    pipettes: [bulb_5, bulb_10],
    flasks: [
      Flask { size_ml: 1000, count: 1, tolerance_ml: 0.4 },
      Flask { size_ml: 25, count: 3, tolerance_ml: 0.04 },
    ],
    targets: [Target { strength: 0.1, volume_ml: 20 }, Target { strength: 1, volume_ml: 100 }],
    target_tolerance_percent: 0.5,
  }

  // The search only finds the weaker target once the first intermediate is on the bench.
  setup.stock.volume_ml = 5
  var run = run_for(setup)
  expect run.plan.missed == [0]
  run.record(:act(run.plan.steps[0]))
  expect run.plan.missed == []
}

test "whatever is drawn by mistake, each solution in the steps is a source or a standard" {
  set_time_limit(120s)
  strengths: List<Strength> = [each(200, 20, 2), each(10, 1, 0.2)]
  var run = run_for(Setup {
    ..lead(),
    targets: strengths.map(strength => Target { strength, volume_ml: 20 }),
  })

  while run.plan.steps.first() is some(:transfer(planned)) {
    for pipette in lead().pipettes {
      for volume_ml in [pipette.min_ml, pipette.max_ml] {
        var slipped = copy run
        draws: List<Draw> = [Draw { pipette: pipette.name, volume_ml }]
        slipped.record(:act(:transfer(Transfer { ..planned, draws })))
        expect_each_step_needed(slipped)
      }
    }

    run.record(:act(:transfer(copy planned)))
  }
}

test "after a late overfill, both targets are still planned, and each step is needed" {
  var setup = setup_for([target_of(50), Target { strength: 10, volume_ml: 100 }])
  setup.flasks = [flasks_of(4, 50), flasks_of(3, 250), flasks_of(1, 25)]
  var run = run_for(setup)
  record_all(edit run, [
    transfer(1, stock, [bulb_10, bulb_10, bulb_10], flask_ml: 50),
    transfer(2, 1, [bulb_10, bulb_10], flask_ml: 25),
    transfer(3, 2, [bulb_10, bulb_10], flask_ml: 50),
  ])
  run.record(:act(discard(2)))
  run.record(:act(transfer(4, 3, [bulb_10, bulb_10], flask_ml: 25, filled_ml: 25.125)))
  expect outlook(run).1 == [:planned, :planned]
  expect_each_step_needed(run)
}

test "whichever step is overfilled in a run with limits, each step that is left is needed" {
  set_time_limit(120s)
  for seed in 0..100 {
    var run = run_for(feasible_setup(seed, has_limits: true) else continue)
    while run.plan.steps.first() is some(step) {
      if step is :transfer(planned) {
        var slipped = copy run
        overfill_next(edit slipped, planned.flask_ml + planned.flask_ml.div(500, :floor))
        expect_each_step_needed(slipped)
      }

      run.record(:act(step))
    }
  }
}

test "a plan that's kept drops the step whose standard an overfill would put over its limit" {
  // The weak target takes more dilutions than the search tries, and the stock is all used at once.
  var setup = setup_for([target_of(20, limit: 0.6), target_of(0.0000001)])
  setup.stock.volume_ml = 10
  setup.flasks[0].count = 11
  var steps: List<Action> = [transfer(1, stock), transfer(2, 1, [bulb_10, bulb_10]), transfer(3, 1)]
  for source in 3..11 { steps.push(transfer(source + 1, source)) }

  var run = Run { ..run_for(setup), plan: rehearse(Bench(setup), steps) }
  expect run.plan.missed == []
  overfill_next(edit run, 100.5)
  expect run.plan.missed == [0]
  expect run.plan.steps == List.filled_by(9, at => transfer(at + 2, at + 1))
}

fn confirmed() -> Run {
  var run = lead_run_after(5)
  record_all(edit run, [reading(2, 10.1), reading(4, 0.2), reading(5, 0.098)])
  run
}

test "a run can't be signed off until every standard has been read" {
  var run = lead_run_after(each(0, 5))
  expect run.sign_off(stamp()) fails :not_confirmed
}

test "a standard that's lost after its reading stops the sign-off" {
  var run = confirmed()
  run.record(:act(each(rejection(1), reading(3, 3), reading(5, 0.2), spill(4, 59))))
  expect run.sign_off(stamp()) fails :not_confirmed
}

test "a standard that's exactly at its limit is planned and signed off" {
  var setup = setup_for([target_of(100, limit: 0.4)], [bulb("10 mL", 10, 0.024)])
  setup.flasks[0].tolerance_ml = 0.18
  var run = run_for(setup)
  follow_guide(edit run)
  run.record(:act(reading(1, 100)))
  expect run.sign_off(stamp()) succeeds
  expect Record(run, []).solutions[1].uncertainty_percent == 0.4

  stricter = run_for(Setup { ..setup, targets: [target_of(100, limit: 0.399)] })
  expect stricter.plan.missed == [0] and stricter.plan.steps == []
}

test "a signed run takes nothing more" {
  var run = confirmed()
  run.sign_off(stamp())
  expect run.record(:act(rejection(1))) fails :signed_off
  expect run.sign_off(stamp()) fails :signed_off
}

test "targets that one solution could both meet are refused" {
  expect run_for(lead_for([10, 10.1])) fails :overlapping_targets
}

test "a full run takes only rejections" {
  var run = Run { ..lead_run_after(1), entry_count: max_entries }
  expect run.record(:act(reading(1, 100))) fails :run_is_full
  earlier = entered(run_for(lead()).plan.steps[..1])
  expect run.record(:correct(correction(1, [bulb_10], 50), earlier)) fails :run_is_full
  run.record(:act(rejection(1)))
}

test "a run has a limited number of transfers" {
  flask = Flask { size_ml: 100, count: 1000, tolerance_ml: 0.1 }
  var bench = Bench(Setup { ..lead(), flasks: [flask] })
  for source in 0..max_transfers - 1 { bench.apply(transfer(source + 1, source)) }
  var run = Run { ..run_for(lead()), bench, plan: planner.plan(bench) }
  run.record(:act(transfer(max_transfers, stock)))
  expect run.record(:act(transfer(max_transfers + 1, stock))) fails :run_is_full
}

test "the guide lists no more transfers than the run has room for" {
  set_time_limit(120s)
  var setup = two_bulb_setup([100, 10])
  setup.stock.volume_ml = 2000

  var run = run_for(setup)
  for solution in 1..=200 {
    run.record(:act(transfer(solution, stock, [bulb_5])))
    run.record(:act(discard(solution)))
    match solution {
      199 => expect outlook(run) == (1, [:planned, :no_plan_found])
      200 => expect outlook(run) == (0, [:no_plan_found, :no_plan_found])
      else => expect outlook(run) == (2, [:planned, :planned])
    }
  }
}

test "the guide lists no more steps than the run has entries left" {
  set_time_limit(120s)
  var run = run_for(two_bulb_setup([100, 10]))
  for _ in 0..1999 { run.record(:act(reading(stock, 1000))) }
  expect outlook(run) == (1, [:planned, :no_plan_found])
  run.record(:act(Guide("id", run).steps[0].entry))
  expect outlook(run) == (0, [:awaiting_reading, :no_plan_found])
}

// Every step is recorded, and the steps reach just the targets that they promise. If they're only
// part of the plan, then stopping any earlier would miss more.
fn expect_guide_fits(start: Run) {
  guide = Guide("id", start)
  promised = guide.targets.map(target => target.progress is not :no_plan_found)
  var run = copy start
  for step in guide.steps {
    if guide.steps.size < start.plan.steps.size {
      expect assess(run.bench).standards.count(it => it is not none) < promised.count(it => it)
    }

    expect run.record(:act(step.entry)) succeeds
  }

  expect assess(run.bench).standards.map(it => it is not none) == promised
}

// Its plan takes no account of the limits, like one that an earlier release saved.
fn saved_earlier(bench: Bench, entry_count: Int) -> Run {
  Run { name: "Lead", created: stamp(), bench, plan: planner.plan(bench), entry_count }
}

test "a guide can be followed however few entries are left" (seed: Int) {
  set_time_limit(480s)
  var rng = random.new(seed), bench = Bench(feasible_setup(seed) else return)
  steps = planner.plan(bench).steps
  for step in steps.first_items(rng.below(steps.size + 1)) { bench.apply(step) }
  solution = rng.below(bench.solutions.size)
  slip = [reading(solution, 0), rejection(solution), discard(solution)][rng.below(3)]

  for left in -1..=steps.size + 1 {
    var run = saved_earlier(bench, max_entries - left)
    expect_guide_fits(run)
    run.record(:act(slip)) catch _ { continue }
    expect_guide_fits(run)
  }
}

test "a guide can be followed however few transfers are left" {
  set_time_limit(120s)
  var setup = two_bulb_setup([100, 1, 0.05], flasks: each(3, 6))
  setup.stock.volume_ml = 2000

  var bench = Bench(setup)
  for solution in 1..=max_transfers {
    bench.apply(transfer(solution, stock, [bulb_5]))
    if solution < max_transfers - 7 {
      bench.apply(discard(solution))
      continue
    }

    var run = saved_earlier(bench, 2 * solution)
    expect_guide_fits(run)
    run.record(:act(discard(solution)))
    expect_guide_fits(run)
    bench = run.bench
  }
}

test "nothing is made or poured away for a step that there's no room for" {
  // With two flasks, the weaker target takes the confirmed standard's, which is then made again.
  var run = run_for(whole_flask_setup([100, 1], flasks: 2))
  run.record(:act(transfer(1, stock)))
  run.record(:act(reading(1, 100)))
  whole = run.plan.steps.size

  left = each(0..=whole)
  run = Run { ..run, entry_count: max_entries - left - 1 }
  run.record(:act(reading(1, 100)))
  guide = Guide("id", run)
  if left == whole {
    expect guide.steps.size == whole and guide.targets[1].progress is :planned
  } else {
    expect guide.steps == []
    expect guide.targets.map(target => target.progress) == [:confirmed, :no_plan_found]
  }
}

test "a signed run lists no steps" {
  var run = confirmed()
  run.sign_off(stamp())
  plan = rehearse(run.bench, [discard(1)])
  expect Guide("id", Run { ..run, plan }).steps == []
}
