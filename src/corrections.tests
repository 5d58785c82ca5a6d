// What a correction does to a run's steps and record. history.tests has what it does to a bench.
import random
import ./assessment { assess }
import ./bench { Action, Bench, Draw, Transfer, stock }
import ./change { Correction, EntryAction }
import ./guide { Guide }
import ./plan { Plan }
import ./planner
import ./random_setups { feasible_setup, pick }
import ./record { Record }
import ./run { Run }
import ./sample_runs { follow_guide, lead_run_after, outlook, record_all, run_for, target_figures }
import ./samples {
  bulb_10, bulb_5, correction, entered, lead, reading, setup_for, target_of, transfer,
  two_bulb_setup,
}
import ./setup { FlaskCount, Setup }
import ./technician { expect_sound_guide, random_entry }

test "a correction leaves the steps alone, unless fresh ones are better" {
  var run = lead_run_after(1)
  (earlier, slight) = (entered(run_for(lead()).plan.steps[..1]), correction(1, [bulb_10], 50.1))
  run.record(:correct(slight, earlier))
  expect run.plan == lead_run_after(1).plan

  run.record(:correct(correction(1, [bulb_10], 55), earlier + [:correct(slight)]))
  expect run.plan != lead_run_after(1).plan
  follow_guide(edit run)
  expect assess(run.bench).standards.all(standard => standard is not none)
}

test "a corrected solution's flask is spared before it has been read" {
  var run = run_for(two_bulb_setup([100], flasks: 1))
  run.record(:act(transfer(1, stock, [bulb_5])))
  expect run.plan.steps[0] is :discard(_)
  run.record(:correct(correction(1, [bulb_10]), entered([transfer(1, stock, [bulb_5])])))
  expect run.plan.steps == []
  run.record(:act(reading(1, 100)))
  expect run.plan.steps == []
}

// Ten mg/L is wanted, and both bulbs are at hand. The last entry's fill is corrected to 100 mL.
fn corrected_run(entries: [Action], flasks: FlaskCount) -> Run {
  var run = run_for(setup_for([target_of(10)], [bulb_5, bulb_10], flasks))
  record_all(edit run, entries)
  run.record(:correct(correction(entries.size, [bulb_10]), entered(entries)))
  run
}

test "a standard whose fill is corrected isn't poured away and made again" {
  entries = [transfer(1, stock), transfer(2, 1, filled_ml: 105)]
  run = corrected_run(entries, flasks: 2)
  expect outlook(run) == (0, [:awaiting_reading]) and Guide("id", run).targets[0].solution == 2
}

test "an intermediate whose fill is corrected isn't made again" {
  run = corrected_run([transfer(1, stock, filled_ml: 105)], flasks: 8)
  expect run.plan.steps == [transfer(2, 1)]
  expect target_figures(run) == ["planned 2: 10 ± 0.5292%"]
}

fn random_correction(edit rng: random.Rng, run: Run) -> Correction? {
  made = try pick(edit rng, run.bench.solutions).made_by
  pipette = pick(edit rng, run.bench.setup.pipettes)
  other = List.filled(1 + rng.below(2), Draw { pipette: pipette.name, volume_ml: pipette.max_ml })
  extra_ml = made.flask_ml.div(500, :floor) * pick(edit rng, [-400, -1, 0, 0, 1, 50, 51])
  Correction {
    solution: made.solution,
    draws: if rng.below(2) == 0 { other } else { made.draws },
    filled_ml: made.flask_ml + extra_ml,
    reason: "mistyped",
  }
}

// Returns a new run with these entries, or none if it refuses one.
fn typed_afresh(setup: Setup, actions: [Action]) -> Run? {
  var run = run_for(setup)
  for action in actions {
    run.record(:act(action)) catch _ { return none }
  }

  run
}

// The targets missed, the confirmed and the unread standards lost, and the transfers.
fn trouble_with(plan: Plan, bench: Bench) -> (Int, Int, Int, Int) {
  (now, end) = (assess(bench), plan.outcome(bench))
  var confirmed = 0, unread = 0
  for at, standard in now.standards {
    number = standard else continue
    if end.solutions[number].left_ml >= bench.setup.targets[at].volume_ml { continue }
    if bench.solutions[number].reading is none { unread += 1 } else { confirmed += 1 }
  }

  missed = assess(end).standards.count(it => it is none)
  (missed, confirmed, unread, end.solutions.size - bench.solutions.size)
}

fn expect_as_good_as_fresh(run: Run) {
  expect trouble_with(run.plan, run.bench) <= trouble_with(planner.plan(run.bench), run.bench)
}

test "whichever fill is mistyped and corrected, the steps are as good as fresh ones" (seed: Int) {
  set_time_limit(120s)
  setup = feasible_setup(seed, has_limits: seed % 4 == 0) else return
  var run = run_for(setup), recorded = List<Action>()
  for step in copy run.plan.steps {
    if step is :transfer(made) {
      typo = Transfer { ..made, filled_ml: made.flask_ml + made.flask_ml.div(20, :floor) }
      fix = Correction { ..correction(made.solution, [bulb_10], made.flask_ml), draws: made.draws }
      var mistyped = copy run
      mistyped.record(:act(:transfer(typo)))
      mistyped.record(:correct(fix, entered(recorded + [:transfer(typo)])))
      expect_as_good_as_fresh(mistyped)
    }

    run.record(:act(step))
    recorded.push(step)
  }
}

test "a run with corrections has the record of one that was typed right at first" (seed: Int) {
  set_time_limit(480s)
  setup = feasible_setup(seed, has_limits: seed % 4 == 0) else return
  var rng = random.new(seed), run = run_for(setup)
  var recorded = List<EntryAction>(), right = List<Action>()
  for _ in 0..12 {
    action = random_entry(edit rng, run)
    run.record(:act(action)) catch _ { continue }
    recorded += entered([action])
    right.push(action)

    fix = random_correction(edit rng, run) else continue
    retyped = right.map(it => match it {
      :transfer(made) if made.solution == fix.solution =>
        Action.transfer(Transfer { ..made, draws: fix.draws, filled_ml: fix.filled_ml })
      else => it
    })

    twin = typed_afresh(setup, retyped)
    run.record(:correct(fix, recorded)) catch _ {
      expect twin is none or run.bench.solutions[fix.solution].is_rejected
      continue
    }

    expect twin is some(it) and Record(run, []) == Record(it, [])
    expect_sound_guide(run)
    expect_as_good_as_fresh(run)
    recorded.push(:correct(fix))
    right = retyped
  }
}
