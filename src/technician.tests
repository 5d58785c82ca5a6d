// A technician who records all sorts of entries at random, and what the guide has to do after each.
import random
import ./assessment { assess }
import ./bench { Action, Solution, Transfer, stock }
import ./forecast { Expected }
import ./guide { Guide, Step, TargetView }
import ./random_setups { feasible_setup, pick }
import ./record { Record }
import ./run { Run }
import ./sample_runs { expect_each_step_needed, passing_reading, run_for }
import ./samples { discard, reading, rejection, spill }
import ./search

// A technician mostly follows the guide, but may do anything. The run may refuse some of it.
pub fn random_entry(edit rng: random.Rng, run: Run) -> Action {
  solutions = run.bench.solutions
  solution = rng.below(solutions.size)
  true_reading = passing_reading(run, solution)
  next = run.plan.steps.first() else true_reading

  // Losing the stock ends most runs, so that's rare.
  if solution == stock and rng.below(8) > 0 { return next }
  match rng.below(16) {
    0 => rejection(solution)
    1 => discard(solution)
    2 => spill(solution, solutions[solution].left_ml.div(1 + rng.below(4), :floor))
    3 => reading(solution, 0)
    4..=6 => true_reading
    7 | 8 if solutions[solution].made_by is some(again) =>
      :transfer(Transfer { ..again, solution: solutions.size })
    9 | 10 if next is :transfer(planned) => {
      extra_ml = planned.flask_ml.div(500, :floor) * pick(edit rng, [-1, 1, 10, 50])
      :transfer(Transfer { ..planned, filled_ml: planned.flask_ml + extra_ml })
    }
    11 if next is :transfer(planned) =>
      :transfer(Transfer { ..planned, draws: List.filled(1 + rng.below(3), planned.draws[0]) })
    12 if not run.plan.steps.is_empty() => pick(edit rng, run.plan.steps)
    else => next
  }
}

// A run would accept more than this, but a plan shouldn't ask for it.
fn expect_sensible(run: Run, transfer: Transfer) {
  expect not assess(run.bench).diagnosis.in_doubt[transfer.source]
  expect transfer.filled_ml == transfer.flask_ml
  expect Set.of(transfer.draws.map(draw => Text(draw.pipette))).size <= 2
}

// `run` is as it stands when the step comes to be taken.
fn expect_fair_warning(run: Run, step: Step) {
  :discard(discard) = step.entry else return
  could_be_saved = assess(run.bench).diagnosis.in_doubt[discard.solution]
    and run.bench.solutions[discard.solution].left_ml > 0

  expect step.instruction.starts_with("Solution {discard.solution} is in doubt.") == could_be_saved
  expect step.instruction.starts_with("Pour away") != could_be_saved
  if could_be_saved { expect not Guide("id", run).suspects.is_empty() }
}

fn as_recorded(record: Record, number: Size?) -> Expected? {
  shown = record.solutions[try number]
  Expected {
    solution: shown.solution,
    exact_strength: shown.exact_strength,
    approximate_strength: shown.approximate_strength,
    uncertainty_percent: shown.uncertainty_percent,
  }
}

fn expect_as_forecast(guide: Guide, record: Record) {
  expect guide.targets.map(it => it.expected)
    == record.standards.map(it => as_recorded(record, it.solution))
  for step in guide.steps {
    made: Size? = if step.entry is :transfer(it) { it.solution } else { none }
    expect step.expected == as_recorded(record, made)
  }
}

// Follows the guide to its end, on a copy of the run.
pub fn expect_sound_guide(start: Run) {
  expect_each_step_needed(start)
  guide = Guide("id", start)
  var run = copy start, kept_its_steps = true
  for done, step in guide.steps {
    if step.entry is :transfer(transfer) { expect_sensible(run, transfer) }
    expect_fair_warning(run, step)
    expect run.record(:act(step.entry)) succeeds
    if Guide("id", run).steps != guide.steps[done + 1..]
        and run.plan.missed.size >= start.plan.missed.size {
      kept_its_steps = false
    }
  }

  expect_as_forecast(guide, Record(run, []))
  reached = Guide("id", run).targets
  for at, promised in guide.targets {
    expect (reached[at].solution is none) == (promised.progress is :no_plan_found)
    if promised.expected is some(standard) and promised.max_uncertainty_percent is some(limit) {
      expect standard.uncertainty_percent <= F64(limit) * (1 + 1e-14)
    }
  }

  // A solution that's too uncertain may be used up, but not a confirmed standard.
  if every at, target in guide.targets {
    target.progress is not :confirmed
      or TargetView { ..reached[at], too_uncertain: target.too_uncertain } == target
  } {
    expect kept_its_steps
  } else {
    sparing = search.plan_around(start.bench, assess(start.bench))
    expect sparing.missed.size > start.plan.missed.size
  }
}

test "the guide can be followed to its end after each of many mixed entries" (seed: Int) {
  set_time_limit(480s)
  var rng = random.new(seed), run = run_for(feasible_setup(seed) else return)
  for _ in 0..40 {
    run.record(:act(random_entry(edit rng, run))) catch _ { continue }
    expect_sound_guide(run)
  }
}

test "a guide with tight limits can be followed to its end after each mixed entry" (seed: Int) {
  set_time_limit(480s)
  setup = feasible_setup(seed, has_limits: true) else return
  var rng = random.new(seed), run = run_for(setup)
  for _ in 0..20 {
    run.record(:act(random_entry(edit rng, run))) catch _ { continue }
    expect_sound_guide(run)
  }
}
