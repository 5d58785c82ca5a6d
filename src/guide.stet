// What a technician sees of a run: where each target stands, what's suspect, and what to do next.
import json { Json }
import ./assessment { Assessment, assess }
import ./bench { Action, Draw, Transfer, stock }
import ./diagnosis { Cause }
import ./forecast { Expected, Forecast, comes_true, made_by }
import ./limit_check { is_within_limit }
import ./plan { Plan }
import ./record { Record }
import ./replay { after_steps }
import ./run { Run, Stamp }
import ./setup { Limit, Milliliters, PositiveVolume, Strength }
import ./state { Entry }

pub data Guide {
  id: Text,
  name: Text,
  signed: Stamp?,
  unit: Text,
  targets: List<TargetView>,
  suspects: List<SuspectView>,
  steps: List<Step>,
}

pub Guide is Json

pub type Progress = no_plan_found | planned | awaiting_reading | confirmed

pub data TargetView {
  strength: Strength,
  volume_ml: PositiveVolume,
  max_uncertainty_percent: Limit?,
  progress: Progress,
  solution: Size?,
  too_uncertain: List<Size>,
  expected: Expected?,  // its standard, once all of the steps are done
}

pub data SuspectView {
  solution: Size,
  cause: Cause,
  advice: Text,
  explains: List<Size>,
  not_ruled_out: List<Size>,
}

// `entry` is what to record once the step is done, with any amounts that differed put right.
pub data Step { instruction: Text, entry: Action, expected: Expected? = none }

pub fn Guide.new(id: Str, run: Run) -> Guide {
  spec shown_steps = result.steps.map(step => step.entry)
  claim shown_steps == run.plan_that_fits().steps

  // Every step can be recorded, if they're taken in order.
  claim if run.plan.works_on(run.bench) { run.would_record(shown_steps) }

  // It warns of just the targets that will have no standard once its steps are done.
  claim result.targets.size == run.bench.setup.targets.size
  claim if run.plan.works_on(run.bench)
      and after_steps(run.bench, shown_steps) is some(end)
      and assess(end) returns reached {
    every at, standard in reached.standards {
      if result.targets.get(at) is some(shown) {
        (shown.progress is :no_plan_found) == (standard is none)
      }
    }
  }

  claim every at, shown in result.targets {
    assess(run.bench).are_too_uncertain(run.bench, run.bench.setup.targets[at], shown.too_uncertain)
  }

  // Once its steps are recorded, the record has the figures and the standards that it expected.
  claim every later: Run {
    every entries: List<Entry> {
      if after_steps(run.bench, shown_steps) == later.bench
          and Record(later, entries) returns record {
        (every step in result.steps { comes_true(step.expected, made_by(step.entry), record) })
          and every at, shown in result.targets {
            comes_true(shown.expected, record.standards[at].solution, record)
          }
      }
    }
  }

  // And each target that it didn't warn of then has a standard within its limit.
  claim if run.plan.works_on(run.bench)
      and after_steps(run.bench, shown_steps) is some(end)
      and assess(end) returns reached {
    every at, target in run.bench.setup.targets {
      if result.targets[at].progress is not :no_plan_found {
        reached.standards[at] is some(number) and is_within_limit(end, number, target)
      }
    }
  }

  plan = run.plan_that_fits()
  ahead = Forecast(run.bench, plan)
  assessed = assess(run.bench)
  too_uncertain = assessed.too_uncertain(run.bench)
  setup = run.bench.setup
  salvageable = run.bench.numbers().filter(number => {
    assessed.diagnosis.in_doubt[number] and run.bench.solutions[number].left_ml > 0
  })

  Guide {
    id,
    name: run.name,
    signed: run.signed,
    unit: setup.unit,
    targets: List.filled_by(setup.targets.size, at => TargetView {
      strength: setup.targets[at].strength,
      volume_ml: setup.targets[at].volume_ml,
      max_uncertainty_percent: setup.targets[at].max_uncertainty_percent,
      progress: progress(plan, assessed, at),
      solution: assessed.standards[at],
      too_uncertain: too_uncertain[at],
      expected: ahead.standards[at],
    }),
    suspects: assessed.diagnosis.suspects.map(suspect => SuspectView {
      solution: suspect.solution,
      cause: suspect.cause,
      advice: suspect.cause.advice,
      explains: suspect.explains,
      not_ruled_out: suspect.not_ruled_out,
    }),
    steps: List.filled_by(plan.steps.size, at => Step {
      instruction: instruction(plan.steps[at], salvageable),
      entry: plan.steps[at],
      expected: ahead.steps[at],
    }),
  }
}

fn progress(plan: Plan, assessed: Assessment, target: Size) -> Progress {
  // A standard that's on the bench now may be used up to make others.
  if plan.missed.has(target) { return :no_plan_found }
  if assessed.confirmed_standard(target) is not none { return :confirmed }
  if assessed.standards[target] is none { :planned } else { :awaiting_reading }
}

// `salvageable` is the solutions that are in doubt and aren't empty, which a reading might clear.
fn instruction(step: Action, salvageable: [Size]) -> Text {
  match step {
    :transfer(transfer) => transfer_instruction(transfer)
    :discard(discard) if salvageable.has(discard.solution) =>
      "Solution {discard.solution} is in doubt. Follow the advice on the suspects first. "
        + "If it's still in doubt, pour it away, and rinse its flask."
    :discard(discard) => "Pour away {label(discard.solution)}, and rinse its flask."
    else => panic("only transfers and discards are planned")
  }
}

fn transfer_instruction(transfer: Transfer) -> Text {
  amounts = transfer.draws.chunks_by(draw => copy draw).map(same => fillings(same[0], same.size))
  "From {label(transfer.source)}, pipette {amounts.join(" and ")} "
    + "into a clean {volume(transfer.flask_ml)} flask. "
    + "Fill it to the mark, mix, and label it {label(transfer.solution)}."
}

fn fillings(draw: Draw, times: Size) -> Text {
  one = "{volume(draw.volume_ml)} ({draw.pipette})"
  if times == 1 { one } else { "{times} × {one}" }
}

fn label(solution: Size) -> Text {
  if solution == stock { "the stock" } else { "solution {solution}" }
}

fn volume(ml: Milliliters) -> Text { "{ml.text().without_trailing_zeros()} mL" }
