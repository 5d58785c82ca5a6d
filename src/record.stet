// A run's record: every solution that was made, with its ancestry and its uncertainty.
import json { Json }
import ./assessment { assess }
import ./bench { Bench, Draws, Measured, Transfer }
import ./bench_rules { ancestry }
import ./diagnosis { Verdict }
import ./fraction { Fraction }
import ./run { Run, Stamp }
import ./setup { PositiveVolume, Setup, Strength, Volume }
import ./state { Entry }
import ./strength
import ./uncertainty { Errors, expanded_percent }

pub data Record {
  name: Text,
  created: Stamp,
  signed: Stamp?,  // until then, the record is a draft
  setup: Setup,
  coverage_factor: F64,
  standards: List<Standard>,
  solutions: List<SolutionView>,
}

pub Record is Json

pub data Standard { target: Strength, solution: Size? }

pub type Standing = trusted | in_doubt | rejected

pub data SolutionView {
  solution: Size,
  standing: Standing,
  made_by: Transfer?,
  ancestry: List<Size>,  // from its parent back to the stock
  exact_strength: Text,
  approximate_strength: F64,
  uncertainty_percent: F64,  // expanded by the coverage factor
  budget: Budget,
  left_ml: Volume,
  reading: Measured?,  // the latest, which is the one that counts
  verdict: Verdict,
  readings: List<ReadingView>,        // oldest first
  corrections: List<CorrectionView>,  // the same
}

// The expanded uncertainty that each part would give alone.
pub data Budget { stock_percent: F64, fills_percent: F64, pipettes: List<PipettePart> }
pub data PipettePart { pipette: Text, percent: F64 }

pub data ReadingView { entry: Int, strength: Measured, verdict: Verdict, recorded: Stamp }

pub data CorrectionView { entry: Int, reason: Text, recorded: Stamp, was: Amounts }
pub data Amounts { draws: Draws, filled_ml: PositiveVolume }

// `shown` is every reading of the solution that's in the entries, in order, and nothing else.
spec fn are_readings_of(
  bench: Bench,
  number: Size,
  entries: [Entry],
  shown: [ReadingView],
) -> Bool {
  are_as_recorded = every view in shown {
    entries.get(view.entry - 1) is some(entry)
      and entry.action is :reading(reading)
      and reading.solution == number
      and view.strength == reading.strength
      and view.recorded == entry.recorded
      and view.verdict is not :unread
      and (view.verdict is :passed) == assessment.is_true_reading(bench, number, reading.strength)
  }

  are_complete = every at, entry in entries {
    if entry.action is :reading(reading) and reading.solution == number {
      any view in shown { view.entry == at + 1 }
    }
  }

  are_as_recorded
    and are_complete
    and every at in 1..shown.size { shown[at - 1].entry < shown[at].entry }
}

// The same for its corrections, each with the amounts that the solution had until then.
spec fn are_corrections_of(number: Size, entries: [Entry], shown: [CorrectionView]) -> Bool {
  are_as_recorded = every view in shown {
    entries.get(view.entry - 1) is some(entry)
      and entry.action is :correct(correction)
      and correction.solution == number
      and view.reason == correction.reason
      and view.recorded == entry.recorded
      and latest_amounts(number, entries[..view.entry - 1]) == view.was
  }

  are_complete = every at, entry in entries {
    if entry.action is :correct(correction) and correction.solution == number {
      any view in shown { view.entry == at + 1 }
    }
  }

  are_as_recorded
    and are_complete
    and every at in 1..shown.size { shown[at - 1].entry < shown[at].entry }
}

spec fn latest_amounts(number: Size, entries: [Entry]) -> Amounts? {
  last = try entries.last()
  match last.action {
    :transfer(it) if it.solution == number => Amounts { draws: it.draws, filled_ml: it.filled_ml }
    :correct(it) if it.solution == number => Amounts { draws: it.draws, filled_ml: it.filled_ml }
    else => latest_amounts(number, entries[..entries.size - 1])
  }
}

// `entries` is all of the run's, oldest first.
pub fn Record.new(run: Run, entries: [Entry]) -> Record {
  claim result.setup == run.bench.setup and result.signed == run.signed
  claim result.standards.size == run.bench.setup.targets.size
  claim every at, standard in result.standards {
    standard.target == run.bench.setup.targets[at].strength
      and standard.solution == assess(run.bench).standards[at]
  }

  // Every solution is shown as it is on the bench.
  claim result.solutions.size == run.bench.solutions.size
  claim every number, shown in result.solutions {
    solution = run.bench.solutions[number]
    shown.solution == number
      and shown.made_by == solution.made_by
      and shown.ancestry == ancestry(run.bench.solutions, number)
      and shown.exact_strength == assess(run.bench).strengths[number].lowest_terms()
      and identical(shown.approximate_strength, assess(run.bench).strengths[number].to_float())
      and identical(
        shown.uncertainty_percent,
        expanded_percent(uncertainty.variances(run.bench)[number]),
      )
      and shown.left_ml == solution.left_ml
      and shown.reading == solution.reading
      and shown.verdict == assess(run.bench).verdicts[number]
      and (shown.standing is :rejected) == solution.is_rejected
      and (shown.standing is :trusted)
        == not (solution.is_rejected or assess(run.bench).diagnosis.in_doubt[number])
  }

  claim every number, shown in result.solutions {
    are_readings_of(run.bench, number, entries, shown.readings)
      and are_corrections_of(number, entries, shown.corrections)
  }

  bench = run.bench
  assessed = assess(bench)
  variances = uncertainty.variances(bench)
  errors = uncertainty.errors(bench)
  used = pipettes_used(bench)
  solutions = bench.numbers().map(number => {
    solution = bench.solutions[number]
    SolutionView {
      solution: number,
      standing: standing(solution.is_rejected, assessed.diagnosis.in_doubt[number]),
      made_by: solution.made_by,
      ancestry: bench.ancestors(number),
      exact_strength: assessed.strengths[number].lowest_terms(),
      approximate_strength: assessed.strengths[number].to_float(),
      uncertainty_percent: expanded_percent(variances[number]),
      budget: Budget(bench.setup, errors[number], used[number]),
      left_ml: solution.left_ml,
      reading: solution.reading,
      verdict: assessed.verdicts[number],
      readings: readings_of(bench, number, assessed.strengths[number], entries),
      corrections: corrections_of(number, entries),
    }
  })

  Record {
    name: run.name,
    created: run.created,
    signed: run.signed,
    setup: bench.setup,
    coverage_factor: uncertainty.coverage_factor,
    standards: List.filled_by(bench.setup.targets.size, at => {
      Standard { target: bench.setup.targets[at].strength, solution: assessed.standards[at] }
    }),
    solutions,
  }
}

fn Budget.new(setup: Setup, errors: Errors, used: [Size]) -> Budget {
  Budget {
    stock_percent: F64(setup.stock.uncertainty_percent),
    fills_percent: expanded_percent(errors.fills_only_variance),
    pipettes: used.map(at => PipettePart {
      pipette: setup.pipettes[at].name,
      percent: expanded_percent(uncertainty.share_variance(errors.shares[at])),
    }),
  }
}

// Returns the positions of the pipettes in each solution's ancestry. Its errors can't say, since a
// pipette's tolerance may be 0.
fn pipettes_used(bench: Bench) -> List<List<Size>> {
  var found = List<List<Size>>()
  for solution in bench.solutions {
    var used = List<Size>()
    if solution.made_by is some(transfer) {
      for at, pipette in bench.setup.pipettes {
        if found[transfer.source].has(at)
            or transfer.draws.any(draw => draw.pipette == pipette.name) {
          used.push(at)
        }
      }
    }

    found.push(used)
  }

  found
}

fn readings_of(bench: Bench, number: Size, exact: Fraction, entries: [Entry]) -> List<ReadingView> {
  proved require exact.numerator.value() == strength.numerator(bench, number)
  proved require exact.denominator.value() == strength.denominator(bench, number)
  claim are_readings_of(bench, number, entries, result)

  var found = List<ReadingView>()
  for at, entry in entries {
    if entry.action is :reading(reading) and reading.solution == number {
      found.push(ReadingView {
        entry: at + 1,
        strength: reading.strength,
        verdict: assessment.judge(bench, reading.strength, exact),
        recorded: entry.recorded,
      })
    }
  }

  found
}

fn corrections_of(number: Size, entries: [Entry]) -> List<CorrectionView> {
  claim are_corrections_of(number, entries, result)

  var found = List<CorrectionView>(), latest: Amounts? = none
  for at, entry in entries {
    invariant latest == latest_amounts(number, entries[..at])

    match entry.action {
      :transfer(made) if made.solution == number => latest = Amounts {
        draws: made.draws,
        filled_ml: made.filled_ml,
      }
      :correct(correction) if correction.solution == number => {
        was = latest else panic("a solution is made before it's corrected")
        found.push(CorrectionView {
          entry: at + 1,
          reason: correction.reason,
          recorded: entry.recorded,
          was,
        })

        latest = Amounts { draws: correction.draws, filled_ml: correction.filled_ml }
      }
      else => {}
    }
  }

  found
}

fn standing(is_rejected: Bool, is_in_doubt: Bool) -> Standing {
  if is_rejected { :rejected } else if is_in_doubt { :in_doubt } else { :trusted }
}
