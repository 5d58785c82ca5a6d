// The record of a run that was signed before records were stored. It's still worked out on each
// read, and has to come out as the text that was signed. So this keeps that release's form and its
// formula, which understates a serial dilution's uncertainty. Don't correct either, or share them
// with record.stet. test/upgrade.stet notices if what this imports changes the text.
import json { Json }
import ./assessment { assess }
import ./bench { Bench, Measured, Transfer }
import ./diagnosis { Verdict }
import ./run { Run, Stamp }
import ./setup { Setup, Strength, Volume }

data OldRecord is Json {
  name: Text,
  created: Stamp,
  signed: Stamp?,
  setup: Setup,
  coverage_factor: F64,
  standards: List<OldStandard>,
  solutions: List<OldSolution>,
}

data OldStandard { target: Strength, solution: Size? }

type OldStanding = trusted | in_doubt | rejected

data OldSolution {
  solution: Size,
  standing: OldStanding,
  made_by: Transfer?,
  ancestry: List<Size>,
  exact_strength: Text,
  approximate_strength: F64,
  uncertainty_percent: F64,
  left_ml: Volume,
  reading: Measured?,
  verdict: Verdict,
}

pub fn text(run: Run) -> Text {
  bench = run.bench
  assessed = assess(bench)
  variances = old_variances(bench)
  solutions = bench.numbers().map(number => {
    solution = bench.solutions[number]
    unless_rejected: OldStanding = if assessed.diagnosis.in_doubt[number] {
      :in_doubt
    } else {
      :trusted
    }

    OldSolution {
      solution: number,
      standing: if solution.is_rejected { :rejected } else { unless_rejected },
      made_by: solution.made_by,
      ancestry: bench.ancestors(number),
      exact_strength: assessed.strengths[number].lowest_terms(),
      approximate_strength: assessed.strengths[number].to_float(),
      uncertainty_percent: 200 * variances[number].sqrt(),
      left_ml: solution.left_ml,
      reading: solution.reading,
      verdict: assessed.verdicts[number],
    }
  })

  json.encode(OldRecord {
    name: run.name,
    created: run.created,
    signed: run.signed,
    setup: bench.setup,
    coverage_factor: 2,
    standards: List.filled_by(bench.setup.targets.size, at => {
      OldStandard { target: bench.setup.targets[at].strength, solution: assessed.standards[at] }
    }),
    solutions,
  })
}

// Even the order of these sums shows in a figure's last digit.
fn old_variances(bench: Bench) -> List<F64> {
  setup = bench.setup
  var found: List<F64> = [(F64(setup.stock.uncertainty_percent) / 100 / 2).powi(2)]
  for solution in bench.solutions {
    transfer = solution.made_by else continue
    pipetting = setup.pipettes.sum(pipette => {
      fillings = transfer.draws.count(draw => draw.pipette == pipette.name)
      (F64(pipette.tolerance_ml * fillings) / F64(transfer.drawn_ml())).powi(2) / 3
    })

    flask = setup.flask(transfer.flask_ml) else panic("a transfer's flask is in the setup")
    tolerance_ml = flask.tolerance_ml + (transfer.filled_ml - flask.size_ml).abs()
    filling = (F64(tolerance_ml) / F64(transfer.filled_ml)).powi(2) / 3
    found.push(found[transfer.source] + pipetting + filling)
  }

  found
}
