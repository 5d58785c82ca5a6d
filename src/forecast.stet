// What the record will show, if a plan's steps are taken as written.
import ./assessment { assess }
import ./bench { Action, Bench }
import ./fraction { Fraction }
import ./plan { Plan }
import ./record { Record }
import ./replay { after_steps }
import ./run { Run }
import ./state { Entry }
import ./uncertainty

pub data Expected {
  solution: Size,
  exact_strength: Text,
  approximate_strength: F64,
  uncertainty_percent: F64,
}

// What each step makes, and each target's standard once they're all done.
pub data Forecast { steps: List<Expected?>, standards: List<Expected?> }

// The forecast is of this solution, if there is one, and has the very figures that the record does.
pub spec fn comes_true(expected: Expected?, number: Size?, record: Record) -> Bool {
  it = expected else return number is none
  number == it.solution
    and record.solutions.get(it.solution) is some(shown)
    and it.exact_strength == shown.exact_strength
    and identical(it.approximate_strength, shown.approximate_strength)
    and identical(it.uncertainty_percent, shown.uncertainty_percent)
}

pub fn Forecast.new(bench: Bench, plan: Plan) -> Forecast {
  claim result.steps.size == plan.steps.size and result.standards.size == bench.setup.targets.size
  claim every later: Run {
    every entries: List<Entry> {
      if after_steps(bench, plan.steps) == later.bench and Record(later, entries) returns record {
        (every at, step in plan.steps { comes_true(result.steps[at], made_by(step), record) })
          and every at, shown in result.standards {
            comes_true(shown, record.standards[at].solution, record)
          }
      }
    }
  }

  end = plan.outcome(bench)
  assessed = assess(end)
  variances = uncertainty.variances(end)
  Forecast {
    steps: plan.steps.map(step => expected(made_by(step), assessed.strengths, variances)),
    standards: assessed.standards.map(it => expected(it, assessed.strengths, variances)),
  }
}

pub fn made_by(step: Action) -> Size? {
  if step is :transfer(it) { it.solution } else { none }
}

fn expected(number: Size?, strengths: [Fraction], variances: [F64]) -> Expected? {
  solution = try number
  Expected {
    solution,
    exact_strength: strengths[solution].lowest_terms(),
    approximate_strength: strengths[solution].to_float(),
    uncertainty_percent: uncertainty.expanded_percent(variances[solution]),
  }
}
