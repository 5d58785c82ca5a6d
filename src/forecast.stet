// What the record will show, if a plan's steps are taken as written.
import ./assessment { assess }
import ./bench { Action, Bench }
import ./fraction { Fraction }
import ./planner { Plan }
import ./strength

pub data Expected {
  solution: Size,
  exact_strength: Text,
  approximate_strength: F64,
  uncertainty_percent: F64,
}

// What each step makes, and each target's standard once they're all done.
pub data Forecast { steps: List<Expected?>, standards: List<Expected?> }

pub fn Forecast.new(bench: Bench, plan: Plan) -> Forecast {
  end = plan.outcome(bench)
  assessed = assess(end)
  variances = strength.variances(end)
  Forecast {
    steps: plan.steps.map(step => expected(made_by(step), assessed.strengths, variances)),
    standards: assessed.standards.map(it => expected(it, assessed.strengths, variances)),
  }
}

fn made_by(step: Action) -> Size? {
  if step is :transfer(it) { it.solution } else { none }
}

fn expected(number: Size?, strengths: [Fraction], variances: [F64]) -> Expected? {
  solution = try number
  Expected {
    solution,
    exact_strength: strengths[solution].lowest_terms(),
    approximate_strength: strengths[solution].to_float(),
    uncertainty_percent: strength.expanded_percent(variances[solution]),
  }
}
