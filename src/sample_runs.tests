// Helpers for the tests that start a run, record its entries and look at its guide.
import ./assessment { assess }
import ./bench { Action }
import ./forecast { Expected }
import ./guide { Guide, Progress }
import ./run { Run, Stamp }
import ./samples { lead, reading }
import ./setup { Concentration, Setup }

pub fn stamp() -> Stamp { Stamp { by: "ann", at: Moment.epoch() } }

pub fn run_for(setup: Setup) -> Run { Run("Lead", setup, stamp()) }

// The sample's plan makes 200 mg/L as solution 1, and from that 10 (2), then 2 (3), and from that
// both 0.2 (4) and 0.1 (5).
pub fn lead_run_after(count: Size) -> Run {
  var run = run_for(lead())
  for _ in 0..count { run.record(:act(run.plan.steps[0])) }
  run
}

pub fn record_all(edit run: Run, actions: [Action]) {
  for action in actions { run.record(:act(action)) }
}

pub fn follow_guide(edit run: Run) {
  record_all(edit run, Guide("id", run).steps.map(step => step.entry))
  expect run.plan.steps == []
}

pub fn passing_reading(run: Run, solution: Size) -> Action {
  exact = assess(run.bench).strengths[solution].to_float()
  reading(solution, Concentration.from_float(exact, :half_even) else panic("it fits"))
}

pub fn outlook(run: Run) -> (Size, List<Progress>) {
  guide = Guide("id", run)
  (guide.steps.size, guide.targets.map(target => target.progress))
}

fn figures(expected: Expected?) -> Text {
  it = expected else return "none"
  "{it.solution}: {it.exact_strength} ± {it.uncertainty_percent.to_fixed(4)}%"
}

pub fn step_figures(run: Run) -> List<Text> {
  Guide("id", run).steps.map(it => figures(it.expected))
}

pub fn target_figures(run: Run) -> List<Text> {
  Guide("id", run).targets.map(it => Text("{it.progress} {figures(it.expected)}"))
}

pub fn expect_each_step_needed(run: Run) {
  (guide, end) = (Guide("id", run), run.plan.outcome(run.bench))
  standards = guide.targets.filter_map(it => it.expected?.solution)
  for made in guide.steps.filter_map(it => it.expected?.solution) {
    expect standards.any(it => it == made or end.ancestors(it).has(made))
  }
}
