// What a series of actions does to a bench, for the claims about plans and about corrections.
import ./bench { Action, Bench }
import ./bench_rules { allows }

// The bench after these steps, or none if it refuses one of them.
pub spec fn after_steps(bench: Bench, steps: [Action]) -> Bench? {
  claim if result is some(end) { end.setup == bench.setup }

  last = steps.last() else return bench
  reached = try after_steps(bench, steps[..steps.size - 1])

  // The proofs about the store can't assume that a call returns, so this asks.
  if reached.after(last) returns some(next) { return next }
  none
}

// So no step overdraws a solution, overfills a flask or is outside its pipette's range.
pub proof fn each_step_is_allowed(bench: Bench, steps: [Action], at: Size) {
  require after_steps(bench, steps) is not none, at < steps.size
  claim after_steps(bench, steps[..at]) is some(reached) and allows(reached, steps[at])

  if at < steps.size - 1 { each_step_is_allowed(bench, steps[..steps.size - 1], at) }
}
