// Corrects a transfer's amounts, by carrying a run's actions out again with the right ones. The
// bench alone isn't enough, since it doesn't say what was spilled or rinsed before which transfer.
import ./bench { Action, Bench, Correction, Refusal, Transfer, stock }
import ./setup { Setup }

// Returns the bench as it would be if these amounts had been typed at first. Fails if the transfer
// or any later action would then have been refused.
pub fn corrected(bench: Bench, correction: Correction, earlier: [Action]) -> Bench {
  if correction.solution == stock { fail Refusal.not_a_transfer }
  bench.check_usable(correction.solution)

  // With part of a history, this would silently undo the rest.
  if replay(bench.setup, earlier) != bench { panic("a bench follows from its history") }
  replay(bench.setup, earlier.map(action => amended(action, correction)))
}

fn amended(take action: Action, correction: Correction) -> Action {
  if edit action is :transfer(transfer) and transfer.solution == correction.solution {
    transfer.draws = correction.draws
    transfer.filled_ml = correction.filled_ml
  }

  action
}

fn replay(setup: Setup, actions: [Action]) -> Bench {
  var bench = Bench(setup)
  for action in actions { bench.apply(action) }
  bench
}
