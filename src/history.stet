// Corrects a transfer's amounts, by carrying a run's actions out again with the right ones. The
// bench alone isn't enough, since it doesn't say what was spilled or rinsed before which transfer.
import ./bench { Action, Bench, Correction, Refusal, stock }
import ./setup { Setup }

// Any other action can be given an empty history, so that its entries needn't be read.
pub fn is_needed_for(action: Action) -> Bool { action is :correct(_) }

// Like `Bench.apply`, but it takes corrections too. `earlier` is all of the run's actions so far.
pub fn apply(edit bench: Bench, action: Action, earlier: [Action]) {
  match action {
    :correct(correction) => bench = corrected(bench, correction, earlier)
    else => bench.apply(action)
  }
}

// Returns the bench as the action would leave it, or none if it's refused.
pub fn after(take bench: Bench, action: Action, earlier: [Action]) -> Bench? {
  apply(edit bench, action, earlier) catch _ { return none }
  bench
}

// Returns the bench as it would be if these amounts had been typed at first. Fails if the transfer
// or any later action would then have been refused.
fn corrected(bench: Bench, correction: Correction, earlier: [Action]) -> Bench {
  if correction.solution == stock { fail Refusal.not_a_transfer }
  bench.check_usable(correction.solution)

  // With part of a history, this would silently undo the rest.
  var actions = retyped(earlier)
  if replay(bench.setup, actions) != bench { panic("a bench follows from its history") }
  amend(edit actions, correction)
  replay(bench.setup, actions)
}

// Returns the actions with no corrections, and with each transfer's latest amounts.
fn retyped(recorded: [Action]) -> List<Action> {
  var actions = List<Action>()
  for action in recorded {
    match action {
      :correct(correction) => amend(edit actions, correction)
      else => actions.push(action)
    }
  }

  actions
}

fn amend(edit actions: List<Action>, correction: Correction) {
  for edit action in actions {
    if edit action is :transfer(transfer) and transfer.solution == correction.solution {
      transfer.draws = correction.draws
      transfer.filled_ml = correction.filled_ml
    }
  }
}

fn replay(setup: Setup, actions: [Action]) -> Bench {
  var bench = Bench(copy setup)
  for action in actions { bench.apply(action) }
  bench
}
