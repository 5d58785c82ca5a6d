// Corrects a transfer's amounts, by carrying a run's actions out again with the right ones. The
// bench alone isn't enough, since it doesn't say what was spilled or rinsed before which transfer.
import ./bench { Action, Bench, Correction, Refusal, stock }
import ./bench_rules { is_possible }
import ./history_rules { allows, amended, as_meant, if_typed_right, leads_to }
import ./replay { after_steps }
import ./setup { Setup }

// With a correction's amounts, this later entry would have been refused. The first entry is 1.
pub data Contradiction { entry: Size, refusal: Refusal }

// Any other action can be given an empty history, so that its entries needn't be read.
pub fn is_needed_for(action: Action) -> Bool { action is :correct(_) }

// Like `Bench.apply`, but it takes corrections too. `earlier` is all of the run's actions so far.
pub fn apply(edit bench: Bench, action: Action, earlier: [Action]) {
  claim succeeds == allows(old bench, action, earlier)
  claim if succeeds { leads_to(old bench, action, earlier, bench) }
  claim if fails { identical(bench, old bench) }
  claim if is_possible(old bench) { is_possible(bench) }

  // Whatever is recorded after a correction, the bench stays as if it had been typed right.
  claim every whole: List<Action> {
    if succeeds
        and if_typed_right((old bench).setup, whole) == old bench
        and (whole == earlier or not is_needed_for(action)) {
      if_typed_right(bench.setup, whole + [action]) == bench
    }
  }

  match action {
    :correct(correction) => bench = corrected(bench, correction, earlier)
    else => bench.apply(action)
  }
}

// Returns the bench as the action would leave it, or none if it's refused.
pub fn after(take bench: Bench, action: Action, earlier: [Action]) -> Bench? {
  apply(edit bench, action, earlier) catch _ { return none }
  bench
}

// Returns the bench as it would be if these amounts had been typed at first. Fails if the transfer
// or any later action would then have been refused.
fn corrected(bench: Bench, correction: Correction, earlier: [Action]) -> Bench {
  claim succeeds == allows(bench, :correct(correction), earlier)
  claim if succeeds {
    leads_to(bench, :correct(correction), earlier, result) and is_possible(result)
  }

  if correction.solution == stock { fail Refusal.not_a_transfer }
  bench.check_usable(correction.solution)

  // With part of a history, this would silently undo the rest.
  var actions = retyped(earlier)
  replayed = replay(bench.setup, actions) catch _ { panic("a recorded action was accepted") }
  if replayed != bench { panic("a bench follows from its history") }
  proof history_rules.amending_only_corrects(bench.setup, actions, correction)
  amend(edit actions, correction)
  replay(bench.setup, actions) catch refused {
    if actions[refused.at] is :transfer(made) and made.solution == correction.solution {
      fail refused.refusal
    }

    fail Contradiction { entry: entry_numbers(earlier)[refused.at], refusal: refused.refusal }
  }
}

// Returns the number of each entry that `retyped` keeps.
fn entry_numbers(recorded: [Action]) -> List<Size> {
  var numbers = List<Size>()
  for at, action in recorded {
    if action is not :correct(_) { numbers.push(at + 1) }
  }

  numbers
}

// Returns the actions with no corrections, and with each transfer's latest amounts.
fn retyped(recorded: [Action]) -> List<Action> {
  claim result == as_meant(recorded)

  var actions = List<Action>()
  for action in recorded {
    match action {
      :correct(correction) => amend(edit actions, correction)
      else => actions.push(action)
    }
  }

  actions
}

fn amend(edit actions: List<Action>, correction: Correction) {
  claim actions == amended(old actions, correction)

  for edit action in actions {
    if edit action is :transfer(transfer) and transfer.solution == correction.solution {
      transfer.draws = correction.draws
      transfer.filled_ml = correction.filled_ml
    }
  }
}

data Refused { at: Size, refusal: Refusal }

fn replay(setup: Setup, actions: [Action]) -> Bench {
  claim succeeds == (after_steps(Bench(setup), actions) is not none)
  claim if succeeds {
    after_steps(Bench(setup), actions) == result and is_possible(result)
  }

  var bench = Bench(copy setup)
  for done, action in actions {
    invariant after_steps(Bench(setup), actions[..done]) == bench and is_possible(bench)

    prove if after_steps(Bench(setup), actions) is not none {
      bench_rules.allows(bench, action)
    } by {
      replay.each_step_is_allowed(Bench(setup), actions, done)
    }

    bench.apply(action) catch refusal { fail Refused { at: done, refusal } }
  }

  bench
}
