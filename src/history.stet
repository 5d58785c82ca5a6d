// Corrects a transfer's amounts, by carrying a run's actions out again with the right ones. The
// bench alone isn't enough, since it doesn't say what was spilled or rinsed before which transfer.
import ./bench { Action, Bench, Refusal, stock }
import ./bench_rules { is_possible }
import ./change { Change, Correction, EntryAction }
import ./history_rules {
  allows, allows_correction, amended, as_meant, correction_leads_to, if_typed_right, leads_to,
  stands_for,
}
import ./replay { after_steps, each_step_is_allowed }
import ./setup { Setup }

// With a correction's amounts, this later entry would have been refused. The first entry is 1.
pub data Contradiction { entry: Size, refusal: Refusal }

// Like `Bench.apply`, but it takes corrections too.
pub fn apply(edit bench: Bench, change: Change) {
  claim succeeds == allows(old bench, change)
  claim if succeeds { leads_to(old bench, change, bench) }
  claim if fails { identical(bench, old bench) }
  claim if is_possible(old bench) { is_possible(bench) }

  // Whatever is recorded after a correction, the bench stays as if it had been typed right.
  claim every whole: List<EntryAction> {
    every entered: EntryAction {
      if succeeds
          and if_typed_right((old bench).setup, whole) == old bench
          and stands_for(entered, whole, change) {
        if_typed_right(bench.setup, whole + [entered]) == bench
      }
    }
  }

  match change {
    :act(action) => bench.apply(action)
    :correct(correction, earlier) => bench = corrected(bench, correction, earlier)
  }
}

// Returns the bench as the change would leave it, or none if it's refused.
pub fn after(take bench: Bench, change: Change) -> Bench? {
  apply(edit bench, change) catch _ { return none }
  bench
}

// Returns the bench as it would be if these amounts had been typed at first. Fails if the transfer
// or any later action would then have been refused.
fn corrected(bench: Bench, correction: Correction, earlier: [EntryAction]) -> Bench {
  claim succeeds == allows_correction(bench, correction, earlier)
  claim if succeeds {
    correction_leads_to(bench, correction, earlier, result) and is_possible(result)
  }

  if correction.solution == stock { fail Refusal.not_a_transfer }
  bench.check_usable(correction.solution)

  // With part of a history, this would silently undo the rest.
  var meant = retyped(earlier)
  replayed = replay(bench.setup, meant) catch _ { panic("a recorded action was accepted") }
  if replayed != bench { panic("a bench follows from its history") }
  proof history_rules.amending_only_corrects(bench.setup, actions_of(meant), correction)
  amend(edit meant, correction)
  replay(bench.setup, meant) catch refused {
    if refused.what.action is :transfer(made) and made.solution == correction.solution {
      fail refused.refusal
    }

    fail Contradiction { entry: refused.what.entry, refusal: refused.refusal }
  }
}

// An action, and the number of the entry that recorded it.
data Numbered { entry: Size, action: Action }

spec fn actions_of(meant: [Numbered]) -> [Action] { meant.map(it => it.action) }

// Returns the actions at the bench, with each transfer's latest amounts.
fn retyped(recorded: [EntryAction]) -> List<Numbered> {
  claim actions_of(result) == as_meant(recorded)

  var meant = List<Numbered>()
  for at, entered in recorded {
    match entered.kind() {
      :act(action) => meant.push(Numbered { entry: at + 1, action })
      :correct(correction) => amend(edit meant, correction)
    }
  }

  meant
}

fn amend(edit meant: List<Numbered>, correction: Correction) {
  claim actions_of(meant) == amended(actions_of(old meant), correction)

  for edit it in meant {
    if edit it.action is :transfer(transfer) and transfer.solution == correction.solution {
      transfer.draws = correction.draws
      transfer.filled_ml = correction.filled_ml
    }
  }
}

data Refused { what: Numbered, refusal: Refusal }

fn replay(setup: Setup, meant: [Numbered]) -> Bench {
  spec actions = actions_of(meant)
  claim succeeds == (after_steps(Bench(setup), actions) is not none)
  claim if succeeds {
    after_steps(Bench(setup), actions) == result and is_possible(result)
  }

  var bench = Bench(copy setup)
  for done, next in meant {
    invariant after_steps(Bench(setup), actions[..done]) == bench and is_possible(bench)

    prove if after_steps(Bench(setup), actions) is not none {
      bench_rules.allows(bench, next.action)
    } by {
      each_step_is_allowed(Bench(setup), actions, done)
    }

    bench.apply(next.action) catch refusal { fail Refused { what: next, refusal } }
  }

  bench
}
