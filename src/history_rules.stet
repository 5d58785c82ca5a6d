// Which corrections a bench accepts, and what each does to it. These are only for claims, and call
// none of the code in history.stet.
import ./bench { Action, Bench, Solution, Transfer, stock }
import ./bench_rules { comes_from, is_usable }
import ./change { Change, Correction, EntryAction }
import ./replay { after_steps }
import ./setup { Setup }

// The bench that these actions would have left if the right amounts had been typed at first, or
// none if it would have refused one of them.
pub spec fn if_typed_right(setup: Setup, recorded: [EntryAction]) -> Bench? {
  after_steps(Bench(setup), as_meant(recorded))
}

pub spec fn as_meant(recorded: [EntryAction]) -> [Action] {
  last = recorded.last() else return []
  earlier = as_meant(recorded[..recorded.size - 1])
  if last is :correct(correction) { return amended(earlier, correction) }
  if bench_action(last) is some(action) { earlier + [action] } else { earlier }
}

// What an entry says was done at the bench.
pub spec fn bench_action(entered: EntryAction) -> Action? {
  match entered {
    :transfer(it) => Action.transfer(it)
    :spill(it) => Action.spill(it)
    :discard(it) => Action.discard(it)
    :reading(it) => Action.reading(it)
    :reject(it) => Action.reject(it)
    :correct(_) => none
  }
}

// This is the change that `entered` asks of a run which has the `recorded` entries.
pub spec fn stands_for(entered: EntryAction, recorded: [EntryAction], change: Change) -> Bool {
  match change {
    :act(action) => bench_action(entered) == action
    :correct(correction, earlier) => entered == :correct(correction) and earlier == recorded
  }
}

pub spec fn amended(actions: [Action], correction: Correction) -> [Action] {
  actions.map(action => {
    if action is :transfer(made) { Action.transfer(put_right(made, correction)) } else { action }
  })
}

spec fn put_right(made: Transfer, correction: Correction) -> Transfer {
  if made.solution != correction.solution { return made }
  Transfer { ..made, draws: correction.draws, filled_ml: correction.filled_ml }
}

pub spec fn allows(bench: Bench, change: Change) -> Bool {
  match change {
    :act(action) => bench_rules.allows(bench, action)
    :correct(correction, earlier) => allows_correction(bench, correction, earlier)
  }
}

pub spec fn allows_correction(
  bench: Bench,
  correction: Correction,
  earlier: [EntryAction],
) -> Bool {
  correction.solution != stock
    and is_usable(bench, correction.solution)
    and if_typed_right(bench.setup, earlier + [:correct(correction)]) is not none
}

pub spec fn leads_to(before: Bench, change: Change, after: Bench) -> Bool {
  match change {
    :act(action) => bench_rules.leads_to(before, action, after)
    :correct(correction, earlier) => correction_leads_to(before, correction, earlier, after)
  }
}

pub spec fn correction_leads_to(
  before: Bench,
  correction: Correction,
  earlier: [EntryAction],
  after: Bench,
) -> Bool {
  if_typed_right(before.setup, earlier + [:correct(correction)]) == after
    and only_corrects(before, correction, after)
}

// The solution has the new amounts, and only it and its source have a different volume left. No
// solution, reading or rejection is gained or lost.
pub spec fn only_corrects(before: Bench, correction: Correction, after: Bench) -> Bool {
  source = before.solutions.get(correction.solution)?.made_by?.source
  after.setup == before.setup
    and after.solutions.size == before.solutions.size
    and every number, was in before.solutions {
      now = after.solutions[number]
      now.reading == was.reading
        and now.is_rejected == was.is_rejected
        and (now.left_ml == was.left_ml or number == correction.solution or source == number)
        and if number == correction.solution and was.made_by is some(made) {
          now.made_by
            == Transfer { ..made, draws: correction.draws, filled_ml: correction.filled_ml }
        } else {
          now.made_by == was.made_by
        }
    }
}

pub proof fn amending_only_corrects(setup: Setup, actions: [Action], correction: Correction) {
  claim if after_steps(Bench(setup), actions) is some(before)
      and after_steps(Bench(setup), amended(actions, correction)) is some(after) {
    only_corrects(before, correction, after)
  }

  last = actions.last() else return
  (earlier, right) = (actions[..actions.size - 1], amended(actions, correction))
  amending_only_corrects(setup, earlier, correction)
  prove right[..earlier.size] == amended(earlier, correction)
  was = after_steps(Bench(setup), earlier) else return
  now = after_steps(Bench(setup), amended(earlier, correction)) else return
  before = after_steps(Bench(setup), actions) else return
  after = after_steps(Bench(setup), right) else return
  prove bench_rules.leads_to(was, last, before) and bench_rules.allows(was, last)
  prove bench_rules.leads_to(now, right[earlier.size], after)
  if last is :reject(rejection) {
    prove every number, _ in was.solutions {
      comes_from(was.solutions, number, rejection.solution)
        == comes_from(now.solutions, number, rejection.solution)
    } by {
      // A correction changes no source, so a rejection reaches the same solutions.
      descent_follows_sources(was.solutions, now.solutions, number, rejection.solution)
    }
  }
}

proof fn descent_follows_sources(one: [Solution], other: [Solution], number: Size, ancestor: Size) {
  require one.size == other.size
  require every at, it in one { it.made_by?.source == other[at].made_by?.source }
  decreases number
  claim comes_from(one, number, ancestor) == comes_from(other, number, ancestor)

  if one.get(number)?.made_by is some(transfer) and transfer.source < number {
    descent_follows_sources(one, other, transfer.source, ancestor)
  }
}
