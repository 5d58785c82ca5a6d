// Takes the steps that lead to no standard out of a plan, and keeps the others in order.
import ./bench { Action, Bench, Discard, Transfer }

// Returns steps that make just `standards`, as the given steps do. The solutions are numbered
// again, and a flask is only rinsed when one is needed.
pub fn steps_for(take bench: Bench, steps: [Action], standards: [Size]) -> List<Action> {
  var kept = List<Transfer>()
  for step in reverse steps {
    if step is :transfer(made) and is_needed(made.solution, standards, kept) {
      kept.insert(0, made)
    }
  }

  // What each solution was called in the given steps.
  old_numbers = bench.numbers() + kept.map(made => made.solution)
  var trimmed = List<Action>()
  for at, made in kept {
    holders = bench.numbers().filter(it => bench.solutions[it].flask_in_use() == made.flask_ml)
    if bench.setup.flask(made.flask_ml)?.count == holders.size {
      solution = holders.last_where(it => not is_needed(old_numbers[it], standards, kept[at..]))
        else panic("the given steps had a flask for this, with no fewer in use")
      take_step(edit bench, edit trimmed, :discard(Discard { solution }))
    }

    source = old_numbers.find(made.source) else panic("a source is always kept")
    take_step(edit bench, edit trimmed, :transfer(Transfer {
      ..made,
      solution: bench.solutions.size,
      source,
    }))
  }

  trimmed
}

fn is_needed(number: Size, standards: [Size], later: [Transfer]) -> Bool {
  standards.has(number) or later.any(transfer => transfer.source == number)
}

fn take_step(edit bench: Bench, edit steps: List<Action>, step: Action) {
  bench.apply(step) catch refusal { panic("a trimmed step was refused: {refusal}") }
  steps.push(step)
}
