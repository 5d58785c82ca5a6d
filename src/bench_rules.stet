// Which actions a bench accepts, and what each does to it. These are only for claims. They call
// none of the bench's code, so that a slip there can't change them too.
import ./bench { Action, Bench, Measured, Solution, Transfer }
import ./setup { Milliliters, Setup }

pub spec fn allows(bench: Bench, action: Action) -> Bool {
  match action {
    :transfer(transfer) => transfer.solution == bench.solutions.size
      and is_usable(bench, transfer.source)
      and drawn_ml(transfer) <= bench.solutions[transfer.source].left_ml
      and fits_glassware(bench.setup, transfer)
      and has_free_flask(bench, transfer.flask_ml)
    :spill(spill) =>
      is_usable(bench, spill.solution) and spill.left_ml <= bench.solutions[spill.solution].left_ml
    :discard(discard) => is_usable(bench, discard.solution)
    :reading(reading) => is_usable(bench, reading.solution)
    :reject(rejection) => is_usable(bench, rejection.solution)
  }
}

pub spec fn is_usable(bench: Bench, number: Size) -> Bool {
  number < bench.solutions.size and not bench.solutions[number].is_rejected
}

pub spec fn drawn_ml(transfer: Transfer) -> Milliliters {
  transfer.draws.sum(draw => draw.volume_ml)
}

// Each draw is in its pipette's range, and the flask holds them all. The fill is between what was
// drawn and a tenth over the mark.
pub spec fn fits_glassware(setup: Setup, transfer: Transfer) -> Bool {
  is_in_range = every draw in transfer.draws {
    any pipette in setup.pipettes {
      pipette.name == draw.pipette and pipette.min_ml <= draw.volume_ml <= pipette.max_ml
    }
  }

  is_in_range
    and drawn_ml(transfer) <= transfer.flask_ml
    and drawn_ml(transfer) <= transfer.filled_ml
    and (transfer.filled_ml - transfer.flask_ml) * 10 <= transfer.flask_ml
}

spec fn has_free_flask(bench: Bench, size_ml: Milliliters) -> Bool {
  any flask in bench.setup.flasks {
    flask.size_ml == size_ml and flasks_in_use(bench.solutions, size_ml) < flask.count
  }
}

pub spec fn flasks_in_use(solutions: [Solution], size_ml: Milliliters) -> Int {
  solutions.count(solution => {
    solution.made_by is some(transfer)
      and transfer.flask_ml == size_ml
      and solution.left_ml > 0
      and not solution.is_rejected
  })
}

// True if `after` is `before` with this action carried out, and with no other change.
pub spec fn leads_to(before: Bench, action: Action, after: Bench) -> Bool {
  count = before.solutions.size
  has_what_was_made = if action is :transfer(transfer) {
    after.solutions.size == count + 1
      and after.solutions[count] == Solution { made_by: transfer, left_ml: transfer.filled_ml }
  } else {
    after.solutions.size == count
  }

  after.setup == before.setup and has_what_was_made and every number, was in before.solutions {
    now = after.solutions[number]
    now.made_by == was.made_by
      and now.left_ml == left_after(action, number, was)
      and now.reading == reading_after(action, number, was)
      and now.is_rejected == (was.is_rejected or rejects(action, before.solutions, number))
  }
}

spec fn left_after(action: Action, number: Size, was: Solution) -> Milliliters {
  match action {
    :transfer(transfer) if transfer.source == number => was.left_ml - drawn_ml(transfer)
    :spill(spill) if spill.solution == number => spill.left_ml
    :discard(discard) if discard.solution == number => 0
    else => was.left_ml
  }
}

spec fn reading_after(action: Action, number: Size, was: Solution) -> Measured? {
  match action {
    :reading(reading) if reading.solution == number => reading.strength
    else => was.reading
  }
}

spec fn rejects(action: Action, solutions: [Solution], number: Size) -> Bool {
  action is :reject(rejection) and comes_from(solutions, number, rejection.solution)
}

// True if `number` is `ancestor`, or was made from it by any number of transfers.
pub spec fn comes_from(solutions: [Solution], number: Size, ancestor: Size) -> Bool {
  decreases number

  if number == ancestor { return true }
  transfer = solutions.get(number)?.made_by else return false
  transfer.source < number and comes_from(solutions, transfer.source, ancestor)
}

// A solution's source, then that one's, and so on back to the stock.
pub spec fn ancestry(solutions: [Solution], number: Size) -> [Size] {
  decreases number
  claim every ancestor in result { ancestor < number }
  claim every other: Size {
    comes_from(solutions, number, other) == (other == number or result.has(other))
  }

  transfer = solutions.get(number)?.made_by else return []
  if transfer.source < number {
    [transfer.source] + ancestry(solutions, transfer.source)
  } else {
    []
  }
}

// True if a real bench could be in this state, whatever the rules for single actions say.
pub spec fn is_possible(bench: Bench) -> Bool {
  no_liquid_is_invented(bench) and no_flask_is_shared(bench) and every solution in bench.solutions {
    if solution.made_by is some(transfer) { fits_glassware(bench.setup, transfer) }
  }
}

// All that was ever drawn from a solution, and what's left of it, is no more than there was.
spec fn no_liquid_is_invented(bench: Bench) -> Bool {
  every number, solution in bench.solutions {
    made_ml = solution.made_by?.filled_ml else bench.setup.stock.volume_ml
    drawn_from(bench.solutions, number) + solution.left_ml <= made_ml
  }
}

spec fn drawn_from(solutions: [Solution], source: Size) -> Milliliters {
  solutions.sum(solution => {
    if solution.made_by is some(transfer) and transfer.source == source {
      drawn_ml(transfer)
    } else {
      0
    }
  })
}

spec fn no_flask_is_shared(bench: Bench) -> Bool {
  every flask in bench.setup.flasks { flasks_in_use(bench.solutions, flask.size_ml) <= flask.count }
}
