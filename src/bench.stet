// The solutions on a bench, and everything that can be done to them. Recorded and planned actions
// both go through `Bench.apply`, so the same rules hold for each. Corrections are in history.stet.
import json { Json }
import server/store
import ./bench_rules { allows, ancestry, comes_from, is_possible, leads_to }
import ./setup { Concentration, Milliliters, Name, PositiveVolume, Setup, Targets, Volume }

// Solutions are numbered in the order that they're made, after the stock.
pub const stock = 0

pub const max_draws = 10

// One filling of a pipette.
pub data Draw { pipette: Name, volume_ml: PositiveVolume }
pub type Draws = List<Draw> where 1 <= it.size <= max_draws

// Makes `solution`, by drawing from `source` into a clean flask, and filling that up with solvent.
pub data Transfer {
  solution: Size,
  source: Size,
  draws: Draws,
  flask_ml: PositiveVolume,
  filled_ml: PositiveVolume,
}

// It's easier to see what's left in a flask than what's on the floor.
pub data Spill { solution: Size, left_ml: Volume }

// Pours a solution away and rinses its flask.
pub data Discard { solution: Size }

// An analyzer can read below zero.
pub type Measured = Concentration where -1_000_000_000 <= it <= 1_000_000_000
pub data Reading { solution: Size, strength: Measured }

pub data Rejection { solution: Size, reason: Name }

pub type Action =
  | transfer(Transfer)
  | spill(Spill)
  | discard(Discard)
  | reading(Reading)
  | reject(Rejection)

pub Action is Json { tag = :member("action") }

// Corrections were once actions too. No saved plan has one, since it couldn't have been rehearsed.
pub Action is store.Row { removed = ["correct"] }

pub type Refusal =
  | unknown_solution
  | rejected_solution
  | wrong_number
  | unknown_pipette
  | outside_pipette_range
  | unknown_flask
  | no_free_flask
  | not_enough_left
  | flask_too_small
  | impossible_fill
  | not_a_transfer

// Only the stock wasn't made by a transfer. `reading` is the latest one.
pub data Solution {
  made_by: Transfer?,
  left_ml: Volume,
  reading: Measured? = none,
  is_rejected: Bool = false,
}

pub type Bench { pub readonly setup: Setup, pub readonly solutions: List<Solution> }
  claim @solutions.size > 0
  claim every number, solution in @solutions { (solution.made_by is none) == (number == stock) }

  // Everything that was made from a rejected solution is rejected.
  claim every number, solution in @solutions {
    if solution.made_by is some(transfer) {
      transfer.source < number
        and (solution.is_rejected or not @solutions[transfer.source].is_rejected)
    }
  }

  // No series of actions leads to a bench that couldn't exist. As a plain claim, this would be
  // tested each time that a run is read.
  claim every method {
    if is_possible(old self) { is_possible(self) }
  }

pub Bench is store.Row

pub fn Bench.new(take setup: Setup) -> Bench {
  claim result.setup == old setup and is_possible(result)
  claim result.solutions == [Solution { made_by: none, left_ml: result.setup.stock.volume_ml }]

  bottle = Solution { made_by: none, left_ml: setup.stock.volume_ml }
  Bench { setup, solutions: [bottle] }
}

pub fn Bench.with_targets(self, targets: Targets) -> Bench {
  Bench { ..self, setup: Setup { ..@setup, targets } }
}

pub fn Transfer.drawn_ml(self) -> Milliliters {
  claim result == @draws.sum(draw => draw.volume_ml) and result > 0

  @draws.sum(draw => draw.volume_ml)
}

// Returns the size of the flask that it takes up. A rejected solution counts as poured away.
pub fn Solution.flask_in_use(self) -> PositiveVolume? {
  if @is_rejected or @left_ml == 0 { none } else { @made_by?.flask_ml }
}

pub fn Bench.numbers(self) -> List<Size> { List.filled_by(@solutions.size, number => Size(number)) }

// Returns what a solution was made from, what that was made from, and so on back to the stock.
pub fn Bench.ancestors(self, number: Size) -> List<Size> {
  claim result == ancestry(@solutions, number)

  var found = List<Size>(), at = number
  while @solutions[at].made_by is some(transfer) {
    at = transfer.source
    found.push(at)
  }

  found
}

pub fn Bench.apply(edit self, action: Action) {
  claim succeeds == allows(old self, action)
  claim if succeeds { leads_to(old self, action, self) }
  claim if fails { identical(self, old self) }

  // How a solution was made is never rewritten, liquid never comes back, and nor does a solution
  // that was rejected.
  claim identical(@setup, old @setup) and @solutions.size >= (old @solutions).size
  claim every number, was in old @solutions {
    @solutions[number].made_by == was.made_by
      and @solutions[number].left_ml <= was.left_ml
      and (@solutions[number].is_rejected or not was.is_rejected)
  }

  match action {
    :transfer(transfer) => @transfer(transfer)
    :spill(spill) => @reduce(spill.solution, spill.left_ml)
    :discard(discard) => @reduce(discard.solution, 0)
    :reading(reading) => {
      @check_usable(reading.solution)
      @solutions[reading.solution].reading = reading.strength
    }
    :reject(rejection) => @reject(rejection.solution)
  }
}

// Returns the bench as the action would leave it, or none if it's refused.
pub fn Bench.after(take self, action: Action) -> Bench? {
  @apply(action) catch _ { return none }
  self
}

pub fn Bench.check_usable(self, number: Size) {
  if number >= @solutions.size { fail Refusal.unknown_solution }
  if @solutions[number].is_rejected { fail Refusal.rejected_solution }
}

fn Bench.transfer(edit self, transfer: Transfer) {
  claim succeeds == allows(old self, :transfer(transfer))
  claim if succeeds { leads_to(old self, :transfer(transfer), self) }

  // This stops two people from recording the same step, or one from following an old plan.
  if transfer.solution != @solutions.size { fail Refusal.wrong_number }
  @check_usable(transfer.source)
  for draw in transfer.draws {
    pipette = @setup.pipette(draw.pipette) else fail Refusal.unknown_pipette
    if not pipette.min_ml <= draw.volume_ml <= pipette.max_ml { fail Refusal.outside_pipette_range }
  }

  drawn_ml = transfer.drawn_ml()
  flask = @setup.flask(transfer.flask_ml) else fail Refusal.unknown_flask
  if drawn_ml > flask.size_ml { fail Refusal.flask_too_small }

  // The neck is taken to hold a tenth more, above the mark.
  if transfer.filled_ml < drawn_ml or transfer.filled_ml * 10 > flask.size_ml * 11 {
    fail Refusal.impossible_fill
  }

  if drawn_ml > @solutions[transfer.source].left_ml { fail Refusal.not_enough_left }
  if @solutions.count(solution => solution.flask_in_use() == flask.size_ml) >= flask.count {
    fail Refusal.no_free_flask
  }

  @solutions[transfer.source].left_ml -= drawn_ml
  @solutions.push(Solution { made_by: transfer, left_ml: transfer.filled_ml })
}

fn Bench.reduce(edit self, number: Size, left_ml: Volume) {
  @check_usable(number)
  if left_ml > @solutions[number].left_ml { fail Refusal.not_enough_left }
  @solutions[number].left_ml = left_ml
}

fn Bench.reject(edit self, wrong: Size) {
  claim succeeds == (wrong < @solutions.size and not (old @solutions)[wrong].is_rejected)

  // It rejects everything that was made from the solution, and nothing else.
  claim if succeeds {
    every number, was in old @solutions {
      @solutions[number].is_rejected
        == (was.is_rejected or comes_from(old @solutions, number, wrong))
    }
  }

  @check_usable(wrong)
  for number, is_descendant in @descent_from(wrong) {
    if is_descendant { @solutions[number].is_rejected = true }
  }
}

// Returns whether each solution comes from `ancestor`. One pass is enough, since a source always
// has a lower number than what's made from it.
pub fn Bench.descent_from(self, ancestor: Size) -> List<Bool> {
  claim result.size == @solutions.size
  claim every number, found in result { found == comes_from(@solutions, number, ancestor) }

  var descends = List<Bool>()
  for number, solution in @solutions {
    descends.push(
      number == ancestor or (solution.made_by is some(transfer) and descends[transfer.source])
    )
  }

  descends
}
