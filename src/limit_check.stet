// Compares an uncertainty with its limit exactly. The formula is that of `uncertainty.variances`,
// whose floats can't tell a tie from a near miss.
import big { Integer }
import ./bench { Bench, Transfer }
import ./bench_rules { drawn_ml }
import ./setup { Limit, Percentage, Pipette, Setup, Target, whole }
import ./uncertainty

// Every relative tolerance in a solution's ancestry is a whole number of parts in this.
pub spec fn common(bench: Bench, number: Size) -> Int {
  decreases number
  claim result > 0

  if bench.solutions.get(number)?.made_by is some(transfer) and transfer.source < number {
    return common(bench, transfer.source) * growth(transfer)
  }

  1
}

spec fn growth(transfer: Transfer) -> Int { drawn_ml(transfer).units * transfer.filled_ml.units }

// A pipette's shares, added up over the ancestry, in parts of `common`. Each is its tolerance,
// times its fillings, over the volume drawn.
spec fn shares(bench: Bench, number: Size, pipette: Pipette) -> Int {
  decreases number

  if bench.solutions.get(number)?.made_by is some(transfer) and transfer.source < number {
    fillings = transfer.draws.count(draw => draw.pipette == pipette.name)
    over_drawn = common(bench, transfer.source) * transfer.filled_ml.units
    return shares(bench, transfer.source, pipette) * growth(transfer)
      + over_drawn * (pipette.tolerance_ml.units * fillings)
  }

  0
}

// The squares of the fills' relative tolerances, added up, in parts of `common` squared. Each is
// the flask's tolerance, plus the distance from its mark, over the volume filled.
spec fn fill_squares(bench: Bench, number: Size) -> Int {
  decreases number

  if bench.solutions.get(number)?.made_by is some(transfer) and transfer.source < number {
    over_filled = common(bench, transfer.source) * drawn_ml(transfer).units
    return fill_squares(bench, transfer.source) * growth(transfer) * growth(transfer)
      + square(over_filled * fill_tolerance(bench.setup, transfer))
  }

  0
}

spec fn fill_tolerance(setup: Setup, transfer: Transfer) -> Int {
  flask = setup.flask(transfer.flask_ml) else return 0
  flask.tolerance_ml.units + (transfer.filled_ml.units - flask.size_ml.units).abs()
}

spec fn square(number: Int) -> Int { number * number }

// The square of an expanded uncertainty is the stock's, plus 4/3 of those of the relative
// tolerances. That's 2² for the coverage factor, over 3 for a rectangular distribution.
pub spec fn is_within_limit(bench: Bench, number: Size, target: Target) -> Bool {
  opaque

  limit = target.max_uncertainty_percent else return true
  glassware = fill_squares(bench, number)
    + bench.setup.pipettes.sum(pipette => square(shares(bench, number, pipette)))

  allowed = square(limit.units) - square(bench.setup.stock.uncertainty_percent.units)
  glassware * 4 * square(Percentage(100).units) <= square(common(bench, number)) * (3 * allowed)
}

data Sums { common: Integer, fill_squares: Integer, shares: List<Integer> }

spec fn Sums.are_of(self, bench: Bench, number: Size) -> Bool {
  @common.value() == common(bench, number)
    and @fill_squares.value() == fill_squares(bench, number)
    and @shares.size == bench.setup.pipettes.size
    and every at, share in @shares {
      share.value() == shares(bench, number, bench.setup.pipettes[at])
    }
}

fn Sums.of_stock(setup: Setup) -> Sums {
  zero = Integer.from_int(0)
  Sums {
    common: Integer.from_int(1),
    fill_squares: zero,
    shares: List.filled(setup.pipettes.size, zero),
  }
}

// Returns the sums for solution `number`, given its source's.
fn Sums.after(self, bench: Bench, number: Size, transfer: Transfer) -> Sums {
  proved require number < bench.solutions.size and bench.solutions[number].made_by == transfer
  proved require @are_of(bench, transfer.source)
  claim result.are_of(bench, number)

  setup = bench.setup
  (drawn, filled) = (transfer.drawn_ml().units, transfer.filled_ml.units)
  factor = drawn * filled
  off_by = uncertainty.fill_tolerance_ml(setup, transfer).units
  prove off_by == fill_tolerance(setup, transfer)
  fill = @common.mul_int(drawn).mul_int(off_by)
  prove fill_squares(bench, number)
    == @fill_squares.value() * factor * factor + square(fill.value())
  over_drawn = @common.mul_int(filled)
  Sums {
    common: @common.mul_int(factor),
    fill_squares: @fill_squares.mul_int(factor).mul_int(factor).add(fill.mul(fill)),
    shares: List.filled_by(@shares.size, at => {
      tolerance_ml = uncertainty.draw_tolerance_ml(setup.pipettes[at], transfer.draws)
      @shares[at].mul_int(factor).add(over_drawn.mul_int(tolerance_ml.units))
    }),
  }
}

fn Sums.are_within(self, setup: Setup, limit: Limit) -> Bool {
  glassware = @fill_squares.add(sum_of_squares(@shares))
  from_stock = setup.stock.uncertainty_percent.units
  allowed = limit.units * limit.units - from_stock * from_stock
  glassware.mul_int(4 * whole * whole).compare(@common.mul(@common).mul_int(3 * allowed)) <= 0
}

fn sum_of_squares(numbers: [Integer]) -> Integer {
  claim result.value() == numbers.sum(it => square(it.value()))

  var total = Integer.from_int(0)
  for it in numbers { total = total.add(it.mul(it)) }

  total
}

// By solution. A run without limits needs none.
pub type ExactUncertainties { sums: List<Sums> }

pub spec fn ExactUncertainties.are_of(self, bench: Bench) -> Bool {
  opaque

  if bench.setup.has_limits() {
    @sums.size == bench.solutions.size and every number, it in @sums { it.are_of(bench, number) }
  }
}

pub fn ExactUncertainties.new(bench: Bench) -> ExactUncertainties {
  claim result.are_of(bench)

  var sums = List<Sums>()
  if not bench.setup.has_limits() { return ExactUncertainties { sums } }
  for number, solution in bench.solutions {
    invariant sums.size == number and every earlier, it in sums { it.are_of(bench, earlier) }

    sums.push(match solution.made_by {
      none => Sums.of_stock(bench.setup)
      some(transfer) => sums[transfer.source].after(bench, number, transfer)
    })
  }

  ExactUncertainties { sums }
}

pub fn ExactUncertainties.allow(self, bench: Bench, number: Size, target: Target) -> Bool {
  proved require @are_of(bench), number < bench.solutions.size, bench.setup.targets.has(target)
  claim result == is_within_limit(bench, number, target)

  limit = target.max_uncertainty_percent else return true
  prove @sums[number].are_of(bench, number)
  prove @sums[number].shares.sum(it => square(it.value()))
    == bench.setup.pipettes.sum(pipette => square(shares(bench, number, pipette)))
  @sums[number].are_within(bench.setup, limit)
}
