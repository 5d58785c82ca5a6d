// Each solution's exact strength and its uncertainty, from the amounts that were recorded. Neither
// is stored, so neither can drift from those amounts.
import ./bench { Bench, Draw, Transfer }
import ./fraction { Fraction }
import ./setup { Milliliters, Percentage, Pipette, Setup }

// A strength is the stock's, times each volume that was drawn on the way down from it...
pub spec fn numerator(bench: Bench, number: Size) -> Int {
  decreases number

  if bench.solutions.get(number)?.made_by is some(transfer) and transfer.source < number {
    return numerator(bench, transfer.source) * transfer.draws.sum(draw => draw.volume_ml).units
  }

  bench.setup.stock.strength.units
}

// ...over each volume that it was filled to.
pub spec fn denominator(bench: Bench, number: Size) -> Int {
  decreases number
  claim result > 0

  if bench.solutions.get(number)?.made_by is some(transfer) and transfer.source < number {
    return denominator(bench, transfer.source) * transfer.filled_ml.units
  }

  1_000_000_000
}

pub fn exact(bench: Bench) -> List<Fraction> {
  claim result.size == bench.solutions.size
  claim every number, strength in result {
    strength.numerator.value() == numerator(bench, number)
      and strength.denominator.value() == denominator(bench, number)
  }

  var strengths = List<Fraction>()
  for solution in bench.solutions {
    strengths.push(match solution.made_by {
      none => Fraction(bench.setup.stock.strength)
      some(transfer) =>
        strengths[transfer.source].scaled(transfer.drawn_ml().units, transfer.filled_ml.units)
    })
  }

  strengths
}

// An expanded uncertainty is this many standard ones, which covers about 95%.
pub const coverage_factor = 2.0

// Returns the square of each solution's relative standard uncertainty. A strength is a product, so
// those of its independent factors add up: the stock, each fill and each pipette. A pipette repeats
// its error whenever it's used, so its shares add up over the ancestry before they're squared.
pub fn variances(bench: Bench) -> List<F64> { errors(bench).map(it => it.total()) }

// `variance` is from the stock and the fills, and `fills` is from the fills alone. `shares` is each
// pipette's relative tolerance.
pub data Errors { variance: F64, fills: F64 = 0, shares: List<F64> }

pub fn Errors.total(self) -> F64 { @variance + @shares.sum(share_variance) }

// Returns what each solution's uncertainty is made of.
pub fn errors(bench: Bench) -> List<Errors> {
  setup = bench.setup
  var found = List<Errors>()
  for solution in bench.solutions {
    found.push(match solution.made_by {
      none => Errors {
        variance: stock_variance(setup),
        shares: List.filled(setup.pipettes.size, 0.0),
      }
      some(transfer) => found[transfer.source].after(setup, transfer)
    })
  }

  found
}

pub fn Errors.after(self, setup: Setup, transfer: Transfer) -> Errors {
  filling = filling_variance(setup, transfer)
  Errors {
    variance: @variance + filling,
    fills: @fills + filling,
    shares: List.filled_by(
      @shares.size,
      at => @shares[at] + share(setup.pipettes[at], transfer.draws),
    ),
  }
}

// Only for comparing routes to a target without a limit. That search takes each transfer to be
// independent, so the solutions that are already made have to be weighed in the same way.
pub fn rough_variances(bench: Bench) -> List<F64> {
  setup = bench.setup
  var found = List<F64>()
  for solution in bench.solutions {
    found.push(match solution.made_by {
      none => stock_variance(setup)
      some(transfer) => found[transfer.source]
        + pipetting_variance(setup, transfer.draws)
        + filling_variance(setup, transfer)
    })
  }

  found
}

pub fn expanded_percent(variance: F64) -> F64 { 100 * coverage_factor * variance.sqrt() }

// A maker's tolerance is taken as a rectangular distribution.
pub fn share_variance(relative_tolerance: F64) -> F64 { relative_tolerance.powi(2) / 3 }

pub fn relative_variance(tolerance_ml: F64, volume_ml: F64) -> F64 {
  share_variance(tolerance_ml / volume_ml)
}

pub fn variance_of(expanded: Percentage) -> F64 { (F64(expanded) / 100 / coverage_factor).powi(2) }

fn stock_variance(setup: Setup) -> F64 { variance_of(setup.stock.uncertainty_percent) }

// A pipette's tolerance for each of its fillings, as a part of all that one transfer draws.
fn share(pipette: Pipette, draws: [Draw]) -> F64 {
  F64(draw_tolerance_ml(pipette, draws)) / F64(draws.sum(draw => draw.volume_ml))
}

pub fn draw_tolerance_ml(pipette: Pipette, draws: [Draw]) -> Milliliters {
  pipette.tolerance_ml * draws.count(draw => draw.pipette == pipette.name)
}

// What the pipettes would add in one transfer, if none had been used before.
pub fn pipetting_variance(setup: Setup, draws: [Draw]) -> F64 {
  setup.pipettes.sum(pipette => share_variance(share(pipette, draws)))
}

fn filling_variance(setup: Setup, transfer: Transfer) -> F64 {
  relative_variance(F64(fill_tolerance_ml(setup, transfer)), F64(transfer.filled_ml))
}

// A flask is only calibrated at its mark, and any other level is judged by eye. So the distance
// from the mark counts as more tolerance.
pub fn fill_tolerance_ml(setup: Setup, transfer: Transfer) -> Milliliters {
  flask = setup.flask(transfer.flask_ml) else panic("a transfer's flask is in the setup")
  off_mark: Milliliters = transfer.filled_ml - flask.size_ml
  flask.tolerance_ml + off_mark.abs()
}
