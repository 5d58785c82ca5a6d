// Each solution's uncertainty, in floats, from the amounts that were recorded. limit_check.stet has
// the same formula in exact arithmetic, to compare with limits.
import ./bench { Bench, Draw, Transfer }
import ./setup { Milliliters, Percentage, Pipette, Setup }

// An expanded uncertainty is this many standard ones, which covers about 95%.
pub const coverage_factor = 2.0

// Returns the square of each solution's relative standard uncertainty. A strength is a product, so
// those of its independent factors add up: the stock, each fill and each pipette. A pipette repeats
// its error whenever it's used, so its shares add up over the ancestry before they're squared.
pub fn variances(bench: Bench) -> List<F64> { errors(bench).map(it => it.variance()) }

// The parts of a solution's variance. The fills are in both of the first two, since adding the
// stock to their sum afterward would change a figure's last digit.
pub data Errors {
  stock_and_fills_variance: F64,
  fills_only_variance: F64 = 0,  // for the budget
  shares: List<F64>,             // each pipette's relative tolerance, added up over the ancestry
}

pub fn Errors.variance(self) -> F64 { @stock_and_fills_variance + @shares.sum(share_variance) }

// Returns what each solution's uncertainty is made of.
pub fn errors(bench: Bench) -> List<Errors> {
  setup = bench.setup
  var found = List<Errors>()
  for solution in bench.solutions {
    found.push(match solution.made_by {
      none => Errors {
        stock_and_fills_variance: stock_variance(setup),
        shares: List.filled(setup.pipettes.size, 0.0),
      }
      some(transfer) => found[transfer.source].after(setup, transfer)
    })
  }

  found
}

pub fn Errors.after(self, setup: Setup, transfer: Transfer) -> Errors {
  filling = filling_variance(setup, transfer)
  Errors {
    stock_and_fills_variance: @stock_and_fills_variance + filling,
    fills_only_variance: @fills_only_variance + filling,
    shares: List.filled_by(
      @shares.size,
      at => @shares[at] + share(setup.pipettes[at], transfer.draws),
    ),
  }
}

// Only for comparing routes to a target without a limit. That search takes each transfer to be
// independent, so the solutions that are already made have to be weighed in the same way.
pub fn rough_variances(bench: Bench) -> List<F64> {
  setup = bench.setup
  var found = List<F64>()
  for solution in bench.solutions {
    found.push(match solution.made_by {
      none => stock_variance(setup)
      some(transfer) => found[transfer.source]
        + pipetting_variance(setup, transfer.draws)
        + filling_variance(setup, transfer)
    })
  }

  found
}

pub fn expanded_percent(variance: F64) -> F64 { 100 * coverage_factor * variance.sqrt() }

// A maker's tolerance is taken as a rectangular distribution.
pub fn share_variance(relative_tolerance: F64) -> F64 { relative_tolerance.powi(2) / 3 }

pub fn relative_variance(tolerance_ml: F64, volume_ml: F64) -> F64 {
  share_variance(tolerance_ml / volume_ml)
}

pub fn variance_of(expanded: Percentage) -> F64 { (F64(expanded) / 100 / coverage_factor).powi(2) }

fn stock_variance(setup: Setup) -> F64 { variance_of(setup.stock.uncertainty_percent) }

// A pipette's tolerance for each of its fillings, as a part of all that one transfer draws.
fn share(pipette: Pipette, draws: [Draw]) -> F64 {
  F64(draw_tolerance_ml(pipette, draws)) / F64(draws.sum(draw => draw.volume_ml))
}

pub fn draw_tolerance_ml(pipette: Pipette, draws: [Draw]) -> Milliliters {
  pipette.tolerance_ml * draws.count(draw => draw.pipette == pipette.name)
}

// What the pipettes would add in one transfer, if none had been used before.
pub fn pipetting_variance(setup: Setup, draws: [Draw]) -> F64 {
  setup.pipettes.sum(pipette => share_variance(share(pipette, draws)))
}

fn filling_variance(setup: Setup, transfer: Transfer) -> F64 {
  relative_variance(F64(fill_tolerance_ml(setup, transfer)), F64(transfer.filled_ml))
}

// A flask is only calibrated at its mark, and any other level is judged by eye. So the distance
// from the mark counts as more tolerance.
pub fn fill_tolerance_ml(setup: Setup, transfer: Transfer) -> Milliliters {
  flask = setup.flask(transfer.flask_ml) else panic("a transfer's flask is in the setup")
  off_mark: Milliliters = transfer.filled_ml - flask.size_ml
  flask.tolerance_ml + off_mark.abs()
}
