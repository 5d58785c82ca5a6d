// Each solution's exact strength, from the amounts that were recorded. It isn't stored, so it can't
// drift from those amounts.
import ./bench { Bench }
import ./fraction { Fraction }

// A strength is the stock's, times each volume that was drawn on the way down from it...
pub spec fn numerator(bench: Bench, number: Size) -> Int {
  decreases number

  if bench.solutions.get(number)?.made_by is some(transfer) and transfer.source < number {
    return numerator(bench, transfer.source) * transfer.draws.sum(draw => draw.volume_ml).units
  }

  bench.setup.stock.strength.units
}

// ...over each volume that it was filled to.
pub spec fn denominator(bench: Bench, number: Size) -> Int {
  decreases number
  claim result > 0

  if bench.solutions.get(number)?.made_by is some(transfer) and transfer.source < number {
    return denominator(bench, transfer.source) * transfer.filled_ml.units
  }

  1_000_000_000
}

pub fn exact(bench: Bench) -> List<Fraction> {
  claim result.size == bench.solutions.size
  claim every number, strength in result {
    strength.numerator.value() == numerator(bench, number)
      and strength.denominator.value() == denominator(bench, number)
  }

  var strengths = List<Fraction>()
  for solution in bench.solutions {
    strengths.push(match solution.made_by {
      none => Fraction(bench.setup.stock.strength)
      some(transfer) =>
        strengths[transfer.source].scaled(transfer.drawn_ml().units, transfer.filled_ml.units)
    })
  }

  strengths
}
