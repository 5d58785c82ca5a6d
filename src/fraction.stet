// Exact fractions of any size. A few dilutions in a row are enough to outgrow an Int.
import big { Integer }
import ./setup { Concentration, Percent, Percentage, whole }

// The denominator is positive. A fraction is only put in its lowest terms to be shown.
pub type Fraction { pub readonly numerator: Integer, pub readonly denominator: Integer }
  claim @denominator.value() > 0

pub fn Fraction.new(amount: Concentration) -> Fraction {
  claim result.numerator.value() == amount.units
    and result.denominator.value() == Concentration(1).units

  Fraction {
    numerator: Integer.from_int(amount.units),
    denominator: Integer.from_int(1_000_000_000),
  }
}

// Multiplies by `part / total`.
pub fn Fraction.scaled(self, part: Int, total: Int) -> Fraction {
  require total > 0
  claim result.numerator.value() == @numerator.value() * part
  claim result.denominator.value() == @denominator.value() * total

  Fraction { numerator: @numerator.mul_int(part), denominator: @denominator.mul_int(total) }
}

// True if `actual` is between `expected` less `tolerance`, and `expected` plus `tolerance`. To
// compare two fractions, multiply each by the other's denominator.
pub spec fn is_near(actual: Int, expected: Int, tolerance: Percent) -> Bool {
  hundred = Percentage(100).units
  expected * (hundred - tolerance.units) <= actual * hundred
    and actual * hundred <= expected * (hundred + tolerance.units)
}

pub fn Fraction.is_within(self, tolerance: Percent, reference: Fraction) -> Bool {
  claim result == is_near(
    @numerator.value() * reference.denominator.value(),
    reference.numerator.value() * @denominator.value(),
    tolerance,
  )

  expected = reference.numerator.mul(@denominator)
  gap = @numerator.mul(reference.denominator).sub(expected).abs()
  gap.mul_int(whole).compare(expected.mul_int(tolerance.units)) <= 0
}

pub fn Fraction.to_float(self) -> F64 {
  @numerator.divide_to_float(@denominator) else panic("no solution is stronger than its stock")
}

// Returns it in its lowest terms, as "1000/101", or as "10" if it's whole.
pub fn Fraction.lowest_terms(self) -> Text {
  spec top = signed_decimal(@reduced().numerator.value())
  spec bottom = @reduced().denominator.value()
  claim result == if bottom == 1 { top } else { top + "/" + signed_decimal(bottom) }

  Fraction { numerator, denominator } = @reduced()
  if denominator.to_int() == 1 {
    numerator.decimal()
  } else {
    "{numerator.decimal()}/{denominator.decimal()}"
  }
}

fn Fraction.reduced(self) -> Fraction {
  claim result.numerator.value() * @denominator.value()
    == @numerator.value() * result.denominator.value()

  common = @numerator.magnitude.gcd(@denominator.magnitude).to_integer()
  Fraction { numerator: cancel(@numerator, common), denominator: cancel(@denominator, common) }
}

// The library's `gcd` isn't proved, so this checks that nothing is rounded away.
fn cancel(number: Integer, factor: Integer) -> Integer {
  claim result.value() * factor.value() == number.value()

  match number.div_rem_floor(factor) {
    some(division) if division.remainder.is_zero() => division.quotient
    else => panic("a common factor divides exactly")
  }
}
