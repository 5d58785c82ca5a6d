// Exact fractions of any size. A few dilutions in a row are enough to outgrow an Int.
import big { Integer }
import ./setup { Concentration, Percent, Percentage, whole }

// The denominator is positive. A fraction is only put in its lowest terms to be shown.
pub type Fraction { pub readonly numerator: Integer, pub readonly denominator: Integer }
  claim @denominator.value() > 0

pub fn Fraction.new(amount: Concentration) -> Fraction {
  claim result.numerator.value() == amount.units
    and result.denominator.value() == Concentration(1).units

  Fraction {
    numerator: Integer.from_int(amount.units),
    denominator: Integer.from_int(1_000_000_000),
  }
}

// Multiplies by `part / total`.
pub fn Fraction.scaled(self, part: Int, total: Int) -> Fraction {
  require total > 0
  claim result.numerator.value() == @numerator.value() * part
  claim result.denominator.value() == @denominator.value() * total

  Fraction { numerator: @numerator.mul_int(part), denominator: @denominator.mul_int(total) }
}

// True if `actual` is between `expected` less `tolerance`, and `expected` plus `tolerance`. To
// compare two fractions, multiply each by the other's denominator.
pub spec fn is_near(actual: Int, expected: Int, tolerance: Percent) -> Bool {
  hundred = Percentage(100).units
  expected * (hundred - tolerance.units) <= actual * hundred
    and actual * hundred <= expected * (hundred + tolerance.units)
}

pub fn Fraction.is_within(self, tolerance: Percent, reference: Fraction) -> Bool {
  claim result == is_near(
    @numerator.value() * reference.denominator.value(),
    reference.numerator.value() * @denominator.value(),
    tolerance,
  )

  expected = reference.numerator.mul(@denominator)
  gap = @numerator.mul(reference.denominator).sub(expected).abs()
  gap.mul_int(whole).compare(expected.mul_int(tolerance.units)) <= 0
}

pub fn Fraction.to_float(self) -> F64 {
  @numerator.divide_to_float(@denominator) else panic("no solution is stronger than its stock")
}

// Returns it in its lowest terms, as "1000/101", or as "10" if it's whole.
pub fn Fraction.lowest_terms(self) -> Text {
  common = @numerator.magnitude.gcd(@denominator.magnitude).to_integer()
  (top, bottom) = (cancel(@numerator, common), cancel(@denominator, common))
  if bottom.to_int() == 1 { "{top}" } else { "{top}/{bottom}" }
}

fn cancel(number: Integer, factor: Integer) -> Integer {
  number.div_rem_floor(factor)?.quotient else panic("a denominator's factor isn't zero")
}
