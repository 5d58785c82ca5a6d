import random

expect Fraction(0.25).lowest_terms() == "1/4"
expect Fraction(1000).scaled(1, 3).scaled(3, 10).lowest_terms() == "100"

test "a tolerance includes its ends, exactly" {
  expect Fraction(each(0.297, 0.303)).is_within(1, Fraction(0.3))
  expect not Fraction(each(0.296999999, 0.303000001, -0.3)).is_within(1, Fraction(0.3))
}

test "lowest terms agree with small integers" (top: u16, bottom: u16) {
  (part, total) = (Int(top) + 1, Int(bottom) + 1)
  common = part.gcd(total)
  expected = "{part / common}/{total / common}"
  expect Fraction(1).scaled(part, total).lowest_terms() == expected.trim_suffix("/1")
}

// A volume, in its smallest units.
type Units = Int where 1 <= it <= 1_000_000_000

// Cancels each number above the line against each one below it, so it needs no large `gcd`.
fn cancelled_by_hand(take above: List<Int>, take below: List<Int>) -> Text {
  for edit top in above {
    for edit bottom in below {
      common = top.gcd(bottom)
      top /= common
      bottom /= common
    }
  }

  "{product(above)}/{product(below)}".trim_suffix("/1")
}

fn product(factors: [Int]) -> Integer {
  var total = Integer.from_int(1)
  for factor in factors { total = total.mul_int(factor) }
  total
}

fn expect_lowest_terms(stock: setup.Strength, dilutions: [(Units, Units)]) {
  var strength = Fraction(stock)
  var above: List<Int> = [stock.units], below: List<Int> = [1_000_000_000]
  for (drawn, filled) in dilutions {
    strength = strength.scaled(drawn, filled)
    above.push(drawn)
    below.push(filled)
  }

  expect strength.lowest_terms() == cancelled_by_hand(above, below)
}

test "lowest terms are right for any stock and volumes" (
  stock: setup.Strength,
  dilutions: List<(Units, Units)>,
) {
  expect_lowest_terms(stock, dilutions)
}

// Small volumes share many factors, so what cancels is large too.
test "lowest terms are right for chains of up to 200 dilutions" (seed: Int) {
  var rng = random.new(seed)
  largest = Int(10).pow(1 + rng.below(9))
  dilutions =
    List.filled_by(200, _ => (Units(1 + rng.below(largest)), Units(1 + rng.below(largest))))
  for length in [rng.below(200), 200] { expect_lowest_terms(1000, dilutions[..length]) }
}
