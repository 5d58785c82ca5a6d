expect Fraction(0.25).lowest_terms() == "1/4"
expect Fraction(1000).scaled(1, 3).scaled(3, 10).lowest_terms() == "100"

test "a tolerance includes its ends, exactly" {
  expect Fraction(each(0.297, 0.303)).is_within(1, Fraction(0.3))
  expect not Fraction(each(0.296999999, 0.303000001, -0.3)).is_within(1, Fraction(0.3))
}

test "lowest terms agree with small integers" (top: u16, bottom: u16) {
  (part, total) = (Int(top) + 1, Int(bottom) + 1)
  common = part.gcd(total)
  expected = "{part / common}/{total / common}"
  expect Fraction(1).scaled(part, total).lowest_terms() == expected.trim_suffix("/1")
}
