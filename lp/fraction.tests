test "fractions are compared by their values" {
  expect Fraction(1, 3).is_at_most(Fraction(2, 6)) and Fraction(2, 6).is_at_most(Fraction(1, 3))
  expect Fraction(1, 3).is_at_most(Fraction(1, 2)) and not Fraction(1, 2).is_at_most(Fraction(1, 3))
}

test "equal fractions have the same lowest terms" (top: u8, bottom: u8, factor: u8) {
  scaled = Fraction(Int(top) * (Int(factor) + 1), (Int(bottom) + 1) * (Int(factor) + 1))
  expect scaled.in_lowest_terms() == Fraction(top, Int(bottom) + 1).in_lowest_terms()
}

expect find_least([Fraction(1, 2), Fraction(2, 6), Fraction(1, 3)]) == 1
expect "{Fraction(6, 8).in_lowest_terms()}" == "3/4"
expect "{Fraction(0, 8).in_lowest_terms()}" == "0/1"
expect Fraction(3, 4).to_float() == 0.75
