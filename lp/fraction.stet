// Exact fractions that are 0 or more.

import big { Integer }

pub data Fraction { numerator: Integer, denominator: Integer }
  where not numerator.negative and not denominator.negative and not denominator.is_zero()

pub Fraction is Shown {
  fn text(self) -> Text { "{@numerator}/{@denominator}" }
}

pub fn Fraction.new(numerator: Int, denominator: Int) -> Fraction {
  require numerator >= 0, denominator > 0

  Fraction { numerator: Integer.from_int(numerator), denominator: Integer.from_int(denominator) }
}

pub fn Fraction.is_zero(self) -> Bool { @numerator.is_zero() }

pub fn Fraction.is_at_most(self, other: Fraction) -> Bool {
  @numerator.mul(other.denominator).compare(other.numerator.mul(@denominator)) <= 0
}

// Returns the nearest float, which is infinite if the fraction is beyond every F64.
pub fn Fraction.to_float(self) -> F64 {
  @numerator.divide_to_float(@denominator) else F64.infinity()
}

pub fn Fraction.in_lowest_terms(self) -> Fraction {
  common = @numerator.magnitude.gcd(@denominator.magnitude).to_integer()
  Fraction {
    numerator: divide_exactly(@numerator, common),
    denominator: divide_exactly(@denominator, common),
  }
}

fn divide_exactly(number: Integer, divisor: Integer) -> Integer {
  division = number.div_rem_truncated(divisor) else panic("a common divisor isn't 0")
  if not division.remainder.is_zero() { panic("a common divisor leaves no remainder") }
  division.quotient
}
