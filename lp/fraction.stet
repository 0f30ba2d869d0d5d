// Exact fractions that are 0 or more.

import big { Integer }

pub data Fraction { numerator: Integer, denominator: Integer }
  where numerator.sign() >= 0 and denominator.sign() > 0

pub Fraction is Shown {
  fn text(self) -> Text { "{@numerator}/{@denominator}" }
}

pub fn Fraction.new(numerator: Int, denominator: Int) -> Fraction {
  require numerator >= 0, denominator > 0

  Fraction { numerator: Integer.from_int(numerator), denominator: Integer.from_int(denominator) }
}

pub fn Fraction.is_zero(self) -> Bool {
  claim result == (@numerator.value() == 0)

  @numerator.is_zero()
}

pub fn Fraction.is_at_most(self, other: Fraction) -> Bool {
  claim result == no_more(self, other)

  @numerator.mul(other.denominator).compare(other.numerator.mul(@denominator)) <= 0
}

// Returns the nearest float, which is infinite if the fraction is beyond every F64.
pub fn Fraction.to_float(self) -> F64 {
  @numerator.divide_to_float(@denominator) else F64.infinity()
}

pub fn Fraction.in_lowest_terms(self) -> Fraction {
  claim no_more(result, self) and no_more(self, result)

  common = @numerator.magnitude.gcd(@denominator.magnitude).to_integer()
  Fraction {
    numerator: divide_exactly(@numerator, common),
    denominator: divide_exactly(@denominator, common),
  }
}

// Returns the position of the least fraction, or of the first if several are equal.
pub fn find_least(fractions: [Fraction]) -> Size {
  require fractions.size > 0
  claim result < fractions.size
  claim every other in fractions { no_more(fractions[result], other) }
  claim every earlier in fractions[..result] { not no_more(earlier, fractions[result]) }

  var least: Size = 0
  for at, fraction in fractions {
    if not fractions[least].is_at_most(fraction) { least = at }
  }

  least
}

fn divide_exactly(number: Integer, divisor: Integer) -> Integer {
  claim result.value() * divisor.value() == number.value() and divisor.value() != 0

  division = number.div_rem_truncated(divisor) else panic("a common divisor isn't 0")
  if not division.remainder.is_zero() { panic("a common divisor leaves no remainder") }
  division.quotient
}

// Whether part / whole is at most this fraction. It's written so that the whole can be 0.
pub spec fn covers(fraction: Fraction, part: Int, whole: Int) -> Bool {
  part * fraction.denominator.value() <= fraction.numerator.value() * whole
}

pub spec fn no_more(a: Fraction, b: Fraction) -> Bool {
  covers(b, a.numerator.value(), a.denominator.value())
}

pub proof fn equals_compare_alike(a: Fraction, b: Fraction, others: [Fraction]) {
  require no_more(a, b), no_more(b, a)
  claim every other in others { no_more(a, other) == no_more(b, other) }
  claim every other in others { no_more(other, a) == no_more(other, b) }
}
