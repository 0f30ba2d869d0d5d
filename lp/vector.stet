// Lists of exact whole numbers, with one for each criterion.

import big { Integer }

pub type Vector = List<Integer>

pub fn of(numbers: [Int]) -> Vector { numbers.map(number => Integer.from_int(number)) }

pub fn zeros(size: Size) -> Vector {
  claim result.size == size and is_zero(result)

  List.filled(size, Integer.from_int(0))
}

// Returns a vector that has a 1 at one position, and 0 at the others.
pub fn unit(size: Size, position: Size) -> Vector {
  claim result.size == size and is_unit(result, position)

  List.filled_by(size, at => Integer.from_int(if at == position { 1 } else { 0 }))
}

pub fn dot(a: [Integer], b: [Integer]) -> Integer {
  require a.size == b.size
  claim result.value() == product(a, b)

  var total = Integer.from_int(0)
  for at in 0..a.size { total = total.add(a[at].mul(b[at])) }
  total
}

// Returns a + factor * b.
pub fn plus_multiple(a: [Integer], factor: Integer, b: [Integer]) -> Vector {
  require a.size == b.size
  claim is_combination(result, 1, a, factor.value(), b)

  List.filled_by(a.size, at => a[at].add(factor.mul(b[at])))
}

// Returns p * a + q * b.
pub fn combined(p: Integer, a: [Integer], q: Integer, b: [Integer]) -> Vector {
  require a.size == b.size
  claim is_combination(result, p.value(), a, q.value(), b)

  List.filled_by(a.size, at => p.mul(a[at]).add(q.mul(b[at])))
}

pub fn is_nonnegative(a: [Integer]) -> Bool {
  claim result == has_no_negative(a)

  a.all(item => item.sign() >= 0)
}

pub fn difference(a: [Integer], b: [Integer]) -> Vector {
  require a.size == b.size
  claim is_combination(result, 1, a, -1, b)

  List.filled_by(a.size, at => a[at].sub(b[at]))
}

// The dot product, as claims speak of it.
pub spec fn product(a: [Integer], b: [Integer]) -> Int { product_up_to(a, b, a.size) }

pub spec fn product_up_to(a: [Integer], b: [Integer], count: Int) -> Int {
  if count <= 0 or count > a.size or count > b.size { return 0 }
  product_up_to(a, b, count - 1) + a[count - 1].value() * b[count - 1].value()
}

pub spec fn has_no_negative(a: [Integer]) -> Bool {
  every item in a { item.value() >= 0 }
}

pub spec fn is_zero(a: [Integer]) -> Bool {
  every item in a { item.value() == 0 }
}

pub spec fn is_unit(a: [Integer], position: Int) -> Bool {
  every at, item in a {
    item.value() == if at == position { 1 } else { 0 }
  }
}

// Whether sum is p * a + q * b.
pub spec fn is_combination(sum: [Integer], p: Int, a: [Integer], q: Int, b: [Integer]) -> Bool {
  sum.size == a.size
    and sum.size == b.size
    and every at in 0..sum.size { sum[at].value() == p * a[at].value() + q * b[at].value() }
}

pub proof fn product_is_linear(
  sum: [Integer],
  p: Int,
  a: [Integer],
  q: Int,
  b: [Integer],
  other: [Integer],
) {
  require is_combination(sum, p, a, q, b), other.size == sum.size

  about is_combination(sum, p, a, q, b), product(sum, other)
  claim product(sum, other) == p * product(a, other) + q * product(b, other)
  claim product(other, sum) == p * product(other, a) + q * product(other, b)

  prove every n in 0..=sum.size {
    product_up_to(sum, other, n) == p * product_up_to(a, other, n) + q * product_up_to(b, other, n)
  }

  prove every n in 0..=sum.size {
    product_up_to(other, sum, n) == p * product_up_to(other, a, n) + q * product_up_to(other, b, n)
  }
}

pub proof fn product_of_nonnegatives(a: [Integer], b: [Integer]) {
  require has_no_negative(a), has_no_negative(b)
  claim product(a, b) >= 0
}

pub proof fn product_with_zero(a: [Integer], zero: [Integer]) {
  require is_zero(zero)

  about is_zero(zero), product(a, zero)
  claim product(a, zero) == 0
}

pub proof fn product_with_unit(unit: [Integer], position: Int, b: [Integer]) {
  require is_unit(unit, position), 0 <= position < unit.size, b.size == unit.size

  about is_unit(unit, position), product(unit, b)
  claim product(unit, b) == b[position].value()
  prove every n in 0..=unit.size {
    product_up_to(unit, b, n) == if n > position { b[position].value() } else { 0 }
  }
}
