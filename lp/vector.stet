// Lists of exact whole numbers, with one for each criterion.

import big { Integer }

pub type Vector = List<Integer>

pub fn of(numbers: [Int]) -> Vector { numbers.map(number => Integer.from_int(number)) }

pub fn zeros(size: Size) -> Vector { List.filled(size, Integer.from_int(0)) }

// Returns a vector that has a 1 at one position, and 0 at the others.
pub fn unit(size: Size, position: Size) -> Vector {
  List.filled_by(size, at => Integer.from_int(if at == position { 1 } else { 0 }))
}

pub fn dot(a: [Integer], b: [Integer]) -> Integer {
  require a.size == b.size

  var total = Integer.from_int(0)
  for at in 0..a.size { total = total.add(a[at].mul(b[at])) }
  total
}

// Returns a + factor * b.
pub fn plus_multiple(a: [Integer], factor: Integer, b: [Integer]) -> Vector {
  require a.size == b.size

  List.filled_by(a.size, at => a[at].add(factor.mul(b[at])))
}

pub fn scaled(factor: Integer, a: [Integer]) -> Vector { a.map(item => factor.mul(item)) }

pub fn is_nonnegative(a: [Integer]) -> Bool { a.all(item => not item.negative) }

pub fn difference(a: [Integer], b: [Integer]) -> Vector {
  require a.size == b.size

  List.filled_by(a.size, at => a[at].sub(b[at]))
}
