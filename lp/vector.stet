// Lists of exact whole numbers, with one for each criterion.

import big { Integer }

pub type Vector = List<Integer>

pub fn of(numbers: [Int]) -> Vector { numbers.map(number => Integer.from_int(number)) }

pub fn zeros(size: Size) -> Vector {
  claim result.size == size and as_weights(result).is_zero()

  List.filled(size, Integer.from_int(0))
}

// Returns a vector that has a 1 at one position, and 0 at the others.
pub fn unit(size: Size, position: Size) -> Vector {
  claim result.size == size and is_unit(result, position)

  List.filled_by(size, at => Integer.from_int(if at == position { 1 } else { 0 }))
}

pub fn dot(a: [Integer], b: [Integer]) -> Integer {
  require a.size == b.size
  claim result.value() == product(a, as_weights(b))

  if small_dot(a, b) is some(small) { return Integer.from_i128(small) }
  var total = Integer.from_int(0)
  for at in 0..a.size { total = total.add(a[at].mul(b[at])) }
  total
}

// Allocates nothing, but returns none if the numbers are too large for that.
fn small_dot(a: [Integer], b: [Integer]) -> i128? {
  require a.size == b.size
  claim if result is some(small) { small == product(a, as_weights(b)) }

  var total: i128 = 0
  for at in 0..a.size {
    total = try total.checked_add(i128(try a[at].to_int()) * (try b[at].to_int()))
  }

  total
}

pub fn scaled(factor: Int, a: [Integer]) -> Vector {
  claim is_combination(result, factor, a, 0, a)

  a.map(item => item.mul_int(factor))
}

// Returns a + factor * b.
pub fn plus_multiple(a: [Integer], factor: Integer, b: [Integer]) -> Vector {
  require a.size == b.size
  claim is_combination(result, 1, a, factor.value(), b)

  List.filled_by(a.size, at => a[at].add(factor.mul(b[at])))
}

// Returns p * a + q * b.
pub fn combined(p: Integer, a: [Integer], q: Integer, b: [Integer]) -> Vector {
  require a.size == b.size
  claim is_combination(result, p.value(), a, q.value(), b)

  List.filled_by(a.size, at => p.mul(a[at]).add(q.mul(b[at])))
}

pub fn is_nonnegative(a: [Integer]) -> Bool {
  claim result == as_weights(a).has_no_negative()

  a.all(item => item.sign() >= 0)
}

pub fn difference(a: [Integer], b: [Integer]) -> Vector {
  require a.size == b.size
  claim is_combination(result, 1, a, -1, b)

  List.filled_by(a.size, at => a[at].sub(b[at]))
}

// Weights, as claims speak of them. A Vector has to fit in memory, but these have no limit, so a
// proof can always scale them and add them up.
pub spec data Weights { items: List<Int> }

pub spec fn as_weights(a: [Integer]) -> Weights {
  claim result.items.size == a.size
  claim every at in 0..a.size { result.items[at] == a[at].value() }

  Weights { items: a.map(item => item.value()) }
}

pub spec fn Weights.on(self, criterion: Int) -> Int { @items.get(criterion) else 0 }

pub spec fn Weights.has_no_negative(self) -> Bool {
  every item in @items { item >= 0 }
}

pub spec fn Weights.is_zero(self) -> Bool {
  every item in @items { item == 0 }
}

// Whether these weights are p * a + q * b.
pub spec fn Weights.is_blend(self, p: Int, a: Weights, q: Int, b: Weights) -> Bool {
  @items.size == a.items.size
    and @items.size == b.items.size
    and every at in 0..@items.size { @items[at] == p * a.items[at] + q * b.items[at] }
}

pub spec fn blended(p: Int, a: Weights, q: Int, b: Weights) -> Weights {
  claim if a.items.size == b.items.size { result.is_blend(p, a, q, b) }

  Weights {
    items: range_list(0, a.items.size)
      .map(at => p * (a.items.get(at) else 0) + q * (b.items.get(at) else 0)),
  }
}

// The dot product, as claims speak of it.
pub spec fn product(a: [Integer], weights: Weights) -> Int { product_up_to(a, weights, a.size) }

pub spec fn product_up_to(a: [Integer], weights: Weights, count: Int) -> Int {
  if count <= 0 or count > a.size or count > weights.items.size { return 0 }
  product_up_to(a, weights, count - 1) + a[count - 1].value() * weights.items[count - 1]
}

pub spec fn is_unit(a: [Integer], position: Int) -> Bool {
  every at, item in a {
    item.value() == if at == position { 1 } else { 0 }
  }
}

// Whether sum is p * a + q * b.
pub spec fn is_combination(sum: [Integer], p: Int, a: [Integer], q: Int, b: [Integer]) -> Bool {
  sum.size == a.size
    and sum.size == b.size
    and every at in 0..sum.size { sum[at].value() == p * a[at].value() + q * b[at].value() }
}

pub proof fn product_is_linear(
  sum: [Integer],
  p: Int,
  a: [Integer],
  q: Int,
  b: [Integer],
  weights: Weights,
) {
  require is_combination(sum, p, a, q, b), weights.items.size == sum.size

  about is_combination(sum, p, a, q, b), product(sum, weights)
  claim product(sum, weights) == p * product(a, weights) + q * product(b, weights)

  prove every n in 0..=sum.size {
    product_up_to(sum, weights, n)
      == p * product_up_to(a, weights, n) + q * product_up_to(b, weights, n)
  }
}

pub proof fn product_with_blend(
  other: [Integer],
  blend: Weights,
  p: Int,
  a: Weights,
  q: Int,
  b: Weights,
) {
  require blend.is_blend(p, a, q, b), other.size == blend.items.size
  claim product(other, blend) == p * product(other, a) + q * product(other, b)

  prove every n in 0..=other.size {
    product_up_to(other, blend, n)
      == p * product_up_to(other, a, n) + q * product_up_to(other, b, n)
  }
}

pub proof fn product_of_nonnegatives(a: [Integer], weights: Weights) {
  require as_weights(a).has_no_negative(), weights.has_no_negative()
  claim product(a, weights) >= 0
}

pub proof fn product_of_larger(larger: [Integer], smaller: [Integer], weights: Weights) {
  require larger.size == smaller.size, weights.items.size == larger.size, weights.has_no_negative()
  require every at, item in larger { item.value() >= smaller[at].value() }
  claim product(larger, weights) >= product(smaller, weights)
}

pub proof fn product_with_zero(a: [Integer], zero: Weights) {
  require zero.is_zero()

  about zero.is_zero(), product(a, zero)
  claim product(a, zero) == 0
}

pub proof fn product_with_unit(unit: [Integer], position: Int, weights: Weights) {
  require is_unit(unit, position), 0 <= position < unit.size, weights.items.size == unit.size

  about is_unit(unit, position), product(unit, weights)
  claim product(unit, weights) == weights.items[position]
}
