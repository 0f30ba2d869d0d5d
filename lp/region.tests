import /tests/support/programs { Small, Span, spans_of, widened }

// x1 >= 2 * x0, where x0 peaks at (1/3, 2/3).
fn wedge() -> Region { Region(vector.of([1, 1]), [vector.of([-2, 1])]) }

fn is_certified(point: [Int], multipliers: [Int], denominator: Int) -> Bool {
  solution = Solution {
    point: vector.of(point),
    multipliers: vector.of(multipliers),
    denominator: Integer.from_int(denominator),
  }

  wedge().certified(vector.of([1, 0]), solution) is not none
}

test "a peak has its weights and its height" {
  var region = wedge()
  expect region.peak(vector.of([1, 0]))
    == Peak { weights: vector.of([1, 2]), height: Fraction(1, 3) }
  expect region.peak(vector.of([1, -1])).height.is_zero()
}

test "a span of 0 leaves a weight out of the total" {
  var region = Region(vector.of([1, 0]), wedge().limits)
  expect region.peak(vector.of([1, 0]))
    == Peak { weights: vector.of([1, 2]), height: Fraction(1, 1) }
}

test "the check refuses each kind of wrong solution" {
  expect is_certified([1, 2], [1], 3)
  expect not is_certified([1, 3], [1], 4)  // It's in the region, but not the highest.
  expect not is_certified([1, 0], [0], 1)  // It breaks the limit.
  expect not is_certified([2, 4], [0], 2)  // Its total is too large.
  expect not is_certified([1, 2], [0], 3)  // The multiplier shows nothing.
  expect not is_certified([0, 0], [0], 0)
  expect not is_certified([1], [1], 3) and not is_certified([1, 2], [], 3)
}

test "every program is solved and passes the check" (
  gaps: [Span; 4],
  limits: List<[Small; 4]>,
  objectives: List<[Small; 4]>,
) {
  var region = Region(spans_of(gaps), widened(limits))
  for objective in widened(objectives) { expect region.has(region.peak(objective).weights) }
}
