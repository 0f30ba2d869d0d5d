fn solution(point: [Int], multipliers: [Int], denominator: Int) -> Solution {
  Solution {
    point: vector.of(point),
    multipliers: vector.of(multipliers),
    denominator: Integer.from_int(denominator),
  }
}

test "with no limits, everything goes to the best gain for its span" {
  var tableau = Tableau.new(vector.of([10, 2, 5]), [])
  expect tableau.maximize(vector.of([8, 1, -3])) == solution([1, 0, 0], [], 10)
}

test "a limit moves the optimum to where it crosses the edge" {
  // x1 >= 2 * x0 and x0 + x1 <= 1 meet at (1/3, 2/3).
  var tableau = Tableau.new(vector.of([1, 1]), [vector.of([-2, 1])])
  expect tableau.maximize(vector.of([1, 0])) == solution([1, 2], [1], 3)
}

test "one tableau solves several objectives in turn" {
  var tableau = Tableau.new(vector.of([1, 1]), [vector.of([-2, 1])])
  _ = tableau.maximize(vector.of([1, 0]))
  expect tableau.maximize(vector.of([0, 1])) == solution([0, 1], [0], 1)
  expect tableau.maximize(vector.of([-1, -1])).point == vector.zeros(2)
}

test "limits that leave only 0 give 0" {
  var tableau = Tableau.new(vector.of([1, 1]), [vector.of([1, -2]), vector.of([-2, 1])])
  expect tableau.maximize(vector.of([1, 1])).point == vector.zeros(2)
}

test "Beale's program, on which the textbook rule cycles, is solved" {
  limits = [vector.of([-1, 32, 4, -36]), vector.of([-1, 24, 1, -6])]
  var tableau = Tableau.new(vector.of([1, 1, 1, 1]), limits)
  found = tableau.maximize(vector.of([3, -80, 2, -24]))
  expect vector.dot(found.point, vector.of([3, -80, 2, -24])).mul_int(2)
    == found.denominator.mul_int(5)
}
