// Schoolbook geometry for the model, in any number of dimensions. It shares no code with the
// package.

pub type Point = List<Int>

pub fn times(a: [Int], b: [Int]) -> Int {
  var total = 0
  for at in 0..a.size { total += a[at] * b[at] }
  total
}

pub fn minus(a: [Int], b: [Int]) -> Point { List.filled_by(a.size, at => a[at] - b[at]) }

// A border is a plane through 0, given by its normal. Returns a point on each line where borders
// cross, if it has no negative coordinate.
pub fn crossings(borders: [Point], dimensions: Size) -> List<Point> {
  var points = List<Point>()
  for normals in subsets(borders, dimensions - 1) {
    line = cross(normals)
    if line.sum() == 0 { continue }
    var common = 0
    for coordinate in line { common = common.gcd(coordinate) }
    point = line.map(coordinate => coordinate / common * line.sum().sign())
    if point.all(coordinate => coordinate >= 0) { points.push_unique(point) }
  }

  points
}

fn subsets(points: [Point], size: Int) -> List<List<Point>> {
  if size == 0 { return [[]] }
  if points.size < size { return [] }
  subsets(points[1..], size - 1).map(rest => points[..1] + rest) + subsets(points[1..], size)
}

// Returns the cross product of n - 1 rows of n items, which is perpendicular to them all.
fn cross(rows: [Point]) -> Point {
  List.filled_by(rows.size + 1, column => {
    minor = determinant(rows.map(row => row[..column] + row[column + 1..]))
    if column % 2 == 0 { minor } else { -minor }
  })
}

fn determinant(rows: [Point]) -> Int {
  if rows.is_empty() { 1 } else { times(rows[0], cross(rows[1..])) }
}

expect determinant([[2, 0, 1], [1, 3, 2], [1, 1, 4]]) == 18
expect crossings([[1]], 1) == [[1]]
expect crossings([[1, 0], [0, 1], [4, -2], [-2, 1], [1, 2]], 2) == [[0, 1], [1, 0], [1, 2]]
