import ./region { Region }

// Small numbers make for many ties, and for limits that repeat or undo each other.
type Small = Int where -3 <= it <= 3
type Span = Int where 1 <= it <= 4
type Rows = List<[Small; 4]> where it.size <= 8

fn widened(rows: Rows) -> List<Vector> { rows.map(row => vector.of(row.map(item => Int(item)))) }

test "with small numbers, the guess is right" (gaps: [Span; 4], limits: Rows, rows: Rows) {
  spans = vector.of(gaps.map(gap => Int(gap)))
  var region = Region(spans, widened(limits)), tableau = Tableau(spans, widened(limits))
  exact = widened(rows)
  points = exact.map(point => rescaled(point, spans))
  for from, start in exact {
    var leads = List<F64>()
    for point in exact {
      leads.push(region.peak(vector.difference(point, start)).height.to_float())
    }

    expect leads[tableau.find_farthest(points, from)] == leads.max()
  }
}
