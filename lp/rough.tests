import ./region { Region }
import /tests/support/programs { Small, Span, spans_of, widened }

type Rows = List<[Small; 4]> where it.size <= 8

test "with small numbers, the guess is right" (gaps: [Span; 4], limits: Rows, rows: Rows) {
  spans = spans_of(gaps)
  var region = Region(spans, widened(limits)), tableau = Tableau(spans, widened(limits))
  exact = widened(rows)
  points = exact.map(point => rescaled(point, spans))
  for from, start in exact {
    var leads = List<F64>()
    for point in exact {
      leads.push(region.peak(vector.difference(point, start)).height.to_float())
    }

    expect leads[tableau.find_farthest(points, from)] == leads.max()
  }
}
