// The programs of simplex.stet, solved in floats, which is many times quicker. An answer from here
// may be wrong by any amount, so it's only good for choosing which exact program to solve.

import big { Integer }
import ./vector { Vector }

// Rounding can leave this much in place of a 0, among numbers that are near 1.
const noise = 1e-12

// It's laid out like the exact one, but has no denominator. Each item of x is multiplied by its
// span, so that all are between 0 and 1, whatever their units. A variable's cap is the most that it
// can be.
pub type Tableau { rows: List<List<F64>>, basic: List<Variable>, nonbasic: List<Variable> }
  claim @basic.size == @rows.size
  claim every row in @rows { row.size == @nonbasic.size + 1 }

type Variable { number: Size, cap: F64 = 1.0 }

// allow(slow-guard): It goes through the limits anyway.
pub fn Tableau.new(spans: [Integer], limits: [Vector]) -> Tableau {
  require limits.all(limit => limit.size == spans.size)
  claim result.width() == spans.size

  slacks = limits.map(limit => {
    rates = rescaled(limit, spans)
    scale = max(rates.sum(rate => rate.abs()), noise)
    rates.map(rate => rate / scale)
  })

  // Each limit is eased by a different hair, or they'd all meet at x = 0 and pivots could cycle.
  var rows = List.filled_by(slacks.size, at => slacks[at] + [noise * F64(at + 2).sqrt()])
  rows.push(List.filled(spans.size, -1.0) + [1.0])
  var tableau = Tableau {
    basic: List.filled_by(rows.size, row => Variable { number: spans.size + row }),
    nonbasic: List.filled_by(spans.size, number => Variable { number }),
    rows,
  }

  var probe = copy tableau, gains = List.filled(spans.size + 1, 0.0)
  origin = List.filled(spans.size, 0.0)
  for at, slack in slacks {
    probe.write_lead(slack, origin, edit gains)
    tableau.basic[at].cap = probe.maximize(edit gains, above: 0.0) else 0.0
  }

  tableau
}

// Returns each item divided by its span, which mustn't be 0.
pub fn rescaled(items: [Integer], spans: [Integer]) -> List<F64> {
  require items.size == spans.size
  claim result.size == spans.size

  List.filled_by(spans.size, at => to_float(items[at]) / to_float(spans[at]))
}

fn to_float(number: Integer) -> F64 { number.to_float() else (F64(number.sign()) * F64.infinity()) }

pub fn Tableau.width(self) -> Size { @nonbasic.size }

// Returns the position of the point that seems able to lead the one at `from` by most. The points
// have to be `rescaled`.
// allow(slow-guard): It goes through the points anyway.
pub fn Tableau.find_farthest(edit self, points: [List<F64>], from: Size) -> Size {
  require from < points.size, points.all(point => point.size == @width())
  claim result < points.size and @width() == (old self).width()

  var farthest = from, most = 0.0, gains = List.filled(@width() + 1, 0.0)
  for at, point in points {
    @write_lead(point, points[from], edit gains)
    most = @maximize(edit gains, above: most) else continue
    farthest = at
  }

  farthest
}

// Sets `gains` to the objective a - b, in terms of the nonbasic variables.
fn Tableau.write_lead(self, a: [F64], b: [F64], edit gains: [F64]) {
  require a.size == @width(), b.size == @width(), gains.size == @width() + 1

  for column, variable in @nonbasic {
    item = variable.number
    gains[column] = if item < a.size { a[item] - b[item] } else { 0.0 }
  }

  gains[@width()] = 0.0
  for row, variable in @basic {
    item = variable.number
    if item < a.size { add_multiple(edit gains, a[item] - b[item], @rows[row]) }
  }
}

// Returns the optimum, or none if it isn't above that value. The caps often show that at once.
fn Tableau.maximize(edit self, edit gains: [F64], above: F64) -> F64? {
  require gains.size == @width() + 1
  claim @width() == (old self).width()

  // Rounding could keep this going forever, and a program seldom needs a pivot for each variable.
  for _ in 0..@rows.size + @width() {
    var ceiling = gains[@width()]
    for at, variable in @nonbasic { ceiling += max(gains[at], 0.0) * variable.cap }
    if ceiling <= above { return none }

    column = gains[..@width()].find_max_by(gain => gain) else break
    if gains[column] <= 0.0 { break }
    row = @leaving_row(column) else break
    @pivot(row, column, edit gains)
  }

  if gains[@width()] > above { gains[@width()] } else { none }
}

// Returns the row whose variable reaches 0 first as the column's variable grows.
fn Tableau.leaving_row(self, column: Size) -> Size? {
  require column < @width()
  claim if result is some(row) { row < @rows.size }

  var best: Size? = none, least = F64.infinity()
  for at, row in @rows {
    if row[column] < -noise and row[@width()] < least * -row[column] {
      best = at
      least = row[@width()] / -row[column]
    }
  }

  best
}

// Swaps a basic variable with a nonbasic one.
fn Tableau.pivot(edit self, row: Size, column: Size, edit gains: [F64]) {
  require row < @rows.size, column < @width(), gains.size == @width() + 1
  claim @width() == (old self).width()

  inverse = 1.0 / @rows[row][column]
  var solved = @rows[row].map(item => -item * inverse)
  solved[column] = inverse
  for at in 0..@rows.size { substitute(edit @rows[at], solved, column) }
  substitute(edit gains, solved, column)
  @rows[row] = solved
  swap(edit @basic[row], edit @nonbasic[column])
}

// Replaces the column's variable in a row by what `solved` says that it equals.
fn substitute(edit row: [F64], solved: [F64], column: Size) {
  require column < row.size, solved.size == row.size

  factor = replace(edit row[column], 0.0)
  add_multiple(edit row, factor, solved)
}

fn add_multiple(edit sum: [F64], factor: F64, items: [F64]) {
  require items.size == sum.size

  for at in 0..sum.size { sum[at] += factor * items[at] }
}
