// The simplex method, in exact arithmetic, for linear programs of one shape:
//
//     maximize objective · x, where x >= 0, limit · x >= 0 for each limit, and spans · x <= 1
//
// With x = 0 always feasible, no first phase is needed. Spans are 0 or more, and an objective may
// only be positive where its span is, so every program has an optimum. All the numbers are whole,
// and share one denominator (Bareiss's method), so a pivot needs no greatest common divisors.

import big { Integer }
import ./vector { Vector }

// The variables are numbered: first the items of x, then a slack for each limit, and last the
// slack of spans · x <= 1. A row says that its basic variable, times the denominator, is the row's
// last item plus the sum of its other items times the nonbasic variables.
pub type Tableau {
  rows: List<Vector>,
  basic: List<Size>,
  nonbasic: List<Size>,
  denominator: Integer,
}
  claim @rows.size > 0 and @basic.size == @rows.size
  claim every row in @rows { row.size == @nonbasic.size + 1 }

// The optimum is at point / denominator. The multipliers solve the dual program, times the same
// denominator, and there's one for each limit.
pub data Solution { point: Vector, multipliers: Vector, denominator: Integer }

pub fn Tableau.new(spans: [Integer], limits: [Vector]) -> Tableau {
  require spans.all(span => span.sign() >= 0), limits.all(limit => limit.size == spans.size)
  claim result.width() == spans.size

  var rows = limits.map(limit => limit + vector.of([0]))
  rows.push(spans.map(span => span.neg()) + vector.of([1]))
  Tableau {
    basic: List.filled_by(rows.size, row => spans.size + row),
    nonbasic: List.filled_by(spans.size, column => column),
    rows,
    denominator: Integer.from_int(1),
  }
}

// The number of items in x.
pub fn Tableau.width(self) -> Size { @nonbasic.size }

// Each call starts from the corner where the last one ended, which is usually near the answer.
pub fn Tableau.maximize(edit self, objective: [Integer]) -> Solution {
  require objective.size == @nonbasic.size
  claim @width() == (old self).width()

  var gains = @as_row(objective)
  while @entering_column(gains) is some(column) { @pivot(@leaving_row(column), column, edit gains) }

  @solution(gains)
}

// Rewrites an objective in terms of the nonbasic variables.
fn Tableau.as_row(self, objective: [Integer]) -> Vector {
  require objective.size == @width()
  claim result.size == @width() + 1

  var gains = vector.zeros(objective.size + 1)
  for column, variable in @nonbasic {
    if variable < objective.size { gains[column] = objective[variable].mul(@denominator) }
  }

  for row, variable in @basic {
    if variable < objective.size {
      gains = vector.plus_multiple(gains, objective[variable], @rows[row])
    }
  }

  gains
}

// Every limit passes through x = 0, so many pivots gain nothing. This function and the next choose
// the lowest variable that qualifies (Bland's rule), which keeps such pivots from cycling.
fn Tableau.entering_column(self, gains: [Integer]) -> Size? {
  require gains.size == @width() + 1
  claim if result is some(column) { column < @width() }

  var best: Size? = none
  for column, variable in @nonbasic {
    if gains[column].sign() <= 0 { continue }
    if best is some(other) and @nonbasic[other] < variable { continue }
    best = column
  }

  best
}

// Returns the row whose variable reaches 0 first as the column's variable grows.
fn Tableau.leaving_row(self, column: Size) -> Size {
  require column < @width()
  claim result < @rows.size

  var best: Size? = none
  for row in 0..@rows.size {
    if @rows[row][column].sign() >= 0 { continue }
    if best is some(other) and @leaves_before(other, row, column) { continue }
    best = row
  }

  best else panic("the spans bound the objective")
}

fn Tableau.leaves_before(self, a: Size, b: Size, column: Size) -> Bool {
  require a < @rows.size, b < @rows.size, column < @width()

  // This compares the ratios value / -rate by cross-multiplying. Both rates are negative.
  value = @nonbasic.size
  order = @rows[b][value].mul(@rows[a][column]).compare(@rows[a][value].mul(@rows[b][column]))
  order < 0 or (order == 0 and @basic[a] < @basic[b])
}

// Swaps a basic variable with a nonbasic one.
fn Tableau.pivot(edit self, row: Size, column: Size, edit gains: Vector) {
  require row < @rows.size, column < @width(), gains.size == @width() + 1
  claim @width() == (old self).width() and gains.size == old gains.size

  pivot_row = copy @rows[row]
  for at in 0..@rows.size {
    if at != row { substitute(edit @rows[at], pivot_row, column, @denominator) }
  }

  substitute(edit gains, pivot_row, column, @denominator)
  @rows[row][column] = @denominator.neg()
  @denominator = pivot_row[column].neg()
  swap(edit @basic[row], edit @nonbasic[column])
}

// Replaces the column's variable in a row by what the pivot row says that it equals.
fn substitute(edit row: Vector, pivot_row: [Integer], column: Size, denominator: Integer) {
  require column < row.size, pivot_row.size == row.size
  claim row.size == old row.size

  for at in 0..row.size {
    if at == column { continue }
    minor = row[column].mul(pivot_row[at]).sub(row[at].mul(pivot_row[column]))

    // Each item is a determinant of the original numbers, so nothing is left over.
    division = minor.div_rem_truncated(denominator) else panic("a pivot is never 0")
    row[at] = take division.quotient
  }

  row[column] = row[column].neg()
}

fn Tableau.solution(self, gains: [Integer]) -> Solution {
  require gains.size == @width() + 1

  size = @nonbasic.size
  var point = vector.zeros(size), multipliers = vector.zeros(@rows.size - 1)
  for row, variable in @basic {
    if variable < size { point[variable] = @rows[row][size] }
  }

  for column, variable in @nonbasic {
    if size <= variable < size + multipliers.size {
      multipliers[variable - size] = gains[column].neg()
    }
  }

  Solution { point, multipliers, denominator: @denominator }
}
