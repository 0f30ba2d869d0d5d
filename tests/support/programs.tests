// Generated parts of linear programs, for the tests in lp/.

import /lp/vector { Vector }

// Small numbers make for many ties, and for limits that repeat or undo each other.
pub type Small = Int where -3 <= it <= 3
pub type Span = Int where 1 <= it <= 4

pub fn widened(rows: [[Small; 4]]) -> List<Vector> {
  rows.map(row => vector.of(row.map(item => Int(item))))
}

pub fn spans_of(gaps: [Span]) -> Vector { vector.of(gaps.map(gap => Int(gap))) }
