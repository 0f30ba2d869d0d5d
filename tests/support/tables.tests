// Builds a table from rows of scores, with one row for each option.

import random
import /regret { Chooser, Criterion, Option }
import /scorecard { Scorecard }

pub type Row = List<Int>

// The first `costs` criteria are better lower, and the rest are better higher.
pub fn chooser_for(rows: [Row], costs: Size = 0) -> Chooser {
  Chooser(criteria_for(rows, costs), options_for(rows))
}

// Returns the same table, for tests of the package's private modules.
pub fn card_for(rows: [Row]) -> Scorecard { Scorecard(criteria_for(rows), options_for(rows)) }

pub fn criteria_for(rows: [Row], costs: Size = 0) -> List<Criterion> {
  List.filled_by(rows[0].size, at => {
    Criterion { name: "", better: if at < costs { :lower } else { :higher } }
  })
}

pub fn options_for(rows: [Row]) -> List<Option> { rows.map(scores => Option { name: "", scores }) }

pub fn random_rows(edit rng: random.Rng, count: Size, criteria: Size, levels: Size) -> List<Row> {
  List.filled_by(count, _ => List.filled_by(criteria, _ => rng.below(levels)))
}
