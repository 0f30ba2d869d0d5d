// The options and their scores, checked and put in the form that the linear programs use.

import big { Integer }
import ./lp/vector { Vector }

pub type Direction = higher | lower
pub data Criterion { name: Text, better: Direction }

// There's one score for each criterion, in the same order. Any unit will do, such as cents or
// grams.
pub data Option { name: Text, scores: List<Int> }

pub type SetupError = no_criteria | no_options | wrong_score_count(Size)

pub SetupError is Shown {
  fn text(self) -> Text {
    match self {
      :no_criteria => "there are no criteria"
      :no_options => "there are no options"
      :wrong_score_count(option) => "option {option} doesn't have one score for each criterion"
    }
  }
}

// An option's merits are its scores, negated where lower is better. A criterion's span is the gap
// between its best and worst scores.
//
// Scores are never divided by their spans. A weight here is per unit of score, and so a criterion's
// share of the total is its weight times its span. That keeps every number whole.
pub type Scorecard { pub readonly merits: List<Vector>, pub readonly spans: Vector }

pub fn Scorecard.new(criteria: [Criterion], options: [Option]) -> Scorecard fails SetupError {
  if criteria.is_empty() { fail :no_criteria }
  if options.is_empty() { fail :no_options }
  if options.find_where(option => option.scores.size != criteria.size) is some(at) {
    fail :wrong_score_count(at)
  }

  Scorecard {
    merits: options.map(option => merits_of(option, criteria)),
    spans: List.filled_by(criteria.size, criterion => span_of(criterion, options)),
  }
}

fn merits_of(option: Option, criteria: [Criterion]) -> Vector {
  require option.scores.size == criteria.size

  List.filled_by(criteria.size, at => match criteria[at].better {
    :higher => Integer.from_int(option.scores[at])
    :lower => Integer.from_int(option.scores[at]).neg()
  })
}

// If all the options tie, the span is 1. Any positive number would do, as weight on such a
// criterion makes no option trail another.
fn span_of(criterion: Size, options: [Option]) -> Integer {
  require options.size > 0, options.all(option => criterion < option.scores.size)

  var lowest = options[0].scores[criterion], highest = lowest
  for option in options {
    lowest = min(lowest, option.scores[criterion])
    highest = max(highest, option.scores[criterion])
  }

  if lowest == highest { Integer.from_int(1) } else { Integer.from_int(highest).sub_int(lowest) }
}

pub fn Scorecard.has(self, option: Int) -> Bool { 0 <= option < @merits.size }

// Returns how far one option is ahead of another, on each criterion.
pub fn Scorecard.lead(self, option: Int, other: Int) -> Vector {
  require @has(option), @has(other)

  vector.difference(@merits[option], @merits[other])
}
