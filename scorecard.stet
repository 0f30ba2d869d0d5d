// The options and their scores, checked and put in the form that the linear programs use.

import big { Integer }
import ./lp/vector { Vector, Weights, product }

pub type Direction = higher | lower

// Two scores in a criterion's own unit. The worse of them counts as 0, and the better as 1. Scores
// outside the range count in proportion.
pub data Range { low: Int, high: Int }

// With no range, the worst option's score counts as 0, and the best option's as 1.
pub data Criterion { name: Text, better: Direction, range: Range? = none }

// There's one score for each criterion, in the same order. Any unit will do, such as cents or
// grams.
pub data Option { name: Text, scores: List<Int> }

// An improvement on one criterion, which is given by its position. The amount is in that
// criterion's unit, and always in its better direction, so a gain of 20 on price is 20 off.
pub data Gain { criterion: Int, amount: Int }

pub type SetupError = no_criteria | no_options | wrong_score_count(Size) | invalid_range(Size)

pub SetupError is Shown {
  fn text(self) -> Text {
    match self {
      :no_criteria => "there are no criteria"
      :no_options => "there are no options"
      :wrong_score_count(option) => "option {option} doesn't have one score for each criterion"
      :invalid_range(criterion) => "the range of criterion {criterion} needs a low below its high"
    }
  }
}

// An option's merits are its scores, negated where lower is better. A criterion's span is the gap
// between the ends of its range, or else between its best and worst scores.
//
// Scores are never divided by their spans. A weight here is per unit of score, and so a criterion's
// share of the total is its weight times its span. That keeps every number whole.
pub type Scorecard { pub readonly merits: List<Vector>, pub readonly spans: Vector }
  claim @merits.size > 0 and every merits in @merits { merits.size == @spans.size }
  claim @spans.size > 0 and every span in @spans { span.value() > 0 }

pub fn Scorecard.new(criteria: [Criterion], options: [Option]) -> Scorecard fails SetupError {
  claim fails
    == (criteria.is_empty()
      or options.is_empty()
      or options.any(option => option.scores.size != criteria.size)
      or criteria.any(criterion => criterion.range is some(range) and range.low >= range.high))
  claim if succeeds { result.describes(criteria, options) }

  if criteria.is_empty() { fail :no_criteria }
  if options.is_empty() { fail :no_options }
  if options.find_where(option => option.scores.size != criteria.size) is some(at) {
    fail :wrong_score_count(at)
  }

  for at, criterion in criteria {
    if criterion.range is some(range) and range.low >= range.high { fail :invalid_range(at) }
  }

  Scorecard {
    merits: options.map(option => merits_of(option, criteria)),
    spans: List.filled_by(criteria.size, at => match criteria[at].range {
      some(range) => Integer.from_int(range.high).sub_int(range.low)
      none => span_of(at, options)
    }),
  }
}

fn merits_of(option: Option, criteria: [Criterion]) -> Vector {
  require option.scores.size == criteria.size
  claim are_merits(result, option, criteria)

  List.filled_by(criteria.size, at => match criteria[at].better {
    :higher => Integer.from_int(option.scores[at])
    :lower => Integer.from_int(option.scores[at]).neg()
  })
}

// If all the options tie, the span is 1. Any positive number would do, as weight on such a
// criterion makes no option trail another.
fn span_of(criterion: Size, options: [Option]) -> Integer {
  require options.size > 0, options.all(option => criterion < option.scores.size)
  claim result.value() > 0 and is_span(result.value(), criterion, options)

  var lowest = options[0].scores[criterion], highest = lowest
  for at, option in options {
    invariant every earlier in options[..at] { lowest <= earlier.scores[criterion] <= highest }
    invariant (any low in options { low.scores[criterion] == lowest })
      and (any high in options { high.scores[criterion] == highest })

    lowest = min(lowest, option.scores[criterion])
    highest = max(highest, option.scores[criterion])
  }

  if lowest == highest { Integer.from_int(1) } else { Integer.from_int(highest).sub_int(lowest) }
}

pub fn Scorecard.has(self, option: Int) -> Bool {
  claim result == (option >= 0 and option < @merits.size)

  0 <= option < @merits.size
}

pub fn Scorecard.has_criterion(self, criterion: Int) -> Bool { 0 <= criterion < @spans.size }

// Returns how far one option is ahead of another, on each criterion.
pub fn Scorecard.lead(self, option: Int, other: Int) -> Vector {
  require @has(option), @has(other)
  claim result.size == @spans.size
  claim every weights: Weights {
    if weights.items.size == @spans.size {
      product(result, weights) == @margin(option, other, weights)
    }
  }

  vector.difference(@merits[option], @merits[other])
}

// Returns an option that's at least as good as this one on every criterion, and better on one. The
// caller expects one near `start`, and it may be on either side.
pub fn Scorecard.find_plainly_better(self, option: Int, start: Int) -> Int? {
  require @has(option), @has(start)
  claim (result is not none) == @is_plainly_worse(option)
  claim if result is some(other) { @has(other) }

  for other in start..@merits.size {
    if @is_plainly_better(other, option) { return other }
  }

  // This goes backward so that the nearest come first here too, and not after all the rest.
  for other in reverse 0..start {
    if @is_plainly_better(other, option) { return other }
  }

  none
}

fn Scorecard.is_plainly_better(self, option: Int, other: Int) -> Bool {
  require @has(option), @has(other)
  claim result == (@is_as_good(option, other) and not @is_as_good(other, option))

  var is_ahead = false
  for criterion, merit in @merits[option] {
    order = merit.compare(@merits[other][criterion])
    if order < 0 { return false }
    if order > 0 { is_ahead = true }
  }

  is_ahead
}

// Returns what a gain would add to any option's merits.
pub fn Scorecard.added_by(self, gain: Gain) -> Vector {
  require 0 <= gain.criterion < @spans.size
  claim result.size == @spans.size
  claim every weights: Weights {
    if weights.items.size == @spans.size { product(result, weights) == worth_of(gain, weights) }
  }

  vector.scaled(gain.amount, vector.unit(@spans.size, gain.criterion))
}

// Returns false if all the options tie on the criterion, or if there's no such criterion.
pub fn Scorecard.is_contested(self, criterion: Int) -> Bool {
  claim result == @differs_on(criterion)
  claim if result { 0 <= criterion < @spans.size }

  @has_criterion(criterion)
    and @merits.any(merits => merits[criterion].compare(@merits[0][criterion]) != 0)
}

// Returns the criteria on which the options differ.
pub fn Scorecard.contested(self) -> List<Size> {
  claim every criterion in result { @differs_on(criterion) }
  claim every criterion in 0..@spans.size {
    if @differs_on(criterion) { result.has(criterion) }
  }

  var contested = List<Size>()
  for criterion in 0..@spans.size {
    if @is_contested(criterion) { contested.push(criterion) }
  }

  contested
}

// How much more one option is worth than another, to someone with these weights.
pub spec fn Scorecard.margin(self, option: Int, other: Int, weights: Weights) -> Int {
  if not (0 <= option < @merits.size and 0 <= other < @merits.size) { return 0 }
  product(@merits[option], weights) - product(@merits[other], weights)
}

// What the gain would add to any option's worth, for someone with these weights.
pub spec fn worth_of(gain: Gain, weights: Weights) -> Int {
  gain.amount * weights.on(gain.criterion)
}

// Whether the options aren't all the same on this criterion.
pub spec fn Scorecard.differs_on(self, criterion: Int) -> Bool {
  0 <= criterion < @spans.size
    and any merits in @merits { merits[criterion].value() != @merits[0][criterion].value() }
}

// Whether some of the weight is on a criterion on which the options differ, if there is one.
pub spec fn Scorecard.matters_to(self, weights: Weights) -> Bool {
  (any criterion, weight in weights.items { weight > 0 and @differs_on(criterion) })
    or every criterion in 0..@spans.size { not @differs_on(criterion) }
}

// Whether the option is at least as good as the other on every criterion.
pub spec fn Scorecard.is_as_good(self, option: Int, other: Int) -> Bool {
  0 <= option < @merits.size and 0 <= other < @merits.size and every criterion in 0..@spans.size {
    @merits[option][criterion].value() >= @merits[other][criterion].value()
  }
}

// Whether another option is at least as good on every criterion, and better on one.
pub spec fn Scorecard.is_plainly_worse(self, option: Int) -> Bool {
  any other in 0..@merits.size {
    @is_as_good(other, option) and not @is_as_good(option, other)
  }
}

pub spec fn Scorecard.describes(self, criteria: [Criterion], options: [Option]) -> Bool {
  @merits.size == options.size
    and @spans.size == criteria.size
    and (every at, option in options { are_merits(@merits[at], option, criteria) })
    and every at, span in @spans {
      match criteria[at].range {
        some(range) => span.value() == range.high - range.low
        none => is_span(span.value(), at, options)
      }
    }
}

spec fn are_merits(merits: [Integer], option: Option, criteria: [Criterion]) -> Bool {
  merits.size == criteria.size
    and option.scores.size == criteria.size
    and every at, score in option.scores {
      merits[at].value() == if criteria[at].better is :higher { score } else { -score }
    }
}

// Whether the span is the widest gap between two options' scores, or 1 if there's no gap.
spec fn is_span(span: Int, criterion: Int, options: [Option]) -> Bool {
  (every option in options { 0 <= criterion < option.scores.size })
    and (every a in options {
      every b in options { a.scores[criterion] - b.scores[criterion] <= span }
    })
    and (span == 1 or any a in options {
      any b in options { a.scores[criterion] - b.scores[criterion] == span }
    })
}
