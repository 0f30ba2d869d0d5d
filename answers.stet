// What a person's answers say about their weights.

import big { Integer }
import ./lp/region { Peak, Region }
import ./lp/vector { Vector }
import ./scorecard { Scorecard }

// Two options, by their positions in the list of options.
pub data Question { first: Int, second: Int }

// `first` and `second` mean strictly better.
pub type Choice = first | second | equal

pub data Answer { question: Question, choice: Choice }

pub fn is_about(card: Scorecard, question: Question) -> Bool {
  card.has(question.first) and card.has(question.second)
}

// Returns the weights that agree with the answers, along with their borders, where a preference
// narrows to a tie. A linear program needs those, and they don't change how high a regret can get.
pub fn region_of(card: Scorecard, answers: [Answer]) -> Region {
  require answers.all(answer => is_about(card, answer.question))

  var limits = List<Vector>()
  for answer in answers {
    Question { first, second } = answer.question
    if answer.choice is not :second { limits.push(card.lead(first, second)) }
    if answer.choice is not :first { limits.push(card.lead(second, first)) }
  }

  Region(card.spans, limits)
}

// Returns weights that agree with all the answers, or none if the answers contradict each other.
//
// It adds up the peaks that are furthest from each border: one for each preference, and one for
// each criterion's weight. So the result is only on a border if the whole region is.
pub fn central_weights(card: Scorecard, answers: [Answer]) -> Vector? {
  require answers.all(answer => is_about(card, answer.question))

  var region = region_of(card, answers), sum = PeakSum.new(card.spans.size)
  for answer in answers {
    peak = region.peak(preferred_lead(card, answer) else continue)
    if peak.height.is_zero() { return none }
    sum.add(peak)
  }

  for criterion in 0..card.spans.size {
    sum.add(region.peak(vector.unit(card.spans.size, criterion)))
  }

  // Someone who cares about nothing would agree with any tie.
  if sum.weights.all(weight => weight.is_zero()) { none } else { sum.weights }
}

// Returns the lead of the option that was preferred, or none if the answer was a tie.
fn preferred_lead(card: Scorecard, answer: Answer) -> Vector? {
  require is_about(card, answer.question)

  match answer.choice {
    :first => card.lead(answer.question.first, answer.question.second)
    :second => card.lead(answer.question.second, answer.question.first)
    :equal => none
  }
}

// Peaks are added over a common denominator, so that each counts the same, whatever the scores'
// units are.
type PeakSum { weights: Vector, denominator: Integer }

fn PeakSum.new(size: Size) -> PeakSum {
  PeakSum { weights: vector.zeros(size), denominator: Integer.from_int(1) }
}

fn PeakSum.add(edit self, peak: Peak) {
  require peak.weights.size == @weights.size

  @weights = vector.combined(peak.height.denominator, @weights, @denominator, peak.weights)
  @denominator = @denominator.mul(peak.height.denominator)
}

// Returns true if, after these answers, either option could still be the better one.
pub fn is_open(card: Scorecard, answers: [Answer], question: Question) -> Bool {
  require is_about(card, question), answers.all(answer => is_about(card, answer.question))

  central_weights(card, answers + [Answer { question, choice: :first }]) is not none
    and central_weights(card, answers + [Answer { question, choice: :second }]) is not none
}
