// The steps that show why `central_weights` agrees with every answer.

part of answers

// Whether the answers leave no room for any weight on this criterion.
spec fn is_ignored(card: Scorecard, answers: [Answer], criterion: Int) -> Bool {
  0 <= criterion < card.spans.size and every weights: Vector {
    if nearly_fits(card, answers, weights) { weights[criterion].value() == 0 }
  }
}

// A sum is off every border that either of its parts is off.
proof fn sum_keeps_agreement(
  card: Scorecard,
  answers: [Answer],
  before: PeakSum,
  peak: Peak,
  after: PeakSum,
) {
  require after.is_sum_of(before, peak)
  require nearly_fits(card, answers, before.weights), nearly_fits(card, answers, peak.weights)
  claim nearly_fits(card, answers, after.weights)
  claim every answer in answers {
    if agrees(card, answer, before.weights) or agrees(card, answer, peak.weights) {
      agrees(card, answer, after.weights)
    }
  }

  claim every at, weight in after.weights {
    if before.weights[at].value() > 0 or peak.weights[at].value() > 0 { weight.value() > 0 }
  }

  p = peak.height.denominator.value()
  q = before.denominator.value()
  prove every answer in answers {
    margin(card, answer.question, after.weights)
      == p * margin(card, answer.question, before.weights)
        + q * margin(card, answer.question, peak.weights)
  } by {
    margin_is_linear(card, answer.question, after.weights, p, before.weights, q, peak.weights)
  }
}

proof fn margin_is_linear(
  card: Scorecard,
  question: Question,
  sum: [Integer],
  p: Int,
  a: [Integer],
  q: Int,
  b: [Integer],
) {
  require vector.is_combination(sum, p, a, q, b), sum.size == card.spans.size
  claim margin(card, question, sum) == p * margin(card, question, a) + q * margin(card, question, b)

  if is_about(card, question) {
    vector.product_is_linear(sum, p, a, q, b, card.merits[question.first])
    vector.product_is_linear(sum, p, a, q, b, card.merits[question.second])
  }
}

spec fn PeakSum.is_sum_of(self, before: PeakSum, peak: Peak) -> Bool {
  vector.is_combination(
    @weights,
    peak.height.denominator.value(),
    before.weights,
    before.denominator.value(),
    peak.weights,
  )
}
