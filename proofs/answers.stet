// The steps that show why `sum_of_peaks` agrees with every answer.

part of answers

// A sum is off every border that either of its parts is off.
proof fn sum_keeps_agreement(
  card: Scorecard,
  given: [Answer],
  before: PeakSum,
  peak: Peak,
  after: PeakSum,
) {
  require after.is_sum_of(before, peak)
  require nearly_fits(card, given, as_weights(before.weights)),
    nearly_fits(card, given, as_weights(peak.weights))
  claim nearly_fits(card, given, as_weights(after.weights))
  claim every answer in given {
    if agrees(card, answer, as_weights(before.weights))
        or agrees(card, answer, as_weights(peak.weights)) {
      agrees(card, answer, as_weights(after.weights))
    }
  }

  claim every at, weight in after.weights {
    if before.weights[at].value() > 0 or peak.weights[at].value() > 0 { weight.value() > 0 }
  }

  p = peak.height.denominator.value()
  q = before.denominator.value()
  prove every answer in given {
    margin(card, answer.topic, as_weights(after.weights))
      == p * margin(card, answer.topic, as_weights(before.weights))
        + q * margin(card, answer.topic, as_weights(peak.weights))
  } by {
    margin_is_linear(
      card,
      as_weights(after.weights),
      p,
      as_weights(before.weights),
      q,
      as_weights(peak.weights),
    )
  }
}

proof fn margin_is_linear(card: Scorecard, sum: Weights, p: Int, a: Weights, q: Int, b: Weights) {
  require sum.is_blend(p, a, q, b), sum.items.size == card.spans.size
  claim every option: Int {
    every other: Int {
      card.margin(option, other, sum)
        == p * card.margin(option, other, a) + q * card.margin(option, other, b)
    }
  }

  claim every topic: Topic {
    margin(card, topic, sum) == p * margin(card, topic, a) + q * margin(card, topic, b)
  }

  prove every merits in card.merits {
    vector.product(merits, sum) == p * vector.product(merits, a) + q * vector.product(merits, b)
  } by {
    vector.product_with_blend(merits, sum, p, a, q, b)
  }
}

spec fn PeakSum.is_sum_of(self, before: PeakSum, peak: Peak) -> Bool {
  as_weights(@weights).is_blend(
    peak.height.denominator.value(),
    as_weights(before.weights),
    before.denominator.value(),
    as_weights(peak.weights),
  )
}
