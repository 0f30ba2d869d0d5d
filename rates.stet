// What a gain on one criterion could be worth, in units of another.
//
// A weight is per unit of score, so a person's own rate is their weight on the criterion, divided
// by their weight on the unit.

part proofs/rates

import big { Integer }
import ./answers { Answer, are_consistent, fits, is_valid, nearly_fits }
import ./lp/fraction { Fraction, covers, no_more }
import ./lp/region { Peak, Region }
import ./lp/vector { Weights, as_weights }
import ./scorecard { Scorecard }

// Both ends are in lowest terms, and `most` is none if there's no upper limit.
pub data Rate { least: Fraction, most: Fraction? }

// Returns none if the answers leave no weight for the unit.
//
// A rate isn't linear in the weights, but it rises with the criterion's share of the weight that
// the two have between them. So its ends are where each one's share peaks.
// allow(slow-guard): It goes through the answers anyway.
pub fn rate_of(card: Scorecard, given: [Answer], criterion: Size, unit: Size) -> Rate? {
  require criterion < card.spans.size, unit < card.spans.size
  require given.all(answer => is_valid(card, answer.topic))
  claim if are_consistent(card, given) { is_rate(card, given, criterion, unit, result) }

  of_criterion = vector.unit(card.spans.size, criterion)
  of_unit = vector.unit(card.spans.size, unit)
  of_both = vector.plus_multiple(of_criterion, Integer.from_int(1), of_unit)
  var region = Region(of_both, answers.limits_of(card, given))
  unit_peak = region.peak(of_unit)
  prove is_top_share(card, given, unit, criterion, unit_peak)

  least = try ratio(rest_of(unit_peak.height), unit_peak.height.numerator)
  criterion_peak = region.peak(of_criterion)
  prove is_top_share(card, given, criterion, unit, criterion_peak)
  most = ratio(criterion_peak.height.numerator, rest_of(criterion_peak.height))
  rate = Rate { least, most }
  proof rate_from_peaks(card, given, criterion, unit, unit_peak, criterion_peak, rate)
  rate
}

// Returns the numerator of 1 - share.
fn rest_of(share: Fraction) -> Integer {
  claim result.value() == rest(share) and result.sign() == rest(share).sign()

  share.denominator.sub(share.numerator)
}

// Returns none if the denominator is 0.
fn ratio(numerator: Integer, denominator: Integer) -> Fraction? {
  proved require numerator.sign() >= 0, denominator.sign() >= 0
  claim is_ratio(result, numerator.value(), denominator.value())

  if denominator.sign() == 0 { return none }
  Fraction { numerator, denominator }.in_lowest_terms()
}

// Whether these are the narrowest ends that hold everyone's rate, or none if nobody has a rate.
pub spec fn is_rate(
  card: Scorecard,
  given: [Answer],
  criterion: Int,
  unit: Int,
  found: Rate?,
) -> Bool {
  (found is not none) == (any weights: Weights { cares(card, given, unit, weights) })
    and if found is some(rate) {
      holds_every_rate(card, given, criterion, unit, rate) and every other: Rate {
        if holds_every_rate(card, given, criterion, unit, other) { is_within(rate, other) }
      }
    }
}

// Whether someone with these weights would give all the answers, and cares about the criterion.
spec fn cares(card: Scorecard, given: [Answer], criterion: Int, weights: Weights) -> Bool {
  fits(card, given, weights) and weights.on(criterion) > 0
}

// Whether the ends hold the rate of everyone who'd give the answers and cares about the unit.
spec fn holds_every_rate(
  card: Scorecard,
  given: [Answer],
  criterion: Int,
  unit: Int,
  rate: Rate,
) -> Bool {
  every weights: Weights {
    if cares(card, given, unit, weights) { holds(rate, weights.on(criterion), weights.on(unit)) }
  }
}

// Whether part / whole lies between the ends. It's written so that the whole can be 0.
spec fn holds(rate: Rate, part: Int, whole: Int) -> Bool {
  rate.least.numerator.value() * whole <= part * rate.least.denominator.value()
    and if rate.most is some(most) { covers(most, part, whole) }
}

spec fn is_within(inner: Rate, outer: Rate) -> Bool {
  no_more(outer.least, inner.least)
    and if outer.most is some(limit) { inner.most is some(most) and no_more(most, limit) }
}

pub spec fn are_same(a: Rate?, b: Rate?) -> Bool {
  if a is some(one) and b is some(other) {
    is_within(one, other) and is_within(other, one)
  } else {
    a is none and b is none
  }
}
