// The steps that show why the peaks of two shares give a rate's ends.

part of rates

// Whether the peak is the criterion's greatest share of the weight on it and the other.
spec fn is_top_share(
  card: Scorecard,
  given: [Answer],
  criterion: Int,
  other: Int,
  peak: Peak,
) -> Bool {
  top = as_weights(peak.weights)
  nearly_fits(card, given, top)
    and top.on(criterion) == peak.height.numerator.value()
    and top.on(criterion) + top.on(other) <= peak.height.denominator.value()
    and every weights: Weights {
      if nearly_fits(card, given, weights) {
        covers(peak.height, weights.on(criterion), weights.on(criterion) + weights.on(other))
      }
    }
}

// Whether this is part / whole, or none if the whole is 0.
spec fn is_ratio(found: Fraction?, part: Int, whole: Int) -> Bool {
  match found {
    some(value) => whole > 0 and value.numerator.value() * whole == part * value.denominator.value()
    none => whole == 0
  }
}

spec fn rest(share: Fraction) -> Int { share.denominator.value() - share.numerator.value() }

proof fn rate_from_peaks(
  card: Scorecard,
  given: [Answer],
  criterion: Int,
  unit: Int,
  low: Peak,
  high: Peak,
  rate: Rate,
) {
  require is_top_share(card, given, unit, criterion, low),
    is_top_share(card, given, criterion, unit, high)
  require is_ratio(rate.least, rest(low.height), low.height.numerator.value())
  require is_ratio(rate.most, high.height.numerator.value(), rest(high.height))
  claim if are_consistent(card, given) { is_rate(card, given, criterion, unit, rate) }

  // Someone near the unit's peak cares about it.
  prove every center: Weights {
    if fits(card, given, center) {
      any weights: Weights { cares(card, given, unit, weights) }
    }
  } by {
    person = vector.blended(1, as_weights(low.weights), 1, center)
    answers.inside_border(card, given, person, 1, as_weights(low.weights), center)
    prove cares(card, given, unit, person)
  }

  prove every weights: Weights {
    if cares(card, given, unit, weights) { holds(rate, weights.on(criterion), weights.on(unit)) }
  } by {
    prove nearly_fits(card, given, weights)
    prove covers(low.height, weights.on(unit), weights.on(unit) + weights.on(criterion))
    prove covers(high.height, weights.on(criterion), weights.on(criterion) + weights.on(unit))
  }

  // Any other ends have to hold the rates at both peaks.
  prove every center: Weights {
    every other: Rate {
      if cares(card, given, unit, center)
          and holds_every_rate(card, given, criterion, unit, other) {
        is_within(rate, other)
      }
    }
  } by {
    ends_hold_borders(card, given, criterion, unit, other, center, as_weights(low.weights))
    ends_hold_borders(card, given, criterion, unit, other, center, as_weights(high.weights))
    prove no_more(other.least, rate.least)
  }
}

// If the rate on a border were outside the ends, so would be that of someone just inside it.
proof fn ends_hold_borders(
  card: Scorecard,
  given: [Answer],
  criterion: Int,
  unit: Int,
  rate: Rate,
  center: Weights,
  border: Weights,
) {
  require holds_every_rate(card, given, criterion, unit, rate)
  require cares(card, given, unit, center), nearly_fits(card, given, border)
  claim holds(rate, border.on(criterion), border.on(unit))

  (top, bottom) = (rate.least.numerator.value(), rate.least.denominator.value())
  inside_keeps_sign(card, given, border, center, criterion, unit, bottom, -top)
  if rate.most is some(most) {
    (p, q) = (-most.denominator.value(), most.numerator.value())
    inside_keeps_sign(card, given, border, center, criterion, unit, p, q)
  }
}

// With p and q taken from an end of a rate, this is negative for weights that are beyond that end.
spec fn tilt(weights: Weights, criterion: Int, unit: Int, p: Int, q: Int) -> Int {
  p * weights.on(criterion) + q * weights.on(unit)
}

// Weights in which the border counts for so much that the center can't undo its tilt.
spec fn just_inside(
  border: Weights,
  center: Weights,
  criterion: Int,
  unit: Int,
  p: Int,
  q: Int,
) -> Weights {
  vector.blended(tilt(center, criterion, unit, p, q).abs() + 1, border, 1, center)
}

proof fn inside_keeps_sign(
  card: Scorecard,
  given: [Answer],
  border: Weights,
  center: Weights,
  criterion: Int,
  unit: Int,
  p: Int,
  q: Int,
) {
  spec person = just_inside(border, center, criterion, unit, p, q)

  require cares(card, given, unit, center), nearly_fits(card, given, border)

  claim cares(card, given, unit, person)
  claim if tilt(border, criterion, unit, p, q) < 0 { tilt(person, criterion, unit, p, q) < 0 }

  scale = tilt(center, criterion, unit, p, q).abs() + 1
  answers.inside_border(card, given, person, scale, border, center)
  prove person.on(criterion) == scale * border.on(criterion) + center.on(criterion)
  prove tilt(person, criterion, unit, p, q)
    == scale * tilt(border, criterion, unit, p, q) + tilt(center, criterion, unit, p, q)
}

// A rate depends only on who could have given the answers.
pub proof fn same_people_same_rate(
  a: Scorecard,
  a_given: [Answer],
  b: Scorecard,
  b_given: [Answer],
  criterion: Int,
  unit: Int,
  found: Rate?,
) {
  require every weights: Weights { fits(a, a_given, weights) == fits(b, b_given, weights) }
  require is_rate(a, a_given, criterion, unit, found)
  claim is_rate(b, b_given, criterion, unit, found)
}
