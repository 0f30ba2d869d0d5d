// How far each option could trail the best, and the option for which that's least.

part proofs/minimax

import big { Integer }
import ./lp/fraction { Fraction, covers, no_more }
import ./lp/region { Peak, Region, is_inside }
import ./lp/vector { Vector, Weights, as_weights, product }
import ./scorecard { Scorecard }

// At the peak's weights, the rival is ahead of the option by the peak's height.
pub data Shortfall { option: Int, rival: Int, peak: Peak }

// Returns the option's worst shortfall, whose height is its regret.
pub fn worst_shortfall(card: Scorecard, edit region: Region, option: Int) -> Shortfall {
  require card.has(option), region.spans == card.spans
  claim is_at_most(card, old region.limits, option, result.peak.height)
  claim is_at_least(card, old region.limits, option, result.peak.height)

  search_rivals(card, edit region, option, all_options(card), none)
}

// Returns the worst shortfall of the option that has the least regret.
//
// A tie goes to the option that's worth most at the central weights. If one option is sure to be as
// good as another and may be better, it's worth more there, so the other is never chosen.
pub fn least_regret(card: Scorecard, edit region: Region, central_weights: Vector) -> Shortfall {
  require region.spans == card.spans, central_weights.size == card.spans.size
  claim result.is_real(card, old region.limits)
  claim is_at_most(card, old region.limits, result.option, result.peak.height)
  claim every option in 0..card.merits.size {
    is_at_least(card, old region.limits, option, result.peak.height)
  }

  claim every option in 0..card.merits.size {
    if is_at_most(card, old region.limits, option, result.peak.height) {
      wins_tie(card, as_weights(central_weights), result.option, option)
    }
  }

  ranking = ranked(card, central_weights)
  var best = search_rivals(card, edit region, ranking[0], ranking, none)

  // Weights that were bad for one option are bad for many, and those need no linear program.
  var seen: List<Shortfall> = [best]
  for at in 1..ranking.size {
    // The best so far has a real rival, which the next question will name.
    invariant best.is_real(card, region.limits)
    invariant every shortfall in seen { shortfall.is_real(card, region.limits) }
    invariant is_at_most(card, region.limits, best.option, best.peak.height)
    invariant every earlier in ranking[..at] {
      is_at_least(card, region.limits, earlier, best.peak.height)
    }

    invariant ranking[..at].has(best.option)
    invariant every earlier in ranking[..at] {
      if is_at_most(card, region.limits, earlier, best.peak.height) {
        wins_tie(card, as_weights(central_weights), best.option, earlier)
      }
    }

    option = ranking[at]
    if seen.any(shortfall => shortfall.rules_out(card, option, best.peak.height)) { continue }
    shortfall = search_rivals(card, edit region, option, ranking, best.peak.height)
    if not best.peak.height.is_at_most(shortfall.peak.height) { best = shortfall }
    seen.push(shortfall)
  }

  best
}

// Solves a linear program for each rival, and returns the worst shortfall. It stops early at one
// that reaches `enough`.
fn search_rivals(
  card: Scorecard,
  edit region: Region,
  option: Int,
  rivals: [Int],
  enough: read Fraction?,
) -> Shortfall {
  require card.has(option), region.spans == card.spans
  proved require lists_all(card, rivals)
  claim region.spans == old region.spans and region.limits == old region.limits
  claim result.option == option and result.is_real(card, region.limits)
  claim is_at_most(card, region.limits, option, result.peak.height)
    or (enough is some(limit) and no_more(limit, result.peak.height))

  var worst = Shortfall { option, rival: option, peak: region.peak(card.lead(option, option)) }
  for at, rival in rivals {
    invariant every earlier in rivals[..at] {
      leads_by_at_most(card, region.limits, earlier, option, worst.peak.height)
    }

    peak = region.peak(card.lead(rival, option))
    prove leads_by_at_most(card, region.limits, rival, option, peak.height)
    if peak.height.is_at_most(worst.peak.height) { continue }
    worst = Shortfall { option, rival, peak }
    if enough is some(limit) and limit.is_at_most(worst.peak.height) { return worst }
  }

  worst
}

// Returns true if the same weights and rival show that another option's regret is at least
// `regret`.
fn Shortfall.rules_out(self, card: Scorecard, option: Int, regret: Fraction) -> Bool {
  require card.has(@rival), card.has(option), @peak.weights.size == card.spans.size
  claim if result { @shows_at_least(card, option, regret) }

  lead = vector.dot(card.lead(@rival, option), @peak.weights)
  lead.sign() >= 0
    and regret.is_at_most(Fraction { numerator: lead, denominator: @peak.height.denominator })
}

// Returns every option, with those that are worth most at these weights first.
fn ranked(card: Scorecard, weights: Vector) -> List<Int> {
  require weights.size == card.spans.size
  claim lists_all(card, result) and result.size > 0
  claim every later in 0..result.size {
    every earlier in 0..later {
      wins_tie(card, as_weights(weights), result[earlier], result[later])
    }
  }

  var rated = List.filled_by(card.merits.size, option => {
    Rated { option, worth: vector.dot(card.merits[option], weights) }
  })

  rated.sort_with((a, b) => a.worth.compare(b.worth) > 0)
  rated.map(each => each.option)
}

type Rated { option: Int, worth: Integer }

fn all_options(card: Scorecard) -> List<Int> {
  claim lists_all(card, result)

  List.filled_by(card.merits.size, option => option)
}

// Whether the shortfall's weights are possible, and its rival really is that far ahead there.
pub spec fn Shortfall.is_real(self, card: Scorecard, limits: [Vector]) -> Bool {
  card.has(@option)
    and card.has(@rival)
    and is_inside(card.spans, limits, as_weights(@peak.weights))
    and card.margin(@rival, @option, as_weights(@peak.weights)) == @peak.height.numerator.value()
    and product(card.spans, as_weights(@peak.weights)) <= @peak.height.denominator.value()
}

// Whether the option's regret is at most this: at no weights does any rival lead it by more.
pub spec fn is_at_most(card: Scorecard, limits: [Vector], option: Int, regret: Fraction) -> Bool {
  every rival in 0..card.merits.size { leads_by_at_most(card, limits, rival, option, regret) }
}

pub spec fn leads_by_at_most(
  card: Scorecard,
  limits: [Vector],
  rival: Int,
  option: Int,
  lead: Fraction,
) -> Bool {
  every weights: Weights {
    if is_inside(card.spans, limits, weights) {
      covers(lead, card.margin(rival, option, weights), product(card.spans, weights))
    }
  }
}

// Whether the option's regret is at least this: nothing smaller is a bound on it.
pub spec fn is_at_least(card: Scorecard, limits: [Vector], option: Int, regret: Fraction) -> Bool {
  every bound: Fraction {
    if is_at_most(card, limits, option, bound) { no_more(regret, bound) }
  }
}

// Whether the option is worth more than the other at these weights, or as much and is listed no
// later.
pub spec fn wins_tie(card: Scorecard, weights: Weights, option: Int, other: Int) -> Bool {
  lead = card.margin(option, other, weights)
  lead > 0 or (lead == 0 and option <= other)
}
