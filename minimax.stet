// How far each option could trail the best, and the option for which that's least.

part proofs/minimax

import big { Integer }
import ./lp/fraction { Fraction, covers, no_more }
import ./lp/region { Peak, Region, is_inside }
import ./lp/vector { Vector, Weights, as_weights, product }
import ./scorecard { Scorecard }

// At the peak's weights, the rival is ahead of the option by the peak's height.
pub data Shortfall { option: Int, rival: Int, peak: Peak }

// Returns the option's worst shortfall, whose height is its regret.
pub fn worst_shortfall(card: Scorecard, edit region: Region, option: Int) -> Shortfall {
  require card.has(option), region.spans == card.spans
  claim is_at_most(card, old region.limits, option, result.peak.height)
  claim is_at_least(card, old region.limits, option, result.peak.height)

  search_rivals(card, edit region, option, all_options(card), none)
}

// Returns the worst shortfall of the option that has the least regret.
//
// A tie goes to the option that's worth most at the central weights. If one option is sure to be as
// good as another and may be better, it's worth more there, so the other is never chosen.
pub fn least_regret(card: Scorecard, edit region: Region, central_weights: Vector) -> Shortfall {
  require region.spans == card.spans, central_weights.size == card.spans.size
  claim result.is_real(card, old region.limits)
  claim is_at_most(card, old region.limits, result.option, result.peak.height)
  claim every option in 0..card.merits.size {
    is_at_least(card, old region.limits, option, result.peak.height)
  }

  claim every option in 0..card.merits.size {
    if is_at_most(card, old region.limits, option, result.peak.height) {
      wins_tie(card, as_weights(central_weights), result.option, option)
    }
  }

  ranking = ranked(card, central_weights)
  var best = search_rivals(card, edit region, ranking[0], ranking, none)

  // Weights that are bad for one option are bad for many, so each search puts a floor under every
  // option's regret. The option with the lowest floor is searched next, since going down the
  // ranking could find a slightly better one at every step, and so search them all.
  var floors = List.filled(ranking.size, Fraction(0, 1)), latest = best
  loop {
    // The best so far has a real rival, which the next question will name.
    invariant best.is_real(card, region.limits) and latest.is_real(card, region.limits)

    // Its search wasn't cut off, so its height is its whole regret.
    invariant is_at_most(card, region.limits, best.option, best.peak.height)
    invariant floors.size == ranking.size
    invariant every at, option in ranking { is_at_least(card, region.limits, option, floors[at]) }
    invariant latest == best or every at, option in ranking {
      if option == best.option { no_more(best.peak.height, floors[at]) }
    }

    floors = List.filled_by(ranking.size, at => latest.raised_floor(card, ranking[at], floors[at]))
    lowest = fraction.find_least(floors)
    if ranking[lowest] == best.option {
      proof lowest_floor_wins(
        card,
        region.limits,
        as_weights(central_weights),
        ranking,
        floors,
        lowest,
        best.peak.height,
      )
      return best
    }

    latest = search_rivals(card, edit region, ranking[lowest], ranking, best.peak.height)
    if latest.peak.height.is_at_most(best.peak.height) { best = latest }
  }
}

// Solves a linear program for each rival, and returns the worst shortfall, which is 0 if none of
// them could lead. It stops early at one that's above the `cutoff`.
// allow(slow-guard): It goes through the rivals anyway.
pub fn search_rivals(
  card: Scorecard,
  edit region: Region,
  option: Int,
  rivals: [Int],
  cutoff: read Fraction?,
) -> Shortfall {
  require card.has(option), region.spans == card.spans, rivals.all(rival => card.has(rival))
  claim region.spans == old region.spans and region.limits == old region.limits
  claim result.option == option and result.is_real(card, region.limits)
  claim result.is_first_among(card, region.limits, rivals)
  claim (every rival in rivals {
    leads_by_at_most(card, region.limits, rival, option, result.peak.height)
  }) or (cutoff is some(limit) and not no_more(result.peak.height, limit))

  var worst = Shortfall { option, rival: option, peak: region.peak(card.lead(option, option)) }
  for at, rival in rivals {
    invariant every earlier in rivals[..at] {
      leads_by_at_most(card, region.limits, earlier, option, worst.peak.height)
    }

    // Only a larger lead replaces the worst, so a tie goes to the earlier rival.
    invariant worst.is_first_among(card, region.limits, rivals)

    peak = region.peak(card.lead(rival, option))
    prove leads_by_at_most(card, region.limits, rival, option, peak.height)
    if peak.height.is_at_most(worst.peak.height) { continue }
    worst = Shortfall { option, rival, peak }
    if cutoff is some(limit) and not worst.peak.height.is_at_most(limit) { return worst }
  }

  worst
}

// Returns how far the same rival leads an option at the same weights, or the floor if that's
// higher.
fn Shortfall.raised_floor(self, card: Scorecard, option: Int, floor: Fraction) -> Fraction {
  require card.has(@rival), card.has(option), @peak.weights.size == card.spans.size
  claim result == floor or @shows_at_least(card, option, result)
  claim no_more(floor, result)
  claim covers(
    result,
    card.margin(@rival, option, as_weights(@peak.weights)),
    @peak.height.denominator.value(),
  )

  numerator = vector.dot(card.lead(@rival, option), @peak.weights)
  if numerator.sign() < 0 { return floor }
  lead = Fraction { numerator, denominator: @peak.height.denominator }
  if lead.is_at_most(floor) { floor } else { lead }
}

// Returns every option, with those that are worth most at these weights first.
pub fn ranked(card: Scorecard, weights: Vector) -> List<Int> {
  require weights.size == card.spans.size
  claim lists_all(card, result) and result.size > 0
  claim is_ranked(card, as_weights(weights), result)

  var rated = List.filled_by(card.merits.size, option => {
    Rated { option, worth: vector.dot(card.merits[option], weights) }
  })

  rated.sort_with((a, b) => a.worth.compare(b.worth) > 0)
  rated.map(each => each.option)
}

type Rated { option: Int, worth: Integer }

fn all_options(card: Scorecard) -> List<Int> {
  claim lists_all(card, result)

  List.filled_by(card.merits.size, option => option)
}

// Whether the shortfall's weights are possible, and its rival really is that far ahead there.
pub spec fn Shortfall.is_real(self, card: Scorecard, limits: [Vector]) -> Bool {
  card.has(@option)
    and card.has(@rival)
    and is_inside(card.spans, limits, as_weights(@peak.weights))
    and card.margin(@rival, @option, as_weights(@peak.weights)) == @peak.height.numerator.value()
    and product(card.spans, as_weights(@peak.weights)) <= @peak.height.denominator.value()
}

// Whether the option's regret is at most this: at no weights does any rival lead it by more.
pub spec fn is_at_most(card: Scorecard, limits: [Vector], option: Int, regret: Fraction) -> Bool {
  every rival in 0..card.merits.size { leads_by_at_most(card, limits, rival, option, regret) }
}

pub spec fn leads_by_at_most(
  card: Scorecard,
  limits: [Vector],
  rival: Int,
  option: Int,
  lead: Fraction,
) -> Bool {
  every weights: Weights {
    if is_inside(card.spans, limits, weights) {
      covers(lead, card.margin(rival, option, weights), product(card.spans, weights))
    }
  }
}

// Whether the option's regret is at least this: nothing smaller is a bound on it.
pub spec fn is_at_least(card: Scorecard, limits: [Vector], option: Int, regret: Fraction) -> Bool {
  every bound: Fraction {
    if is_at_most(card, limits, option, bound) { no_more(regret, bound) }
  }
}

// Whether the option is worth more than the other at these weights, or as much and is listed no
// later.
pub spec fn wins_tie(card: Scorecard, weights: Weights, option: Int, other: Int) -> Bool {
  lead = card.margin(option, other, weights)
  lead > 0 or (lead == 0 and option <= other)
}
