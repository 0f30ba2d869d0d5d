// How far each option could trail the best, and the option for which that's least.

part proofs/minimax

import big { Integer }
import ./guesser { Guesser }
import ./lp/fraction { Fraction, covers, no_more }
import ./lp/region { Peak, Region, is_inside }
import ./lp/vector { Vector, Weights, as_weights, product }
import ./scorecard { Scorecard }

// At the peak's weights, the rival is ahead of the option by the peak's height.
pub data Shortfall { option: Int, rival: Int, peak: Peak }

// Returns the option's worst shortfall, whose height is its regret.
pub fn worst_shortfall(card: Scorecard, edit region: Region, option: Int) -> Shortfall {
  require card.has(option), region.spans == card.spans
  claim is_at_most(card, old region.limits, option, result.peak.height)
  claim is_at_least(card, old region.limits, option, result.peak.height)

  search_rivals(card, edit region, option, positions(0, card.merits.size))
}

// Returns the worst shortfall of the option that has the least regret.
//
// A tie goes to the option that's worth most at the central weights. If one option is sure to be as
// good as another and may be better, it's worth more there, so the other is never chosen. If that
// ties too, it goes to the first listed that isn't plainly worse.
pub fn least_regret(card: Scorecard, edit region: Region, central_weights: Vector) -> Shortfall {
  require region.spans == card.spans, central_weights.size == card.spans.size
  claim result.is_real(card, old region.limits)
  claim is_at_most(card, old region.limits, result.option, result.peak.height)
  claim every option in 0..card.merits.size {
    is_at_least(card, old region.limits, option, result.peak.height)
  }

  claim not card.is_plainly_worse(result.option)
  claim every option in 0..card.merits.size {
    if is_at_most(card, old region.limits, option, result.peak.height) {
      card.is_plainly_worse(option)
        or ranks_as_high(card, as_weights(central_weights), result.option, option)
    }
  }

  ranking = ranked(card, central_weights)
  var guesser = Guesser(card, region, good_option: ranking[0])

  // Weights that are bad for one option are bad for many, so each shortfall puts a floor under
  // every option's regret. The option with the lowest floor is tried next, and it wins if no rival
  // can raise that floor.
  var floors = List.filled(ranking.size, Fraction(0, 1))
  loop {
    invariant every at, option in ranking { is_at_least(card, region.limits, option, floors[at]) }

    lowest = find_candidate(card, ranking, floors)
    shortfall = challenge(card, edit region, edit guesser, ranking, ranking[lowest], floors[lowest])
    if shortfall.peak.height.is_at_most(floors[lowest]) {
      proof lowest_floor_wins(
        card,
        region.limits,
        as_weights(central_weights),
        ranking,
        floors,
        lowest,
        shortfall.peak.height,
      )
      return shortfall
    }

    shortfall.raise_floors(card, ranking, edit floors)
  }
}

// Returns a shortfall of the option that's above the floor, or its worst if there's none.
//
// Every option may need weights of its own, so a search of each would try every pair. Only a guess
// that stays within the floor leads to a search.
fn challenge(
  card: Scorecard,
  edit region: Region,
  edit guesser: Guesser,
  ranking: [Int],
  option: Int,
  floor: Fraction,
) -> Shortfall {
  require card.has(option), region.spans == card.spans, ranking.all(rival => card.has(rival))
  require guesser.option_count() == card.merits.size
  claim region.spans == old region.spans and region.limits == old region.limits
  claim guesser.option_count() == card.merits.size
  claim result.option == option and result.is_real(card, region.limits)
  claim if no_more(result.peak.height, floor) {
    every rival in ranking {
      leads_by_at_most(card, region.limits, rival, option, result.peak.height)
    }
  }

  rival = guesser.worst_rival(option)
  guess = Shortfall { option, rival, peak: region.peak(card.lead(rival, option)) }
  if not guess.peak.height.is_at_most(floor) { return guess }
  search_rivals(card, edit region, option, ranking)
}

// Returns the position of the first option that has the lowest floor, and isn't plainly worse. It
// tests no others for that, since testing them all could take as long as trying every pair.
// allow(slow-guard): It goes through the options anyway.
fn find_candidate(card: Scorecard, options: [Int], floors: [Fraction]) -> Size {
  require floors.size == options.size, floors.size > 0, options.all(option => card.has(option))
  claim result < options.size and is_candidate(card, options, floors, result)

  first = fraction.find_least(floors)

  // What beats an option is often listed near what beat the last, or is the same.
  var better = 0
  for at in first..floors.size {
    invariant every earlier in 0..at {
      card.is_plainly_worse(options[earlier]) or not no_more(floors[earlier], floors[first])
    }

    if not floors[at].is_at_most(floors[first]) { continue }
    proof fraction.equals_compare_alike(floors[at], floors[first], floors)
    better = card.find_plainly_better(options[at], start: better) else return at
  }

  panic("an option's floor is never above that of one that's plainly worse")
}

// Solves a linear program for each rival, and returns the worst shortfall, which is 0 if none of
// them could lead.
// allow(slow-guard): It goes through the rivals anyway.
pub fn search_rivals(
  card: Scorecard,
  edit region: Region,
  option: Int,
  rivals: [Int],
) -> Shortfall {
  require card.has(option), region.spans == card.spans, rivals.all(rival => card.has(rival))
  claim region.spans == old region.spans and region.limits == old region.limits
  claim result.option == option and result.is_real(card, region.limits)
  claim result.is_first_among(card, region.limits, rivals)
  claim every rival in rivals {
    leads_by_at_most(card, region.limits, rival, option, result.peak.height)
  }

  var worst = Shortfall { option, rival: option, peak: region.peak(card.lead(option, option)) }
  for at, rival in rivals {
    invariant every earlier in rivals[..at] {
      leads_by_at_most(card, region.limits, earlier, option, worst.peak.height)
    }

    // Only a larger lead replaces the worst, so a tie goes to the earlier rival.
    invariant worst.is_first_among(card, region.limits, rivals)

    peak = region.peak(card.lead(rival, option))
    prove leads_by_at_most(card, region.limits, rival, option, peak.height)
    if not peak.height.is_at_most(worst.peak.height) { worst = Shortfall { option, rival, peak } }
  }

  worst
}

// Raises each option's floor to the same rival's lead over it at the same weights, if that's
// higher.
// allow(slow-guard): It goes through the options anyway.
fn Shortfall.raise_floors(self, card: Scorecard, options: [Int], edit floors: List<Fraction>) {
  require card.has(@rival), @peak.weights.size == card.spans.size
  require floors.size == options.size, options.all(option => card.has(option))
  claim floors.size == options.size
  claim every at, option in options {
    floors[at] == (old floors)[at] or @shows_at_least(card, option, floors[at])
  }

  rival_worth = vector.dot(card.merits[@rival], @peak.weights)
  for at, option in options {
    numerator = rival_worth.sub(vector.dot(card.merits[option], @peak.weights))
    if numerator.sign() < 0 { continue }
    lead = Fraction { numerator, denominator: @peak.height.denominator }
    if not lead.is_at_most(floors[at]) { floors[at] = lead }
  }
}

// Returns every option, with those that are worth most at these weights first.
pub fn ranked(card: Scorecard, weights: Vector) -> List<Int> {
  require weights.size == card.spans.size
  claim lists_all(card, result) and result.size > 0
  claim is_ranked(card, as_weights(weights), result)

  var rated = List.filled_by(card.merits.size, option => {
    Rated { option, worth: vector.dot(card.merits[option], weights) }
  })

  rated.sort_with((a, b) => a.worth.compare(b.worth) > 0)
  rated.map(each => each.option)
}

type Rated { option: Int, worth: Integer }

// Returns the numbers in start..end.
pub fn positions(start: Size, end: Size) -> List<Int> {
  require start <= end
  claim result.size == end - start and every at, position in result { position == start + at }
  claim every position in start..end { result.has(position) }

  List.filled_by(end - start, at => start + at)
}

// Whether the shortfall's weights are possible, and its rival really is that far ahead there.
pub spec fn Shortfall.is_real(self, card: Scorecard, limits: [Vector]) -> Bool {
  card.has(@option)
    and card.has(@rival)
    and is_inside(card.spans, limits, as_weights(@peak.weights))
    and card.margin(@rival, @option, as_weights(@peak.weights)) == @peak.height.numerator.value()
    and product(card.spans, as_weights(@peak.weights)) <= @peak.height.denominator.value()
}

// Whether the option's regret is at most this: at no weights does any rival lead it by more.
pub spec fn is_at_most(card: Scorecard, limits: [Vector], option: Int, regret: Fraction) -> Bool {
  every rival in 0..card.merits.size { leads_by_at_most(card, limits, rival, option, regret) }
}

pub spec fn leads_by_at_most(
  card: Scorecard,
  limits: [Vector],
  rival: Int,
  option: Int,
  lead: Fraction,
) -> Bool {
  every weights: Weights {
    if is_inside(card.spans, limits, weights) {
      covers(lead, card.margin(rival, option, weights), product(card.spans, weights))
    }
  }
}

// Whether the option's regret is at least this: nothing smaller is a bound on it.
pub spec fn is_at_least(card: Scorecard, limits: [Vector], option: Int, regret: Fraction) -> Bool {
  every bound: Fraction {
    if is_at_most(card, limits, option, bound) { no_more(regret, bound) }
  }
}

// Whether the option is worth more than the other at these weights, or as much and is listed no
// later.
pub spec fn ranks_as_high(card: Scorecard, weights: Weights, option: Int, other: Int) -> Bool {
  lead = card.margin(option, other, weights)
  lead > 0 or (lead == 0 and option <= other)
}
