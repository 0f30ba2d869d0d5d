// The steps that show why the search finds the least regret.

part of minimax

pub spec fn lists_all(card: Scorecard, options: [Int]) -> Bool {
  (every option in options { card.has(option) })
    and every option in 0..card.merits.size { options.has(option) }
}

pub spec fn is_ranked(card: Scorecard, weights: Weights, options: [Int]) -> Bool {
  every later in 0..options.size {
    every earlier in 0..later {
      ranks_as_high(card, weights, options[earlier], options[later])
    }
  }
}

// Whether the shortfall is 0, or else its rival is the first of these that could lead by that much.
pub spec fn Shortfall.is_first_among(
  self,
  card: Scorecard,
  limits: [Vector],
  rivals: [Int],
) -> Bool {
  @peak.height.numerator.value() == 0 or any at, rival in rivals {
    rival == @rival and every earlier in rivals[..at] {
      leads_by_less(card, limits, earlier, @option, @peak.height)
    }
  }
}

pub spec fn leads_by_less(
  card: Scorecard,
  limits: [Vector],
  rival: Int,
  option: Int,
  lead: Fraction,
) -> Bool {
  any bound: Fraction {
    leads_by_at_most(card, limits, rival, option, bound) and not no_more(lead, bound)
  }
}

spec fn Shortfall.shows_at_least(self, card: Scorecard, option: Int, regret: Fraction) -> Bool {
  regret.numerator.value() * @peak.height.denominator.value()
    <= card.margin(@rival, option, as_weights(@peak.weights)) * regret.denominator.value()
}

spec fn is_candidate(card: Scorecard, options: [Int], floors: [Fraction], at: Int) -> Bool {
  0 <= at < options.size
    and floors.size == options.size
    and not card.is_plainly_worse(options[at])
    and (every floor in floors { no_more(floors[at], floor) })
    and every earlier in 0..at {
      card.is_plainly_worse(options[earlier]) or not no_more(floors[earlier], floors[at])
    }
}

// One real shortfall is a floor under an option's regret.
proof fn shortfall_is_floor(
  card: Scorecard,
  limits: [Vector],
  shortfall: Shortfall,
  option: Int,
  regret: Fraction,
) {
  require shortfall.is_real(card, limits), shortfall.shows_at_least(card, option, regret)

  about shortfall.is_real(card, limits), is_at_least(card, limits, option, regret)
  claim is_at_least(card, limits, option, regret)
}

// If the lowest floor reaches a regret, no option has less, and that floor's option wins any tie
// with one that isn't plainly worse.
proof fn lowest_floor_wins(
  card: Scorecard,
  limits: [Vector],
  central_weights: Weights,
  ranking: [Int],
  floors: [Fraction],
  lowest: Int,
  regret: Fraction,
) {
  require lists_all(card, ranking), is_ranked(card, central_weights, ranking)
  require is_candidate(card, ranking, floors, lowest), no_more(regret, floors[lowest])
  require every at, option in ranking { is_at_least(card, limits, option, floors[at]) }
  claim every option in 0..card.merits.size { is_at_least(card, limits, option, regret) }
  claim every option in 0..card.merits.size {
    if is_at_most(card, limits, option, regret) {
      card.is_plainly_worse(option) or ranks_as_high(card, central_weights, ranking[lowest], option)
    }
  }

  prove every floor in floors { no_more(regret, floor) }
  prove every at, option in ranking {
    if is_at_most(card, limits, option, regret) { card.is_plainly_worse(option) or lowest <= at }
  }
}

proof fn floor_can_be_lowered(
  card: Scorecard,
  limits: [Vector],
  option: Int,
  floor: Fraction,
  lower: Fraction,
) {
  require is_at_least(card, limits, option, floor), no_more(lower, floor)

  about is_at_least(card, limits, option, floor), is_at_least(card, limits, option, lower)
  claim is_at_least(card, limits, option, lower)
}

proof fn ceiling_can_be_raised(
  card: Scorecard,
  limits: [Vector],
  rival: Int,
  option: Int,
  ceiling: Fraction,
  higher: Fraction,
) {
  require leads_by_at_most(card, limits, rival, option, ceiling), no_more(ceiling, higher)

  about leads_by_at_most(card, limits, rival, option, ceiling),
    leads_by_at_most(card, limits, rival, option, higher)
  claim leads_by_at_most(card, limits, rival, option, higher)
}
