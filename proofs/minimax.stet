// The steps that show why the search finds the least regret.

part of minimax

spec fn lists_all(card: Scorecard, options: [Int]) -> Bool {
  (every option in options { card.has(option) })
    and every option in 0..card.merits.size { options.has(option) }
}

spec fn Shortfall.shows_at_least(self, card: Scorecard, option: Int, regret: Fraction) -> Bool {
  regret.numerator.value() * @peak.height.denominator.value()
    <= card.margin(@rival, option, as_weights(@peak.weights)) * regret.denominator.value()
}

// One real shortfall is a floor under an option's regret.
proof fn shortfall_is_floor(
  card: Scorecard,
  limits: [Vector],
  shortfall: Shortfall,
  option: Int,
  regret: Fraction,
) {
  require shortfall.is_real(card, limits), shortfall.shows_at_least(card, option, regret)

  about shortfall.is_real(card, limits), is_at_least(card, limits, option, regret)
  claim is_at_least(card, limits, option, regret)
}

proof fn floor_can_be_lowered(
  card: Scorecard,
  limits: [Vector],
  option: Int,
  floor: Fraction,
  lower: Fraction,
) {
  require is_at_least(card, limits, option, floor), no_more(lower, floor)

  about is_at_least(card, limits, option, floor), is_at_least(card, limits, option, lower)
  claim is_at_least(card, limits, option, lower)
}

proof fn ceiling_can_be_raised(
  card: Scorecard,
  limits: [Vector],
  rival: Int,
  option: Int,
  ceiling: Fraction,
  higher: Fraction,
) {
  require leads_by_at_most(card, limits, rival, option, ceiling), no_more(ceiling, higher)

  about leads_by_at_most(card, limits, rival, option, ceiling),
    leads_by_at_most(card, limits, rival, option, higher)
  claim leads_by_at_most(card, limits, rival, option, higher)
}
