// The steps from what the searches find to the one question that's next.

part of skips

spec fn never_leads(card: Scorecard, limits: [Vector], option: Int, other: Int) -> Bool {
  every weights: Weights {
    if is_inside(card.spans, limits, weights) { card.margin(option, other, weights) <= 0 }
  }
}

spec fn is_set_of(pairs: PairSet, skipped: [Question]) -> Bool {
  every a: Int {
    every b: Int { pairs.has((a, b)) == has_pair(skipped, a, b) }
  }
}

// Whether the option that's ranked at `lower` has no askable pair with any of the first `count`.
spec fn is_exhausted(
  card: Scorecard,
  limits: [Vector],
  skipped_pairs: PairSet,
  ranking: [Int],
  lower: Rank,
  count: Int,
) -> Bool {
  0 <= count <= lower < ranking.size and every above in 0..count {
    skipped_pairs.has((ranking[above], ranking[lower]))
      or never_leads(card, limits, ranking[lower], ranking[above])
  }
}

// Whether these ranks are above `lower` and in order, and its option can beat no others there.
spec fn leads_only(
  card: Scorecard,
  limits: [Vector],
  ranking: [Int],
  lower: Rank,
  listed: [Rank],
) -> Bool {
  0 <= lower < ranking.size
    and (every above in listed { 0 <= above < lower })
    and (every later in 0..listed.size {
      every earlier in 0..later { listed[earlier] < listed[later] }
    })
    and every above in 0..lower {
      listed.has(above) or never_leads(card, limits, ranking[lower], ranking[above])
    }
}

// Whether each list has all the higher ranks that the option at its own rank could beat.
spec fn are_beatable(
  card: Scorecard,
  limits: [Vector],
  ranking: [Int],
  lists: [List<Rank>],
) -> Bool {
  every lower, listed in lists { leads_only(card, limits, ranking, lower, listed) }
}

spec fn is_first_found(
  card: Scorecard,
  limits: [Vector],
  skipped_pairs: PairSet,
  ranking: [Int],
  found: Question?,
) -> Bool {
  pair = found else return every lower in 0..ranking.size {
    is_exhausted(card, limits, skipped_pairs, ranking, lower, lower)
  }

  not skipped_pairs.has((pair.first, pair.second))
    and not never_leads(card, limits, pair.second, pair.first)
    and any at in 0..ranking.size {
      ranking[at] == pair.second
        and (every lower in 0..at {
          is_exhausted(card, limits, skipped_pairs, ranking, lower, lower)
        })
        and any above in 0..at {
          ranking[above] == pair.first
            and is_exhausted(card, limits, skipped_pairs, ranking, at, above)
        }
    }
}

// An option that leads anywhere is somebody's choice of the two. If it's behind at the center, so
// is the other.
proof fn lead_means_unsettled(
  card: Scorecard,
  given: [Answer],
  limits: [Vector],
  center: Weights,
  option: Int,
  other: Int,
) {
  require are_limits_of(card, given, limits), is_interior(card, given, center)
  claim may_prefer(card, given, option, other) == not never_leads(card, limits, option, other)
  claim if may_prefer(card, given, option, other) and ranks_as_high(card, center, other, option) {
    may_prefer(card, given, other, option)
  }

  prove every weights: Weights {
    if nearly_fits(card, given, weights) and card.margin(option, other, weights) > 0 {
      may_prefer(card, given, option, other)
    }
  } by {
    answers.lead_on_border(card, given, center, weights, option, other)
  }

  prove every weights: Weights {
    if fits(card, given, weights)
        and card.margin(option, other, weights) > 0
        and ranks_as_high(card, center, other, option) {
      may_prefer(card, given, other, option)
    }
  } by {
    answers.lead_past_center(card, given, center, weights, other, option)
  }
}

proof fn rival_from_search(
  card: Scorecard,
  given: [Answer],
  limits: [Vector],
  center: Weights,
  skipped: [Question],
  rivals: [Int],
  worst: minimax.Shortfall,
) {
  require are_limits_of(card, given, limits)
  require is_ranked(card, center, rivals),
    worst.is_real(card, limits),
    worst.is_first_among(card, limits, rivals)
  require every rival in rivals { not has_pair(skipped, worst.option, rival) }
  require every rival in 0..card.merits.size {
    has_pair(skipped, worst.option, rival) or rivals.has(rival)
  }

  require every rival in rivals {
    minimax.leads_by_at_most(card, limits, rival, worst.option, worst.peak.height)
  }

  claim if is_interior(card, given, center) {
    if worst.peak.height.numerator.value() == 0 {
      not has_askable_rival(card, given, skipped, worst.option)
    } else {
      is_top_rival(card, given, center, skipped, worst.option, worst.rival)
    }
  }

  if not is_interior(card, given, center) { return }
  lead_means_unsettled(card, given, limits, center, worst.rival, worst.option)
  prove every rival: Int {
    every bound: Fraction {
      bounds_lead(card, given, rival, worst.option, bound)
        == minimax.leads_by_at_most(card, limits, rival, worst.option, bound)
    }
  }

  prove every bound: Fraction {
    if bounds_lead(card, given, worst.rival, worst.option, bound) {
      no_more(worst.peak.height, bound)
    }
  }

  prove every other in rivals { leads_as_far(card, given, worst.option, worst.rival, other) }
}

proof fn pair_from_search(
  card: Scorecard,
  given: [Answer],
  limits: [Vector],
  center: Weights,
  skipped: [Question],
  skipped_pairs: PairSet,
  ranking: [Int],
  found: Question?,
) {
  require are_limits_of(card, given, limits)
  require lists_all(card, ranking), is_ranked(card, center, ranking)
  require is_set_of(skipped_pairs, skipped),
    is_first_found(card, limits, skipped_pairs, ranking, found)
  claim if is_interior(card, given, center) {
    match found {
      some(pair) => is_top_pair(card, given, center, skipped, pair)
      none => not has_askable_pair(card, given, skipped)
    }
  }

  if not is_interior(card, given, center) { return }
  prove every option in ranking {
    every other in ranking {
      may_prefer(card, given, option, other) == not never_leads(card, limits, option, other)
    }
  } by {
    lead_means_unsettled(card, given, limits, center, option, other)
  }

  if found is some(pair) {
    lead_means_unsettled(card, given, limits, center, pair.second, pair.first)
    prove every lower, second in ranking {
      every above, first in ranking {
        if is_askable(card, given, skipped, first, second)
            and ranks_as_high(card, center, first, second) {
          ranks_as_high(card, center, pair.second, second)
            and if second == pair.second { ranks_as_high(card, center, pair.first, first) }
        }
      }
    } by {
      prove above < lower
    }
  }
}

// The same answers and skips always lead to the same question.
pub proof fn only_one_is_next(
  card: Scorecard,
  given: [Answer],
  center: Weights,
  skipped: [Question],
  usual: Question,
  a: Question,
  b: Question,
) {
  require is_next(card, given, center, skipped, usual, a),
    is_next(card, given, center, skipped, usual, b)

  about is_next(card, given, center, skipped, usual, a),
    is_next(card, given, center, skipped, usual, b)
  claim a == b
}
