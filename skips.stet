// What to ask in place of a question that was skipped.
//
// A pair of options is unsettled if the answers allow either to be the better, whether or not it's
// skipped. It's askable if it's unsettled and isn't skipped.

part proofs/skips

import ./answers {
  Answer, Question, are_limits_of, bounds_lead, fits, is_valid, is_interior, may_prefer,
  nearly_fits,
}
import ./lp/fraction { Fraction, no_more }
import ./lp/region { Region, is_inside }
import ./lp/vector { Vector, Weights, as_weights }
import ./minimax { is_ranked, lists_all, positions, ranks_as_high }
import ./scorecard { Scorecard }

// A place in the ranking of the options, where 0 is the highest.
type Rank = Int

// It has each pair of options in both orders.
type PairSet = Set<(Int, Int)>

// Whether the pair is in the list, in either order.
pub fn is_skipped(skipped: [Question], pair: Question) -> Bool {
  claim result == has_pair(skipped, pair.first, pair.second)

  skipped.any(each => is_same_pair(each, pair))
}

// Returns the same pairs, for a caller that has many to look up.
fn set_of(skipped: [Question]) -> PairSet {
  claim is_set_of(result, skipped)

  var pairs = PairSet()
  for pair in skipped {
    pairs.add((pair.first, pair.second))
    pairs.add((pair.second, pair.first))
  }

  pairs
}

pub fn is_same_pair(a: Question, b: Question) -> Bool {
  (a.first == b.first and a.second == b.second) or (a.first == b.second and a.second == b.first)
}

// Returns what to ask, given the `usual` question, which sets the recommendation against the rival
// that could beat it by most.
// allow(slow-guard): It costs little, and every importer would have to prove a `proved require`.
pub fn next_question(
  card: Scorecard,
  given: [Answer],
  central_weights: Vector,
  skipped: [Question],
  usual: Question,
) -> Question {
  spec center = as_weights(central_weights)

  require given.all(answer => is_valid(card, answer.topic))
  require central_weights.size == card.spans.size, card.has(usual.first)
  claim if is_interior(card, given, center) { is_next(card, given, center, skipped, usual, result) }

  if not is_skipped(skipped, usual) { return usual }
  var region = answers.region_of(card, given)
  ranking = minimax.ranked(card, central_weights)
  skipped_pairs = set_of(skipped)
  rivals = ranking.filter(rival => not skipped_pairs.has((usual.first, rival)))
  worst = minimax.search_rivals(card, edit region, usual.first, rivals)
  proof rival_from_search(card, given, region.limits, center, skipped, rivals, worst)
  if not worst.peak.height.is_zero() { return Question { ..usual, second: worst.rival } }

  // There has to be a question while there's regret, and it can't be one that's settled. So a
  // skipped one is the last resort.
  found = first_askable_pair(card, edit region, ranking, skipped_pairs)
  proof pair_from_search(card, given, region.limits, center, skipped, skipped_pairs, ranking, found)
  found else usual
}

// Returns the first askable pair, going down the ranking, and setting each option against those
// above it. The higher one leads somewhere unless they always tie, so a pair is unsettled if the
// lower one could lead too.
fn first_askable_pair(
  card: Scorecard,
  edit region: Region,
  ranking: [Int],
  skipped_pairs: PairSet,
) -> Question? {
  require region.spans == card.spans, ranking.all(option => card.has(option))
  claim region.limits == old region.limits
  claim is_first_found(card, region.limits, skipped_pairs, ranking, result)

  // For each rank that's done, these are the only higher ones that its option might beat. Their
  // pairs with it are all skipped, or the search would have ended.
  var beatable = List<List<Rank>>()
  for rank, option in ranking {
    invariant beatable.size == rank and are_beatable(card, region.limits, ranking, beatable)
    invariant every done in 0..rank {
      is_exhausted(card, region.limits, skipped_pairs, ranking, done, done)
    }

    to_try = ranks_to_try(card, edit region, ranking, skipped_pairs, beatable)
    prove leads_only(card, region.limits, ranking, rank, to_try)
    for tried, higher_rank in to_try {
      invariant every earlier in to_try[..tried] {
        skipped_pairs.has((ranking[earlier], option))
          or never_leads(card, region.limits, option, ranking[earlier])
      }

      other = ranking[higher_rank]
      if not skipped_pairs.has((other, option)) and could_lead(card, edit region, option, other) {
        return Question { first: other, second: option }
      }
    }

    beatable.push(to_try.filter(higher_rank => skipped_pairs.has((ranking[higher_rank], option))))
  }

  none
}

// Returns the higher ranks that the next option might beat, after those that `beatable` covers.
//
// An option that can't beat another can't beat any that the other can't. So one test, against the
// nearest that isn't skipped with it, saves trying every pair when nearly all are settled.
//
// It's inline so that it needs no `require`, which would go through the ranking on every call.
inline fn ranks_to_try(
  card: Scorecard,
  edit region: Region,
  ranking: [Int],
  skipped_pairs: PairSet,
  beatable: [List<Rank>],
) -> List<Rank> {
  rank = beatable.size
  option = ranking[rank]
  unskipped_rank = ranking[..rank].find_last_where(other => not skipped_pairs.has((other, option)))
  if unskipped_rank is some(near_rank)
      and not could_lead(card, edit region, option, ranking[near_rank]) {
    beatable[near_rank] + positions(near_rank + 1, rank)
  } else {
    positions(0, rank)
  }
}

fn could_lead(card: Scorecard, edit region: Region, option: Int, other: Int) -> Bool {
  require region.spans == card.spans, card.has(option), card.has(other)
  claim region.spans == old region.spans and region.limits == old region.limits
  claim result == not never_leads(card, region.limits, option, other)

  not region.peak(card.lead(option, other)).height.is_zero()
}

pub spec fn has_pair(skipped: [Question], a: Int, b: Int) -> Bool {
  any pair in skipped {
    (pair.first == a and pair.second == b) or (pair.first == b and pair.second == a)
  }
}

pub spec fn is_askable(
  card: Scorecard,
  given: [Answer],
  skipped: [Question],
  a: Int,
  b: Int,
) -> Bool {
  not has_pair(skipped, a, b) and may_prefer(card, given, a, b) and may_prefer(card, given, b, a)
}

// Whether a rival whose pair with the option isn't skipped could beat it.
pub spec fn has_askable_rival(
  card: Scorecard,
  given: [Answer],
  skipped: [Question],
  option: Int,
) -> Bool {
  any rival in 0..card.merits.size {
    not has_pair(skipped, option, rival) and may_prefer(card, given, rival, option)
  }
}

pub spec fn has_askable_pair(card: Scorecard, given: [Answer], skipped: [Question]) -> Bool {
  any a in 0..card.merits.size {
    any b in 0..card.merits.size { is_askable(card, given, skipped, a, b) }
  }
}

// Whether the rival could beat the option by at least as much as the other could.
pub spec fn leads_as_far(
  card: Scorecard,
  given: [Answer],
  option: Int,
  rival: Int,
  other: Int,
) -> Bool {
  every bound: Fraction {
    if bounds_lead(card, given, rival, option, bound) {
      bounds_lead(card, given, other, option, bound)
    }
  }
}

// Whether this is the one question to ask. Ties go by the ranking at the center.
pub spec fn is_next(
  card: Scorecard,
  given: [Answer],
  center: Weights,
  skipped: [Question],
  usual: Question,
  question: Question,
) -> Bool {
  if not has_pair(skipped, usual.first, usual.second) { return question == usual }
  if has_askable_rival(card, given, skipped, usual.first) {
    question.first == usual.first
      and is_top_rival(card, given, center, skipped, usual.first, question.second)
  } else if has_askable_pair(card, given, skipped) {
    is_top_pair(card, given, center, skipped, question)
  } else {
    question == usual
  }
}

spec fn is_top_rival(
  card: Scorecard,
  given: [Answer],
  center: Weights,
  skipped: [Question],
  option: Int,
  rival: Int,
) -> Bool {
  card.has(rival)
    and not has_pair(skipped, option, rival)
    and may_prefer(card, given, rival, option)
    and every other in 0..card.merits.size {
      if not has_pair(skipped, option, other) {
        leads_as_far(card, given, option, rival, other)
          and if leads_as_far(card, given, option, other, rival) {
            ranks_as_high(card, center, rival, other)
          }
      }
    }
}

// Whether the pair is askable, and no other that's askable has a higher second option, or the same
// one and a higher first.
spec fn is_top_pair(
  card: Scorecard,
  given: [Answer],
  center: Weights,
  skipped: [Question],
  pair: Question,
) -> Bool {
  card.has(pair.first)
    and card.has(pair.second)
    and is_askable(card, given, skipped, pair.first, pair.second)
    and ranks_as_high(card, center, pair.first, pair.second)
    and every first in 0..card.merits.size {
      every second in 0..card.merits.size {
        if is_askable(card, given, skipped, first, second)
            and ranks_as_high(card, center, first, second) {
          ranks_as_high(card, center, pair.second, second)
            and if second == pair.second { ranks_as_high(card, center, pair.first, first) }
        }
      }
    }
}
