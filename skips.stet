// What to ask in place of a question that was skipped.

import ./answers { Answer, Question, is_about }
import ./lp/region { Region }
import ./lp/vector { Vector }
import ./minimax
import ./scorecard { Scorecard }

// Whether the pair is in the list, in either order.
pub fn is_skipped(skipped: [Question], pair: Question) -> Bool {
  skipped.any(each => is_same_pair(each, pair))
}

pub fn is_same_pair(a: Question, b: Question) -> Bool {
  (a.first == b.first and a.second == b.second) or (a.first == b.second and a.second == b.first)
}

// Returns what to ask, given the `usual` question, which sets the recommendation against the rival
// that could beat it by most.
// allow(slow-guard): It costs little, and every importer would have to prove a `proved require`.
pub fn next_question(
  card: Scorecard,
  given: [Answer],
  central_weights: Vector,
  skipped: [Question],
  usual: Question,
) -> Question {
  require given.all(answer => is_about(card, answer.topic))
  require central_weights.size == card.spans.size, card.has(usual.first)

  if not is_skipped(skipped, usual) { return usual }
  var region = answers.region_of(card, given)
  ranking = minimax.ranked(card, central_weights)
  rivals = ranking.filter(second => not is_skipped(skipped, Question { ..usual, second }))
  worst = minimax.search_rivals(card, edit region, usual.first, rivals, none)
  if not worst.peak.height.is_zero() { return Question { ..usual, second: worst.rival } }

  // There has to be a question while there's regret, and it can't be one that's settled. So a
  // skipped one is the last resort.
  first_open_pair(card, edit region, ranking, skipped) else usual
}

// Returns the first pair that's neither settled nor skipped, going down the ranking, and setting
// each option against those above it. The higher one leads somewhere unless they always tie, so a
// pair is open if the lower one could lead too.
fn first_open_pair(
  card: Scorecard,
  edit region: Region,
  ranking: [Int],
  skipped: [Question],
) -> Question? {
  require region.spans == card.spans, ranking.all(option => card.has(option))

  // The option at `anchor` can't beat any above it. Nor then can one that can't beat the anchor,
  // which saves trying every pair when nearly all are settled.
  var anchor: Size = 0
  for at, second in ranking {
    start = if could_lead(card, edit region, second, ranking[anchor]) { 0 } else { anchor }
    var is_anchor = true
    for first in ranking[start..at] {
      if not could_lead(card, edit region, second, first) { continue }
      pair = Question { first, second }
      if not is_skipped(skipped, pair) { return pair }
      is_anchor = false
    }

    if is_anchor { anchor = at }
  }

  none
}

fn could_lead(card: Scorecard, edit region: Region, option: Int, other: Int) -> Bool {
  require region.spans == card.spans, card.has(option), card.has(other)

  not region.peak(card.lead(option, other)).height.is_zero()
}
