// What to ask in place of a question that was skipped.

import ./answers { Answer, Question, is_about }
import ./lp/vector { Vector }
import ./minimax
import ./scorecard { Scorecard }

// Whether the pair is in the list, in either order.
pub fn is_skipped(skipped: [Question], pair: Question) -> Bool {
  skipped.any(each => is_same_pair(each, pair))
}

pub fn is_same_pair(a: Question, b: Question) -> Bool {
  (a.first == b.first and a.second == b.second) or (a.first == b.second and a.second == b.first)
}

// Returns what to ask, given the `usual` question, which sets the recommendation against the rival
// that could beat it by most.
// allow(slow-guard): It costs little, and every importer would have to prove a `proved require`.
pub fn next_question(
  card: Scorecard,
  given: [Answer],
  central_weights: Vector,
  skipped: [Question],
  usual: Question,
) -> Question {
  require given.all(answer => is_about(card, answer.topic))
  require central_weights.size == card.spans.size, card.has(usual.first)

  if not is_skipped(skipped, usual) { return usual }
  var region = answers.region_of(card, given)
  ranking = minimax.ranked(card, central_weights)
  rivals = ranking.filter(second => not is_skipped(skipped, Question { ..usual, second }))
  worst = minimax.search_rivals(card, edit region, usual.first, rivals, none)
  if not worst.peak.height.is_zero() { return Question { ..usual, second: worst.rival } }

  // There has to be a question while there's regret, and it can't be one that's settled.
  usual
}
