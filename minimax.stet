// How far each option could trail the best, and the option for which that's least.

import ./lp/fraction { Fraction }
import ./lp/region { Peak, Region }
import ./lp/vector { Vector }
import ./scorecard { Scorecard }

// At the peak's weights, the rival is ahead of the option by the peak's height.
pub data Shortfall { option: Int, rival: Int, peak: Peak }

// Returns the option's worst shortfall, whose height is its regret.
pub fn worst_shortfall(card: Scorecard, edit region: Region, option: Int) -> Shortfall {
  require card.has(option), region.spans == card.spans

  search_rivals(card, edit region, option, all_options(card), none)
}

// Returns the worst shortfall of the option that has the least regret.
//
// A tie goes to the option that's worth most at the central weights. If one option is sure to be as
// good as another and may be better, it's worth more there, so the other is never chosen.
pub fn least_regret(card: Scorecard, edit region: Region, central_weights: Vector) -> Shortfall {
  require region.spans == card.spans, central_weights.size == card.spans.size

  ranking = ranked(card, central_weights)
  var best = search_rivals(card, edit region, ranking[0], ranking, none)

  // Weights that were bad for one option are bad for many, and those need no linear program.
  var seen: List<Shortfall> = [best]
  for option in ranking[1..] {
    if seen.any(shortfall => shortfall.rules_out(card, option, best.peak.height)) { continue }
    shortfall = search_rivals(card, edit region, option, ranking, best.peak.height)
    if not best.peak.height.is_at_most(shortfall.peak.height) { best = shortfall }
    seen.push(shortfall)
  }

  best
}

// Solves a linear program for each rival, and returns the worst shortfall. It stops early at one
// that reaches `enough`.
fn search_rivals(
  card: Scorecard,
  edit region: Region,
  option: Int,
  rivals: [Int],
  enough: read Fraction?,
) -> Shortfall {
  require card.has(option), rivals.all(rival => card.has(rival)), region.spans == card.spans

  var worst = Shortfall { option, rival: option, peak: region.peak(card.lead(option, option)) }
  for rival in rivals {
    peak = region.peak(card.lead(rival, option))
    if peak.height.is_at_most(worst.peak.height) { continue }
    worst = Shortfall { option, rival, peak }
    if enough is some(limit) and limit.is_at_most(worst.peak.height) { break }
  }

  worst
}

// Returns true if the same weights and rival show that another option's regret is at least
// `regret`.
fn Shortfall.rules_out(self, card: Scorecard, option: Int, regret: Fraction) -> Bool {
  require card.has(@rival), card.has(option), @peak.weights.size == card.spans.size

  lead = vector.dot(card.lead(@rival, option), @peak.weights)
  lead.sign() >= 0
    and regret.is_at_most(Fraction { numerator: lead, denominator: @peak.height.denominator })
}

// Returns every option, with those that are worth most at these weights first.
fn ranked(card: Scorecard, weights: Vector) -> List<Int> {
  require weights.size == card.spans.size

  worths = card.merits.map(merits => vector.dot(merits, weights))
  var options = all_options(card)
  options.sort_with((a, b) => worths[a].compare(worths[b]) > 0)
  options
}

fn all_options(card: Scorecard) -> List<Int> { List.filled_by(card.merits.size, option => option) }
