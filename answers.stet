// What a person's answers say about their weights.

part proofs/answers, proofs/people, proofs/repeats

import big { Integer }
import ./lp/fraction { Fraction, covers }
import ./lp/region { Peak, Region, is_inside }
import ./lp/vector { Vector, Weights, as_weights }
import ./scorecard { Gain, Scorecard, worth_of }

// Two options, by their positions in the list of options.
pub data Question { first: Int, second: Int }

pub data TradeOff { first: Gain, second: Gain }

// `first` and `second` mean strictly better.
pub type Choice = first | second | equal

// The two things that an answer compares.
pub type Topic = options(Question) | gains(TradeOff)

pub data Answer { topic: Topic, choice: Choice }

pub type Rejection =
  | unknown_option
  | unknown_criterion
  | negative_amount
  | all_options_tie
  | contradiction

pub Rejection is Shown {
  fn text(self) -> Text {
    match self {
      :unknown_option => "there's no such option"
      :unknown_criterion => "there's no such criterion"
      :negative_amount => "an amount can't be negative"
      :all_options_tie => "all the options tie on that criterion"
      :contradiction => "no priorities agree with that answer and the earlier ones"
    }
  }
}

// Returns why no answer on this topic could be accepted, or none if one could. Each reason is tried
// on both gains before the next.
//
// It's inline so that the compiler can tell from `is_valid` that a position is in range.
pub inline fn flaw_in(card: Scorecard, topic: Topic) -> Rejection? {
  claim if result is some(reason) {
    reason is not :contradiction and (reason is :unknown_option) == (topic is :options(_))
  }

  match topic {
    :options(Question { first, second }) => {
      if not card.has(first) or not card.has(second) { return :unknown_option }
    }
    :gains(TradeOff { first, second }) => {
      (one, other) = (first.criterion, second.criterion)
      if not card.has_criterion(one) or not card.has_criterion(other) { return :unknown_criterion }
      if first.amount < 0 or second.amount < 0 { return :negative_amount }
      if not card.is_contested(one) or not card.is_contested(other) { return :all_options_tie }
    }
  }

  none
}

// An answer on a valid topic can only be rejected as a contradiction.
pub fn is_valid(card: Scorecard, topic: Topic) -> Bool {
  claim result == match topic {
    :options(pair) => 0 <= pair.first < card.merits.size and 0 <= pair.second < card.merits.size
    :gains(pair) => card.differs_on(pair.first.criterion)
      and card.differs_on(pair.second.criterion)
      and pair.first.amount >= 0
      and pair.second.amount >= 0
  }

  flaw_in(card, topic) is none
}

// Returns the answers in order, without those that repeat an earlier one.
pub fn without_repeats(given: [Answer]) -> List<Answer> {
  claim result == first_of_each(given) and say_as_much(result, given)

  var kept = List<Answer>()
  for at, answer in given {
    invariant say_as_much(kept, given[..at])

    proof repeats_itself(answer)
    mirrored = answer.mirrored()
    if not kept.any(earlier => answer.matches(earlier) or mirrored.matches(earlier)) {
      kept.push(answer)
    }
  }

  kept
}

// Whether the answers are the same, apart from a positive factor in a trade-off's amounts.
fn Answer.matches(self, other: Answer) -> Bool {
  claim result == (is_same_topic(@topic, other.topic) and @choice == other.choice)

  if @topic is :gains(pair) and other.topic is :gains(other_pair) {
    @choice == other.choice and pair.is_in_proportion_to(other_pair)
  } else {
    self == other
  }
}

fn TradeOff.is_in_proportion_to(self, other: TradeOff) -> Bool {
  claim result == is_rescaled(self, other)

  proof rescaled_means_in_proportion(self, other)

  // The cross products alone would match two gains of 0 with any amounts.
  @first.criterion == other.first.criterion
    and @second.criterion == other.second.criterion
    and @first.amount.sign() == other.first.amount.sign()
    and @second.amount.sign() == other.second.amount.sign()
    and i128(@first.amount) * other.second.amount == i128(@second.amount) * other.first.amount
}

// Returns an answer that says the same, with its two sides in the other order.
fn Answer.mirrored(self) -> Answer {
  choice: Choice = match @choice {
    :first => :second
    :second => :first
    :equal => :equal
  }

  Answer { topic: @topic.mirrored(), choice }
}

fn Topic.mirrored(self) -> Topic {
  match self {
    :options(pair) => :options(Question { first: pair.second, second: pair.first })
    :gains(pair) => :gains(TradeOff { first: pair.second, second: pair.first })
  }
}

// Returns the weights that agree with the answers, along with their borders, where a preference
// narrows to a tie. A linear program needs those, and they don't change how high a regret can get.
// allow(slow-guard): It goes through the answers anyway.
pub fn region_of(card: Scorecard, given: [Answer]) -> Region {
  require given.all(answer => is_valid(card, answer.topic))
  claim result.spans == card.spans
  claim every weights: Weights {
    is_inside(card.spans, result.limits, weights) == nearly_fits(card, given, weights)
  }

  Region(card.spans, limits_of(card, given))
}

// allow(slow-guard): It goes through the answers anyway.
pub fn limits_of(card: Scorecard, given: [Answer]) -> List<Vector> {
  require given.all(answer => is_valid(card, answer.topic))
  claim every limit in result { limit.size == card.spans.size }
  claim every weights: Weights {
    is_inside(card.spans, result, weights) == nearly_fits(card, given, weights)
  }

  var limits = List<Vector>()
  for at, answer in given {
    invariant every weights: Weights {
      is_inside(card.spans, limits, weights) == nearly_fits(card, given[..at], weights)
    }

    if answer.choice is not :second { limits.push(lead_of(card, answer.topic)) }
    if answer.choice is not :first { limits.push(lead_of(card, answer.topic.mirrored())) }
  }

  limits
}

// Returns the average of the most extreme weights that the answers allow, or none if the answers
// contradict each other.
// allow(slow-guard): It goes through the answers anyway.
pub fn central_weights(card: Scorecard, given: [Answer]) -> Vector? {
  require given.all(answer => is_valid(card, answer.topic))
  claim if result is some(weights) {
    is_interior(card, given, as_weights(weights))
  } else {
    not are_consistent(card, given)
  }

  sum_of_peaks(card, given, :every_preference)
}

// On a long list, this is much quicker than asking for the central weights.
// allow(slow-guard): It goes through the answers anyway.
fn has_contradiction(card: Scorecard, given: [Answer]) -> Bool {
  require given.all(answer => is_valid(card, answer.topic))
  claim result == not are_consistent(card, given)

  sum_of_peaks(card, given, :unmet_preferences) is none
}

// Which preferences get a peak. One is unmet if the sum so far doesn't agree with it.
type PeaksFor = every_preference | unmet_preferences

// Returns weights that agree with all the answers, or none if there are no such weights.
//
// It adds up the peaks that are furthest from each border: those for the preferences, and one for
// each criterion that can have any weight. So the result is only on a border if the whole region
// is.
fn sum_of_peaks(card: Scorecard, given: [Answer], peaks_for: PeaksFor) -> Vector? {
  require given.all(answer => is_valid(card, answer.topic))
  claim if result is some(weights) {
    is_interior(card, given, as_weights(weights))
  } else {
    not are_consistent(card, given)
  }

  var region = region_of(card, given), sum = PeakSum.new(card.spans.size)
  for at, answer in given {
    invariant nearly_fits(card, given, as_weights(sum.weights))
    invariant every earlier in given[..at] { agrees(card, earlier, as_weights(sum.weights)) }

    lead = preferred_lead(card, answer) else continue
    if peaks_for is :unmet_preferences and vector.dot(lead, sum.weights).sign() > 0 { continue }
    peak = region.peak(lead)
    if peak.height.is_zero() { return none }
    spec before = sum
    sum.add(peak)
    proof sum_keeps_agreement(card, given, before, peak, sum)
  }

  for criterion in 0..card.spans.size {
    invariant nearly_fits(card, given, as_weights(sum.weights))

    // The prover can find this one by itself, but only slowly.
    invariant every answer in given { agrees(card, answer, as_weights(sum.weights)) }
    invariant every earlier in 0..criterion {
      sum.weights[earlier].value() > 0 or is_ignored(card, given, earlier)
    }

    peak = region.peak(vector.unit(card.spans.size, criterion))
    prove peak.weights[criterion].value() > 0 or is_ignored(card, given, criterion)

    // If the criterion can have no weight, its peak is only wherever the last one was.
    if peak.height.is_zero() { continue }
    spec before = sum
    sum.add(peak)
    proof sum_keeps_agreement(card, given, before, peak, sum)
  }

  // Someone who cares about nothing that sets the options apart would agree with any tie.
  contested = card.contested()
  if not contested.is_empty() and contested.all(at => sum.weights[at].is_zero()) { return none }
  sum.weights
}

// Returns the position of the first answer that contradicts those before it. There has to be one,
// and it can't be among the first `accepted`.
//
// No later answer can mend a contradiction, so each check halves the positions where it could be.
// allow(slow-guard): It goes through the answers anyway.
pub fn first_contradiction(card: Scorecard, given: [Answer], accepted: Size) -> Size {
  require accepted < given.size, given.all(answer => is_valid(card, answer.topic))
  claim accepted <= result < given.size
  claim if are_consistent(card, given[..accepted]) and not are_consistent(card, given) {
    are_consistent(card, given[..result]) and not are_consistent(card, given[..result + 1])
  }

  var consistent = accepted, contradictory = given.size
  while contradictory - consistent > 1 {
    // Each bound is a count of answers from the start, and the first contradiction is between them.
    invariant consistent == accepted or are_consistent(card, given[..consistent])

    // So when the bounds meet, the one answer between them is the contradiction.
    invariant contradictory == given.size or not are_consistent(card, given[..contradictory])

    count = (consistent + contradictory) / 2
    distinct = without_repeats(given[..count])
    proof repeats_add_no_limit(card, distinct, given[..count])
    if has_contradiction(card, distinct) { contradictory = count } else { consistent = count }
  }

  consistent
}

// Returns the lead of the side that was preferred, or none if the answer was a tie.
fn preferred_lead(card: Scorecard, answer: Answer) -> Vector? {
  require is_valid(card, answer.topic)

  match answer.choice {
    :first => lead_of(card, answer.topic)
    :second => lead_of(card, answer.topic.mirrored())
    :equal => none
  }
}

// Returns how far the first side is ahead of the second, on each criterion.
fn lead_of(card: Scorecard, topic: Topic) -> Vector {
  require is_valid(card, topic)
  claim result.size == card.spans.size
  claim every weights: Weights {
    if weights.items.size == card.spans.size {
      vector.product(result, weights) == margin(card, topic, weights)
    }
  }

  match topic {
    :options(pair) => card.lead(pair.first, pair.second)
    :gains(pair) => vector.difference(card.added_by(pair.first), card.added_by(pair.second))
  }
}

// Peaks are added over a common denominator, so that each counts the same, whatever the scores'
// units are.
type PeakSum { weights: Vector, denominator: Integer }
  claim @denominator.value() > 0

fn PeakSum.new(size: Size) -> PeakSum {
  PeakSum { weights: vector.zeros(size), denominator: Integer.from_int(1) }
}

fn PeakSum.add(edit self, peak: Peak) {
  require peak.weights.size == @weights.size
  claim @is_sum_of(old self, peak)

  @weights = vector.combined(peak.height.denominator, @weights, @denominator, peak.weights)
  @denominator = @denominator.mul(peak.height.denominator)
}

// How much better the first side is than the second, for someone with these weights.
pub spec fn margin(card: Scorecard, topic: Topic, weights: Weights) -> Int {
  match topic {
    :options(pair) => card.margin(pair.first, pair.second, weights)
    :gains(pair) => worth_of(pair.first, weights) - worth_of(pair.second, weights)
  }
}

// Whether someone with these weights would give this answer.
pub spec fn agrees(card: Scorecard, answer: Answer, weights: Weights) -> Bool {
  lead = margin(card, answer.topic, weights)
  match answer.choice {
    :first => lead > 0
    :second => lead < 0
    :equal => lead == 0
  }
}

// Whether both answers compare the same two things, and prefer the same one or neither.
spec fn is_repeat_of(a: Answer, b: Answer) -> Bool {
  (is_same_topic(a.topic, b.topic) and a.choice == b.choice)
    or (is_same_topic(swapped(a.topic), b.topic)
      and (a.choice is :first) == (b.choice is :second)
      and (a.choice is :second) == (b.choice is :first))
}

spec fn swapped(topic: Topic) -> Topic {
  match topic {
    :options(Question { first, second }) => :options(Question { first: second, second: first })
    :gains(TradeOff { first, second }) => :gains(TradeOff { first: second, second: first })
  }
}

spec fn is_same_topic(a: Topic, b: Topic) -> Bool {
  match a {
    :options(_) => a == b
    :gains(pair) => b is :gains(other) and is_rescaled(pair, other)
  }
}

// Whether one trade-off is the other, with both amounts scaled by one positive factor, p / q.
spec fn is_rescaled(a: TradeOff, b: TradeOff) -> Bool {
  any p: i128 {
    any q: i128 { is_rescaled_by(a, b, p, q) }
  }
}

spec fn is_rescaled_by(a: TradeOff, b: TradeOff, p: Int, q: Int) -> Bool {
  p > 0
    and q > 0
    and a.first.criterion == b.first.criterion
    and a.second.criterion == b.second.criterion
    and q * a.first.amount == p * b.first.amount
    and q * a.second.amount == p * b.second.amount
}

pub spec fn is_repeat(given: [Answer], answer: Answer) -> Bool {
  any earlier in given { is_repeat_of(answer, earlier) }
}

// The answers that repeat no earlier one, in order.
pub spec fn first_of_each(given: [Answer]) -> [Answer] {
  last = given.last() else return []
  earlier = given[..given.size - 1]
  if is_repeat(earlier, last) { first_of_each(earlier) } else { first_of_each(earlier) + [last] }
}

// Whether the kept answers are among the given ones, and each given one repeats a kept one.
pub spec fn say_as_much(kept: [Answer], given: [Answer]) -> Bool {
  (every answer in kept { given.has(answer) }) and every answer in given { is_repeat(kept, answer) }
}

// Whether these are somebody's weights, and that person would give all of these answers.
pub spec fn fits(card: Scorecard, given: [Answer], weights: Weights) -> Bool {
  weights.items.size == card.spans.size
    and weights.has_no_negative()
    and card.matters_to(weights)
    and every answer in given { agrees(card, answer, weights) }
}

// The same, but with the borders too.
pub spec fn nearly_fits(card: Scorecard, given: [Answer], weights: Weights) -> Bool {
  weights.items.size == card.spans.size and weights.has_no_negative() and every answer in given {
    agrees(card, answer, weights) or margin(card, answer.topic, weights) == 0
  }
}

// Whether the weights fit, and are only on a border if all the possible weights are.
pub spec fn is_interior(card: Scorecard, given: [Answer], weights: Weights) -> Bool {
  fits(card, given, weights) and every criterion, weight in weights.items {
    weight > 0 or is_ignored(card, given, criterion)
  }
}

// Whether the answers leave no room for any weight on this criterion.
spec fn is_ignored(card: Scorecard, given: [Answer], criterion: Int) -> Bool {
  0 <= criterion < card.spans.size and every weights: Weights {
    if nearly_fits(card, given, weights) { weights.items[criterion] == 0 }
  }
}

pub spec fn are_consistent(card: Scorecard, given: [Answer]) -> Bool {
  any weights: Weights { fits(card, given, weights) }
}

// Whether someone could give all of these answers, and like the option better than the other.
pub spec fn may_prefer(card: Scorecard, given: [Answer], option: Int, other: Int) -> Bool {
  any weights: Weights {
    fits(card, given, weights) and card.margin(option, other, weights) > 0
  }
}

// Whether two people could give all of these answers, and still disagree on the question.
pub spec fn is_unsettled(card: Scorecard, given: [Answer], question: Question) -> Bool {
  may_prefer(card, given, question.first, question.second)
    and may_prefer(card, given, question.second, question.first)
}

pub spec fn are_limits_of(card: Scorecard, given: [Answer], limits: [Vector]) -> Bool {
  every weights: Weights {
    is_inside(card.spans, limits, weights) == nearly_fits(card, given, weights)
  }
}

// Whether the rival leads the option by at most the bound, at any weights that the answers allow.
pub spec fn bounds_lead(
  card: Scorecard,
  given: [Answer],
  rival: Int,
  option: Int,
  bound: Fraction,
) -> Bool {
  every weights: Weights {
    if nearly_fits(card, given, weights) {
      covers(bound, card.margin(rival, option, weights), vector.product(card.spans, weights))
    }
  }
}
