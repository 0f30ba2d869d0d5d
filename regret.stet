// Helps a person choose among options by asking either-or questions. It recommends the option whose
// worst possible shortfall is smallest, over all the priorities that agree with their answers.

pub module

must only panic explicitly

part proofs/regret

import ./answers {
  are_consistent, are_limits_of, could_go_either_way, fits, is_about, may_prefer, nearly_fits,
}
import ./lp/fraction { covers, no_more }
import ./lp/region { is_inside }
import ./lp/vector { Vector, Weights, as_weights, product }
import ./minimax
import ./rates
import ./scorecard { Scorecard }
import ./skips { has_pair }

pub type Direction = scorecard.Direction
pub type Range = scorecard.Range
pub type Criterion = scorecard.Criterion
pub type Option = scorecard.Option
pub type SetupError = scorecard.SetupError
pub type Question = answers.Question
pub type Gain = scorecard.Gain
pub type TradeOff = answers.TradeOff
pub type Topic = answers.Topic
pub type Choice = answers.Choice
pub type Answer = answers.Answer
pub type Fraction = fraction.Fraction
pub type Rate = rates.Rate

// The recommendation is a position in the list of options. No other option is at least as good on
// every criterion and better on one, even if the answers give that criterion no weight.
//
// The regret is the most by which it could trail the best option, in lowest terms. A regret of 1 is
// the gap between the better and the worse end of every criterion's scale. It can only be more than
// that if a score is outside its criterion's range.
//
// The question sets the recommendation against the rival that could beat it by most, among those
// whose pair with it isn't skipped. It's none once the regret is 0, and not before. So if no such
// rival could beat it, the question is about two other options, and if every unsettled pair is
// skipped, it's the one that would be asked with no skips.
pub data Advice { recommendation: Int, regret: Fraction, question: Question? }

pub type Rejection =
  | unknown_option
  | unknown_criterion
  | negative_amount
  | all_options_tie
  | contradiction

pub Rejection is Shown {
  fn text(self) -> Text {
    match self {
      :unknown_option => "there's no such option"
      :unknown_criterion => "there's no such criterion"
      :negative_amount => "an amount can't be negative"
      :all_options_tie => "all the options tie on that criterion"
      :contradiction => "no priorities agree with that answer and the earlier ones"
    }
  }
}

// The first answer in a list that was rejected, by its position in that list.
pub data ListRejection { position: Size, reason: Rejection }

pub ListRejection is Shown {
  fn text(self) -> Text { "answer {@position} was rejected: {@reason}" }
}

// One person's progress toward one choice. It's a plain value, so keep a copy to undo an answer.
pub type Chooser {
  pub readonly criteria: List<Criterion>,
  pub readonly options: List<Option>,
  pub readonly answers: List<Answer>,
  pub readonly skipped: List<Question>,
  pub readonly advice: Advice,
  card: Scorecard,
}
  claim @card.describes(@criteria, @options)
  claim every answer in @answers { is_about(@card, answer.topic) }
  claim are_consistent(@card, @answers)
  claim every at, pair in @skipped {
    is_about(@card, :options(pair)) and not has_pair(@skipped[..at], pair.first, pair.second)
  }

  claim is_sound(@card, @answers, @advice)
  claim not @card.is_plainly_worse(@advice.recommendation)
  claim asks_best_question(@card, @answers, @skipped, @advice)
  claim answers.central_weights(@card, answers.without_repeats(@answers)) is some(center)
    and wins_ties(@card, @answers, center, @advice.recommendation, @advice.regret)
  // The advice depends on nothing but the public fields, so a choice can be resumed from those.
  claim @card == Scorecard(@criteria, @options)
  claim is_advice_for(@card, answers.without_repeats(@answers), @skipped, @advice)

pub fn Chooser.new(take criteria: List<Criterion>, take options: List<Option>) -> Chooser
    fails SetupError {
  claim fails
    == ((old criteria).is_empty()
      or (old options).is_empty()
      or (old options).any(option => option.scores.size != (old criteria).size)
      or (old criteria).any(each => each.range is some(range) and range.low >= range.high))
  claim if succeeds {
    result.criteria == old criteria and result.options == old options and result.answers.is_empty()
  }

  claim if succeeds { result.skipped.is_empty() }

  card = Scorecard(criteria, options)
  prove fits(card, [], Weights { items: card.spans.map(_ => 1) })  // So the next line can't panic.
  advice = advise(card, [], []) else panic("any weights agree with no answers")
  Chooser { criteria, options, answers: [], skipped: [], advice, card }
}

// Records an answer about any two options, which needn't be those that the advice suggests.
pub fn Chooser.answer(edit self, question: Question, choice: Choice) fails Rejection {
  // Whatever is asked, every answer to it is accepted.
  claim if old @advice.question == question { succeeds }

  answer = Answer { topic: :options(question), choice }
  prove if @advice.question == question { are_consistent(@card, @answers + [answer]) } by {
    answers.open_question_takes_any_answer(@card, @answers, question, choice)
  }

  @record(answer)
}

// Records which of two gains the person would rather have.
pub fn Chooser.answer_trade_off(edit self, trade_off: TradeOff, choice: Choice) fails Rejection {
  @record(Answer { topic: :gains(trade_off), choice })
}

// Records an answer of either kind, and brings the advice up to date. A repeat is recorded, but
// changes no advice.
pub fn Chooser.record(edit self, answer: Answer) fails Rejection {
  spec with_it = old @answers + [answer]

  claim if flaw_in(@card, answer.topic) is some(flaw) {
    fails Rejection(reason) and reason == flaw
  } else if are_consistent(@card, with_it) {
    succeeds
  } else {
    fails :contradiction
  }

  claim if fails { identical(self, old self) }
  claim if succeeds {
    @answers == with_it and @criteria == old @criteria and @options == old @options
  }

  claim @skipped == old @skipped

  // The recommendation's regret never rises.
  claim no_more(@advice.regret, old @advice.regret)

  if flaw_in(@card, answer.topic) is some(reason) { fail reason }
  given = @answers + [answer]
  distinct = answers.without_repeats(given)
  proof answers.repeats_add_no_limit(@card, distinct, given)
  @advice = advise(@card, distinct, @skipped) else fail :contradiction
  proof advice_covers_repeats(@card, distinct, given, @skipped, @advice)
  proof promise_still_holds(@card, @answers, given, old @advice.recommendation, old @advice.regret)
  @answers = given
}

// Records a list of answers, as `record` would one by one, but works out the advice only once. If
// any of them would be rejected, it records none.
pub fn Chooser.answer_all(edit self, list: [Answer]) fails ListRejection {
  claim succeeds
    == (list.all(answer => is_about(@card, answer.topic))
      and are_consistent(@card, old @answers + list))

  // All the answers before the position would be accepted, and that one wouldn't.
  claim if fails ListRejection { position, reason } {
    position < list.size
      and list[..position].all(answer => is_about(@card, answer.topic))
      and are_consistent(@card, old @answers + list[..position])
      and if is_about(@card, list[position].topic) {
        reason is :contradiction and not are_consistent(@card, old @answers + list[..position + 1])
      } else {
        reason == flaw_in(@card, list[position].topic)
      }
  }

  claim if fails { identical(self, old self) }
  claim if succeeds {
    @answers == old @answers + list and @criteria == old @criteria and @options == old @options
  }

  claim @skipped == old @skipped
  claim no_more(@advice.regret, old @advice.regret)

  if list.is_empty() { return }
  valid = list.find_where(answer => not is_about(@card, answer.topic)) else list.size
  given = @answers + list[..valid]
  distinct = answers.without_repeats(given)
  proof answers.repeats_add_no_limit(@card, distinct, given)
  advice = advise(@card, distinct, @skipped) else {
    position = answers.first_contradiction(@card, given, @answers.size) - @answers.size
    fail ListRejection { position, reason: :contradiction }
  }

  if valid < list.size {
    reason = flaw_in(@card, list[valid].topic) else panic("the valid answers end at a flawed one")
    fail ListRejection { position: valid, reason }
  }

  proof advice_covers_repeats(@card, distinct, given, @skipped, advice)
  proof promise_still_holds(@card, @answers, given, @advice.recommendation, @advice.regret)
  @advice = advice
  @answers = given
}

// Passes over a pair of options from now on, whichever is put first. It needn't be the pair that
// the advice suggests. A skip isn't an answer, so it changes no advice but the question.
pub fn Chooser.skip(edit self, pair: Question) fails Rejection {
  spec is_new = not has_pair(old @skipped, pair.first, pair.second)

  claim if is_about(@card, :options(pair)) { succeeds } else { fails :unknown_option }
  claim if succeeds and is_new {
    @skipped == old @skipped + [pair]
  } else {
    identical(self, old self)
  }

  claim @answers == old @answers and @criteria == old @criteria and @options == old @options
  claim @advice.recommendation == old @advice.recommendation
    and @advice.regret == old @advice.regret

  if not is_about(@card, :options(pair)) { fail :unknown_option }
  if @has_skipped(pair) { return }
  skipped = @skipped + [pair]

  // Skipping any other pair leaves the question as it is, so a long list of skips is quick.
  if @advice.question is some(question) and skips.is_same_pair(question, pair) {
    distinct = answers.without_repeats(@answers)
    @advice = advise(@card, distinct, skipped) else panic("the accepted answers are consistent")
    proof advice_covers_repeats(@card, distinct, @answers, skipped, @advice)
  } else {
    proof other_skip_keeps_advice(self, pair, skipped)
  }

  @skipped = skipped
}

// Whether the pair has been skipped, in either order.
pub fn Chooser.has_skipped(self, pair: Question) -> Bool {
  claim result == has_pair(@skipped, pair.first, pair.second)

  skips.is_skipped(@skipped, pair)
}

// Returns the most by which any one option could trail the best, or none if there's no such option.
pub fn Chooser.regret_of(self, option: Int) -> Fraction? {
  claim (result is none) == not (0 <= option < @options.size)
  claim if result is some(regret) {
    is_promise(@card, @answers, option, regret) and is_floor(@card, @answers, option, regret)
  }

  if not @card.has(option) { return none }
  var region = answers.region_of(@card, @answers)
  spec limits = region.limits
  worst = minimax.worst_shortfall(@card, edit region, option)
  regret = worst.peak.height.in_lowest_terms()
  proof promise_from_search(@card, @answers, limits, option, worst.peak.height, regret)
  proof floor_from_search(@card, @answers, limits, option, worst.peak.height, regret)
  regret
}

// Returns the least and the most that a gain of 1 on a criterion could be worth, in units of
// another, to anyone who could have given the answers and cares about that other one.
//
// It's none if either is unknown, if all the options tie on either, or if the answers leave no
// weight for the unit.
pub fn Chooser.rate_of(self, criterion: Int, unit: Int) -> Rate? {
  claim if @card.differs_on(criterion) and @card.differs_on(unit) {
    rates.is_rate(@card, @answers, criterion, unit, result)
  } else {
    result is none
  }

  if not @card.is_contested(criterion) or not @card.is_contested(unit) { return none }

  // Repeats would change no rate, but could make it much slower than an answer.
  distinct = answers.without_repeats(@answers)
  proof answers.repeats_add_no_limit(@card, distinct, @answers)
  rate = rates.rate_of(@card, distinct, criterion, unit)
  proof rates.same_people_same_rate(@card, distinct, @card, @answers, criterion, unit, rate)
  rate
}

// Returns why no answer on this topic could be accepted, or none if one could.
fn flaw_in(card: Scorecard, topic: Topic) -> Rejection? {
  claim (result is none) == is_about(card, topic)
  claim if result is some(reason) {
    reason is not :contradiction and (reason is :unknown_option) == (topic is :options(_))
  }

  if is_about(card, topic) { return none }
  :gains(pair) = topic else return :unknown_option
  gains = [pair.first, pair.second]
  if not gains.all(gain => 0 <= gain.criterion < card.spans.size) { return :unknown_criterion }
  if gains.any(gain => gain.amount < 0) { :negative_amount } else { :all_options_tie }
}

// Returns none if the answers contradict each other.
// allow(slow-guard): It costs little, and every importer would have to prove a `proved require`.
fn advise(card: Scorecard, given: [Answer], skipped: [Question]) -> Advice? {
  require given.all(answer => is_about(card, answer.topic))
  claim (result is not none) == are_consistent(card, given)
  claim if result is some(advice) {
    is_sound(card, given, advice) and asks_best_question(card, given, skipped, advice)
  }

  claim if result is some(advice) {
    answers.central_weights(card, given) is some(center)
      and wins_ties(card, given, center, advice.recommendation, advice.regret)
  }

  claim if result is some(advice) { is_advice_for(card, given, skipped, advice) }

  central_weights = try answers.central_weights(card, given)
  advice = usual_advice(card, given, central_weights)
  usual = advice.question else return advice
  question = skips.next_question(card, given, central_weights, skipped, usual)
  proof question_from_skips(card, given, as_weights(central_weights), skipped, advice, question)
  Advice { ..advice, question }
}

// Returns the advice as it would be with no skips.
// allow(slow-guard): It costs little, and every importer would have to prove a `proved require`.
fn usual_advice(card: Scorecard, given: [Answer], central_weights: Vector) -> Advice {
  spec is_central = answers.is_interior(card, given, as_weights(central_weights))

  require given.all(answer => is_about(card, answer.topic)), central_weights.size == card.spans.size
  claim if is_central {
    is_sound(card, given, result) and asks_top_rival(card, given, result)
  }

  claim if is_central {
    wins_ties(card, given, central_weights, result.recommendation, result.regret)
  }

  var region = answers.region_of(card, given)
  spec limits = region.limits
  worst = minimax.least_regret(card, edit region, central_weights)
  regret = worst.peak.height.in_lowest_terms()
  proof promise_from_search(card, given, limits, worst.option, worst.peak.height, regret)
  prove every option in 0..card.merits.size { is_floor(card, given, option, regret) } by {
    floor_from_search(card, given, limits, option, worst.peak.height, regret)
  }

  prove every option in 0..card.merits.size {
    if is_promise(card, given, option, regret) {
      minimax.is_at_most(card, limits, option, worst.peak.height)
    }
  }

  prove if is_central {
    wins_ties(card, given, central_weights, worst.option, regret)
      and is_undominated(card, given, worst.option)
  } by {
    plainly_worse_is_worth_no_more(card, given, central_weights, worst.option, regret)
    winner_is_undominated(card, given, central_weights, worst.option, regret)
  }

  if regret.is_zero() {
    return Advice { recommendation: worst.option, regret, question: none }
  }

  question = Question { first: worst.option, second: worst.rival }
  prove if is_central {
    may_lead_by(card, given, worst.rival, worst.option, regret)
      and could_go_either_way(card, given, question)
  } by {
    question_from_search(card, given, limits, as_weights(central_weights), worst, regret)
  }

  Advice { recommendation: worst.option, regret, question }
}

// The claims above are written in these terms, and in those at the end of answers.stet and
// skips.stet.

spec fn is_sound(card: Scorecard, given: [Answer], advice: Advice) -> Bool {
  card.has(advice.recommendation)
    and is_promise(card, given, advice.recommendation, advice.regret)
    and (every option in 0..card.merits.size { is_floor(card, given, option, advice.regret) })
    and is_undominated(card, given, advice.recommendation)
    and not card.is_plainly_worse(advice.recommendation)
    and match advice.question {
      some(question) =>
        advice.regret.numerator.value() > 0 and could_go_either_way(card, given, question)
      none => advice.regret.numerator.value() == 0
    }
}

// Whether this is the one advice that these lead to. The skips only choose its question.
spec fn is_advice_for(
  card: Scorecard,
  given: [Answer],
  skipped: [Question],
  advice: Advice,
) -> Bool {
  if not given.all(answer => is_about(card, answer.topic)) { return false }
  center = answers.central_weights(card, given) else return false
  usual = usual_advice(card, given, center)
  advice.recommendation == usual.recommendation
    and advice.regret == usual.regret
    and match usual.question {
      some(first_choice) => advice.question is some(question)
        and skips.is_next(card, given, as_weights(center), skipped, first_choice, question)
      none => advice.question is none
    }
}

// Whether the question passes over the skipped pairs while any other is unsettled, and sets the
// recommendation against the strongest rival that's left, if any could beat it.
spec fn asks_best_question(
  card: Scorecard,
  given: [Answer],
  skipped: [Question],
  advice: Advice,
) -> Bool {
  question = advice.question else return true
  option = advice.recommendation
  is_skipped = has_pair(skipped, question.first, question.second)
  is_skipped == not skips.is_any_pair_left(card, given, skipped)
    and (if skipped.is_empty() or is_skipped { asks_top_rival(card, given, advice) })
    and if skips.is_any_rival_left(card, given, skipped, option) {
      not is_skipped and question.first == option and every other in 0..card.merits.size {
        has_pair(skipped, option, other)
          or skips.leads_as_far(card, given, option, question.second, other)
      }
    }
}

// Whether the question sets the recommendation against a rival that could lead by the whole regret.
spec fn asks_top_rival(card: Scorecard, given: [Answer], advice: Advice) -> Bool {
  if advice.question is some(question) {
    question.first == advice.recommendation
      and may_lead_by(card, given, question.second, question.first, advice.regret)
  }
}

// Whether every option that may be better than this one may also be worse.
spec fn is_undominated(card: Scorecard, given: [Answer], option: Int) -> Bool {
  every other in 0..card.merits.size {
    if may_prefer(card, given, other, option) { may_prefer(card, given, option, other) }
  }
}

// Whether the option wins its tie with every other that has as little regret. One that's plainly
// worse may be listed earlier, but can't be worth more.
spec fn wins_ties(
  card: Scorecard,
  given: [Answer],
  center: Vector,
  option: Int,
  regret: Fraction,
) -> Bool {
  every other in 0..card.merits.size {
    if is_promise(card, given, other, regret) {
      minimax.wins_tie(card, as_weights(center), option, other)
        or (card.is_plainly_worse(other) and card.margin(option, other, as_weights(center)) == 0)
    }
  }
}

// Whether no rival leads the option by more than the regret, at any weights that the answers allow.
spec fn is_promise(card: Scorecard, given: [Answer], option: Int, regret: Fraction) -> Bool {
  every rival in 0..card.merits.size {
    every weights: Weights {
      if nearly_fits(card, given, weights) {
        covers(regret, card.margin(rival, option, weights), product(card.spans, weights))
      }
    }
  }
}

// Whether the rival leads the option by the whole regret, at some weights that the answers allow.
spec fn may_lead_by(
  card: Scorecard,
  given: [Answer],
  rival: Int,
  option: Int,
  regret: Fraction,
) -> Bool {
  any weights: Weights {
    nearly_fits(card, given, weights)
      and not weights.is_zero()
      and card.margin(rival, option, weights) * regret.denominator.value()
        >= regret.numerator.value() * product(card.spans, weights)
  }
}

// Whether nothing less than the regret could be promised of the option.
spec fn is_floor(card: Scorecard, given: [Answer], option: Int, regret: Fraction) -> Bool {
  every bound: Fraction {
    if is_promise(card, given, option, bound) { no_more(regret, bound) }
  }
}
