// Helps a person choose among options by asking either-or questions. It recommends the option whose
// worst possible shortfall is smallest, over all the priorities that agree with their answers.

pub module

must only panic explicitly

part laws, proofs/regret

import ./adviser {
  asks_best_question, is_advice_for, is_floor, is_promise, is_sound, is_tie_winner,
}
import ./answers { are_consistent, fits, flaw_in, is_valid, nearly_fits }
import ./lp/fraction { covers, no_more }
import ./lp/vector { Weights, product }
import ./rates
import ./scorecard { Scorecard }
import ./skips { has_pair }

pub type Direction = scorecard.Direction
pub type Range = scorecard.Range
pub type Criterion = scorecard.Criterion
pub type Option = scorecard.Option
pub type SetupError = scorecard.SetupError
pub type Question = answers.Question
pub type Gain = scorecard.Gain
pub type TradeOff = answers.TradeOff
pub type Topic = answers.Topic
pub type Choice = answers.Choice
pub type Answer = answers.Answer
pub type Rejection = answers.Rejection
pub type Fraction = fraction.Fraction
pub type Rate = rates.Rate
pub type Advice = adviser.Advice

// The first answer in a list that was rejected, by its position in that list.
pub data ListRejection { position: Size, reason: Rejection }

pub ListRejection is Shown {
  fn text(self) -> Text { "answer {@position} was rejected: {@reason}" }
}

// One person's progress toward one choice. It's a plain value, so keep a copy to undo an answer.
pub type Chooser {
  pub readonly criteria: List<Criterion>,
  pub readonly options: List<Option>,
  pub readonly answers: List<Answer>,
  pub readonly skipped: List<Question>,
  pub readonly advice: Advice,
  card: Scorecard,
}
  claim @card.describes(@criteria, @options)
  claim every answer in @answers { is_valid(@card, answer.topic) }
  claim are_consistent(@card, @answers)
  claim every at, pair in @skipped {
    is_valid(@card, :options(pair)) and not has_pair(@skipped[..at], pair.first, pair.second)
  }

  claim is_sound(@card, @answers, @advice)
  claim asks_best_question(@card, @answers, @skipped, @advice)
  claim answers.central_weights(@card, answers.without_repeats(@answers)) is some(center)
    and is_tie_winner(@card, @answers, center, @advice.recommendation, @advice.regret)
  // The advice depends on nothing but the public fields, so a choice can be resumed from those.
  claim @card == Scorecard(@criteria, @options)
  claim is_advice_for(@card, answers.without_repeats(@answers), @skipped, @advice)

pub fn Chooser.new(take criteria: List<Criterion>, take options: List<Option>) -> Chooser
    fails SetupError {
  claim fails
    == ((old criteria).is_empty()
      or (old options).is_empty()
      or (old options).any(option => option.scores.size != (old criteria).size)
      or (old criteria).any(each => each.range is some(range) and range.low >= range.high))
  claim if succeeds {
    result.criteria == old criteria and result.options == old options and result.answers.is_empty()
  }

  claim if succeeds { result.skipped.is_empty() }

  card = Scorecard(criteria, options)
  prove fits(card, [], Weights { items: card.spans.map(_ => 1) })  // So the next line can't panic.
  advice = adviser.advise(card, [], []) else panic("any weights agree with no answers")
  Chooser { criteria, options, answers: [], skipped: [], advice, card }
}

// Records an answer about any two options, which needn't be those that the advice suggests.
pub fn Chooser.answer(edit self, question: Question, choice: Choice) fails Rejection {
  // Whatever is asked, every answer to it is accepted.
  claim if old @advice.question == question { succeeds }

  answer = Answer { topic: :options(question), choice }
  prove if @advice.question == question { are_consistent(@card, @answers + [answer]) } by {
    answers.unsettled_pair_takes_any_answer(@card, @answers, question, choice)
  }

  @record(answer)
}

// Records which of two gains the person would rather have.
pub fn Chooser.answer_trade_off(edit self, trade_off: TradeOff, choice: Choice) fails Rejection {
  @record(Answer { topic: :gains(trade_off), choice })
}

// Records an answer of either kind, and brings the advice up to date. A repeat is recorded, but
// changes no advice.
pub fn Chooser.record(edit self, answer: Answer) fails Rejection {
  spec with_it = old @answers + [answer]

  claim if flaw_in(@card, answer.topic) is some(flaw) {
    fails Rejection(reason) and reason == flaw
  } else if are_consistent(@card, with_it) {
    succeeds
  } else {
    fails :contradiction
  }

  claim if fails { identical(self, old self) }
  claim if succeeds {
    @answers == with_it and @criteria == old @criteria and @options == old @options
  }

  claim @skipped == old @skipped

  // The recommendation's regret never rises.
  claim no_more(@advice.regret, old @advice.regret)

  if flaw_in(@card, answer.topic) is some(reason) { fail reason }
  given = @answers + [answer]
  @advice = adviser.advise(@card, given, @skipped) else fail :contradiction
  proof adviser.promise_still_holds(
    @card,
    @answers,
    given,
    old @advice.recommendation,
    old @advice.regret,
  )
  @answers = given
}

// Records a list of answers, as `record` would one by one, but works out the advice only once. If
// any of them would be rejected, it records none.
pub fn Chooser.answer_all(edit self, list: [Answer]) fails ListRejection {
  claim succeeds
    == (list.all(answer => is_valid(@card, answer.topic))
      and are_consistent(@card, old @answers + list))

  // All the answers before the position would be accepted, and that one wouldn't.
  claim if fails ListRejection { position, reason } {
    position < list.size
      and list[..position].all(answer => is_valid(@card, answer.topic))
      and are_consistent(@card, old @answers + list[..position])
      and if is_valid(@card, list[position].topic) {
        reason is :contradiction and not are_consistent(@card, old @answers + list[..position + 1])
      } else {
        reason == flaw_in(@card, list[position].topic)
      }
  }

  claim if fails { identical(self, old self) }
  claim if succeeds {
    @answers == old @answers + list and @criteria == old @criteria and @options == old @options
  }

  claim @skipped == old @skipped
  claim no_more(@advice.regret, old @advice.regret)

  if list.is_empty() { return }
  valid = list.find_where(answer => not is_valid(@card, answer.topic)) else list.size
  given = @answers + list[..valid]
  advice = adviser.advise(@card, given, @skipped) else {
    position = answers.first_contradiction(@card, given, @answers.size) - @answers.size
    fail ListRejection { position, reason: :contradiction }
  }

  if valid < list.size {
    reason = flaw_in(@card, list[valid].topic) else panic("the valid answers end at a flawed one")
    fail ListRejection { position: valid, reason }
  }

  proof adviser.promise_still_holds(@card, @answers, given, @advice.recommendation, @advice.regret)
  @advice = advice
  @answers = given
}

// Passes over a pair of options from now on, whichever is put first. It needn't be the pair that
// the advice suggests. A skip isn't an answer, so it changes no advice but the question.
pub fn Chooser.skip(edit self, pair: Question) fails Rejection {
  spec is_new = not has_pair(old @skipped, pair.first, pair.second)

  claim if is_valid(@card, :options(pair)) { succeeds } else { fails :unknown_option }
  claim if succeeds and is_new {
    @skipped == old @skipped + [pair]
  } else {
    identical(self, old self)
  }

  claim @answers == old @answers and @criteria == old @criteria and @options == old @options
  claim @advice.recommendation == old @advice.recommendation
    and @advice.regret == old @advice.regret

  if flaw_in(@card, :options(pair)) is some(reason) { fail reason }
  if @has_skipped(pair) { return }
  skipped = @skipped + [pair]

  // Skipping any other pair leaves the question as it is, so a long list of skips is quick.
  if @advice.question is some(question) and skips.is_same_pair(question, pair) {
    @advice =
      adviser.advise(@card, @answers, skipped) else panic("the accepted answers are consistent")
  } else {
    proof other_skip_keeps_advice(self, pair, skipped)
  }

  @skipped = skipped
}

// Whether the pair has been skipped, in either order.
pub fn Chooser.has_skipped(self, pair: Question) -> Bool {
  claim result == has_pair(@skipped, pair.first, pair.second)

  skips.is_skipped(@skipped, pair)
}

// Returns the most by which any one option could trail the best, or none if there's no such option.
pub fn Chooser.regret_of(self, option: Int) -> Fraction? {
  claim (result is none) == not (0 <= option < @options.size)
  claim if result is some(regret) {
    is_promise(@card, @answers, option, regret) and is_floor(@card, @answers, option, regret)
  }

  if not @card.has(option) { return none }

  // Repeats change no regret, so they stay in. Finding them compares the answers pair by pair,
  // which on a long list can take many times as long as the rest of this call.
  adviser.regret_of(@card, @answers, option)
}

// Returns the least and the most that a gain of 1 on a criterion could be worth, in units of
// another, to anyone who could have given the answers and cares about that other one.
//
// It's none if either is unknown, if all the options tie on either, or if the answers leave no
// weight for the unit.
pub fn Chooser.rate_of(self, criterion: Int, unit: Int) -> Rate? {
  claim if @card.differs_on(criterion) and @card.differs_on(unit) {
    rates.is_rate(@card, @answers, criterion, unit, result)
  } else {
    result is none
  }

  if not @card.is_contested(criterion) or not @card.is_contested(unit) { return none }

  // Repeats change no rate either. But a rate mustn't take longer than an answer, which drops them.
  distinct = answers.without_repeats(@answers)
  proof answers.repeats_add_no_limit(@card, distinct, @answers)
  rate = rates.rate_of(@card, distinct, criterion, unit)
  proof rates.same_people_same_rate(@card, distinct, @card, @answers, criterion, unit, rate)
  rate
}
