// Helps a person choose among options by asking either-or questions. It recommends the option whose
// worst possible shortfall is smallest, over all the priorities that agree with their answers.

pub module

import ./answers
import ./lp/fraction
import ./lp/vector { Vector }
import ./minimax
import ./scorecard { Scorecard }

pub type Direction = scorecard.Direction
pub type Criterion = scorecard.Criterion
pub type Option = scorecard.Option
pub type SetupError = scorecard.SetupError
pub type Question = answers.Question
pub type Choice = answers.Choice
pub type Answer = answers.Answer
pub type Fraction = fraction.Fraction

// The recommendation is a position in the list of options.
//
// The regret is the most by which it could trail the best option, in lowest terms. It runs from 0
// to 1, where 1 is the gap between being best and being worst on every criterion.
//
// The question sets the recommendation against the rival that could beat it by most. It's none once
// the regret is 0.
pub data Advice { recommendation: Int, regret: Fraction, question: Question? }

pub type Rejection = unknown_option | contradiction

pub Rejection is Shown {
  fn text(self) -> Text {
    match self {
      :unknown_option => "there's no such option"
      :contradiction => "no priorities agree with that answer and the earlier ones"
    }
  }
}

// One person's progress toward one choice. It's a plain value, so keep a copy to undo an answer.
pub type Chooser {
  pub readonly criteria: List<Criterion>,
  pub readonly options: List<Option>,
  pub readonly answers: List<Answer>,
  pub readonly advice: Advice,
  card: Scorecard,
}

pub fn Chooser.new(take criteria: List<Criterion>, take options: List<Option>) -> Chooser
    fails SetupError {
  card = Scorecard(criteria, options)
  weights = answers.central_weights(card, []) else panic("any weights agree with no answers")
  Chooser { criteria, options, answers: [], advice: advise(card, [], weights), card }
}

// Records an answer, and brings the advice up to date. The question can be about any two options,
// and needn't be the one that the advice suggests.
pub fn Chooser.answer(edit self, question: Question, choice: Choice) fails Rejection {
  if not answers.is_about(@card, question) { fail :unknown_option }
  given = @answers + [Answer { question, choice }]
  weights = answers.central_weights(@card, given) else fail :contradiction
  @advice = advise(@card, given, weights)
  @answers = given
}

// Returns the most by which any one option could trail the best, or none if there's no such option.
pub fn Chooser.regret_of(self, option: Int) -> Fraction? {
  if not @card.has(option) { return none }
  var region = answers.region_of(@card, @answers)
  minimax.worst_shortfall(@card, edit region, option).peak.height.in_lowest_terms()
}

fn advise(card: Scorecard, given: [Answer], central_weights: Vector) -> Advice {
  var region = answers.region_of(card, given)
  worst = minimax.least_regret(card, edit region, central_weights)
  regret = worst.peak.height.in_lowest_terms()
  if regret.is_zero() {
    return Advice { recommendation: worst.option, regret, question: none }
  }

  // The rival may be better, as the regret is positive. The recommendation may be better too, or
  // else the rival would have no more regret, and would have won the tie.
  question = Question { first: worst.option, second: worst.rival }
  if not answers.is_open(card, given, question) { panic("the question's answer is already known") }
  Advice { recommendation: worst.option, regret, question }
}
