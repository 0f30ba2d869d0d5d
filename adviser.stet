// Works out the recommendation, its regret and the next question, from the answers and the skips.

part proofs/adviser

import ./answers {
  Answer, Question, are_consistent, are_limits_of, bounds_lead, is_unsettled, fits, is_valid,
  may_prefer, nearly_fits,
}
import ./lp/fraction { Fraction, no_more }
import ./lp/vector { Vector, Weights, as_weights, product }
import ./minimax
import ./scorecard { Scorecard }
import ./skips { has_pair }

// The recommendation is a position in the list of options. No other option is at least as good on
// every criterion and better on one, even if the answers give that criterion no weight.
//
// The regret is the most by which it could trail the best option, in lowest terms. A regret of 1 is
// the gap between the better and the worse end of every criterion's scale. It can only be more than
// that if a score is outside its criterion's range.
//
// The question sets the recommendation against the rival that could beat it by most, among those
// whose pair with it isn't skipped. It's none once the regret is 0, and not before. So if no such
// rival could beat it, the question is about two other options, and if every unsettled pair is
// skipped, it's the one that would be asked with no skips.
pub data Advice { recommendation: Int, regret: Fraction, question: Question? }

// Returns none if an answer isn't valid, or if the answers contradict each other.
pub fn advise(card: Scorecard, given: [Answer], skipped: [Question]) -> Advice? {
  claim (result is not none)
    == (given.all(answer => is_valid(card, answer.topic)) and are_consistent(card, given))
  claim if result is some(advice) {
    is_sound(card, given, advice) and asks_best_question(card, given, skipped, advice)
  }

  claim if result is some(advice) {
    answers.central_weights(card, answers.without_repeats(given)) is some(center)
      and is_tie_winner(card, given, center, advice.recommendation, advice.regret)
  }

  claim if result is some(advice) {
    is_advice_for(card, answers.without_repeats(given), skipped, advice)
  }

  // A repeat would count twice in the central weights, and so could tip a tie.
  distinct = answers.without_repeats(given)
  proof answers.repeats_add_no_limit(card, distinct, given)

  // As a `require`, this would go through all the repeats too.
  if not distinct.all(answer => is_valid(card, answer.topic)) { return none }
  center = try answers.central_weights(card, distinct)
  var advice = advice_ignoring_skips(card, distinct, center)
  if advice.question is some(usual) {
    question = skips.next_question(card, distinct, center, skipped, usual)
    proof question_from_skips(card, distinct, as_weights(center), skipped, advice, question)
    advice.question = question
  }

  proof advice_covers_repeats(card, distinct, given, skipped, advice)
  advice
}

// allow(slow-guard): It costs little, and every importer would have to prove a `proved require`.
fn advice_ignoring_skips(card: Scorecard, given: [Answer], central_weights: Vector) -> Advice {
  spec is_central = answers.is_interior(card, given, as_weights(central_weights))

  require given.all(answer => is_valid(card, answer.topic)), central_weights.size == card.spans.size
  claim if is_central {
    is_sound(card, given, result) and asks_top_rival(card, given, result)
  }

  claim if is_central {
    is_tie_winner(card, given, central_weights, result.recommendation, result.regret)
  }

  var region = answers.region_of(card, given)
  spec limits = region.limits
  worst = minimax.least_regret(card, edit region, central_weights)
  regret = worst.peak.height.in_lowest_terms()
  proof promise_from_search(card, given, limits, worst.option, worst.peak.height, regret)
  prove every option in 0..card.merits.size { is_floor(card, given, option, regret) } by {
    floor_from_search(card, given, limits, option, worst.peak.height, regret)
  }

  prove every option in 0..card.merits.size {
    if is_promise(card, given, option, regret) {
      minimax.is_at_most(card, limits, option, worst.peak.height)
    }
  }

  prove if is_central {
    is_tie_winner(card, given, central_weights, worst.option, regret)
      and is_undominated(card, given, worst.option)
  } by {
    plainly_worse_is_worth_no_more(card, given, central_weights, worst.option, regret)
    winner_is_undominated(card, given, central_weights, worst.option, regret)
  }

  if regret.is_zero() {
    return Advice { recommendation: worst.option, regret, question: none }
  }

  question = Question { first: worst.option, second: worst.rival }
  prove if is_central {
    may_lead_by(card, given, worst.rival, worst.option, regret)
      and is_unsettled(card, given, question)
  } by {
    question_from_search(card, given, limits, as_weights(central_weights), worst, regret)
  }

  Advice { recommendation: worst.option, regret, question }
}

// Returns the most by which the option could trail the best.
// allow(slow-guard): It goes through the answers anyway.
pub fn regret_of(card: Scorecard, given: [Answer], option: Int) -> Fraction {
  require card.has(option), given.all(answer => is_valid(card, answer.topic))
  claim is_promise(card, given, option, result) and is_floor(card, given, option, result)

  var region = answers.region_of(card, given)
  spec limits = region.limits
  worst = minimax.worst_shortfall(card, edit region, option)
  regret = worst.peak.height.in_lowest_terms()
  proof promise_from_search(card, given, limits, option, worst.peak.height, regret)
  proof floor_from_search(card, given, limits, option, worst.peak.height, regret)
  regret
}

// The claims here and in regret.stet are written in these terms, and in those at the end of
// answers.stet and skips.stet.

// Whether the regret is the least that could be promised, no other option is plainly or surely
// better, and there's an unsettled question exactly when there's regret.
pub spec fn is_sound(card: Scorecard, given: [Answer], advice: Advice) -> Bool {
  card.has(advice.recommendation)
    and is_promise(card, given, advice.recommendation, advice.regret)
    and (every option in 0..card.merits.size { is_floor(card, given, option, advice.regret) })
    and is_undominated(card, given, advice.recommendation)
    and not card.is_plainly_worse(advice.recommendation)
    and match advice.question {
      some(question) => advice.regret.numerator.value() > 0 and is_unsettled(card, given, question)
      none => advice.regret.numerator.value() == 0
    }
}

// Whether this is the one advice that these lead to. The skips only choose its question.
pub spec fn is_advice_for(
  card: Scorecard,
  given: [Answer],
  skipped: [Question],
  advice: Advice,
) -> Bool {
  if not given.all(answer => is_valid(card, answer.topic)) { return false }
  center = answers.central_weights(card, given) else return false
  usual = advice_ignoring_skips(card, given, center)
  advice.recommendation == usual.recommendation
    and advice.regret == usual.regret
    and match usual.question {
      some(first_choice) => advice.question is some(question)
        and skips.is_next(card, given, as_weights(center), skipped, first_choice, question)
      none => advice.question is none
    }
}

// Whether the question passes over the skipped pairs while any other is unsettled, and sets the
// recommendation against the strongest rival that isn't skipped, if any could beat it.
pub spec fn asks_best_question(
  card: Scorecard,
  given: [Answer],
  skipped: [Question],
  advice: Advice,
) -> Bool {
  question = advice.question else return true
  option = advice.recommendation
  is_skipped = has_pair(skipped, question.first, question.second)
  is_skipped == not skips.has_askable_pair(card, given, skipped)
    and (if skipped.is_empty() or is_skipped { asks_top_rival(card, given, advice) })
    and if skips.has_askable_rival(card, given, skipped, option) {
      not is_skipped and question.first == option and every other in 0..card.merits.size {
        has_pair(skipped, option, other)
          or skips.leads_as_far(card, given, option, question.second, other)
      }
    }
}

// Whether the question sets the recommendation against a rival that could lead by the whole regret.
spec fn asks_top_rival(card: Scorecard, given: [Answer], advice: Advice) -> Bool {
  if advice.question is some(question) {
    question.first == advice.recommendation
      and may_lead_by(card, given, question.second, question.first, advice.regret)
  }
}

// Whether every option that may be better than this one may also be worse.
spec fn is_undominated(card: Scorecard, given: [Answer], option: Int) -> Bool {
  every other in 0..card.merits.size {
    if may_prefer(card, given, other, option) { may_prefer(card, given, option, other) }
  }
}

// Whether the option ranks as high as every other that has as little regret. One that's plainly
// worse may be listed earlier, but can't be worth more.
pub spec fn is_tie_winner(
  card: Scorecard,
  given: [Answer],
  center: Vector,
  option: Int,
  regret: Fraction,
) -> Bool {
  every other in 0..card.merits.size {
    if is_promise(card, given, other, regret) {
      minimax.ranks_as_high(card, as_weights(center), option, other)
        or (card.is_plainly_worse(other) and card.margin(option, other, as_weights(center)) == 0)
    }
  }
}

// Whether no rival leads the option by more than the regret, at any weights that the answers allow.
pub spec fn is_promise(card: Scorecard, given: [Answer], option: Int, regret: Fraction) -> Bool {
  every rival in 0..card.merits.size { bounds_lead(card, given, rival, option, regret) }
}

// Whether the rival leads the option by the whole regret, at some weights that the answers allow.
spec fn may_lead_by(
  card: Scorecard,
  given: [Answer],
  rival: Int,
  option: Int,
  regret: Fraction,
) -> Bool {
  any weights: Weights {
    nearly_fits(card, given, weights)
      and not weights.is_zero()
      and card.margin(rival, option, weights) * regret.denominator.value()
        >= regret.numerator.value() * product(card.spans, weights)
  }
}

// Whether nothing less than the regret could be promised of the option.
pub spec fn is_floor(card: Scorecard, given: [Answer], option: Int, regret: Fraction) -> Bool {
  every bound: Fraction {
    if is_promise(card, given, option, bound) { no_more(regret, bound) }
  }
}
