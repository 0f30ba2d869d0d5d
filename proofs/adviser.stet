// The steps from what the searches find to what the advice claims.

part of adviser

// More answers only take weights away.
pub proof fn promise_still_holds(
  card: Scorecard,
  before: [Answer],
  after: [Answer],
  option: Int,
  regret: Fraction,
) {
  require is_promise(card, before, option, regret), every answer in before { after.has(answer) }
  claim is_promise(card, after, option, regret)

  prove every weights: Weights {
    if nearly_fits(card, after, weights) { nearly_fits(card, before, weights) }
  }
}

// Advice that's right without the repeats is right with them.
proof fn advice_covers_repeats(
  card: Scorecard,
  distinct: [Answer],
  given: [Answer],
  skipped: [Question],
  advice: Advice,
) {
  require answers.say_as_much(distinct, given), is_sound(card, distinct, advice)
  require asks_best_question(card, distinct, skipped, advice)
  claim is_sound(card, given, advice) and asks_best_question(card, given, skipped, advice)
  claim every option: Int {
    is_promise(card, distinct, option, advice.regret)
      == is_promise(card, given, option, advice.regret)
  }

  answers.repeats_add_no_limit(card, distinct, given)
  prove every option: Int {
    every bound: Fraction {
      is_promise(card, distinct, option, bound) == is_promise(card, given, option, bound)
    }
  }

  prove every option: Int {
    every other: Int {
      may_prefer(card, distinct, option, other) == may_prefer(card, given, option, other)
    }
  }

  prove every rival: Int {
    every other: Int {
      skips.leads_as_far(card, distinct, advice.recommendation, rival, other)
        == skips.leads_as_far(card, given, advice.recommendation, rival, other)
    }
  }
}

proof fn promise_from_search(
  card: Scorecard,
  given: [Answer],
  limits: [Vector],
  option: Int,
  found: Fraction,
  regret: Fraction,
) {
  require are_limits_of(card, given, limits),
    minimax.is_at_most(card, limits, option, found),
    no_more(found, regret)
  claim is_promise(card, given, option, regret)
}

proof fn floor_from_search(
  card: Scorecard,
  given: [Answer],
  limits: [Vector],
  option: Int,
  found: Fraction,
  regret: Fraction,
) {
  require are_limits_of(card, given, limits),
    minimax.is_at_least(card, limits, option, found),
    no_more(regret, found)
  claim is_floor(card, given, option, regret)

  prove every bound: Fraction {
    if is_promise(card, given, option, bound) { minimax.is_at_most(card, limits, option, bound) }
  }
}

// Starts at the option, and moves to each of the first `count` that's as good as where it is.
spec fn climb(card: Scorecard, option: Int, count: Int) -> Int {
  claim if 0 <= option < card.merits.size {
    card.is_as_good(result, option) and every other in 0..count {
      if card.is_as_good(other, result) { card.is_as_good(result, other) }
    }
  }

  if count <= 0 { return option }
  top = climb(card, option, count - 1)
  if card.is_as_good(count - 1, top) { count - 1 } else { top }
}

// A plainly worse option is behind one that isn't. That one has as little regret and is worth as
// much, and it lost the tie.
proof fn plainly_worse_is_worth_no_more(
  card: Scorecard,
  given: [Answer],
  center: Vector,
  option: Int,
  regret: Fraction,
) {
  require 0 <= option < card.merits.size, fits(card, given, as_weights(center))
  require every other in 0..card.merits.size {
    if is_promise(card, given, other, regret) and not card.is_plainly_worse(other) {
      minimax.ranks_as_high(card, as_weights(center), option, other)
    }
  }

  claim is_tie_winner(card, given, center, option, regret)

  prove every other in 0..card.merits.size {
    if is_promise(card, given, other, regret) {
      card.margin(option, other, as_weights(center)) >= 0
    }
  } by {
    top = climb(card, other, card.merits.size)
    prove every weights: Weights {
      if nearly_fits(card, given, weights) { card.margin(top, other, weights) >= 0 }
    } by {
      // The top is as good on every criterion, and no weight is negative.
      vector.product_of_larger(card.merits[top], card.merits[other], weights)
    }

    prove is_promise(card, given, top, regret)
  }
}

// Another option either has more regret, and so trails somewhere, or has lost the tie at the
// center.
proof fn winner_is_undominated(
  card: Scorecard,
  given: [Answer],
  center: Vector,
  option: Int,
  regret: Fraction,
) {
  require 0 <= option < card.merits.size, answers.is_interior(card, given, as_weights(center))
  require is_promise(card, given, option, regret),
    is_tie_winner(card, given, center, option, regret)
  claim is_undominated(card, given, option)

  prove every other in 0..card.merits.size {
    if may_prefer(card, given, other, option) { may_prefer(card, given, option, other) }
  } by {
    prove every weights: Weights {
      if nearly_fits(card, given, weights) and card.margin(option, other, weights) > 0 {
        may_prefer(card, given, option, other)
      }
    } by {
      answers.lead_on_border(card, given, as_weights(center), weights, option, other)
    }

    prove may_prefer(card, given, option, other) or is_promise(card, given, other, regret)
    prove every weights: Weights {
      if is_promise(card, given, other, regret)
          and fits(card, given, weights)
          and card.margin(other, option, weights) > 0 {
        may_prefer(card, given, option, other)
      }
    } by {
      answers.lead_past_center(card, given, as_weights(center), weights, option, other)
    }
  }
}

// The rival may be better, as the regret is positive. So the recommendation may be better too.
proof fn question_from_search(
  card: Scorecard,
  given: [Answer],
  limits: [Vector],
  center: Weights,
  worst: minimax.Shortfall,
  regret: Fraction,
) {
  require are_limits_of(card, given, limits), fits(card, given, center)
  require worst.is_real(card, limits), is_undominated(card, given, worst.option)
  require no_more(regret, worst.peak.height), regret.numerator.value() > 0
  claim may_lead_by(card, given, worst.rival, worst.option, regret)
  claim is_unsettled(card, given, Question { first: worst.option, second: worst.rival })

  border = as_weights(worst.peak.weights)
  answers.lead_on_border(card, given, center, border, worst.rival, worst.option)
}

// Any rival that may be better than the recommendation may be worse too, so its pair is unsettled.
proof fn question_from_skips(
  card: Scorecard,
  given: [Answer],
  center: Weights,
  skipped: [Question],
  advice: Advice,
  question: Question,
) {
  spec asked = Advice { ..advice, question }

  require is_sound(card, given, advice), asks_top_rival(card, given, advice)
  require advice.question is some(usual)
    and skips.is_next(card, given, center, skipped, usual, question)

  claim is_sound(card, given, asked) and asks_best_question(card, given, skipped, asked)

  if advice.question is some(usual) {
    prove every weights: Weights {
      if nearly_fits(card, given, weights) and not weights.is_zero() {
        product(card.spans, weights) > 0
      }
    }

    prove every bound: Fraction {
      if bounds_lead(card, given, usual.second, usual.first, bound) {
        no_more(advice.regret, bound)
      }
    }

    prove every other in 0..card.merits.size {
      skips.leads_as_far(card, given, usual.first, usual.second, other)
    }
  }
}
