// The steps from what the search finds to what the Chooser claims, and what follows from those
// claims.

part of regret

// Nobody who has answered every question truthfully is left with a worse option than they could
// have had.
internal proof fn finished_means_best(chooser: Chooser, weights: Weights, other: Int) {
  require chooser.advice.question is none, 0 <= other < chooser.options.size
  require fits(chooser.card, chooser.answers, weights)
  claim chooser.card.margin(chooser.advice.recommendation, other, weights) >= 0

  prove nearly_fits(chooser.card, chooser.answers, weights)
  prove covers(
    chooser.advice.regret,
    chooser.card.margin(other, chooser.advice.recommendation, weights),
    product(chooser.card.spans, weights),
  )
}

// Nobody is asked about two options that they've already compared, in either order.
pub proof fn nothing_is_asked_twice(chooser: Chooser) {
  claim if chooser.advice.question is some(next) {
    every answer in chooser.answers {
      answer.topic != :options(next)
        and answer.topic != :options(Question { first: next.second, second: next.first })
    }
  }
}

// Whatever they've answered, nobody is recommended an option that another beats on every criterion
// where there's a choice.
internal proof fn outclassed_is_never_recommended(chooser: Chooser, other: Int) {
  claim not chooser.card.outclasses(other, chooser.advice.recommendation)

  if chooser.card.outclasses(other, chooser.advice.recommendation) {
    answers.outclassed_always_trails(
      chooser.card, chooser.answers, other, chooser.advice.recommendation,
    )
  }
}

// No later answer in a list can mend a contradiction.
internal proof fn contradiction_lasts(chooser: Chooser, list: [Answer]) {
  claim every more in 0..=list.size {
    every fewer in 0..=more {
      if are_consistent(chooser.card, chooser.answers + list[..more]) {
        are_consistent(chooser.card, chooser.answers + list[..fewer])
      }
    }
  }
}

internal proof fn repeat_is_left_out(chooser: Chooser, again: Answer, later: [Answer]) {
  spec once = chooser.answers + later
  spec twice = chooser.answers + [again] + later

  require answers.is_repeat(chooser.answers, again)

  claim is_about(chooser.card, again.topic)
  claim are_consistent(chooser.card, twice) == are_consistent(chooser.card, once)
  claim answers.first_of_each(twice) == answers.first_of_each(once)

  answers.repeat_is_valid(chooser.card, chooser.answers, again)
  answers.repeats_add_no_limit(chooser.card, once, twice)
  answers.repeat_is_never_first(chooser.answers, again, later)
}

// A range only changes a span, and whether weights fit depends only on the merits.
internal proof fn ranges_add_no_limit(a: Chooser, b: Chooser, given: [Answer]) {
  require a.options == b.options, a.criteria.size == b.criteria.size
  require every at, criterion in a.criteria { criterion.better == b.criteria[at].better }
  claim are_consistent(a.card, given) == are_consistent(b.card, given)
  claim every weights: Weights { fits(a.card, given, weights) == fits(b.card, given, weights) }
  claim every criterion: Int { a.card.differs_on(criterion) == b.card.differs_on(criterion) }

  prove every option in 0..a.options.size {
    every weights: Weights {
      if weights.items.size == a.criteria.size {
        product(a.card.merits[option], weights) == product(b.card.merits[option], weights)
      }
    }
  } by {
    vector.product_is_linear(
      a.card.merits[option],
      1,
      b.card.merits[option],
      0,
      b.card.merits[option],
      weights,
    )
  }

  prove every option in 0..a.options.size {
    every criterion in 0..a.criteria.size {
      a.card.merits[option][criterion].value() == b.card.merits[option][criterion].value()
    }
  }

  prove every criterion: Int { a.card.differs_on(criterion) == b.card.differs_on(criterion) }
  prove every weights: Weights { fits(a.card, given, weights) == fits(b.card, given, weights) }
}

internal proof fn ranges_keep_rate(
  a: Chooser,
  b: Chooser,
  criterion: Int,
  unit: Int,
  found: Rate?,
) {
  require a.options == b.options, a.answers == b.answers, a.criteria.size == b.criteria.size
  require every at, each in a.criteria { each.better == b.criteria[at].better }
  claim every at: Int { a.card.differs_on(at) == b.card.differs_on(at) }
  claim if rates.is_rate(a.card, a.answers, criterion, unit, found) {
    rates.is_rate(b.card, b.answers, criterion, unit, found)
  }

  ranges_add_no_limit(a, b, a.answers)
}

// More answers only take weights away.
proof fn promise_still_holds(
  card: Scorecard,
  before: [Answer],
  after: [Answer],
  option: Int,
  regret: Fraction,
) {
  require is_promise(card, before, option, regret), every answer in before { after.has(answer) }
  claim is_promise(card, after, option, regret)

  prove every weights: Weights {
    if nearly_fits(card, after, weights) { nearly_fits(card, before, weights) }
  }
}

// Advice that's right without the repeats is right with them.
proof fn advice_covers_repeats(
  card: Scorecard,
  distinct: [Answer],
  given: [Answer],
  skipped: [Question],
  advice: Advice,
) {
  require answers.say_as_much(distinct, given), is_sound(card, distinct, advice)
  require asks_best_question(card, distinct, skipped, advice)
  claim is_sound(card, given, advice) and asks_best_question(card, given, skipped, advice)
  claim every option: Int {
    is_promise(card, distinct, option, advice.regret)
      == is_promise(card, given, option, advice.regret)
  }

  answers.repeats_add_no_limit(card, distinct, given)
  prove every option: Int {
    every bound: Fraction {
      is_promise(card, distinct, option, bound) == is_promise(card, given, option, bound)
    }
  }

  prove every option: Int {
    every other: Int {
      may_prefer(card, distinct, option, other) == may_prefer(card, given, option, other)
    }
  }

  prove every rival: Int {
    every other: Int {
      skips.leads_as_far(card, distinct, advice.recommendation, rival, other)
        == skips.leads_as_far(card, given, advice.recommendation, rival, other)
    }
  }
}

proof fn promise_from_search(
  card: Scorecard,
  given: [Answer],
  limits: [Vector],
  option: Int,
  found: Fraction,
  regret: Fraction,
) {
  require are_limits_of(card, given, limits),
    minimax.is_at_most(card, limits, option, found),
    no_more(found, regret)
  claim is_promise(card, given, option, regret)
}

proof fn floor_from_search(
  card: Scorecard,
  given: [Answer],
  limits: [Vector],
  option: Int,
  found: Fraction,
  regret: Fraction,
) {
  require are_limits_of(card, given, limits),
    minimax.is_at_least(card, limits, option, found),
    no_more(regret, found)
  claim is_floor(card, given, option, regret)

  prove every bound: Fraction {
    if is_promise(card, given, option, bound) { minimax.is_at_most(card, limits, option, bound) }
  }
}

// Starts at the option, and moves to each of the first `count` that's as good as where it is.
spec fn climb(card: Scorecard, option: Int, count: Int) -> Int {
  claim if 0 <= option < card.merits.size {
    card.is_as_good(result, option) and every other in 0..count {
      if card.is_as_good(other, result) { card.is_as_good(result, other) }
    }
  }

  if count <= 0 { return option }
  top = climb(card, option, count - 1)
  if card.is_as_good(count - 1, top) { count - 1 } else { top }
}

// A plainly worse option is behind one that isn't. That one has as little regret and is worth as
// much, and it lost the tie.
proof fn plainly_worse_is_worth_no_more(
  card: Scorecard,
  given: [Answer],
  center: Vector,
  option: Int,
  regret: Fraction,
) {
  require 0 <= option < card.merits.size, fits(card, given, as_weights(center))
  require every other in 0..card.merits.size {
    if is_promise(card, given, other, regret) and not card.is_plainly_worse(other) {
      minimax.wins_tie(card, as_weights(center), option, other)
    }
  }

  claim wins_ties(card, given, center, option, regret)

  prove every other in 0..card.merits.size {
    if is_promise(card, given, other, regret) {
      card.margin(option, other, as_weights(center)) >= 0
    }
  } by {
    top = climb(card, other, card.merits.size)
    prove every weights: Weights {
      if nearly_fits(card, given, weights) { card.margin(top, other, weights) >= 0 }
    } by {
      vector.product_of_larger(card.merits[top], card.merits[other], weights)
    }

    prove is_promise(card, given, top, regret)
  }
}

// Another option either has more regret, and so trails somewhere, or has lost the tie at the
// center.
proof fn winner_is_undominated(
  card: Scorecard,
  given: [Answer],
  center: Vector,
  option: Int,
  regret: Fraction,
) {
  require 0 <= option < card.merits.size, answers.is_interior(card, given, as_weights(center))
  require is_promise(card, given, option, regret), wins_ties(card, given, center, option, regret)
  claim is_undominated(card, given, option)

  prove every other in 0..card.merits.size {
    if may_prefer(card, given, other, option) { may_prefer(card, given, option, other) }
  } by {
    prove every weights: Weights {
      if nearly_fits(card, given, weights) and card.margin(option, other, weights) > 0 {
        may_prefer(card, given, option, other)
      }
    } by {
      answers.lead_on_border(card, given, as_weights(center), weights, option, other)
    }

    prove may_prefer(card, given, option, other) or is_promise(card, given, other, regret)
    prove every weights: Weights {
      if is_promise(card, given, other, regret)
          and fits(card, given, weights)
          and card.margin(other, option, weights) > 0 {
        may_prefer(card, given, option, other)
      }
    } by {
      answers.lead_past_center(card, given, as_weights(center), weights, option, other)
    }
  }
}

// The rival may be better, as the regret is positive. So the recommendation may be better too.
proof fn question_from_search(
  card: Scorecard,
  given: [Answer],
  limits: [Vector],
  center: Weights,
  worst: minimax.Shortfall,
  regret: Fraction,
) {
  require are_limits_of(card, given, limits), fits(card, given, center)
  require worst.is_real(card, limits), is_undominated(card, given, worst.option)
  require no_more(regret, worst.peak.height), regret.numerator.value() > 0
  claim may_lead_by(card, given, worst.rival, worst.option, regret)
  claim could_go_either_way(card, given, Question { first: worst.option, second: worst.rival })

  border = as_weights(worst.peak.weights)
  answers.lead_on_border(card, given, center, border, worst.rival, worst.option)
}

// Any rival that may be better than the recommendation may be worse too, so its pair is unsettled.
proof fn question_from_skips(
  card: Scorecard,
  given: [Answer],
  center: Weights,
  skipped: [Question],
  advice: Advice,
  question: Question,
) {
  spec asked = Advice { ..advice, question }

  require is_sound(card, given, advice), asks_top_rival(card, given, advice)
  require advice.question is some(usual)
    and skips.is_next(card, given, center, skipped, usual, question)

  claim is_sound(card, given, asked) and asks_best_question(card, given, skipped, asked)

  if advice.question is some(usual) {
    prove every weights: Weights {
      if nearly_fits(card, given, weights) and not weights.is_zero() {
        product(card.spans, weights) > 0
      }
    }

    prove every bound: Fraction {
      if skips.bounds_lead(card, given, usual.second, usual.first, bound) {
        no_more(advice.regret, bound)
      }
    }

    prove every other in 0..card.merits.size {
      skips.leads_as_far(card, given, usual.first, usual.second, other)
    }
  }
}

// So `skip` needn't work the advice out again.
proof fn other_skip_keeps_advice(chooser: Chooser, pair: Question, skipped: [Question]) {
  require skipped == chooser.skipped + [pair]
  require if chooser.advice.question is some(question) { not skips.is_same_pair(question, pair) }
  claim asks_best_question(chooser.card, chooser.answers, skipped, chooser.advice)
  claim is_advice_for(
    chooser.card,
    answers.without_repeats(chooser.answers),
    skipped,
    chooser.advice,
  )
}
