// The steps for the Chooser's calls and laws that need its private fields.

part of regret

// No later answer in a list can mend a contradiction.
internal proof fn contradiction_lasts(chooser: Chooser, list: [Answer]) {
  claim every more in 0..=list.size {
    every fewer in 0..=more {
      if are_consistent(chooser.card, chooser.answers + list[..more]) {
        are_consistent(chooser.card, chooser.answers + list[..fewer])
      }
    }
  }
}

internal proof fn repeat_is_left_out(chooser: Chooser, again: Answer, later: [Answer]) {
  spec once = chooser.answers + later
  spec twice = chooser.answers + [again] + later

  require answers.is_repeat(chooser.answers, again)

  claim is_valid(chooser.card, again.topic)
  claim are_consistent(chooser.card, twice) == are_consistent(chooser.card, once)
  claim answers.first_of_each(twice) == answers.first_of_each(once)

  answers.repeat_is_valid(chooser.card, chooser.answers, again)
  answers.repeats_add_no_limit(chooser.card, once, twice)
  answers.repeat_is_never_first(chooser.answers, again, later)
}

// A range only changes a span, and whether weights fit depends only on the merits.
internal proof fn ranges_add_no_limit(a: Chooser, b: Chooser, given: [Answer]) {
  require a.options == b.options, a.criteria.size == b.criteria.size
  require every at, criterion in a.criteria { criterion.better == b.criteria[at].better }
  claim are_consistent(a.card, given) == are_consistent(b.card, given)
  claim every weights: Weights { fits(a.card, given, weights) == fits(b.card, given, weights) }
  claim every criterion: Int { a.card.differs_on(criterion) == b.card.differs_on(criterion) }

  prove every option in 0..a.options.size {
    every weights: Weights {
      if weights.items.size == a.criteria.size {
        product(a.card.merits[option], weights) == product(b.card.merits[option], weights)
      }
    }
  } by {
    vector.product_is_linear(
      a.card.merits[option],
      1,
      b.card.merits[option],
      0,
      b.card.merits[option],
      weights,
    )
  }

  prove every option in 0..a.options.size {
    every criterion in 0..a.criteria.size {
      a.card.merits[option][criterion].value() == b.card.merits[option][criterion].value()
    }
  }

  prove every criterion: Int { a.card.differs_on(criterion) == b.card.differs_on(criterion) }
  prove every weights: Weights { fits(a.card, given, weights) == fits(b.card, given, weights) }
}

internal proof fn ranges_keep_rate(
  a: Chooser,
  b: Chooser,
  criterion: Int,
  unit: Int,
  found: Rate?,
) {
  require a.options == b.options, a.answers == b.answers, a.criteria.size == b.criteria.size
  require every at, each in a.criteria { each.better == b.criteria[at].better }
  claim every at: Int { a.card.differs_on(at) == b.card.differs_on(at) }
  claim if rates.is_rate(a.card, a.answers, criterion, unit, found) {
    rates.is_rate(b.card, b.answers, criterion, unit, found)
  }

  ranges_add_no_limit(a, b, a.answers)
}

// So `skip` needn't work the advice out again.
proof fn other_skip_keeps_advice(chooser: Chooser, pair: Question, skipped: [Question]) {
  require skipped == chooser.skipped + [pair]
  require if chooser.advice.question is some(question) { not skips.is_same_pair(question, pair) }
  claim asks_best_question(chooser.card, chooser.answers, skipped, chooser.advice)
  claim is_advice_for(
    chooser.card,
    answers.without_repeats(chooser.answers),
    skipped,
    chooser.advice,
  )
}
