// The steps that show that repeated answers can be left out.

part of answers

pub proof fn repeats_add_no_limit(card: Scorecard, kept: [Answer], given: [Answer]) {
  require say_as_much(kept, given)
  claim every weights: Weights { fits(card, kept, weights) == fits(card, given, weights) }
  claim every weights: Weights {
    nearly_fits(card, kept, weights) == nearly_fits(card, given, weights)
  }

  claim are_consistent(card, kept) == are_consistent(card, given)
}

pub proof fn repeat_is_never_first(before: [Answer], again: Answer, later: [Answer]) {
  require is_repeat(before, again)
  claim first_of_each(before + [again] + later) == first_of_each(before + later)

  if later.last() is some(last) {
    between = later[..later.size - 1]
    repeat_is_never_first(before, again, between)
  }
}
