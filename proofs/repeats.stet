// The steps that show that repeated answers can be left out.

part of answers

pub proof fn repeats_add_no_limit(card: Scorecard, kept: [Answer], given: [Answer]) {
  require say_as_much(kept, given)
  claim every weights: Weights { fits(card, kept, weights) == fits(card, given, weights) }
  claim every weights: Weights {
    nearly_fits(card, kept, weights) == nearly_fits(card, given, weights)
  }

  claim are_consistent(card, kept) == are_consistent(card, given)
}
