// The steps that show that repeated answers can be left out.

part of answers

pub proof fn repeats_add_no_limit(card: Scorecard, kept: [Answer], given: [Answer]) {
  require say_as_much(kept, given)
  claim every weights: Weights { fits(card, kept, weights) == fits(card, given, weights) }
  claim every weights: Weights {
    nearly_fits(card, kept, weights) == nearly_fits(card, given, weights)
  }

  claim are_consistent(card, kept) == are_consistent(card, given)

  prove every weights: Weights {
    every again in given {
      every earlier in kept {
        if is_repeat_of(again, earlier) {
          agrees(card, again, weights) == agrees(card, earlier, weights)
            and (margin(card, again.topic, weights) == 0)
              == (margin(card, earlier.topic, weights) == 0)
        }
      }
    }
  } by {
    repeat_says_the_same(card, again, earlier, weights)
  }
}

pub proof fn repeat_is_never_first(before: [Answer], again: Answer, later: [Answer]) {
  require is_repeat(before, again)
  claim first_of_each(before + [again] + later) == first_of_each(before + later)

  if later.last() is some(last) {
    between = later[..later.size - 1]
    repeat_is_never_first(before, again, between)
  }
}

pub proof fn repeat_is_valid(card: Scorecard, before: [Answer], again: Answer) {
  require is_repeat(before, again), every answer in before { is_valid(card, answer.topic) }
  claim is_valid(card, again.topic)
}

spec fn is_in_proportion(a: TradeOff, b: TradeOff) -> Bool {
  a.first.criterion == b.first.criterion
    and a.second.criterion == b.second.criterion
    and a.first.amount.sign() == b.first.amount.sign()
    and a.second.amount.sign() == b.second.amount.sign()
    and a.first.amount * b.second.amount == a.second.amount * b.first.amount
}

proof fn rescaled_means_in_proportion(a: TradeOff, b: TradeOff) {
  claim is_rescaled(a, b) == is_in_proportion(a, b)

  // Either pair of amounts gives the factor, unless they're 0.
  prove if is_in_proportion(a, b) {
    is_rescaled_by(a, b, a.first.amount.abs(), b.first.amount.abs())
      or is_rescaled_by(a, b, a.second.amount.abs(), b.second.amount.abs())
      or is_rescaled_by(a, b, 1, 1)
  }
}

proof fn repeats_itself(answer: Answer) { claim is_repeat_of(answer, answer) }

proof fn same_topic_chains(a: Topic, b: Topic, c: Topic) {
  claim if is_same_topic(a, b) and is_same_topic(b, c) { is_same_topic(a, c) }

  if a is :gains(x) and b is :gains(y) and c is :gains(z) {
    rescaled_means_in_proportion(x, y)
    rescaled_means_in_proportion(y, z)
  }
}

proof fn same_topic_swaps(a: Topic, b: Topic) {
  claim is_same_topic(a, b) == is_same_topic(swapped(a), swapped(b))
}

// So a new answer need only be compared with those that were kept.
proof fn repeats_chain(a: Answer, b: Answer, c: Answer) {
  require is_repeat_of(a, b), is_repeat_of(b, c)

  about is_repeat_of(a, b), is_repeat_of(b, c)
  claim is_repeat_of(a, c)

  same_topic_swaps(a.topic, b.topic)
  same_topic_chains(a.topic, b.topic, c.topic)
}

proof fn same_topic_same_side(card: Scorecard, a: Topic, b: Topic, weights: Weights) {
  claim if is_same_topic(a, b) {
    margin(card, a, weights).sign() == margin(card, b, weights).sign()
  }

  if a is :gains(x) and b is :gains(y) {
    prove every p: i128 {
      every q: i128 {
        if is_rescaled_by(x, y, p, q) {
          margin(card, a, weights).sign() == margin(card, b, weights).sign()
        }
      }
    } by {
      prove q * margin(card, a, weights) == p * margin(card, b, weights)
    }
  }
}

proof fn repeat_says_the_same(card: Scorecard, a: Answer, b: Answer, weights: Weights) {
  require is_repeat_of(a, b)
  claim agrees(card, a, weights) == agrees(card, b, weights)
  claim (margin(card, a.topic, weights) == 0) == (margin(card, b.topic, weights) == 0)

  same_topic_same_side(card, a.topic, b.topic, weights)
  same_topic_same_side(card, swapped(a.topic), b.topic, weights)
}
