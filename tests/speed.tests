// Tables on which the work could grow much faster than the number of options. These tests rely on
// the limit that stet puts on a test's steps, which is the same on every machine, so don't give
// them a time limit.

import random
import regret { Advice, Chooser, Criterion, Fraction, Option, Question }
import ./interviews { Person, interview }

test "a long price list, in which each dollar buys one more gigabyte, is quick to advise on" {
  criteria: List<Criterion> = [
    Criterion { name: "dollars", better: :lower },
    Criterion { name: "gigabytes", better: :higher },
  ]

  plans = List.filled_by(10_001, size => Option { name: "", scores: [5 + size, size] })
  question = Question { first: 5_000, second: 0 }
  expect Chooser(criteria, plans).advice
    == Advice { recommendation: 5_000, regret: Fraction(1, 2), question }
}

type Returns = steady | rising | falling
type Order = cheapest_first | dearest_first | shuffled

// Unlike random options, none of these is plainly worse than another, and each has a neighbor with
// nearly the same regret.
test "any long range of trade-offs, in any order, is quick to see through" {
  count = 6_000
  returns = each(Returns.all)
  var options = List.filled_by(count, price => {
    quality = match returns {
      :steady => price * count
      :rising => price * price
      :falling => price * (2 * count - price)
    }

    Option { name: "", scores: [-price * count, quality] }
  })

  var rng = random.new(1)
  match each(Order.all) {
    :cheapest_first => {}
    :dearest_first => options.reverse()
    :shuffled => rng.shuffle(edit options)
  }

  _ = interview(options, Person { weights: [4, 3] })
}
