// Tables on which the work could grow much faster than the number of options. These tests rely on
// the limit that stet puts on a test's steps, which is the same on every machine, so don't give
// them a time limit.

import regret { Advice, Chooser, Criterion, Fraction, Option, Question }

test "a long price list, in which each dollar buys one more gigabyte, is quick to advise on" {
  criteria: List<Criterion> = [
    Criterion { name: "dollars", better: :lower },
    Criterion { name: "gigabytes", better: :higher },
  ]

  plans = List.filled_by(10_001, size => Option { name: "", scores: [5 + size, size] })
  question = Question { first: 5_000, second: 0 }
  expect Chooser(criteria, plans).advice
    == Advice { recommendation: 5_000, regret: Fraction(1, 2), question }
}
