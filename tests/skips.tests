// Skipped pairs, in cases that were worked out by hand.

import regret { Advice, Chooser, Fraction }
import ./support/kettle { basic, deluxe, kettles, middling, points, ranged }
import ./support/laptop { albatross, grams, heron, hours, laptops, sparrow, swift, wren }
import ./support/phrases { advice, dollars, over, price, range, rate, traded, versus, whole }
import ./support/tables { chooser_for }

test "each skip moves on to the next rival, and isn't an answer" {
  var chooser = laptops()
  expect chooser.advice == advice(heron, Fraction(5, 9), swift)
  chooser.skip(versus(heron, swift))
  expect chooser.advice == advice(heron, Fraction(5, 9), albatross)
  chooser.skip(versus(heron, albatross))
  expect chooser.advice == advice(heron, Fraction(5, 9), sparrow)
  expect chooser.answers.is_empty()
  expect chooser.skipped == [versus(heron, swift), versus(heron, albatross)]
}

test "any known pair can be skipped, and is shown once, as it was first given" {
  var chooser = laptops()
  chooser.skip(versus(wren, heron))
  expect chooser.advice == laptops().advice and chooser.has_skipped(versus(heron, wren))

  before = copy chooser
  chooser.skip(each(versus(heron, wren), versus(wren, heron)))
  expect chooser == before and chooser.skipped == [versus(wren, heron)]
  expect chooser.skip(each(versus(2, 6), versus(-1, 3))) fails :unknown_option
  expect chooser == before
}

test "a pair may be skipped even if it could never be asked about" {
  var chooser = laptops()
  chooser.record(over(heron, albatross))
  before = chooser.advice
  pair = each(versus(heron, heron), versus(albatross, heron))
  chooser.skip(pair)
  expect chooser.advice == before and chooser.skipped == [pair]
}

test "a skip lasts through an answer, and the choice resumes in either order" {
  var chooser = laptops()
  chooser.skip(versus(swift, heron))
  chooser.record(over(heron, albatross))
  expect chooser.advice == advice(heron, Fraction(8, 23), sparrow)
  chooser.skip(versus(heron, sparrow))
  expect chooser.advice == advice(heron, Fraction(8, 23), wren)

  var skips_first = laptops(), answers_first = laptops()
  answers_first.answer_all(chooser.answers)
  for pair in chooser.skipped {
    skips_first.skip(pair)
    answers_first.skip(pair)
  }

  skips_first.answer_all(chooser.answers)
  expect skips_first == chooser and answers_first == chooser
}

test "a skipped option may still be set against a third" {
  var chooser = laptops()
  chooser.skip(versus(heron, swift))
  chooser.record(over(albatross, heron))
  expect chooser.advice == advice(albatross, Fraction(88, 283), swift)
}

test "a skipped pair may be answered after all" {
  var chooser = laptops()
  chooser.skip(versus(heron, swift))
  chooser.record(over(swift, heron))
  expect chooser.advice == advice(swift, Fraction(103, 318), albatross)
  expect chooser.answers == [over(swift, heron)] and chooser.skipped == [versus(heron, swift)]
}

test "a skip changes no regret and no rate" {
  var chooser = laptops()
  chooser.answer_all([
    traded(hours(1), :first, dollars(20)),
    traded(hours(1), :second, dollars(50)),
    traded(grams(100), :first, dollars(10)),
    traded(grams(100), :second, dollars(40)),
  ])

  expect chooser.advice == advice(sparrow, Fraction(13, 239), heron)
  chooser.skip(versus(sparrow, heron))
  expect chooser.advice == advice(sparrow, Fraction(13, 239), wren)
  expect chooser.regret_of(sparrow) == Fraction(13, 239)
  expect chooser.regret_of(heron) == Fraction(40, 313)
  expect chooser.rate_of(laptop.battery, price) == rate(whole(20), whole(50))
}

test "the only unsettled pair is asked again, and not one that's settled" {
  // At under 10 dollars a point, Deluxe is worse than both the others.
  var chooser = kettles()
  chooser.record(traded(points(1), :second, dollars(10)))
  chooser.skip(versus(basic, middling))
  expect chooser.advice == advice(basic, Fraction(3, 20), middling)

  chooser.record(over(middling, basic))
  expect chooser.advice == advice(middling, Fraction(0, 1), none)
}

test "two other options are asked about before any skipped pair is" {
  var chooser = kettles()
  chooser.skip(versus(middling, deluxe))
  chooser.skip(versus(middling, basic))
  expect chooser.advice == Advice { ..kettles().advice, question: versus(basic, deluxe) }

  chooser.skip(versus(deluxe, basic))
  expect chooser.advice == kettles().advice
}

test "with ranges too, each pair is asked about before the first comes back" {
  var chooser = Chooser(ranged(range(0, 400), range(0, 10)), kettle.options)
  pairs = [(deluxe, basic), (deluxe, middling), (middling, basic), (deluxe, basic)]
  for (first, second) in pairs {
    question = versus(first, second)
    expect chooser.advice == Advice { recommendation: deluxe, regret: Fraction(1, 4), question }
    chooser.skip(question)
  }
}

test "an askable pair is found even if its options aren't next to each other in the ranking" {
  // These are ranked as listed, and the third is plainly worse than both above it.
  var chooser = chooser_for([[9, 9], [10, 6], [8, 6], [0, 10]])
  for pair in [versus(0, 1), versus(0, 3), versus(2, 3)] { chooser.skip(pair) }
  expect chooser.advice.recommendation == 0 and chooser.advice.question == versus(1, 3)
}
