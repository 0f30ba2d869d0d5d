// Which option is recommended when several have the least regret, in cases worked out by hand.

import regret { Advice, Chooser, Fraction, Question }
import ./support/phrases { advice, gain, price, traded, versus }
import ./support/tables { Row, chooser_for }

fn expect_tie(chooser: Chooser, winner: Int, loser: Int) {
  expect chooser.regret_of(loser) == chooser.advice.regret
  expect chooser.advice.recommendation == winner
}

test "a tie in regret goes to the option that's worth more, wherever it's listed" {
  expect_tie(chooser_for([[1, 0, 0], [0, 1, 1]]), winner: 1, loser: 0)
  expect_tie(chooser_for([[0, 1, 1], [1, 0, 0]]), winner: 0, loser: 1)
}

test "a tie in worth too goes to the option that's listed first" {
  // A long list is sorted by another method than a short one.
  count = each(3, 60)
  start = each(0..3)
  kinds: List<Row> = [[1, 0, 0], [0, 1, 0], [0, 0, 1]]
  rows = List.filled_by(count, at => kinds[(start + at) % 3])
  expect_tie(chooser_for(rows), winner: 0, loser: 1)
}

test "an answer doesn't tip a tie between criteria that it treats alike" {
  // The extremes are (0, 0, 1) twice, (1/2, 0, 1/2) and (0, 1/2, 1/2).
  var rows: List<Row> = [[1, 0, 1], [0, 1, 1], [0, 0, 1], [1, 1, 0]]
  rows.swap(0, each(0, 1))
  var chooser = chooser_for(rows)
  chooser.answer(Question { first: 2, second: 3 }, :first)
  expect_tie(chooser, winner: 0, loser: 1)
}

test "a criterion that counts for nothing doesn't tip a tie between the others" {
  var rows: List<Row> = [[1, 0, 0], [0, 1, 0], [0, 0, 1], [0, 0, 0]]
  rows.swap(2, each(0..3))
  rows.swap(0, each(0, 1))
  var chooser = chooser_for(rows)
  chooser.answer(Question { first: 2, second: 3 }, :equal)
  expect_tie(chooser, winner: 0, loser: 1)
}

test "a tie doesn't go to an option that the answers show to be no better" {
  // Both trail by 1 if only the last criterion counts. Option 0 wins on the scores alone.
  var chooser = chooser_for([[0, 1, 0], [1, 0, 0], [0, 0, 1]])
  expect_tie(chooser, winner: 0, loser: 1)
  chooser.answer(Question { first: 0, second: 1 }, :second)
  expect_tie(chooser, winner: 1, loser: 0)
}

test "a repeated answer doesn't tip a tie" {
  var chooser = chooser_for([[4, 0, 2], [3, 2, 1], [0, 4, 3], [2, 4, 2], [1, 0, 3]])
  chooser.answer(Question { first: 3, second: 2 }, :first)
  once = chooser.advice
  expect once.recommendation == 3 and once.regret == Fraction(1, 2)

  chooser.answer(Question { first: 3, second: 2 }, :first)
  expect chooser.advice == once
  chooser.answer(Question { first: 2, second: 3 }, :second)
  expect chooser.advice == once and chooser.answers.size == 3
}

fn ignore(edit chooser: Chooser, criterion: Int) {
  chooser.record(traded(gain(1, criterion), :equal, gain(0, criterion)))
}

test "a dearer copy isn't recommended, even if price doesn't matter" {
  var chooser = chooser_for([[900, 10], [100, 10], [20, 0], [21, 0]], costs: 1)
  chooser.answer(versus(2, 3), :equal)
  expect chooser.advice == advice(1, Fraction(0, 1), none)
  expect chooser.regret_of(0) == Fraction(0, 1)
  expect chooser.answer(versus(1, 0), :first) fails :contradiction
}

test "the question is about the cheaper copy too" {
  var chooser = chooser_for([[900, 6, 6], [100, 6, 6], [500, 10, 0], [500, 0, 9]], costs: 1)
  ignore(edit chooser, 0)
  expect chooser.advice == advice(1, Fraction(2, 5), 2)
}

test "a tie goes to the first that isn't plainly worse, and not to whichever beats the first" {
  var chooser =
    chooser_for([[900, 1500, 10], [800, 1000, 10], [100, 1400, 10], [50, 900, 0]], costs: 2)
  for criterion in 0..2 { ignore(edit chooser, criterion) }
  expect chooser.advice == advice(1, Fraction(0, 1), none)
  expect_tie(chooser, winner: 1, loser: each(0, 2))

  // Here only option 2 is plainly better than option 0.
  chooser = chooser_for([[200, 1500, 10], [800, 1000, 10], [100, 1400, 10], [50, 900, 0]], costs: 2)
  for criterion in 0..2 { ignore(edit chooser, criterion) }
  expect chooser.advice == advice(1, Fraction(0, 1), none)
}

test "an exact copy doesn't make an option plainly worse" {
  var chooser = chooser_for([[900, 10], [100, 10], [100, 10], [20, 0]], costs: 1)
  ignore(edit chooser, price)
  expect chooser.regret_of(each(0..3)) == Fraction(0, 1) and chooser.regret_of(3) == Fraction(1, 1)
  expect chooser.advice == advice(1, Fraction(0, 1), none)
}

test "a question may name a plainly worse option, once the rivals are skipped" {
  var chooser = chooser_for([[900, 6, 6], [100, 6, 6], [500, 10, 0], [500, 0, 9]], costs: 1)
  ignore(edit chooser, price)
  chooser.skip(versus(1, 2))
  expect chooser.advice == advice(1, Fraction(2, 5), 3)
  chooser.skip(versus(1, 3))
  expect chooser.advice
    == Advice { recommendation: 1, regret: Fraction(2, 5), question: versus(0, 2) }
}
