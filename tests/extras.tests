// A product with optional extras, where nearly all the options can have the same regret, each at
// weights of its own. Like speed.tests, these rely on the limit on a test's steps.

import random
import regret { Answer, Fraction }
import ./support/phrases { advice, dollars, gain, traded }
import ./support/tables { Row, chooser_for }

// Option i has extra j if bit j - 1 of i is set, and pays 100 * j for it. Its price comes first.
fn combinations(extras: Size) -> List<Row> {
  List.filled_by(1 << extras, option => {
    var scores: List<Int> = [1_000]
    for extra in 1..=extras {
      scores.push((option >> (extra - 1)) & 1)
      scores[0] += 100 * extra * scores[extra]
    }

    scores
  })
}

fn worth_between(extra: Int, low: Int, high: Int) -> List<Answer> {
  [traded(gain(1, extra), :first, dollars(low)), traded(gain(1, extra), :second, dollars(high))]
}

test "it's quick to say that each of 10 extras is worth from half to twice its price" {
  var chooser = chooser_for(combinations(10), costs: 1), list = List<Answer>()
  for extra in 1..=10 { list += worth_between(extra, 50 * extra, 200 * extra) }
  chooser.answer_all(list)
  expect chooser.advice == advice(0, Fraction(1, 3), 1023)
}

// The regrets are closest when the bounds are one factor, or one amount, either side of each price.
type Spread = by_factor | by_amount

test "uneven bounds are quick too, with the options and the answers in any order" {
  spread = each(Spread.all)
  var rng = random.new(each(1..=3)), rows = combinations(9), list = List<Answer>()
  factor = rng.between(2, 10)
  for extra in 1..=9 {
    cost = 100 * extra
    (low, high) = match spread {
      :by_factor => (cost / factor, cost * factor)
      :by_amount => (cost - 9 * factor, cost + 9 * factor)
    }

    list += worth_between(extra, low + rng.below(5), high - rng.below(5))
  }

  rng.shuffle(edit rows)
  rng.shuffle(edit list)
  var chooser = chooser_for(rows, costs: 1)
  chooser.answer_all(list[2..])
  for answer in list[..2] { chooser.record(answer) }
  expect chooser.regret_of(chooser.advice.recommendation) == chooser.advice.regret
}

test "one trade-off for each extra settles it for a buyer who wants them all" {
  var chooser = chooser_for(combinations(8), costs: 1)
  for extra in 1..=8 {
    chooser.record(traded(gain(1, extra), :first, dollars(100 * extra)))
  }

  expect chooser.advice == advice(255, Fraction(0, 1), none)
}
