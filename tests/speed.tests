// Tables on which the work could grow much faster than the number of options. These tests rely on
// the limit that stet puts on a test's steps, which is the same on every machine, so don't give
// them a time limit.

import random
import regret { Advice, Answer, Chooser, Fraction, ListRejection, Question }
import ./support/phrases { versus }
import ./support/people { Person, interview, random_person, random_trade_off }
import ./support/tables { Row, chooser_for, random_rows }

test "a long price list, in which each dollar buys one more gigabyte, is quick to advise on" {
  plans: List<Row> = List.filled_by(10_001, size => [5 + size, size])
  question = Question { first: 5_000, second: 0 }
  expect chooser_for(plans, costs: 1).advice
    == Advice { recommendation: 5_000, regret: Fraction(1, 2), question }
}

test "differences that are too fine for floats are still quick, and exact" {
  (far, count) = (1 << 62, 3_000)
  near: List<Row> = List.filled_by(count, at => [-at, at])
  rows = near + List.filled_by(count, at => [-far - at, far + at])
  expect chooser_for(rows).advice == Advice {
    recommendation: count - 1,
    regret: Fraction(far, far + count - 1),
    question: Question { first: count - 1, second: 2 * count - 1 },
  }
}

type Returns = steady | rising | falling
type Order = cheapest_first | dearest_first | shuffled

// Unlike random options, none of these is plainly worse than another, and each has a neighbor with
// nearly the same regret.
test "any long range of trade-offs, in any order, is quick to see through" {
  count = 6_000
  returns = each(Returns.all)
  var rows: List<Row> = List.filled_by(count, price => {
    quality = match returns {
      :steady => price * count
      :rising => price * price
      :falling => price * (2 * count - price)
    }

    [-price * count, quality]
  })

  var rng = random.new(1)
  match each(Order.all) {
    :cheapest_first => {}
    :dearest_first => rows.reverse()
    :shuffled => rng.shuffle(edit rows)
  }

  _ = interview(rows, Person { weights: [4, 3] })
}

// Comparing every pair would run out of steps.
test "it's quick to pass over a long list of dearer copies" {
  count = 50_000
  var rows = List<Row>()
  for price in [900, 100] { rows += List.filled_by(count, at => [at, -at, -price]) }

  // After these, all the options are worth the same.
  var chooser = chooser_for(rows)
  chooser.answer_all([1, count].map(second => {
    Answer { topic: :options(Question { first: 0, second }), choice: :equal }
  }))

  expect chooser.advice == Advice { recommendation: count, regret: Fraction(0, 1), question: none }
}

// Returns a new chooser of 40 options and 6 criteria, and true answers about different pairs.
fn saved_choice(count: Size) -> (Chooser, List<Answer>) {
  var rng = random.new(1), pairs = List<Question>()
  rows = random_rows(edit rng, 40, 6, 1000)
  person = random_person(edit rng, 6, 1000)
  for first in 0..rows.size {
    for second in 0..first { pairs.push(Question { first, second }) }
  }

  rng.shuffle(edit pairs)
  list = pairs[..count].map(question => person.answer(rows, :options(question)))
  (chooser_for(rows), list)
}

// There are 780 pairs in all, and answering those one by one would run out of steps.
test "a long list of answers is quick to accept" {
  (fresh, list) = saved_choice(each(300, 780))
  var chooser = copy fresh
  chooser.answer_all(list)
  expect chooser.answers == list
}

test "a long list that ends with the opposite of its first answer is quick to reject" {
  (fresh, list) = saved_choice(each(300, 780))
  opposite = Answer { ..list[0], choice: if list[0].choice is :first { :second } else { :first } }
  var chooser = copy fresh, rejection: ListRejection? = none
  chooser.answer_all(list + [opposite]) catch failure { rejection = failure }
  expect rejection == ListRejection { position: list.size, reason: :contradiction }
}

// As many more answers would run out of steps.
test "after a long list of trade-offs, every rate is quick" {
  var rng = random.new(1)
  rows = random_rows(edit rng, 40, 6, 1000)
  person = random_person(edit rng, 6, 1000)
  var chooser = chooser_for(rows)
  chooser.answer_all(
    List.filled_by(780, _ => person.answer(rows, random_trade_off(edit rng, 6, 1000)))
  )
  for criterion in 0..6 {
    for unit in 0..6 { expect chooser.rate_of(criterion, unit) is not none }
  }
}

// As many more answers would run out of steps.
test "a long list of skips is quick to resume, before the answers or after them" {
  (fresh, list) = saved_choice(780)
  var chooser = copy fresh
  is_answered_first = each(true, false)
  if is_answered_first { chooser.answer_all(list[..300]) }
  for answer in list[300..] {
    if answer.topic is :options(pair) { chooser.skip(pair) }
  }

  if not is_answered_first { chooser.answer_all(list[..300]) }
  expect chooser.answers.size == 300 and chooser.skipped.size == 480
}

// Trying all 18 million pairs would run out of steps.
test "it's quick to find that the one unsettled pair in a long list is the skipped one" {
  var rows: List<Row> = List.filled_by(6_000, at => [-at, -at])
  rows[0] = [1, -1]
  rows[1] = [-1, 1]
  var chooser = chooser_for(rows)
  before = chooser.advice
  chooser.skip(Question { first: 0, second: 1 })
  expect chooser.advice == before and before.question == Question { first: 0, second: 1 }
}

// Listing i costs 100 + i, and only the last has a second year of warranty.
fn listings(count: Size) -> Chooser {
  chooser_for(
    List.filled_by(count, at => [100 + at, if at == count - 1 { 2 } else { 1 }]),
    costs: 1,
  )
}

test "it's quick to skip each pair with one listing, as it's asked" {
  var chooser = listings(1_000)
  for first in 0..999 {
    chooser.skip(Question { first, second: 999 })
    question = if first < 998 { versus(999, first + 1) } else { versus(0, 999) }
    expect chooser.advice == Advice { recommendation: 0, regret: Fraction(1, 1), question }
  }
}

test "it's quick to skip each pair with one listing, ending with the question" {
  var chooser = listings(10_000)
  before = chooser.advice
  for first in reverse 0..9_999 { chooser.skip(Question { first, second: 9_999 }) }
  expect chooser.advice == before
}

// The long list is settled by an answer, and not because its options are plainly worse.
test "it's quick to skip every pair with a few odd options, wherever they rank in a long list" {
  var rng = random.new(each(1..=4))
  (count, odd) = (10_000, rng.between(1, 3))
  var rows: List<Row> = List.filled_by(count, at => [-at, at, 0])
  for _ in 0..odd {
    price = rng.between(count, count + 100)
    rows.push([-price, price, rng.between(1, 100)])
  }

  var chooser = chooser_for(rows)
  for first in count..count + odd {
    for second in reverse 0..first { chooser.skip(Question { first, second }) }
  }

  chooser.answer(versus(0, 1), :first)
  expect chooser.advice.question is some(question) and chooser.has_skipped(question)
}
