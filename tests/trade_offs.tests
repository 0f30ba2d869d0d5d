// Trade-offs, in cases that were worked out by hand.

import regret { Chooser, Criterion, Fraction, ListRejection, Option, Range, Rejection, TradeOff }
import ./support/kettle { basic, deluxe, kettles, middling, points, ranged }
import ./support/laptop { albatross, grams, heron, hours, laptops, sparrow, swift, wren }
import ./support/phrases { advice, dollars, gain, over, price, range, rate, traded, whole }

// This is the criterion that the next function adds.
const warranty = 2

fn kettles_with_one_warranty(warranty_range: Range?) -> Chooser {
  Chooser(
    kettle.criteria + [Criterion { name: "warranty", better: :higher, range: warranty_range }],
    kettle.options.map(option => Option { ..option, scores: option.scores + [12] }),
  )
}

test "two bounds on a point's worth narrow the regret, and a range only rescales it" {
  (price_range, least) =
    each<(Range?, Fraction)>((none, Fraction(3, 70)), (range(0, 400), Fraction(3, 220)))
  var chooser = Chooser(ranged(price_range, none), kettle.options)
  chooser.answer_trade_off(TradeOff { first: points(1), second: dollars(4) }, :first)
  chooser.answer_trade_off(TradeOff { first: dollars(10), second: points(1) }, :first)
  expect chooser.advice == advice(middling, least, basic)
}

test "a trade-off that's turned around and doubled is recorded, and changes nothing else" {
  var chooser = kettles()
  chooser.answer_all([
    traded(points(1), :first, dollars(4)),
    traded(dollars(10), :first, points(1)),
  ])
  before = copy chooser
  chooser.answer_trade_off(TradeOff { first: dollars(8), second: points(2) }, :second)
  expect chooser.answers.size == 3 and chooser.advice == before.advice
  expect chooser.rate_of(kettle.quality, price) == before.rate_of(kettle.quality, price)
  expect chooser.rate_of(price, kettle.quality) == before.rate_of(price, kettle.quality)
}

test "a trade-off can contradict a comparison, or settle the choice" {
  var chooser = kettles()
  chooser.record(over(middling, deluxe))
  before = copy chooser
  expect chooser.record(traded(points(2), each(:first, :equal), dollars(35))) fails :contradiction
  expect chooser.answers == before.answers and chooser.advice == before.advice

  chooser.record(traded(points(1), :first, dollars(5)))
  expect chooser.advice == advice(middling, Fraction(0, 1), none)
}

test "a list may mix both kinds of answer, and resumes the choice" {
  var chooser = kettles(), resumed = kettles()
  list = [traded(points(1), :first, dollars(5)), over(middling, deluxe), over(basic, middling)]
  expect chooser.answer_all(list) fails ListRejection { position: 2, reason: :contradiction }
  expect chooser.answers.is_empty() and chooser.advice == kettles().advice

  chooser.answer_all(list[..2])
  expect chooser.advice == advice(middling, Fraction(0, 1), none) and chooser.answers == list[..2]
  resumed.answer_all(chooser.answers)
  expect resumed.answers == chooser.answers and resumed.advice == chooser.advice
}

test "bounds on an hour and on 100 grams narrow down the laptops" {
  var chooser = laptops()
  chooser.answer_all([
    traded(hours(1), :first, dollars(20)),
    traded(hours(1), :second, dollars(50)),
    traded(grams(100), :first, dollars(10)),
    traded(grams(100), :second, dollars(40)),
  ])

  expect chooser.advice == advice(sparrow, Fraction(13, 239), heron)
  expect chooser.rate_of(laptop.battery, laptop.mass) == rate(whole(50), whole(500))

  chooser.record(over(heron, sparrow))
  expect chooser.advice == advice(heron, Fraction(73, 1969), wren)
  expect chooser.rate_of(laptop.battery, price) == rate(Fraction(320, 9), whole(50))
  expect chooser.rate_of(laptop.mass, price) == rate(Fraction(1, 10), Fraction(2, 5))
}

test "a tie with a gain of 0 rules a criterion out, but not the last one" {
  var chooser = laptops()
  chooser.record(traded(grams(1), :equal, grams(0)))
  expect chooser.advice == advice(heron, Fraction(5, 14), albatross)
  expect chooser.rate_of(laptop.mass, price) == rate(whole(0), whole(0))
  expect chooser.rate_of(each(price, laptop.mass), laptop.mass) is none
  expect chooser.record(over(swift, heron)) fails :contradiction

  chooser.record(traded(hours(1), :equal, dollars(0)))
  expect chooser.advice == advice(sparrow, Fraction(0, 1), none)
  expect chooser.record(traded(dollars(1), :equal, dollars(0))) fails :contradiction
}

test "preferring more of a criterion to less says that it matters" {
  var chooser = laptops()
  expect chooser.record(traded(grams(2), :first, grams(each(2, 3)))) fails :contradiction
  chooser.record(traded(grams(3), :first, grams(2)))
  expect chooser.record(traded(grams(100), :equal, dollars(0))) fails :contradiction
}

test "two gains of 0 can only tie" {
  var chooser = kettles()
  expect chooser.record(traded(points(0), each(:first, :second), dollars(0))) fails :contradiction
  chooser.record(traded(points(0), :equal, dollars(0)))
  expect chooser.advice == kettles().advice
}

test "a trade-off is rejected for the first reason that applies to either gain" {
  var chooser = kettles_with_one_warranty(each(none, some(range(0, 24))))
  (one, other, reason) = each(
    (dollars(-1), gain(1, 3), Rejection.unknown_criterion),
    (gain(1, warranty), gain(1, -1), Rejection.unknown_criterion),
    (gain(1, warranty), dollars(-1), Rejection.negative_amount),
    (points(1), dollars(-1), Rejection.negative_amount),
    (gain(1, warranty), dollars(5), Rejection.all_options_tie),
    (gain(0, warranty), dollars(0), Rejection.all_options_tie),
    (points(0), dollars(0), Rejection.contradiction),
  )

  answer = each(traded(one, :first, other), traded(other, :first, one))
  before = chooser.advice
  var alone: Rejection? = none, listed: ListRejection? = none
  chooser.record(answer) catch failure { alone = failure }
  chooser.answer_all([over(middling, deluxe), answer, over(basic, 9)]) catch failure {
    listed = failure
  }

  expect alone == reason and listed == ListRejection { position: 1, reason }
  expect chooser.answers.is_empty() and chooser.advice == before
}

test "each bound on a point's worth shows in its rate, with or without a range" {
  var chooser = Chooser(ranged(each(none, some(range(0, 400))), none), kettle.options)
  expect chooser.rate_of(kettle.quality, price) == rate(whole(0), none)
  chooser.record(traded(points(1), :first, dollars(4)))
  expect chooser.rate_of(kettle.quality, price) == rate(whole(4), none)
  expect chooser.rate_of(price, kettle.quality) == rate(whole(0), Fraction(1, 4))
  chooser.record(traded(dollars(10), :first, points(1)))
  expect chooser.rate_of(kettle.quality, price) == rate(whole(4), whole(10))
}

test "comparing options limits a rate too" {
  var chooser = kettles()
  chooser.record(over(middling, deluxe))
  expect chooser.rate_of(kettle.quality, price) == rate(whole(0), Fraction(35, 2))
  chooser.record(traded(points(1), :first, dollars(5)))
  expect chooser.rate_of(kettle.quality, price) == rate(whole(5), Fraction(35, 2))
}

test "a criterion's rate in itself is 1 to 1" {
  criterion = each(price, kettle.quality)
  expect kettles().rate_of(criterion, criterion) == rate(whole(1), whole(1))
}

test "there's no rate for an unknown criterion, or one on which all options tie" {
  chooser = kettles_with_one_warranty(each(none, some(range(0, 24))))
  odd = each(warranty, -1, 3)
  expect chooser.rate_of(odd, price) is none and chooser.rate_of(price, odd) is none
  expect chooser.rate_of(odd, odd) is none
}

test "a rate is exact, even beyond an Int" {
  var chooser = laptops()
  top = Int.max_value()
  chooser.answer_all([traded(hours(1), :equal, grams(top)), traded(grams(1), :equal, dollars(top))])
  expect chooser.rate_of(laptop.battery, price) is some(found)
    and found.most == found.least
    and "{found.least}" == "85070591730234615847396907784232501249/1"
}
