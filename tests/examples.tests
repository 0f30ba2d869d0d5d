// Small cases that were worked out by hand, through the package's public names.

import regret { Answer, Chooser, Criterion, Fraction, ListRejection, Option, Rejection, SetupError }
import ./support/kettle { basic, deluxe, kettles, middling, ranged }
import ./support/phrases { advice, compared, over, range, versus }
import ./support/tables { chooser_for }

test "two answers settle on the cheap kettle" {
  var chooser = kettles()
  expect chooser.advice == advice(middling, Fraction(2, 5), deluxe)

  // Price now has over 4/11 of the weight, where Middling leads Basic by 3/11.
  chooser.answer(versus(middling, deluxe), :first)
  expect chooser.advice == advice(basic, Fraction(3, 11), middling)

  chooser.answer(versus(basic, middling), :first)
  expect chooser.advice == advice(basic, Fraction(0, 1), none)
  expect chooser.answers.size == 2
}

test "a tie can settle the weights at once" {
  var chooser = kettles()
  chooser.answer(versus(basic, deluxe), :equal)
  expect chooser.advice == advice(middling, Fraction(0, 1), none)
  expect chooser.regret_of(basic) == Fraction(3, 20)
}

test "every option has a regret" {
  chooser = kettles()
  expect chooser.regret_of(each(basic, deluxe)) == Fraction(1, 1)
  expect chooser.regret_of(middling) == Fraction(2, 5)
  expect chooser.regret_of(each(-1, 3)) is none
}

test "a contradiction is rejected, and changes nothing" {
  var chooser = kettles()
  chooser.answer(versus(basic, middling), :first)
  before = copy chooser

  // Nobody compared these two, but someone that thrifty can't like Deluxe as much as Middling.
  expect chooser.answer(versus(deluxe, middling), each(:first, :equal)) fails :contradiction
  expect chooser.answers == before.answers and chooser.advice == before.advice
}

test "an answer that was already known is accepted" {
  var chooser = kettles()
  for _ in 0..3 { chooser.answer(versus(middling, deluxe), :first) }
  expect chooser.advice == advice(basic, Fraction(3, 11), middling)
}

test "an answer about an unknown option is rejected" {
  var chooser = kettles()
  expect chooser.answer(each(versus(0, 3), versus(-1, 0)), :first) fails :unknown_option
  expect chooser.answers.is_empty()
}

test "there's nothing to ask about one option, or about copies of it" {
  chooser =
    Chooser(kettle.criteria, List.filled(each(1, 3), Option { name: "Only", scores: [5, 5] }))
  expect chooser.advice == advice(0, Fraction(0, 1), none)
}

test "an option that's best at everything needs no question, and can't lose" {
  var chooser = Chooser(kettle.criteria, [
    Option { name: "Rip-off", scores: [90, 1] },
    Option { name: "Bargain", scores: [10, 9] },
  ])

  expect chooser.advice == advice(1, Fraction(0, 1), none)
  expect chooser.answer(versus(0, 1), each(:first, :equal)) fails :contradiction
}

test "nobody cares only for a criterion on which all options tie" {
  var chooser = Chooser(kettle.criteria, [
    Option { name: "Poor", scores: [10, 1] },
    Option { name: "Good", scores: [10, 9] },
  ])

  expect chooser.advice == advice(1, Fraction(0, 1), none)
  expect chooser.answer(versus(0, 1), :equal) fails :contradiction
  expect chooser.advice == advice(1, Fraction(0, 1), none)
}

test "options that are all the same can be liked equally, and no other way" {
  var chooser = Chooser(kettle.criteria, List.filled(2, Option { name: "Only", scores: [5, 5] }))
  chooser.answer(versus(0, 1), :equal)
  expect chooser.answer(versus(0, 1), each(:first, :second)) fails :contradiction
}

test "a criterion on which all options tie doesn't excuse a contradiction" {
  var chooser = Chooser(kettle.criteria + [Criterion { name: "warranty", better: :higher }], [
    Option { name: "Rip-off", scores: [120, 0, 12] },
    Option { name: "Basic", scores: [20, 0, 12] },
    Option { name: "Deluxe", scores: [120, 10, 12] },
    Option { name: "Middling", scores: [50, 6, 12] },
  ])

  // Whoever likes Basic as much as Deluxe likes Middling better than both.
  chooser.answer(versus(1, 2), :equal)
  expect chooser.answer(versus(1, 3), :equal) fails :contradiction
  expect chooser.advice == advice(3, Fraction(0, 1), none)
}

test "with one criterion, the first of the best is recommended, and only equals can tie" {
  var chooser = chooser_for([[3], [9], [9], [5]])
  expect chooser.regret_of(0) == Fraction(1, 1) and chooser.regret_of(3) == Fraction(2, 3)
  expect chooser.regret_of(each(1, 2)) == Fraction(0, 1)
  expect chooser.advice == advice(1, Fraction(0, 1), none)
  chooser.answer(versus(1, 2), :equal)
  expect chooser.answer(versus(0, 3), :equal) fails :contradiction
}

test "a lead that a float would lose still gets its question" {
  top = Int.max_value()
  chooser = Chooser(kettle.criteria, [
    Option { name: "Nearly perfect", scores: [0, top - 1] },
    Option { name: "A hair better", scores: [top, top] },
    Option { name: "Junk", scores: [top, 0] },
  ])

  expect chooser.advice == advice(0, Fraction(1, top), 1)
}

test "a table with no options is refused" { expect Chooser(kettle.criteria, []) fails :no_options }

test "a range keeps a stray listing from shrinking the regret" {
  options = kettle.options + [Option { name: "Gold", scores: [2100, 0] }]
  chooser = Chooser(ranged(range(20, 120), none), options)
  expect chooser.advice == advice(middling, Fraction(2, 5), deluxe)
  expect chooser.regret_of(3) == Fraction(104, 5)
  expect Chooser(kettle.criteria, options).advice == advice(deluxe, Fraction(5, 104), basic)
}

test "a wide range makes a criterion's differences count for less" {
  var chooser = Chooser(ranged(range(0, 400), range(0, 10)), kettle.options)
  expect chooser.advice == advice(deluxe, Fraction(1, 4), basic)
  chooser.answer(versus(deluxe, basic), :second)
  expect chooser.advice == advice(basic, Fraction(3, 50), middling)
}

test "scores outside a range count in proportion, so a regret can exceed 1" {
  chooser = Chooser(ranged(range(20, 30), range(0, 1)), kettle.options)
  expect chooser.advice == advice(middling, Fraction(4, 1), deluxe)
  expect chooser.regret_of(each(basic, deluxe)) == Fraction(10, 1)
}

test "a range's ends can be any Ints" {
  widest = range(Int.min_value(), Int.max_value())
  chooser = Chooser(ranged(widest, widest), kettle.options)
  expect chooser.advice.recommendation == basic
  expect "{chooser.advice.regret}" == "2/3689348814741910323"  // That's 10 / (2^64 - 1).
}

test "a chooser shows its ranges" {
  chooser = Chooser(ranged(range(0, 400), none), kettle.options)
  expect chooser.criteria[0].range == range(0, 400) and chooser.criteria[1].range is none
}

test "the first range whose low isn't below its high is refused" {
  expect Chooser(ranged(range(20, 120), range(5, 5)), kettle.options) fails :invalid_range(1)
  expect Chooser(ranged(range(120, 20), range(5, 5)), kettle.options) fails :invalid_range(0)
}

test "a bad table is refused before a bad range" {
  invalid = ranged(range(120, 20), range(5, 5))
  expect Chooser(invalid, []) fails :no_options
  expect Chooser(invalid, [Option { name: "Short", scores: [20] }]) fails :wrong_score_count(0)
}

test "a range doesn't let anyone care only for a criterion on which all options tie" {
  var chooser = Chooser(ranged(range(0, 100), range(0, 10)), [
    Option { name: "Poor", scores: [10, 1] },
    Option { name: "Good", scores: [10, 9] },
  ])

  expect chooser.answer(versus(0, 1), :equal) fails :contradiction
  expect chooser.advice == advice(1, Fraction(0, 1), none)
}

test "a list of two answers settles on the cheap kettle" {
  var chooser = kettles()
  list = [over(middling, deluxe), over(basic, middling)]
  chooser.answer_all(list)
  expect chooser.advice == advice(basic, Fraction(0, 1), none) and chooser.answers == list
}

test "an empty list changes nothing" {
  var chooser = kettles()
  chooser.answer(versus(middling, deluxe), :first)
  chooser.answer_all([])
  expect chooser.advice == advice(basic, Fraction(3, 11), middling) and chooser.answers.size == 1
}

test "a list fails at its first rejected answer, and changes nothing" {
  var chooser = kettles()
  chooser.answer(versus(basic, middling), :first)
  before = chooser.advice
  (good, contrary, unknown) = (over(middling, deluxe), over(deluxe, basic), over(basic, 9))
  expect chooser.answer_all([good, contrary, unknown]) fails ListRejection {
    position: 1,
    reason: :contradiction,
  }

  expect chooser.answers == [over(basic, middling)] and chooser.advice == before

  expect chooser.answer_all([good, unknown, contrary]) fails ListRejection {
    position: 1,
    reason: :unknown_option,
  }

  expect chooser.answers == [over(basic, middling)] and chooser.advice == before
}

// Each of these prefers Middling to Deluxe.
fn three_repeats() -> List<Answer> {
  [over(middling, deluxe), over(middling, deluxe), compared(deluxe, :second, middling)]
}

test "a list's repeats are recorded, and change no option's regret" {
  var chooser = kettles()
  chooser.answer_all(three_repeats())
  expect chooser.answers == three_repeats()
  expect chooser.regret_of(basic) == Fraction(3, 11)
  expect chooser.regret_of(deluxe) == Fraction(1, 1)
  expect chooser.regret_of(middling) == Fraction(3, 10)
}

test "a rejected list counts its repeats in the position, and leaves a skip in place" {
  var chooser = kettles()
  chooser.skip(versus(middling, deluxe))
  list = three_repeats() + [over(deluxe, middling)]
  expect chooser.answer_all(list) fails ListRejection { position: 3, reason: :contradiction }
  expect chooser.answers.is_empty() and chooser.skipped == [versus(middling, deluxe)]
  expect chooser.advice == advice(middling, Fraction(2, 5), basic)
}

test "each failure says what's wrong" {
  expect "{SetupError.no_criteria}" == "there are no criteria"
  expect "{SetupError.no_options}" == "there are no options"
  expect "{SetupError.wrong_score_count(2)}" == "option 2 doesn't have one score for each criterion"
  expect "{SetupError.invalid_range(1)}" == "the range of criterion 1 needs a low below its high"
  expect "{Rejection.unknown_option}" == "there's no such option"
  expect "{Rejection.unknown_criterion}" == "there's no such criterion"
  expect "{Rejection.negative_amount}" == "an amount can't be negative"
  expect "{Rejection.all_options_tie}" == "all the options tie on that criterion"
  expect "{Rejection.contradiction}" == "no priorities agree with that answer and the earlier ones"
  rejection = ListRejection { position: 3, reason: :unknown_option }
  expect "{rejection}" == "answer 3 was rejected: there's no such option"
}
