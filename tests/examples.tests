// Small cases that were worked out by hand, through the package's public names.

import regret { Advice, Chooser, Criterion, Fraction, Option, Question, Rejection, SetupError }

const criteria: List<Criterion> = [
  Criterion { name: "price", better: :lower },
  Criterion { name: "quality", better: :higher },
]

const basic = 0
const deluxe = 1
const middling = 2

// Rescaled, these score (1, 0), (0, 1) and (0.7, 0.6).
fn kettles() -> Chooser {
  Chooser(criteria, [
    Option { name: "Basic", scores: [20, 0] },
    Option { name: "Deluxe", scores: [120, 10] },
    Option { name: "Middling", scores: [50, 6] },
  ])
}

fn versus(first: Int, second: Int) -> Question { Question { first, second } }

fn advice(recommendation: Int, regret: Fraction, rival: Int?) -> Advice {
  Advice { recommendation, regret, question: rival.map(other => versus(recommendation, other)) }
}

test "two answers settle on the cheap kettle" {
  var chooser = kettles()
  expect chooser.advice == advice(middling, Fraction(2, 5), deluxe)

  // Price now has over 4/11 of the weight, where Middling leads Basic by 3/11.
  chooser.answer(versus(middling, deluxe), :first)
  expect chooser.advice == advice(basic, Fraction(3, 11), middling)

  chooser.answer(versus(basic, middling), :first)
  expect chooser.advice == advice(basic, Fraction(0, 1), none)
  expect chooser.answers.size == 2
}

test "a tie can settle the weights at once" {
  var chooser = kettles()
  chooser.answer(versus(basic, deluxe), :equal)
  expect chooser.advice == advice(middling, Fraction(0, 1), none)
  expect chooser.regret_of(basic) == Fraction(3, 20)
}

test "every option has a regret" {
  chooser = kettles()
  expect chooser.regret_of(each(basic, deluxe)) == Fraction(1, 1)
  expect chooser.regret_of(middling) == Fraction(2, 5)
  expect chooser.regret_of(each(-1, 3)) is none
}

test "a contradiction is rejected, and changes nothing" {
  var chooser = kettles()
  chooser.answer(versus(basic, middling), :first)
  before = copy chooser

  // Nobody compared these two, but someone that thrifty can't like Deluxe as much as Middling.
  expect chooser.answer(versus(deluxe, middling), each(:first, :equal)) fails :contradiction
  expect chooser.answers == before.answers and chooser.advice == before.advice
}

test "an answer that was already known is accepted" {
  var chooser = kettles()
  for _ in 0..3 { chooser.answer(versus(middling, deluxe), :first) }
  expect chooser.advice == advice(basic, Fraction(3, 11), middling)
}

test "an answer about an unknown option is rejected" {
  var chooser = kettles()
  expect chooser.answer(each(versus(0, 3), versus(-1, 0)), :first) fails :unknown_option
  expect chooser.answers.is_empty()
}

test "there's nothing to ask about one option, or about copies of it" {
  chooser = Chooser(criteria, List.filled(each(1, 3), Option { name: "Only", scores: [5, 5] }))
  expect chooser.advice == advice(0, Fraction(0, 1), none)
}

test "an option that's best at everything needs no question, and can't lose" {
  var chooser = Chooser(criteria, [
    Option { name: "Rip-off", scores: [90, 1] },
    Option { name: "Bargain", scores: [10, 9] },
  ])

  expect chooser.advice == advice(1, Fraction(0, 1), none)
  expect chooser.answer(versus(0, 1), each(:first, :equal)) fails :contradiction
}

test "nobody cares only for a criterion on which all options tie" {
  var chooser = Chooser(criteria, [
    Option { name: "Poor", scores: [10, 1] },
    Option { name: "Good", scores: [10, 9] },
  ])

  expect chooser.advice == advice(1, Fraction(0, 1), none)
  expect chooser.answer(versus(0, 1), :equal) fails :contradiction
  expect chooser.advice == advice(1, Fraction(0, 1), none)
}

test "options that are all the same can be liked equally, and no other way" {
  var chooser = Chooser(criteria, List.filled(2, Option { name: "Only", scores: [5, 5] }))
  chooser.answer(versus(0, 1), :equal)
  expect chooser.answer(versus(0, 1), each(:first, :second)) fails :contradiction
}

test "a criterion on which all options tie doesn't excuse a contradiction" {
  var chooser = Chooser(criteria + [Criterion { name: "warranty", better: :higher }], [
    Option { name: "Rip-off", scores: [120, 0, 12] },
    Option { name: "Basic", scores: [20, 0, 12] },
    Option { name: "Deluxe", scores: [120, 10, 12] },
    Option { name: "Middling", scores: [50, 6, 12] },
  ])

  // Whoever likes Basic as much as Deluxe likes Middling better than both.
  chooser.answer(versus(1, 2), :equal)
  expect chooser.answer(versus(1, 3), :equal) fails :contradiction
  expect chooser.advice == advice(3, Fraction(0, 1), none)
}

test "a lead that a float would lose still gets its question" {
  top = Int.max_value()
  chooser = Chooser(criteria, [
    Option { name: "Nearly perfect", scores: [0, top - 1] },
    Option { name: "A hair better", scores: [top, top] },
    Option { name: "Junk", scores: [top, 0] },
  ])

  expect chooser.advice == advice(0, Fraction(1, top), 1)
}

test "a table with no options is refused" { expect Chooser(criteria, []) fails :no_options }

test "each failure says what's wrong" {
  expect "{SetupError.no_criteria}" == "there are no criteria"
  expect "{SetupError.no_options}" == "there are no options"
  expect "{SetupError.wrong_score_count(2)}" == "option 2 doesn't have one score for each criterion"
  expect "{Rejection.unknown_option}" == "there's no such option"
  expect "{Rejection.contradiction}" == "no priorities agree with that answer and the earlier ones"
}
