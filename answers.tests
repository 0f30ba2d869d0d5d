import ./tests/support/phrases { compared, gain, traded }
import ./tests/support/tables { card_for }

// Options 0, 1 and 2 are each good at one thing. 3 is good at all of them, and 4 at none.
fn card() -> Scorecard {
  card_for([[1, 0, 0], [0, 1, 0], [0, 0, 1], [1, 1, 1], [0, 0, 0]])
}

fn is_consistent(given: [Answer]) -> Bool {
  has_weights = central_weights(card(), given) is not none
  expect has_contradiction(card(), given) == not has_weights
  has_weights
}

fn takes_either_answer(card: Scorecard, given: [Answer], question: Question) -> Bool {
  central_weights(card, given + [Answer { topic: :options(question), choice: :first }]) is not none
    and central_weights(card, given + [Answer { topic: :options(question), choice: :second }])
      is not none
}

test "with no answers, every criterion counts the same" {
  expect central_weights(card(), []) == vector.of([1, 1, 1])
}

test "each preference and each criterion adds one peak, and all count the same" {
  // The peaks are (1, 0, 0) for the preference, and then (1, 0, 0), (1/2, 1/2, 0) and (0, 0, 1).
  expect central_weights(card(), [compared(0, :first, 1)]) == vector.of([5, 1, 2])
  expect central_weights(card(), [compared(0, :second, 2)]) == vector.of([1, 2, 5])
}

test "a tie adds no peak, and nor does a criterion that can have no weight" {
  expect central_weights(card(), [compared(0, :equal, 4)]) == vector.of([0, 1, 1])
  expect central_weights(card(), [compared(1, :equal, 4)]) == vector.of([1, 0, 1])
  expect central_weights(card(), [compared(2, :equal, 4)]) == vector.of([1, 1, 0])
}

test "a preference is strict" {
  expect is_consistent([compared(0, :first, 1), compared(1, :second, 0)])
  expect not is_consistent([compared(0, :first, 1), compared(0, each(:second, :equal), 1)])
  expect not is_consistent([compared(0, :equal, 1), compared(0, each(:first, :second), 1)])
}

test "preferences can't go round in a circle" {
  expect is_consistent([compared(0, :first, 1), compared(1, :first, 2), compared(0, :first, 2)])
  expect not is_consistent([compared(0, :first, 1), compared(1, :first, 2), compared(2, :first, 0)])
}

test "a person may care nothing for some criteria, but not for all" {
  expect is_consistent([compared(0, :equal, 4), compared(1, :equal, 4)])
  expect not is_consistent([compared(0, :equal, 4), compared(1, :equal, 4), compared(2, :equal, 4)])
  expect not is_consistent([compared(3, :equal, 4)])
}

test "a tie can contradict an earlier preference between other options" {
  expect not is_consistent([compared(0, :first, 1), compared(0, :equal, 4)])
}

test "an option can only tie with itself" {
  expect is_consistent([compared(0, :equal, 0)])
  expect not is_consistent([compared(0, each(:first, :second), 0)])
}

test "a pair is settled once its answer follows from the others, or from the scores" {
  question = Question { first: 0, second: 2 }
  expect takes_either_answer(card(), [compared(0, :first, 1)], question)
  expect not takes_either_answer(
    card(),
    [compared(0, :first, 1), compared(1, each(:first, :equal), 2)],
    question,
  )
  expect not takes_either_answer(card(), [], Question { first: 0, second: 3 })
}

test "only the first of the answers that say the same is kept" {
  firsts = [compared(0, :first, 1), compared(2, :equal, 1), compared(0, :second, 3)]
  mirrors = [compared(3, :first, 0), compared(1, :equal, 2), compared(1, :second, 0)]
  expect without_repeats(firsts[..] + mirrors[..] + firsts[..]) == firsts
}

test "another answer about the same options isn't a repeat" {
  given = [
    compared(0, :first, 1),
    each(compared(1, :first, 0), compared(0, :second, 1), compared(0, :equal, 1)),
  ]
  expect without_repeats(given) == given
}

test "a trade-off is a repeat in either order, and at any positive scale" {
  (a, b) = each((2, 3), (0, 3), (0, 0))
  scale = each(1, 2, 3, Int.max_value() / 3)
  (choice, opposite) =
    each<(Choice, Choice)>((:first, :second), (:second, :first), (:equal, :equal))
  first = traded(gain(2 * a, 0), choice, gain(2 * b, 1))
  scaled = traded(gain(scale * a, 0), choice, gain(scale * b, 1))
  mirrored = traded(gain(scale * b, 1), opposite, gain(scale * a, 0))
  expect without_repeats([first, scaled, mirrored]) == [first]
}

test "another proportion, criterion, choice or kind of answer isn't a repeat" {
  top = Int.max_value()
  given = [
    traded(gain(0, 0), :equal, gain(0, 1)),
    traded(gain(0, 0), :equal, gain(3, 1)),
    traded(gain(0, 2), :equal, gain(3, 1)),
    traded(gain(2, 0), :equal, gain(0, 1)),
    traded(gain(2, 0), :equal, gain(3, 1)),
    traded(gain(3, 0), :equal, gain(2, 1)),
    traded(gain(2, 0), :equal, gain(3, 2)),
    traded(gain(2, 0), :first, gain(3, 1)),
    traded(gain(3, 1), :first, gain(2, 0)),
    traded(gain(top, 0), :first, gain(top - 1, 1)),
    traded(gain(top - 1, 0), :first, gain(top - 2, 1)),
    traded(gain(1, 0), :first, gain(1, 1)),
    compared(0, :first, 1),
  ]

  expect without_repeats(given) == given
}
