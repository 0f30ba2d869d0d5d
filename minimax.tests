import ./answers { Answer }
import ./tests/support/phrases { over }
import ./tests/support/tables { card_for }

fn choose(card: Scorecard, given: [Answer]) -> Shortfall {
  var region = answers.region_of(card, given)
  weights = answers.central_weights(card, given) else panic("the answers are consistent")
  least_regret(card, edit region, weights)
}

fn Shortfall.regret(self) -> Fraction { @peak.height.in_lowest_terms() }

test "an option's regret is its widest gap to any rival" {
  card = card_for([[10, 0], [0, 10], [7, 6]])
  var region = answers.region_of(card, [])
  expect worst_shortfall(card, edit region, 0).regret() == Fraction(1, 1)
  compromise = worst_shortfall(card, edit region, 2)
  expect compromise.rival == 1 and compromise.regret() == Fraction(2, 5)
}

test "a compromise has the least regret, even if it's never the best" {
  best = choose(card_for([[10, 0], [0, 10], [4, 4]]), [])
  expect best.option == 2 and best.regret() == Fraction(3, 5)
}

test "an answer narrows the weights" {
  // The first weight is now over a half. At a half, option 2 leads option 0 by 6.5 - 5.
  best = choose(card_for([[10, 0], [0, 10], [7, 6]]), [over(0, 1)])
  expect best.option == 0 and best.rival == 2 and best.regret() == Fraction(3, 20)
}

test "a tie in regret doesn't go to an option that's plainly worse" {
  // Options 0 and 1 both trail by a half when only the first criterion counts.
  expect choose(card_for([[5, 7], [5, 8], [10, 0], [0, 10]]), []).option == 1
}
