const criteria: List<Criterion> = [
  Criterion { name: "price", better: :lower },
  Criterion { name: "quality", better: :higher },
]

fn option(scores: [Int]) -> Option { Option { name: "", scores } }

test "a lower price and a higher quality both count as a lead" {
  card = Scorecard(criteria, [option([30, 9]), option([10, 2]), option([50, 4])])
  expect card.spans == vector.of([40, 7])
  expect card.lead(0, 1) == vector.of([-20, 7]) and card.lead(0, 2) == vector.of([20, 5])
}

test "a criterion on which all options tie still has a positive span" {
  expect Scorecard(criteria, [option([5, 1]), option([5, 3])]).spans == vector.of([1, 2])
}

test "scores can be any Ints" {
  card = Scorecard(criteria, [option([Int.min_value(), 0]), option([Int.max_value(), 0])])
  expect "{card.spans[0]}" == "18446744073709551615" and card.lead(0, 1)[0] == card.spans[0]
}

test "an empty or ragged table is refused" {
  expect Scorecard([], [option([])]) fails :no_criteria
  expect Scorecard(criteria, []) fails :no_options
  expect Scorecard(criteria, [option([1, 2]), option([1])]) fails :wrong_score_count(1)
  expect Scorecard(criteria, [option([1, 2, 3])]) fails :wrong_score_count(0)
}
