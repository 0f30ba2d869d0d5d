// The steps that show that someone could prefer an option, by working out that person's weights.

part of answers

// Weights that are between a border and somebody's own are somebody's too.
pub proof fn inside_border(
  card: Scorecard,
  given: [Answer],
  person: Weights,
  scale: Int,
  border: Weights,
  center: Weights,
) {
  require fits(card, given, center), nearly_fits(card, given, border)
  require scale > 0, person.is_blend(scale, border, 1, center)
  claim fits(card, given, person)

  margin_is_linear(card, person, scale, border, 1, center)
}

// A lead on a border is still a lead just inside it.
pub proof fn lead_on_border(
  card: Scorecard,
  given: [Answer],
  center: Weights,
  border: Weights,
  option: Int,
  other: Int,
) {
  require fits(card, given, center), nearly_fits(card, given, border)
  require card.margin(option, other, border) > 0
  claim may_prefer(card, given, option, other)

  scale = card.margin(option, other, center).abs() + 1
  person = vector.blended(scale, border, 1, center)
  margin_is_linear(card, person, scale, border, 1, center)
  prove fits(card, given, person)
}

// If an option trails somewhere but not at the center, it leads just past the center, on the far
// side.
pub proof fn lead_past_center(
  card: Scorecard,
  given: [Answer],
  center: Weights,
  behind: Weights,
  option: Int,
  other: Int,
) {
  require is_interior(card, given, center), nearly_fits(card, given, behind)
  require card.margin(other, option, behind) > 0, card.margin(option, other, center) >= 0
  claim may_prefer(card, given, option, other)

  // The center outweighs everything that's taken from it, so no border is crossed.
  margins = given.map(answer => margin(card, answer.topic, behind))
  scale = max(above_all(behind.items), above_all(margins))
  person = vector.blended(scale, center, -1, behind)
  margin_is_linear(card, person, scale, center, -1, behind)

  prove every answer in given { agrees(card, answer, person) }
  prove every at, weight in center.items {
    if weight > 0 { person.items[at] > 0 } else { person.items[at] == 0 }
  }
}

// Between two people who disagree, there's one who likes both options equally.
proof fn tie_between(
  card: Scorecard,
  given: [Answer],
  question: Question,
  ahead: Weights,
  behind: Weights,
) {
  require fits(card, given, ahead), margin(card, :options(question), ahead) > 0
  require fits(card, given, behind), margin(card, :options(question), behind) < 0
  claim are_consistent(card, given + [Answer { topic: :options(question), choice: :equal }])

  p = -margin(card, :options(question), behind)
  q = margin(card, :options(question), ahead)
  person = vector.blended(p, ahead, q, behind)
  margin_is_linear(card, person, p, ahead, q, behind)
  prove fits(card, given, person)
}

pub proof fn unsettled_pair_takes_any_answer(
  card: Scorecard,
  given: [Answer],
  question: Question,
  choice: Choice,
) {
  require is_unsettled(card, given, question)
  claim are_consistent(card, given + [Answer { topic: :options(question), choice }])

  prove every ahead: Weights {
    every behind: Weights {
      if fits(card, given, ahead)
          and margin(card, :options(question), ahead) > 0
          and fits(card, given, behind)
          and margin(card, :options(question), behind) < 0 {
        are_consistent(card, given + [Answer { topic: :options(question), choice }])
      }
    }
  } by {
    // Each of the three answers has someone who'd give it.
    prove fits(card, given + [Answer { topic: :options(question), choice: :first }], ahead)
      and fits(card, given + [Answer { topic: :options(question), choice: :second }], behind)
    tie_between(card, given, question, ahead, behind)
  }
}

spec fn above_all(numbers: [Int]) -> Int {
  claim result > 0 and every number in numbers { -result < number < result }

  last = numbers.last() else return 1
  max(above_all(numbers[..numbers.size - 1]), last.abs() + 1)
}
