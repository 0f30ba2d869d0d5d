// Times whole interviews with a made-up person, on random options.

import random
import regret { Choice, Chooser, Criterion, Fraction, Option }

fn main() {
  for (options, criteria) in [(20, 4), (100, 6), (1_000, 6), (100, 12), (10_000, 6)] {
    interview(options, criteria)
  }
}

fn interview(option_count: Size, criterion_count: Size) {
  var rng = random.new(1)
  weights = List.filled_by(criterion_count, _ => 1 + rng.below(1_000))
  criteria = weights.map(_ => Criterion { name: "", better: :higher })
  options = List.filled_by(option_count, _ => {
    Option { name: "", scores: List.filled_by(criterion_count, _ => rng.below(1_000)) }
  })

  start = Clock.monotonic()
  var chooser = Chooser(criteria, options), slowest = Clock.monotonic() - start
  var until_close = 0
  while chooser.advice.question is some(question) {
    if not chooser.advice.regret.is_at_most(Fraction(1, 20)) { until_close += 1 }
    lead = worth(options[question.first], weights) - worth(options[question.second], weights)
    choice: Choice = if lead > 0 { :first } else if lead < 0 { :second } else { :equal }
    asked = Clock.monotonic()
    chooser.answer(question, choice)
    slowest = max(slowest, Clock.monotonic() - asked)
  }

  chosen = worth(options[chooser.advice.recommendation], weights)
  if options.any(option => worth(option, weights) > chosen) { panic("a better option was missed") }
  size = "{option_count} options, {criterion_count} criteria"
  times = "{(Clock.monotonic() - start).ms()} ms in all, and {slowest.ms()} ms at most"
  questions = "{until_close} questions to 5%, and {chooser.answers.size} to 0"
  Console.print("{size}: {questions}; {times}")
}

fn worth(option: Option, weights: [Int]) -> Int {
  var total = 0
  for at, weight in weights { total += weight * option.scores[at] }
  total
}
