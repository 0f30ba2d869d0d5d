// Made-up people, who answer truthfully from weights that they keep hidden.

import random
import regret { Answer, Choice, Gain, Question, Topic, TradeOff }
import ./tables { Row, chooser_for }

// A weight is per point of score, and may be 0.
pub data Person { weights: List<Int> }

pub fn Person.worth(self, row: Row) -> Int {
  var total = 0
  for at, weight in @weights { total += weight * row[at] }
  total
}

pub fn Person.answer(self, rows: [Row], topic: Topic) -> Answer {
  lead = match topic {
    :options(pair) => @worth(rows[pair.first]) - @worth(rows[pair.second])
    :gains(TradeOff { first, second }) =>
      first.amount * @weights[first.criterion] - second.amount * @weights[second.criterion]
  }

  Answer { topic, choice: if lead > 0 { :first } else if lead < 0 { :second } else { :equal } }
}

pub fn Person.choice(self, rows: [Row], question: Question) -> Choice {
  @answer(rows, :options(question)).choice
}

pub fn random_person(edit rng: random.Rng, criteria: Size, levels: Size) -> Person {
  var weights = List.filled_by(criteria, _ => Int(rng.below(levels)))
  weights[rng.below(criteria)] += 1
  Person { weights }
}

pub fn random_trade_off(edit rng: random.Rng, criteria: Size, levels: Size) -> Topic {
  :gains(TradeOff {
    first: Gain { criterion: rng.below(criteria), amount: rng.below(levels) },
    second: Gain { criterion: rng.below(criteria), amount: rng.below(levels) },
  })
}

// Asks until there's no question left, and returns how many it took.
pub fn interview(rows: [Row], person: Person) -> Int {
  var chooser = chooser_for(rows)
  while chooser.advice.question is some(question) {
    expect not chooser.answers.any(answer => is_same_pair(answer.topic, question))
    before = chooser.advice.regret
    chooser.answer(question, person.choice(rows, question))
    expect chooser.advice.regret.is_at_most(before)
  }

  expect chooser.advice.regret.is_zero()
  chosen = person.worth(rows[chooser.advice.recommendation])
  expect rows.all(row => person.worth(row) <= chosen)
  chooser.answers.size
}

fn is_same_pair(a: Topic, b: Question) -> Bool {
  a == :options(b) or a == :options(Question { first: b.second, second: b.first })
}
