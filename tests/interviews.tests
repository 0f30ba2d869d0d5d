// Whole interviews on generated tables, with truthful people and careless ones.

import random
import regret {
  Answer, Choice, Chooser, Criterion, Fraction, Gain, ListRejection, Question, Range, Topic,
  TradeOff,
}
import ./support/people { Person, interview, random_person, random_trade_off }
import ./support/tables { Row, chooser_for, criteria_for, options_for, random_rows }

fn random_topic(edit rng: random.Rng, rows: [Row]) -> Topic {
  if rng.chance(0.3) { return random_trade_off(edit rng, rows[0].size, 4) }
  :options(Question { first: rng.below(rows.size), second: rng.below(rows.size) })
}

// About half of the criteria get a range, which has nothing to do with their scores.
fn ranged_chooser_for(edit rng: random.Rng, rows: [Row]) -> Chooser {
  criteria = criteria_for(rows).map(criterion => {
    low = rng.between(-1000, 1000)
    range = Range { low, high: low + rng.between(1, 2000) }
    Criterion { ..criterion, range: if rng.chance(0.5) { range } else { none } }
  })

  Chooser(criteria, options_for(rows))
}

type CriterionCount = Int where 1 <= it <= 6
type OptionCount = Int where 1 <= it <= 12

// With few levels there are many ties, and with many there are hardly any.
table Levels | count: Size {
  few        | 3
  many       | 1000
}

test "a truthful person ends up with their best option" (
  seed: u32,
  criteria: CriterionCount,
  count: OptionCount,
  levels: Levels,
) {
  var rng = random.new(seed)
  rows = random_rows(edit rng, count, criteria, levels.count)
  _ = interview(rows, random_person(edit rng, criteria, levels.count))
}

// Many criteria make the simplex method's numbers far longer than an Int, and few levels make it
// pivot on the spot.
test "long and wide tables are seen through to the best option" {
  set_time_limit(120s)
  (count, criteria) = each((300, 4), (15, 14))
  levels = each(Levels.all)
  var rng = random.new(1)
  rows = random_rows(edit rng, count, criteria, levels.count)
  _ = interview(rows, random_person(edit rng, criteria, levels.count))
}

// A knockout would take 39. These questions take from 4 to 12, depending on the person.
test "finding the best of 40 options takes under 10 questions on average" {
  var rng = random.new(1), questions = 0
  for _ in 0..20 {
    rows = random_rows(edit rng, 40, 4, 1000)
    questions += interview(rows, random_person(edit rng, 4, 1000))
  }

  expect questions < 20 * 10
}

test "a criterion's unit and zero point make no difference" (seed: u32, levels: Levels) {
  var rng = random.new(seed)
  rows = random_rows(edit rng, 6, 3, levels.count)
  person = random_person(edit rng, 3, levels.count)
  var converted = copy rows
  for edit row in converted { row[1] = row[1] * 1_000_000_007 - 273 }

  var plain = chooser_for(rows), other = chooser_for(converted)
  while plain.advice.question is some(question) {
    expect other.advice == plain.advice
    plain.answer(question, person.choice(rows, question))
    other.answer(question, person.choice(rows, question))
  }

  expect other.advice == plain.advice
}

type Pick = Int where 0 <= it < 8
type Guesses = List<(Pick, Pick, Choice)> where it.size <= 12

test "careless answers about extreme scores keep to the rules" (
  rows: [[Int; 5]; 8],
  guesses: Guesses,
) {
  list = guesses.map(((first, second, choice)) => {
    Answer { topic: :options(Question { first, second }), choice }
  })

  expect_rules_kept(rows, list)
}

type Column = Int where 0 <= it < 5
type Amount = Int where it >= 0
type Trades = List<([(Column, Amount); 2], Choice)> where it.size <= 8

test "careless trade-offs of extreme amounts keep to the rules" (
  rows: [[Int; 5]; 4],
  trades: Trades,
) {
  list = trades.map(((sides, choice)) => {
    gains = sides.map(((criterion, amount)) => Gain { criterion, amount })
    Answer { topic: :gains(TradeOff { first: gains[0], second: gains[1] }), choice }
  })

  // With the last two options, every gain is valid.
  expect_rules_kept(rows[..] + [[0, 1, 0, 1, 0], [1, 0, 1, 0, 1]], list)
}

fn expect_rules_kept(rows: [[Int; 5]], list: [Answer]) {
  var chooser = chooser_for(rows.map(row => copy row[..]))
  for answer in list {
    before = copy chooser
    chooser.record(answer) catch :contradiction {
      expect chooser.answers == before.answers and chooser.advice == before.advice
      continue
    }

    expect chooser.advice.regret.is_at_most(before.advice.regret)
    if chooser.advice.question is some(question) {
      // Whatever is asked, every answer is accepted.
      for next in Choice.all {
        var trial = copy chooser
        trial.answer(question, next)
      }
    }
  }
}

test "a criterion on which all options tie changes no regret and no rejection" (
  seed: u32,
  criteria: CriterionCount,
  levels: Levels,
  guesses: Guesses,
) {
  var rng = random.new(seed)
  rows = random_rows(edit rng, 8, criteria, levels.count)
  column = rng.below(criteria + 1)
  var padded = copy rows
  for edit row in padded { row.insert(column, 12) }

  var plain = chooser_for(rows), other = chooser_for(padded)
  for (first, second, choice) in guesses {
    plain.answer(Question { first, second }, choice) catch :contradiction {}
    other.answer(Question { first, second }, choice) catch :contradiction {}
    expect other.answers == plain.answers and other.advice.regret == plain.advice.regret
  }
}

test "ranges change no rejection" (
  seed: u32,
  criteria: CriterionCount,
  levels: Levels,
  guesses: Guesses,
) {
  var rng = random.new(seed)
  rows = random_rows(edit rng, 8, criteria, levels.count)
  var plain = chooser_for(rows), ranged = ranged_chooser_for(edit rng, rows)
  for (first, second, choice) in guesses {
    plain.answer(Question { first, second }, choice) catch :contradiction {}
    ranged.answer(Question { first, second }, choice) catch :contradiction {}
    expect ranged.answers == plain.answers
  }
}

fn reworded(edit rng: random.Rng, topic: Topic) -> Topic {
  match topic {
    :options(pair) => {
      var again = copy pair
      if rng.chance(0.5) { swap(edit again.first, edit again.second) }
      :options(again)
    }
    :gains(pair) => {
      var again = copy pair
      factor = rng.between(1, 3)
      again.first.amount *= factor
      again.second.amount *= factor
      if rng.chance(0.5) { swap(edit again.first, edit again.second) }
      :gains(again)
    }
  }
}

// Few levels make for the ties that a repeat could tip.
test "repeats change no advice, then or later" (seed: u32, criteria: CriterionCount) {
  var rng = random.new(seed)
  rows = random_rows(edit rng, 8, criteria, Levels.few.count)
  person = random_person(edit rng, criteria, Levels.few.count)
  var once = chooser_for(rows), repeated = chooser_for(rows)
  for _ in 0..9 {
    answer = person.answer(rows, random_topic(edit rng, rows))
    once.record(answer) catch :contradiction | :all_options_tie { continue }
    repeated.record(answer)
    expect repeated.advice == once.advice

    earlier = once.answers[rng.below(once.answers.size)]
    repeated.record(person.answer(rows, reworded(edit rng, earlier.topic)))
    expect repeated.advice == once.advice and repeated.answers.size == 2 * once.answers.size
  }
}

test "a choice that's resumed at any point gives the same advice" (
  seed: u32,
  criteria: CriterionCount,
  levels: Levels,
  guesses: Guesses,
) {
  var rng = random.new(seed)
  var chooser = chooser_for(random_rows(edit rng, 8, criteria, levels.count))
  for (first, second, choice) in guesses {
    // A rejected answer isn't saved, so it must leave no trace.
    chooser.answer(Question { first, second }, choice) catch :contradiction {}

    var resumed = Chooser(chooser.criteria, chooser.options)
    for answer in chooser.answers { resumed.record(answer) }
    expect resumed.advice == chooser.advice
    expect resumed.regret_of(first) == chooser.regret_of(first)
  }
}

// Most of these are the person's true answers. The rest are guesses, a few about unknown options.
fn sloppy_answers(edit rng: random.Rng, rows: [Row], person: Person) -> List<Answer> {
  List.filled_by(rng.below(12), _ => {
    topic = random_topic(edit rng, rows)
    match rng.below(20) {
      0 => Answer {
        topic: :options(Question { first: rng.below(rows.size), second: rows.size }),
        choice: :first,
      }
      1..=3 => Answer { topic, choice: Choice.all[rng.below(3)] }
      else => person.answer(rows, topic)
    }
  })
}

fn expect_same_as_one_by_one(edit chooser: Chooser, list: [Answer]) {
  before = copy chooser
  var stepped = copy chooser
  for position, answer in list {
    stepped.record(answer) catch reason {
      var rejection: ListRejection? = none
      chooser.answer_all(list) catch failure { rejection = failure }
      expect rejection == ListRejection { position, reason }
      expect chooser.answers == before.answers and chooser.advice == before.advice
      return
    }
  }

  chooser.answer_all(list)
  expect chooser.answers == stepped.answers and chooser.advice == stepped.advice
}

test "lists do as their answers would one by one, and one list resumes the choice" (
  seed: u32,
  criteria: CriterionCount,
  levels: Levels,
) {
  var rng = random.new(seed)
  rows = random_rows(edit rng, 8, criteria, levels.count)
  person = random_person(edit rng, criteria, levels.count)
  var chooser = ranged_chooser_for(edit rng, rows)
  for _ in 0..3 {
    expect_same_as_one_by_one(edit chooser, sloppy_answers(edit rng, rows, person))
  }

  var resumed = Chooser(chooser.criteria, chooser.options)
  resumed.answer_all(chooser.answers)
  expect resumed.advice == chooser.advice
}

test "a truthful person's own rate is between the ends, which no range changes" (
  seed: u32,
  criteria: CriterionCount,
  levels: Levels,
) {
  var rng = random.new(seed)
  worst = List.filled(criteria, -1)  // So no criterion is tied.
  rows = random_rows(edit rng, 7, criteria, levels.count) + [worst]
  person = random_person(edit rng, criteria, levels.count)
  var plain = chooser_for(rows), ranged = ranged_chooser_for(edit rng, rows)
  for _ in 0..8 {
    answer = person.answer(rows, random_topic(edit rng, rows))
    plain.record(answer)
    ranged.record(answer)
    (criterion, unit) = (rng.below(criteria), rng.below(criteria))
    expect ranged.rate_of(criterion, unit) == plain.rate_of(criterion, unit)
    if person.weights[unit] == 0 { continue }
    own = Fraction(person.weights[criterion], person.weights[unit])
    expect plain.rate_of(criterion, unit) is some(rate)
      and rate.least.is_at_most(own)
      and own.is_at_most(rate.most else own)
  }
}

test "skips change nothing but the question, and resume however they're interleaved" (
  seed: u32,
  criteria: CriterionCount,
  levels: Levels,
) {
  var rng = random.new(seed)
  rows = random_rows(edit rng, 6, criteria, levels.count)
  person = random_person(edit rng, criteria, levels.count)
  fresh = ranged_chooser_for(edit rng, rows)
  var plain = copy fresh, skipping = copy fresh
  for answer in sloppy_answers(edit rng, rows, person) {
    for _ in 0..rng.below(4) {
      own = Question { first: rng.below(rows.size), second: rng.below(rows.size) }
      skipping.skip(if rng.chance(0.7) { skipping.advice.question else own } else { own })
    }

    plain.record(answer) catch _ {}
    skipping.record(answer) catch _ {}
    expect skipping.answers == plain.answers
    expect skipping.advice.recommendation == plain.advice.recommendation
    expect skipping.advice.regret == plain.advice.regret
    expect (skipping.advice.question is none) == (plain.advice.question is none)
  }

  var resumed = copy fresh
  for pair in skipping.skipped {
    rest = skipping.answers[resumed.answers.size..]
    resumed.answer_all(rest.first_items(rng.below(3)))
    resumed.skip(pair)
  }

  resumed.answer_all(skipping.answers[resumed.answers.size..])
  expect resumed == skipping
}

test "a person who skips close calls is only told of no regret on their best option" (
  seed: u32,
  criteria: CriterionCount,
) {
  var rng = random.new(seed)
  rows = random_rows(edit rng, 8, criteria, Levels.many.count)
  person = random_person(edit rng, criteria, Levels.many.count)
  var chooser = chooser_for(rows)
  while chooser.advice.question is some(question) and not chooser.has_skipped(question) {
    lead = person.worth(rows[question.first]) - person.worth(rows[question.second])
    if lead.abs() < 100 * person.weights.sum() {
      chooser.skip(question)
    } else {
      chooser.answer(question, person.choice(rows, question))
    }
  }

  chosen = person.worth(rows[chooser.advice.recommendation])
  if chooser.advice.regret.is_zero() { expect rows.all(row => person.worth(row) <= chosen) }
}
