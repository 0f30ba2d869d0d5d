// Compares the package with a slow model for three criteria. The model solves no linear program.
// It lists every corner of the possible weights, and tries each option at each corner.

import regret { Answer, Choice, Chooser, Criterion, Fraction, Option, Question }

// Few scores and few options make for many ties, copies and contradictions.
type Score = Int where -2 <= it <= 4
type Pick = Int where 0 <= it < 6
type Rows = List<[Score; 3]> where 1 <= it.size <= 6
type Step = suggested(Choice) | own(Pick, Pick, Choice)
type Steps = List<Step> where it.size <= 10

type Triple = [Int; 3]

// Each option's scores run from 0 for the worst to `full` for the best. Every gap divides it.
const full = 60

type Model { options: List<Triple>, answers: List<Answer> = [] }

fn Model.new(rows: Rows, is_cost: [Bool; 3]) -> Model {
  var options = List.filled(rows.size, [0, 0, 0])
  for criterion in 0..3 {
    column = rows.map(row => if is_cost[criterion] { -row[criterion] } else { Int(row[criterion]) })
    sorted = column.sorted()
    gap = sorted[sorted.size - 1] - sorted[0]
    if gap == 0 { continue }
    for at, score in column { options[at][criterion] = (score - sorted[0]) * full / gap }
  }

  Model { options }
}

fn times(a: Triple, b: Triple) -> Int { a[0] * b[0] + a[1] * b[1] + a[2] * b[2] }

fn cross(a: Triple, b: Triple) -> Triple {
  [a[1] * b[2] - a[2] * b[1], a[2] * b[0] - a[0] * b[2], a[0] * b[1] - a[1] * b[0]]
}

fn Model.gap(self, first: Int, second: Int) -> Triple {
  (a, b) = (@options[first], @options[second])
  [a[0] - b[0], a[1] - b[1], a[2] - b[2]]
}

fn Model.choice_at(self, weights: Triple, question: Question) -> Choice {
  lead = times(@gap(question.first, question.second), weights)
  if lead > 0 { :first } else if lead < 0 { :second } else { :equal }
}

// A corner is where two borders cross, on or within all the others.
fn Model.corners(self) -> List<Triple> {
  var borders: List<Triple> = [[1, 0, 0], [0, 1, 0], [0, 0, 1]]
  for answer in @answers {
    borders.push(@gap(answer.question.first, answer.question.second))
  }

  borders.flat_map(a => borders.map(b => cross(a, b))).filter(weights => {
    weights.all(weight => weight >= 0)
      and weights.sum() > 0
      and @answers.all(answer => [answer.choice, :equal].has(@choice_at(weights, answer.question)))
  })
}

// If any weights agree with all the answers, the sum of the corners does.
fn Model.allows(self, question: Question, choice: Choice) -> Bool {
  after = Model { ..self, answers: @answers + [Answer { question, choice }] }
  corners = after.corners()
  middle = [corners.sum(w => w[0]), corners.sum(w => w[1]), corners.sum(w => w[2])]
  not corners.is_empty()
    and after.answers.all(answer => @choice_at(middle, answer.question) == answer.choice)
}

// Returns a numerator and a denominator.
fn Model.regret(self, option: Int) -> (Int, Int) {
  var worst = (0, 1)
  for weights in @corners() {
    for rival in 0..@options.size {
      shortfall = (times(@gap(rival, option), weights), weights.sum() * full)
      if is_less(worst, shortfall) { worst = shortfall }
    }
  }

  common = worst.0.gcd(worst.1)
  (worst.0 / common, worst.1 / common)
}

fn is_less(a: (Int, Int), b: (Int, Int)) -> Bool { a.0 * b.1 < b.0 * a.1 }

fn expect_same_advice(chooser: Chooser, model: Model) {
  advice = chooser.advice
  least = model.regret(advice.recommendation)
  expect advice.regret == Fraction(least.0, least.1)

  for option in 0..model.options.size {
    regret = model.regret(option)
    expect chooser.regret_of(option) == Fraction(regret.0, regret.1)
    expect not is_less(regret, least)

    // If another option may be better, it may be worse too.
    challenge = Question { first: option, second: advice.recommendation }
    if model.allows(challenge, :first) { expect model.allows(challenge, :second) }
  }

  expect (advice.question is none) == (least.0 == 0)
  if advice.question is some(question) {
    expect Choice.all.all(choice => model.allows(question, choice))
    expect question.first == advice.recommendation
    expect model.corners().any(weights => {
      shortfall = (times(model.gap(question.second, question.first), weights), weights.sum() * full)
      not is_less(shortfall, least)
    })
  }
}

test "advice and rejections match the model's" (rows: Rows, is_cost: [Bool; 3], steps: Steps) {
  var model = Model(rows, is_cost)
  var chooser = Chooser(
    is_cost.map(cost => Criterion { name: "", better: if cost { :lower } else { :higher } }),
    rows.map(row => Option { name: "", scores: row.map(score => Int(score)) }),
  )

  expect_same_advice(chooser, model)
  for step in steps {
    (question, choice) = match step {
      :suggested(choice) => (chooser.advice.question else continue, choice)
      :own(a, b, choice) => (Question { first: a % rows.size, second: b % rows.size }, choice)
    }

    before = chooser.advice
    if model.allows(question, choice) {
      chooser.answer(question, choice)
      model.answers.push(Answer { question, choice })
      expect chooser.advice.regret.is_at_most(before.regret)
    } else {
      expect chooser.answer(question, choice) fails :contradiction
      expect chooser.advice == before
    }

    expect chooser.answers == model.answers
    expect_same_advice(chooser, model)
  }
}
