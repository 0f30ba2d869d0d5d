// Compares the package with a slow model. The model solves no linear program. It lists every corner
// of the possible weights, and tries each option at each corner.

import big { Integer }
import random
import regret {
  Answer, Choice, Chooser, Criterion, Fraction, Gain, Question, Range, Rate, Rejection, Topic,
  TradeOff,
}
import ./support/geometry { Point, minus, times }
import ./support/tables { options_for }

// A score counts as 0 at the worse end of its range, and as `full` at the better end. With no
// range, the ends are the worst and best options. Every gap between the ends divides it.
const full = 60

// `units` has what a gain of 1 adds to a rescaled score, for each criterion.
type Model {
  options: List<Point>,
  units: List<Int>,
  answers: List<Answer>,
  skipped: List<Question>,
  corners: List<Point>,
}

fn Model.new(rows: [List<Int>], is_cost: [Bool], ranges: [Range?]) -> Model {
  var options = List.filled(rows.size, List.filled(is_cost.size, 0))
  var units = List.filled(is_cost.size, 0)
  for criterion in 0..is_cost.size {
    column = rows.map(row => row[criterion])
    sorted = column.sorted()
    low = ranges[criterion]?.low else sorted[0]
    high = ranges[criterion]?.high else sorted[sorted.size - 1]
    if low == high { continue }
    units[criterion] = full / (high - low)
    (worse, better) = if is_cost[criterion] { (high, low) } else { (low, high) }
    for at, score in column {
      options[at][criterion] = (score - worse) * full / (better - worse)
    }
  }

  var model = Model { options, units, answers: [], skipped: [], corners: [] }
  model.corners = model.list_corners()
  model
}

fn Model.gap(self, first: Int, second: Int) -> Point { minus(@options[first], @options[second]) }

fn Model.lead(self, topic: Topic) -> Point {
  match topic {
    :options(pair) => @gap(pair.first, pair.second)
    :gains(pair) => minus(@improved(pair.first), @improved(pair.second))
  }
}

// Returns the first option as it would be with the gain.
fn Model.improved(self, gain: Gain) -> Point {
  var option = copy @options[0]
  option[gain.criterion] += gain.amount * @units[gain.criterion]
  option
}

fn Model.choice_at(self, weights: Point, topic: Topic) -> Choice {
  lead = times(@lead(topic), weights)
  if lead > 0 { :first } else if lead < 0 { :second } else { :equal }
}

// Returns a point for each criterion, with a 1 there and 0 at the others.
fn Model.axes(self) -> List<Point> {
  size = @options[0].size
  List.filled_by(size, axis => List.filled_by(size, at => if at == axis { 1 } else { 0 }))
}

// A corner is where borders cross, on or within all the others.
fn Model.list_corners(self) -> List<Point> {
  borders = @axes() + @answers.map(answer => @lead(answer.topic))
  geometry.crossings(borders, @options[0].size).filter(weights => {
    @answers.all(answer => [answer.choice, :equal].has(@choice_at(weights, answer.topic)))
  })
}

// Returns the first reason, other than a contradiction, for which a trade-off is rejected.
fn Model.flaw(self, topic: Topic) -> Rejection? {
  :gains(pair) = topic else return none
  gains = [pair.first, pair.second]
  if gains.any(gain => @units.get(gain.criterion) is none) { return :unknown_criterion }
  if gains.any(gain => gain.amount < 0) { return :negative_amount }
  if gains.any(gain => @is_tied(gain.criterion)) { return :all_options_tie }
  none
}

fn Model.is_tied(self, criterion: Int) -> Bool {
  Set.of(@options.map(option => option[criterion])).size == 1
}

// Returns none for a contradiction. If any weights agree with all the answers, the sum of the
// corners does.
fn Model.after(self, topic: Topic, choice: Choice) -> Model? {
  var model = Model { ..self, answers: @answers + [Answer { topic, choice }] }
  model.corners = model.list_corners()
  if model.corners.is_empty() { return none }
  middle = List.filled_by(@options[0].size, at => model.corners.sum(weights => weights[at]))
  if model.answers.any(answer => @choice_at(middle, answer.topic) != answer.choice) { return none }

  // If the options differ at all, a person cares about one of the differences.
  differences = @axes().filter(axis => {
    @options.any(option => times(option, axis) != times(@options[0], axis))
  })

  if differences.size > 0 and differences.all(axis => times(axis, middle) == 0) { return none }
  model
}

// Returns the most by which the rival could lead the option, as a numerator and a denominator.
fn Model.shortfall(self, option: Int, rival: Int) -> (Int, Int) {
  gap = @gap(rival, option)
  largest(@corners.map(weights => share(gap, weights)))
}

// Returns what a gap is worth, once the weights are scaled to add up to 1.
fn share(gap: Point, weights: Point) -> (Int, Int) { (times(gap, weights), weights.sum() * full) }

fn Model.regret(self, option: Int) -> (Int, Int) {
  largest(List.filled_by(@options.size, rival => @shortfall(option, rival)))
}

// Returns the largest fraction in lowest terms.
fn largest(fractions: [(Int, Int)]) -> (Int, Int) {
  var most = fractions[0]
  for fraction in fractions {
    if is_less(most, fraction) { most = fraction }
  }

  common = most.0.gcd(most.1)
  (most.0 / common, most.1 / common)
}

fn is_less(a: (Int, Int), b: (Int, Int)) -> Bool { i128(a.0) * b.1 < i128(b.0) * a.1 }

// The central weights are the average of some extreme corners: one that's furthest in the direction
// of each preference, and of each criterion that can have any weight. For each of those directions,
// this returns all the corners that are equally far.
fn Model.extremes(self) -> List<List<Point>> {
  // A preference counts once, however often it was given.
  preferences = Set.of(@answers.filter_map(preference)).map(topic => @lead(topic))
  var extremes = List<List<Point>>()
  for direction in preferences + @axes() {
    most = largest(@corners.map(weights => share(direction, weights)))
    if most.0 == 0 { continue }
    extremes.push(@corners.filter(weights => not is_less(share(direction, weights), most)))
  }

  extremes
}

// Returns what was compared, with the winner first and any amounts in lowest terms, or none for a
// tie.
fn preference(answer: Answer) -> Topic? {
  if answer.choice is :equal { return none }
  match answer.topic {
    :options(pair) => {
      var ordered = copy pair
      if answer.choice is :second { swap(edit ordered.first, edit ordered.second) }
      Topic.options(ordered)
    }
    :gains(pair) => {
      var ordered = copy pair
      if answer.choice is :second { swap(edit ordered.first, edit ordered.second) }
      common = pair.first.amount.gcd(pair.second.amount)
      ordered.first.amount /= common
      ordered.second.amount /= common
      Topic.gains(ordered)
    }
  }
}

// Returns true if the rule for ties can give the option the win. Among corners that are equally
// extreme the rule allows any, so this takes the one that suits the option best.
fn Model.may_win_tie(self, option: Int, other: Int) -> Bool {
  gap = @gap(option, other)
  lead =
    sign_of_sum(@extremes().map(corners => largest(corners.map(weights => share(gap, weights)))))
  lead > 0 or (lead == 0 and option <= other)
}

fn Model.is_plainly_worse(self, option: Int) -> Bool {
  @options.any(other => {
    gap = minus(other, @options[option])
    gap.all(lead => lead >= 0) and gap.any(lead => lead > 0)
  })
}

fn sign_of_sum(fractions: [(Int, Int)]) -> Int {
  var numerator = Integer.from_int(0), denominator = Integer.from_int(1)
  for (top, bottom) in fractions {
    numerator = numerator.mul_int(bottom).add(denominator.mul_int(top))
    denominator = denominator.mul_int(bottom)
  }

  numerator.sign()
}

// Everyone's weights are a blend of the corners, so their rate is between the corners' rates. It
// has no limit if a corner has weight on the criterion and none on the unit.
fn Model.rate(self, criterion: Int, unit: Int) -> Rate? {
  if @is_tied(criterion) or @is_tied(unit) { return none }
  worths =
    @corners.map(weights => (weights[criterion] * @units[criterion], weights[unit] * @units[unit]))
  rates = worths.filter(worth => worth.1 > 0)
  if rates.is_empty() { return none }
  negated_least = largest(rates.map(((top, bottom)) => (-top, bottom)))
  most = largest(rates)
  is_unlimited = worths.any(worth => worth.0 > 0 and worth.1 == 0)
  Rate {
    least: Fraction(-negated_least.0, negated_least.1),
    most: if is_unlimited { none } else { Fraction(most.0, most.1) },
  }
}

fn Model.has_skipped(self, a: Int, b: Int) -> Bool {
  @skipped.has(Question { first: a, second: b }) or @skipped.has(Question { first: b, second: a })
}

// Whether each of the two could be the better.
fn Model.is_unsettled(self, a: Int, b: Int) -> Bool {
  @shortfall(a, b).0 > 0 and @shortfall(b, a).0 > 0
}

fn expect_right_question(model: Model, recommendation: Int, question: Question) {
  expect Choice.all.all(choice => model.after(:options(question), choice) is not none)
  options = List.filled_by(model.options.size, option => option)
  rivals = options.filter(rival => {
    model.is_unsettled(recommendation, rival) and not model.has_skipped(recommendation, rival)
  })

  has_askable_pair =
    options.any(a => options.any(b => not model.has_skipped(a, b) and model.is_unsettled(a, b)))
  expect model.has_skipped(question.first, question.second) == not has_askable_pair
  if has_askable_pair and rivals.is_empty() {
    expect model.may_win_tie(question.first, question.second)
    return
  }

  candidates = if has_askable_pair { rivals } else { options }
  most = largest(candidates.map(rival => model.shortfall(recommendation, rival)))
  expect question.first == recommendation
  expect model.shortfall(recommendation, question.second) == most
  for rival in candidates {
    if model.shortfall(recommendation, rival) == most {
      expect model.may_win_tie(question.second, rival)
    }
  }
}

fn expect_same_rates(chooser: Chooser, model: Model) {
  for criterion in 0..model.units.size {
    for unit in 0..model.units.size {
      expect chooser.rate_of(criterion, unit) == model.rate(criterion, unit)
    }
  }
}

fn expect_same_advice(chooser: Chooser, model: Model) {
  advice = chooser.advice
  least = model.regret(advice.recommendation)
  expect advice.regret == Fraction(least.0, least.1)
  expect not model.is_plainly_worse(advice.recommendation)

  for option in 0..model.options.size {
    regret = model.regret(option)
    expect chooser.regret_of(option) == Fraction(regret.0, regret.1)
    expect not is_less(regret, least)
    if regret == least and not model.is_plainly_worse(option) {
      expect model.may_win_tie(advice.recommendation, option)
    }

    // If another option may be better, it may be worse too.
    if model.shortfall(advice.recommendation, option).0 > 0 {
      expect model.shortfall(option, advice.recommendation).0 > 0
    }
  }

  expect (advice.question is none) == (least.0 == 0)
  if advice.question is some(question) {
    expect_right_question(model, advice.recommendation, question)
  }
}

type Pick = Int where 0 <= it < 30
type Amount = Int where 0 <= it <= 4

type Step =
  | suggested(Choice)
  | own(Pick, Pick, Choice)
  | traded(Pick, Amount, Pick, Amount, Choice)
  | skip_suggested
  | skip_own(Pick, Pick)

// Most picks give a valid gain.
fn gain_of(pick: Pick, amount: Amount, criteria: Size) -> Gain {
  match pick {
    26 => Gain { criterion: -1, amount }
    27 => Gain { criterion: criteria, amount }
    28 => Gain { criterion: pick % criteria, amount: -amount }
    else => Gain { criterion: pick % criteria, amount }
  }
}

fn expect_same_skip(edit chooser: Chooser, edit model: Model, pair: Question) {
  before = chooser.advice
  chooser.skip(pair)
  if not model.has_skipped(pair.first, pair.second) { model.skipped.push(pair) }
  expect chooser.answers == model.answers and chooser.skipped == model.skipped
  expect chooser.advice.recommendation == before.recommendation
  expect_same_advice(chooser, model)
  expect_same_rates(chooser, model)
}

fn expect_same_interview(rows: [List<Int>], is_cost: [Bool], ranges: [Range?], steps: [Step]) {
  var model = Model(rows, is_cost, ranges)
  var chooser = Chooser(
    List.filled_by(is_cost.size, at => {
      Criterion { name: "", better: if is_cost[at] { :lower } else { :higher }, range: ranges[at] }
    }),
    options_for(rows),
  )

  expect_same_advice(chooser, model)
  expect_same_rates(chooser, model)
  for step in steps {
    (topic, choice) = match step {
      :suggested(choice) => (Topic.options(chooser.advice.question else continue), choice)
      :own(a, b, choice) =>
        (Topic.options(Question { first: a % rows.size, second: b % rows.size }), choice)
      :traded(a, a_amount, b, b_amount, choice) => {
        first = gain_of(a, a_amount, is_cost.size)
        second = gain_of(b, b_amount, is_cost.size)
        (Topic.gains(TradeOff { first, second }), choice)
      }
      :skip_suggested => {
        expect_same_skip(edit chooser, edit model, chooser.advice.question else continue)
        continue
      }
      :skip_own(a, b) => {
        pair = Question { first: a % rows.size, second: b % rows.size }
        expect_same_skip(edit chooser, edit model, pair)
        continue
      }
    }

    before = chooser.advice
    if model.flaw(topic) is none and model.after(topic, choice) is some(next) {
      chooser.record(Answer { topic, choice })
      model = next
      expect chooser.advice.regret.is_at_most(before.regret)
      expect_same_rates(chooser, model)
    } else {
      var rejection: Rejection? = none
      chooser.record(Answer { topic, choice }) catch reason { rejection = reason }
      expect rejection == (model.flaw(topic) else :contradiction)
      expect chooser.advice == before
    }

    expect chooser.answers == model.answers and chooser.skipped == model.skipped
    expect_same_advice(chooser, model)
  }
}

// Few scores and few options make for many ties, copies and contradictions.
type Score = Int where -2 <= it <= 4
type Rows = List<[Score; 3]> where 1 <= it.size <= 6
type Steps = List<Step> where it.size <= 16

test "advice and rejections match the model's" (rows: Rows, is_cost: [Bool; 3], steps: Steps) {
  expect_same_interview(rows.map(row => row.map(score => Int(score))), is_cost, no_ranges(3), steps)
}

fn no_ranges(criteria: Size) -> List<Range?> { List.filled(criteria, none) }

// A range may be wider or narrower than its scores, or miss them altogether.
type Width = Int where 1 <= it <= 6

test "advice and rejections match the model's with ranges" (
  rows: Rows,
  is_cost: [Bool; 3],
  extents: [(Score, Width)?; 3],
  steps: Steps,
) {
  ranges = extents.map(extent => extent.map(((low, width)) => Range { low, high: low + width }))
  expect_same_interview(rows.map(row => row.map(score => Int(score))), is_cost, ranges, steps)
}

fn random_step(edit rng: random.Rng, options: Int) -> Step {
  choice = [Choice.first, :first, :second, :second, :equal][rng.below(5)]
  if rng.chance(0.6) {
    :suggested(choice)
  } else {
    :own(rng.below(options), rng.below(options), choice)
  }
}

// Puts up to two trade-offs among the steps.
fn mix_in_trade_offs(edit rng: random.Rng, edit steps: List<Step>) {
  for _ in 0..rng.below(3) {
    choice = Choice.all[rng.below(3)]
    step = Step.traded(rng.below(30), rng.below(5), rng.below(30), rng.below(5), choice)
    steps.insert(rng.below(steps.size + 1), step)
  }
}

test "the model agrees for 1 to 6 criteria, and up to 30 options" (seed: u32) {
  set_time_limit(120s)
  var rng = random.new(seed)
  is_cost = List.filled_by(rng.between(1, 6), _ => rng.chance(0.5))
  levels = rng.between(2, 7)
  rows = List.filled_by(rng.between(2, 30), _ => is_cost.map(_ => rng.below(levels)))
  var steps = List.filled_by(6, _ => random_step(edit rng, rows.size))
  mix_in_trade_offs(edit rng, edit steps)
  expect_same_interview(rows, is_cost, no_ranges(is_cost.size), steps)
}

// Random options seldom tie in regret. These often do, as each has the same scores in some order.
test "the model agrees on options that are evenly matched" (seed: u32) {
  set_time_limit(120s)
  var rng = random.new(seed)
  var scores = List.filled_by(rng.between(3, 5), at => if at == 0 { 2 } else { rng.below(2) })
  var rows: List<List<Int>> = [scores.map(_ => 0)]  // A tie with this one rules criteria out.
  for _ in 0..rng.between(3, 7) {
    rng.shuffle(edit scores)
    rows.push(scores)
  }

  var steps = List.filled_by(3, _ => {
    Step.own(rng.below(rows.size), rng.below(rows.size), Choice.all[rng.below(3)])
  })

  mix_in_trade_offs(edit rng, edit steps)
  expect_same_interview(rows, scores.map(_ => false), no_ranges(scores.size), steps)
}

// With so few scores, many options differ only in what doesn't matter.
test "the model agrees when some criteria don't matter" (seed: u32) {
  var rng = random.new(seed)
  is_cost = List.filled_by(rng.between(2, 4), _ => rng.chance(0.5))
  rows = List.filled_by(rng.between(3, 12), _ => is_cost.map(_ => rng.below(3)))
  var steps = List.filled_by(2, _ => random_step(edit rng, rows.size))
  for _ in 0..2 {
    criterion = rng.below(is_cost.size)
    steps.insert(rng.below(2), Step.traded(criterion, 1, criterion, 0, :equal))
  }

  expect_same_interview(rows, is_cost, no_ranges(is_cost.size), steps)
}

// Seven options have 21 pairs, so this goes on until every unsettled pair is skipped.
test "the model agrees when nearly everything is skipped" (seed: u32) {
  var rng = random.new(seed)
  is_cost = List.filled_by(rng.between(2, 3), _ => rng.chance(0.5))
  rows = List.filled_by(rng.between(3, 7), _ => is_cost.map(_ => rng.below(7)))
  var steps = List.filled(22, Step.skip_suggested)
  for _ in 0..rng.below(3) {
    steps.insert(rng.below(steps.size), random_step(edit rng, rows.size))
  }

  expect_same_interview(rows, is_cost, no_ranges(is_cost.size), steps)
}
