// The weights that some limits allow, and the highest that a linear objective gets among them.
//
// Weights are whole numbers, and only their proportions matter. Their total is spans · weights, and
// an objective is measured as a share of that total.

import big { Integer }
import ./fraction { Fraction }
import ./simplex { Solution, Tableau }
import ./vector { Vector }

// The weights that are 0 or more, and have limit · weights >= 0 for each limit.
pub type Region { pub readonly spans: Vector, pub readonly limits: List<Vector>, tableau: Tableau }
  where limits.all(limit => limit.size == spans.size)

// The height is (objective · weights) / denominator, and the weights' total is no more than that
// denominator. It's 0 if the objective is nowhere positive.
pub data Peak { weights: Vector, height: Fraction }

pub fn Region.new(take spans: Vector, take limits: List<Vector>) -> Region {
  Region { tableau: Tableau.new(spans, limits), spans, limits }
}

// The simplex method only proposes an answer, which is checked here before anything relies on it.
pub fn Region.peak(edit self, objective: [Integer]) -> Peak {
  require objective.size == @spans.size

  solution = @tableau.maximize(objective)
  @certified(objective, solution) else panic("the simplex method gave a wrong answer")
}

// Returns the solution's peak, if its point is in the region and its multipliers show that no other
// point is higher.
fn Region.certified(self, objective: [Integer], solution: Solution) -> Peak? {
  require objective.size == @spans.size

  if solution.denominator.sign() <= 0 or not @has(solution.point) { return none }
  if vector.dot(@spans, solution.point).compare(solution.denominator) > 0 { return none }
  numerator = vector.dot(objective, solution.point)
  if numerator.negative { return none }

  height = Fraction { numerator, denominator: solution.denominator }
  if not @rules_out_more(objective, height, solution.multipliers) { return none }
  Peak { weights: solution.point, height }
}

fn Region.has(self, weights: [Integer]) -> Bool {
  weights.size == @spans.size
    and vector.is_nonnegative(weights)
    and @limits.all(limit => not vector.dot(limit, weights).negative)
}

// The objective stays at or below the height if
//
//     numerator * spans - denominator * objective
//
// is nowhere negative in the region. That's so if it's a sum of multiples of the limits, plus a
// remainder with no negative item (weak duality).
fn Region.rules_out_more(
  self,
  objective: [Integer],
  height: Fraction,
  multipliers: [Integer],
) -> Bool {
  require objective.size == @spans.size

  if multipliers.size != @limits.size or not vector.is_nonnegative(multipliers) { return false }
  var remainder = vector.scaled(height.numerator, @spans)
  remainder = vector.plus_multiple(remainder, height.denominator.neg(), objective)
  for at, limit in @limits {
    if multipliers[at].is_zero() { continue }
    remainder = vector.plus_multiple(remainder, multipliers[at].neg(), limit)
  }

  vector.is_nonnegative(remainder)
}
