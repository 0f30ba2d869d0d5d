// The weights that some limits allow, and the highest that a linear objective gets among them.
//
// Weights are whole numbers, and only their proportions matter. Their total is spans · weights, and
// an objective is measured as a share of that total. A span of 0 leaves a weight out of the total,
// so an objective mustn't be positive there, or it might have no peak.

import big { Integer }
import ./fraction { Fraction, covers }
import ./simplex { Solution, Tableau }
import ./vector { Vector, Weights, as_weights, product }

// The weights that are 0 or more, and have limit · weights >= 0 for each limit.
pub type Region { pub readonly spans: Vector, pub readonly limits: List<Vector>, tableau: Tableau }
  claim every limit in @limits { limit.size == @spans.size }
  claim @tableau.width() == @spans.size

// The height is (objective · weights) / denominator, and the weights' total is no more than that
// denominator. It's 0 if the objective is nowhere positive.
pub data Peak { weights: Vector, height: Fraction }

// allow(slow-guard): It costs little, and every importer would have to prove a `proved require`.
pub fn Region.new(take spans: Vector, take limits: List<Vector>) -> Region {
  require spans.all(span => span.sign() >= 0), limits.all(limit => limit.size == spans.size)
  claim result.spans == old spans and result.limits == old limits

  Region { tableau: Tableau.new(spans, limits), spans, limits }
}

// The simplex method only proposes an answer, which is checked here before anything relies on it.
pub fn Region.peak(edit self, objective: [Integer]) -> Peak {
  require objective.size == @spans.size
  claim @spans == old @spans and @limits == old @limits
  claim is_reached(@spans, @limits, objective, result)
  claim is_ceiling(@spans, @limits, objective, result.height)

  solution = @tableau.maximize(objective)
  @certified(objective, solution) else panic("the simplex method gave a wrong answer")
}

// Returns the solution's peak, if its point is in the region and its multipliers show that no other
// point is higher.
fn Region.certified(self, objective: [Integer], solution: Solution) -> Peak? {
  require objective.size == @spans.size
  claim if result is some(peak) {
    is_reached(@spans, @limits, objective, peak)
      and is_ceiling(@spans, @limits, objective, peak.height)
  }

  if solution.denominator.sign() <= 0 or not @has(solution.point) { return none }
  if vector.dot(@spans, solution.point).compare(solution.denominator) > 0 { return none }
  numerator = vector.dot(objective, solution.point)
  if numerator.sign() < 0 { return none }

  height = Fraction { numerator, denominator: solution.denominator }
  if not @rules_out_more(objective, height, solution.multipliers) { return none }
  Peak { weights: solution.point, height }
}

fn Region.has(self, weights: [Integer]) -> Bool {
  claim if result { is_inside(@spans, @limits, as_weights(weights)) }

  weights.size == @spans.size
    and vector.is_nonnegative(weights)
    and @limits.all(limit => vector.dot(limit, weights).sign() >= 0)
}

// The objective stays at or below the height if
//
//     numerator * spans - denominator * objective
//
// is nowhere negative in the region. That's so if it's a sum of multiples of the limits, plus a
// remainder with no negative item (weak duality).
fn Region.rules_out_more(
  self,
  objective: [Integer],
  height: Fraction,
  multipliers: [Integer],
) -> Bool {
  require objective.size == @spans.size
  claim if result { is_ceiling(@spans, @limits, objective, height) }

  if multipliers.size != @limits.size or not vector.is_nonnegative(multipliers) { return false }
  var remainder = vector.combined(height.numerator, @spans, height.denominator.neg(), objective)
  for at, limit in @limits {
    invariant every weights: Weights {
      if is_inside(@spans, @limits, weights) {
        product(remainder, weights)
          <= height.numerator.value() * product(@spans, weights)
            - height.denominator.value() * product(objective, weights)
      }
    }

    if multipliers[at].is_zero() { continue }
    remainder = vector.plus_multiple(remainder, multipliers[at].neg(), limit)
  }

  prove every weights: Weights {
    if as_weights(remainder).has_no_negative() and is_inside(@spans, @limits, weights) {
      product(remainder, weights) >= 0
    }
  } by {
    vector.product_of_nonnegatives(remainder, weights)
  }

  vector.is_nonnegative(remainder)
}

pub spec fn is_inside(spans: [Integer], limits: [Vector], weights: Weights) -> Bool {
  weights.items.size == spans.size
    and weights.has_no_negative()
    and every limit in limits { product(limit, weights) >= 0 }
}

// Whether the objective's share of the total is nowhere above the height.
pub spec fn is_ceiling(
  spans: [Integer],
  limits: [Vector],
  objective: [Integer],
  height: Fraction,
) -> Bool {
  every weights: Weights {
    if is_inside(spans, limits, weights) {
      covers(height, product(objective, weights), product(spans, weights))
    }
  }
}

// Whether the objective's share of the total is at least the peak's height, at the peak's weights.
pub spec fn is_reached(
  spans: [Integer],
  limits: [Vector],
  objective: [Integer],
  peak: Peak,
) -> Bool {
  is_inside(spans, limits, as_weights(peak.weights))
    and product(objective, as_weights(peak.weights)) == peak.height.numerator.value()
    and product(spans, as_weights(peak.weights)) <= peak.height.denominator.value()
}
