// Three kettles, on price and quality.

import regret { Chooser, Criterion, Gain, Option, Range }
import ./phrases { gain }

pub const quality = 1

pub const criteria: List<Criterion> = [
  Criterion { name: "price", better: :lower },
  Criterion { name: "quality", better: :higher },
]

pub const basic = 0
pub const deluxe = 1
pub const middling = 2

// Rescaled with no ranges, these score (1, 0), (0, 1) and (0.7, 0.6).
pub const options: List<Option> = [
  Option { name: "Basic", scores: [20, 0] },
  Option { name: "Deluxe", scores: [120, 10] },
  Option { name: "Middling", scores: [50, 6] },
]

pub fn kettles() -> Chooser { Chooser(criteria, options) }

pub fn ranged(of_price: Range?, of_quality: Range?) -> List<Criterion> {
  [Criterion { ..criteria[0], range: of_price }, Criterion { ..criteria[1], range: of_quality }]
}

pub fn points(amount: Int) -> Gain { gain(amount, quality) }
