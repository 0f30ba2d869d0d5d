// Six laptops, on price, battery life and mass.

import regret { Chooser, Criterion, Gain, Option }
import ./phrases { gain }

pub const battery = 1
pub const mass = 2

pub const sparrow = 0
pub const wren = 1
pub const heron = 2
pub const swift = 3
pub const albatross = 4

pub fn laptops() -> Chooser {
  criteria: List<Criterion> = [
    Criterion { name: "dollars", better: :lower },
    Criterion { name: "hours of battery", better: :higher },
    Criterion { name: "grams", better: :lower },
  ]

  Chooser(criteria, [
    Option { name: "Sparrow", scores: [450, 7, 1900] },
    Option { name: "Wren", scores: [700, 9, 1250] },
    Option { name: "Heron", scores: [850, 16, 1700] },
    Option { name: "Swift", scores: [1200, 12, 950] },
    Option { name: "Albatross", scores: [1600, 21, 1350] },
    Option { name: "Pelican", scores: [1000, 20, 2300] },
  ])
}

pub fn hours(amount: Int) -> Gain { gain(amount, battery) }
pub fn grams(amount: Int) -> Gain { gain(amount, mass) }
