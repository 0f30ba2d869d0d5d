// Helps you choose a laptop, by asking which of two you'd rather have.

import io
import regret { Choice, Chooser, Criterion, Option }
import system

fn laptops() -> Chooser {
  criteria: List<Criterion> = [
    Criterion { name: "dollars", better: :lower },
    Criterion { name: "hours of battery", better: :higher },
    Criterion { name: "grams", better: :lower },
  ]

  Chooser(criteria, [
    Option { name: "Sparrow", scores: [450, 7, 1900] },
    Option { name: "Wren", scores: [700, 9, 1250] },
    Option { name: "Heron", scores: [850, 16, 1700] },
    Option { name: "Swift", scores: [1200, 12, 950] },
    Option { name: "Albatross", scores: [1600, 21, 1350] },
    Option { name: "Pelican", scores: [1000, 20, 2300] },
  ])
}

fn main() {
  var chooser = laptops()
  while chooser.advice.question is some(question) {
    name = chooser.options[chooser.advice.recommendation].name
    percent = (chooser.advice.regret.to_float() * 100.0).to_fixed(1)
    Console.print("So far: {name}, which trails your best choice by at most {percent}%.")
    Console.print("  1. {describe(chooser, question.first)}")
    Console.print("  2. {describe(chooser, question.second)}")
    chooser.answer(question, read_choice() else return)
  }

  Console.print("Nothing beats {describe(chooser, chooser.advice.recommendation)} for you.")
}

fn describe(chooser: Chooser, at: Int) -> Text {
  option = chooser.options[at]
  scores = List.filled_by(option.scores.size, k => "{option.scores[k]} {chooser.criteria[k].name}")
  "{option.name} ({scores.join(", ")})"
}

// Returns none if the input ends.
fn read_choice() -> Choice? {
  loop {
    Console.print("Which do you prefer? Type 1, 2, or = if you like them equally.")
    line = try io.read_stdin_line(system.no_limit)
    match line.utf8_lossy().trim() {
      "1" => return :first
      "2" => return :second
      "=" => return :equal
      else => {}
    }
  }
}
