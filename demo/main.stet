// Helps you choose a laptop, by asking what battery life and lightness are worth to you, and then
// which of two laptops you'd rather have.

import io
import regret { Choice, Chooser, Criterion, Fraction, Gain, Option, TradeOff }
import system

// These are positions in the list of criteria.
const price = 0
const battery = 1
const mass = 2

table Feature | title: Str           | criterion: Int | amount: Int {
  longer_life | "an hour of battery" | battery        | 1
  lightness   | "saving 100 grams"   | mass           | 100
}

fn laptops() -> Chooser {
  criteria: List<Criterion> = [
    Criterion { name: "dollars", better: :lower },
    Criterion { name: "hours of battery", better: :higher },
    Criterion { name: "grams", better: :lower },
  ]

  Chooser(criteria, [
    Option { name: "Sparrow", scores: [450, 7, 1900] },
    Option { name: "Wren", scores: [700, 9, 1250] },
    Option { name: "Heron", scores: [850, 16, 1700] },
    Option { name: "Swift", scores: [1200, 12, 950] },
    Option { name: "Albatross", scores: [1600, 21, 1350] },
    Option { name: "Pelican", scores: [1000, 20, 2300] },
  ])
}

fn main() {
  var chooser = laptops()
  for feature in Feature.all {
    if not ask_for_bound(edit chooser, feature, "more", :first) { return }
    if not ask_for_bound(edit chooser, feature, "less", :second) { return }
  }

  while chooser.advice.question is some(question) {
    name = chooser.options[chooser.advice.recommendation].name
    percent = format_percent(chooser.advice.regret)
    Console.print("So far: {name}, which trails your best choice by at most {percent}%.")
    print_rates(chooser)

    // A skipped question only comes back when there's nothing else to ask.
    if chooser.has_skipped(question) {
      Console.print("You've skipped every question that's left.")
      return
    }

    Console.print("  1. {describe(chooser, question.first)}")
    Console.print("  2. {describe(chooser, question.second)}")
    reply = read_reply() else return
    match reply {
      :answer(choice) => chooser.answer(question, choice)
      :skip => chooser.skip(question)
    }
  }

  Console.print("Nothing beats {describe(chooser, chooser.advice.recommendation)} for you.")
  print_rates(chooser)
}

// Asks for dollars to set against the feature, until they're accepted or skipped. Returns false if
// the input ends.
fn ask_for_bound(edit chooser: Chooser, feature: Feature, relation: Str, choice: Choice) -> Bool {
  loop {
    Console.print(
      "How many dollars is {feature.title} surely worth {relation} than? Enter skips this."
    )
    line = io.read_stdin_line(system.no_limit) else return false
    if line.trim().is_empty() { return true }
    dollars = line.trim().to_int() else {
      Console.print("That isn't a number that I can use. Type whole dollars, such as 25.")
      continue
    }

    trade_off = TradeOff {
      first: Gain { criterion: feature.criterion, amount: feature.amount },
      second: Gain { criterion: price, amount: dollars },
    }

    chooser.answer_trade_off(trade_off, choice) catch reason {
      verdict = if reason is :contradiction { "a contradiction" } else { "not allowed" }
      Console.print("That's {verdict}: {reason}.")
      continue
    }

    return true
  }
}

fn print_rates(chooser: Chooser) {
  for feature in Feature.all {
    Console.print("To you, {feature.title} {describe_worth(chooser, feature)}.")
  }
}

// The ends are rounded outward, so that the person's own rate is still between them.
fn describe_worth(chooser: Chooser, feature: Feature) -> Text {
  rate =
    chooser.rate_of(feature.criterion, price) else return "has no price, as dollars don't matter"
  least = format_dollars(rate.least, feature.amount, :floor)
  most = rate.most else return "is worth {least} dollars or more, with no upper limit"
  "is worth {least} to {format_dollars(most, feature.amount, :ceiling)} dollars"
}

// Shows rate * amount to the cent, or as a whole number if there are no cents.
fn format_dollars(rate: Fraction, amount: Int, rounding: Round) -> Text {
  format_product(rate, amount, 2, rounding).trim_suffix(".00")
}

// It's rounded up, so that the true regret is never more than what's shown.
fn format_percent(regret: Fraction) -> Text { format_product(regret, 100, 1, :ceiling) }

fn format_product(fraction: Fraction, factor: Int, places: Size, rounding: Round) -> Text {
  scaled = fraction.numerator.mul_int(factor * 10.pow(places))
  rounded = scaled.div_rounded(fraction.denominator, rounding) else panic("a denominator isn't 0")
  digits = "{rounded}".pad_start(places + 1, '0')
  "{digits[..digits.size - places]}.{digits.last_bytes(places)}"
}

fn describe(chooser: Chooser, at: Int) -> Text {
  option = chooser.options[at]
  scores = List.filled_by(option.scores.size, k => "{option.scores[k]} {chooser.criteria[k].name}")
  "{option.name} ({scores.join(", ")})"
}

type Reply = answer(Choice) | skip

// Returns none if the input ends.
fn read_reply() -> Reply? {
  loop {
    Console.print("Which do you prefer? Type 1, 2, = if you like them equally, or ? to skip.")
    line = try io.read_stdin_line(system.no_limit)
    match line.utf8_lossy().trim() {
      "1" => return :answer(:first)
      "2" => return :answer(:second)
      "=" => return :answer(:equal)
      "?" => return :skip
      else => {}
    }
  }
}
