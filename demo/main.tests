import random
import system { FakeLog, FakeStdin, FakeStdout }

// Runs the demo, and returns the lines that it printed.
fn run(typed: Str) -> List<Text> {
  var stdout = FakeStdout.new()
  code = with Console = edit stdout, Stdin = FakeStdin.new(typed), Log = FakeLog.new() { main() }
  expect code == 0
  stdout.out.utf8_lossy().lines().map(line => "{line}")
}

test "three answers choose a laptop, and a typo is asked again" {
  lines = run("\n\n\n\n1\nyes\n2\n1\n")
  expect lines[4..9] == [
    "So far: Heron, which trails your best choice by at most 55.6%.",
    "To you, an hour of battery is worth 0 dollars or more, with no upper limit.",
    "To you, saving 100 grams is worth 0 dollars or more, with no upper limit.",
    "  1. Heron (850 dollars, 16 hours of battery, 1700 grams)",
    "  2. Swift (1200 dollars, 12 hours of battery, 950 grams)",
  ]

  expect lines.count(line => line.starts_with("Which do you prefer?")) == 4
  expect lines[lines.size - 3]
    == "Nothing beats Albatross (1600 dollars, 21 hours of battery, 1350 grams) for you."
}

test "a question mark skips a question" {
  lines = run("\n\n\n\n?\n")
  expect lines[4] == "So far: Heron, which trails your best choice by at most 55.6%."
  expect lines[7].starts_with("  1. Heron") and lines[8].starts_with("  2. Swift")
  expect lines[10..]
    == lines[4..8] + [
      "  2. Albatross (1600 dollars, 21 hours of battery, 1350 grams)",
      "Which do you prefer? Type 1, 2, = if you like them equally, or ? to skip.",
    ]
}

test "an equals sign is a tie, even with spaces and CR LF around it" {
  lines = run("\n\n\n\n = \r\n")
  expect lines[10] == "So far: Heron, which trails your best choice by at most 32.4%."
  expect lines[12]
    == "To you, saving 100 grams is worth 46.66 dollars or more, with no upper limit."
  expect lines[13].starts_with("  1. Heron") and lines[14].starts_with("  2. Albatross")
}

const all_skipped = "You've skipped every question that's left."

test "it ends once every question is skipped" {
  // All 15 pairs of laptops are unsettled at first.
  expect not run("\n\n\n\n" + "?\n".repeat(14)).has(all_skipped)
  lines = run("\n\n\n\n" + "?\n".repeat(40))
  expect lines.count(line => line.starts_with("Which do you prefer?")) == 15
  expect lines[4] == "So far: Heron, which trails your best choice by at most 55.6%."
  expect lines.last_items(4) == lines[4..7] + [all_skipped]
}

test "it stops when the input ends" {
  expect run("").size == 1 and run("20\n").size == 2
  expect run("\n\n\n\n").size == 10
}

test "a bad or rejected bound is explained and asked again" {
  expect run("20\n10\nlots\n50\n10\n40\n") == [
    "How many dollars is an hour of battery surely worth more than? Enter skips this.",
    "How many dollars is an hour of battery surely worth less than? Enter skips this.",
    "That's a contradiction: no priorities agree with that answer and the earlier ones.",
    "How many dollars is an hour of battery surely worth less than? Enter skips this.",
    "That isn't a number that I can use. Type whole dollars, such as 25.",
    "How many dollars is an hour of battery surely worth less than? Enter skips this.",
    "How many dollars is saving 100 grams surely worth more than? Enter skips this.",
    "How many dollars is saving 100 grams surely worth less than? Enter skips this.",
    "So far: Sparrow, which trails your best choice by at most 5.5%.",
    "To you, an hour of battery is worth 20 to 50 dollars.",
    "To you, saving 100 grams is worth 10 to 40 dollars.",
    "  1. Sparrow (450 dollars, 7 hours of battery, 1900 grams)",
    "  2. Heron (850 dollars, 16 hours of battery, 1700 grams)",
    "Which do you prefer? Type 1, 2, = if you like them equally, or ? to skip.",
  ]
}

test "a bound that isn't a whole Int is asked again, and spaces and CR LF are ignored" {
  lower = "How many dollars is an hour of battery surely worth more than? Enter skips this."
  upper = "How many dollars is an hour of battery surely worth less than? Enter skips this."
  unusable = "That isn't a number that I can use. Type whole dollars, such as 25."
  expect run("1.5\n99999999999999999999\n 20 \r\n")
    == [lower, unusable, lower, unusable, lower, upper]
}

test "a negative bound is explained and asked again" {
  lines = run("-5\n")
  expect lines[1..] == ["That's not allowed: an amount can't be negative.", lines[0]]
}

test "a lower end is rounded down, and an upper end up" {
  // Preferring Heron makes an hour worth over 320/9 dollars, and Sparrow under 380/9.
  expect run("20\n50\n10\n40\n2\n").has("To you, an hour of battery is worth 35.55 to 50 dollars.")
  expect run("20\n50\n10\n40\n1\n").has("To you, an hour of battery is worth 20 to 42.23 dollars.")
}

test "a regret is rounded up to a tenth of a percent" {
  // These regrets are 2/4067, 13/239 and exactly 2/25.
  (bounds, name, percent) = each(
    ("\n39\n\n25\n", "Sparrow", "0.1"),
    ("20\n50\n10\n40\n", "Sparrow", "5.5"),
    ("28\n82\n8\n31\n", "Heron", "8.0"),
  )

  expect run(bounds)[4] == "So far: {name}, which trails your best choice by at most {percent}%."
}

// What a made-up person types, and their true regret at each question that it answers or skips.
type Session { typed: Text, regrets: List<Fraction> }

fn random_session(seed: u32, skip_chance: F64) -> Session {
  var rng = random.new(seed), chooser = laptops(), session = Session { typed: "", regrets: [] }
  for feature in Feature.all {
    low = rng.below(60)
    for (amount, choice) in [(low, Choice.first), (low + rng.between(1, 100), Choice.second)] {
      if rng.chance(0.7) {
        first = Gain { criterion: feature.criterion, amount: feature.amount }
        second = Gain { criterion: price, amount }
        chooser.answer_trade_off(TradeOff { first, second }, choice)
        session.typed.add("{amount}")
      }

      session.typed.add("\n")
    }
  }

  while chooser.advice.question is some(question) and not chooser.has_skipped(question) {
    session.regrets.push(chooser.advice.regret)
    if rng.chance(skip_chance) {
      chooser.skip(question)
      session.typed.add("?\n")
    } else {
      (key, choice) = [("1", Choice.first), ("2", Choice.second), ("=", Choice.equal)][rng.below(3)]
      chooser.answer(question, choice)
      session.typed.add("{key}\n")
    }
  }

  session
}

// Returns the regret that a line shows, in tenths of a percent.
fn shown_regret(line: Str) -> Int? {
  (_, rest) = line.cut_text("by at most ")
  (try rest).trim_suffix("%.").replace(".", "").to_int()
}

test "each regret that's shown is the lowest tenth that isn't below the true one" (seed: u32) {
  session = random_session(seed, 0.3)
  shown = run(session.typed).filter_map(line => shown_regret(line))
  for at, regret in session.regrets {
    expect regret.is_at_most(Fraction(shown[at], 1000))
    expect not regret.is_at_most(Fraction(shown[at] - 1, 1000))
  }
}

test "whatever is answered or skipped, it ends when there's nothing new to ask" (seed: u32) {
  session = random_session(seed, 0.8)
  lines = run(session.typed + "?\n".repeat(5))
  expect lines.count(line => line.starts_with("  1. ")) == session.regrets.size
  expect lines.has(all_skipped) != lines.any(line => line.starts_with("Nothing beats"))
}

test "the last recommendation has its rates too" {
  expect run("\n1\n\n2\n")[4..] == [
    "Nothing beats Sparrow (450 dollars, 7 hours of battery, 1900 grams) for you.",
    "To you, an hour of battery is worth 0 to 1 dollars.",
    "To you, saving 100 grams is worth 0 to 2 dollars.",
  ]
}

test "nothing has a price to someone who doesn't care about dollars" {
  var chooser = laptops()
  dollar = Gain { criterion: price, amount: 1 }
  chooser.answer_trade_off(TradeOff { first: dollar, second: Gain { ..dollar, amount: 0 } }, :equal)
  expect describe_worth(chooser, :lightness) == "has no price, as dollars don't matter"
}

expect format_dollars(Fraction(1, 2000), 100, :floor) == "0.05"
expect format_dollars(Fraction(Int.max_value(), 100), 100, :ceiling) == "9223372036854775807"
expect format_percent(Fraction(1, Int.max_value())) == "0.1"
expect format_percent(Fraction(7, 100)) == "7.0"  // As a float, it would be just over.
expect format_percent(Fraction(1, 1)) == "100.0"
