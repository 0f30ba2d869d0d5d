import system { FakeLog, FakeStdin, FakeStdout }

// Runs the demo, and returns the lines that it printed.
fn run(typed: Str) -> List<Text> {
  var stdout = FakeStdout.new()
  code = with Console = edit stdout, Stdin = FakeStdin.new(typed), Log = FakeLog.new() { main() }
  expect code == 0
  stdout.out.utf8_lossy().lines().map(line => "{line}")
}

test "three answers choose a laptop, and a typo is asked again" {
  lines = run("1\nyes\n2\n1\n")
  expect lines[0] == "So far: Heron, which trails your best choice by at most 55.6%."
  expect lines.count(line => line.starts_with("Which do you prefer?")) == 4
  expect lines.last()
    == "Nothing beats Albatross (1600 dollars, 21 hours of battery, 1350 grams) for you."
}

test "it stops when the input ends" { expect run("").size == 4 }
