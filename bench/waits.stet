// Times the two kinds of table that NOTES.md gives limits for, and fails if any is over its limit.

import regret { Answer, Choice, Chooser, Criterion, Gain, Option, Question, TradeOff }

fn main() -> u8 {
  runs = [
    ("Bounds on 10 extras", bound_extras(10), 2s),
    ("Bounds on 11 extras", bound_extras(11), 8s),
    ("Skips among 1,000 listings", skip_listings(1_000, is_reversed: false), 5s),
    ("Skips among 10,000 listings, in reverse", skip_listings(10_000, is_reversed: true), 5s),
  ]

  for (title, taken, limit) in runs { Console.print("{title}: {taken.ms()} ms, of {limit.ms()}") }
  if runs.all(((_, taken, limit)) => taken < limit) { 0 } else { 1 }
}

// The first score is a price.
fn chooser_for(rows: [List<Int>]) -> Chooser {
  var criteria = rows[0].map(_ => Criterion { name: "", better: :higher })
  criteria[0].better = :lower
  Chooser(criteria, rows.map(scores => Option { name: "", scores }))
}

fn bound_extras(count: Size) -> Duration {
  var rows: List<List<Int>> = [[1_000]], list = List<Answer>()
  for extra in 1..=count {
    rows = rows.map(row => row + [0]) + rows.map(row => [row[0] + 100 * extra] + row[1..] + [1])
    list += [bound(extra, :first, 50 * extra), bound(extra, :second, 200 * extra)]
  }

  var chooser = chooser_for(rows)
  start = Clock.monotonic()
  chooser.answer_all(list)
  Clock.monotonic() - start
}

fn bound(extra: Int, choice: Choice, dollars: Int) -> Answer {
  first = Gain { criterion: extra, amount: 1 }
  second = Gain { criterion: 0, amount: dollars }
  Answer { topic: :gains(TradeOff { first, second }), choice }
}

fn skip_listings(count: Size, is_reversed: Bool) -> Duration {
  last = count - 1
  var chooser = chooser_for(List.filled_by(count, at => [100 + at, if at == last { 2 } else { 1 }]))
  var pairs = List.filled_by(last, first => Question { first, second: last })
  if is_reversed { pairs.reverse() }
  start = Clock.monotonic()
  for pair in pairs { chooser.skip(pair) }
  Clock.monotonic() - start
}
