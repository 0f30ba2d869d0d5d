# regret
This Stet package helps a person choose among options without putting numbers on their priorities. You give it options that are scored on several criteria, and it asks either-or questions. After each answer, it recommends the option whose worst possible shortfall, or *regret*, is smallest.

## Running a choice
Add the package to your program with `stet add PATH/TO/THIS/FOLDER choice/regret`.

```stet
import choice/regret { Chooser, Criterion, Option }

fn main() {
  criteria: List<Criterion> = [
    Criterion { name: "price", better: :lower },
    Criterion { name: "quality", better: :higher },
  ]

  var chooser = Chooser(criteria, [
    Option { name: "Basic", scores: [20, 0] },
    Option { name: "Deluxe", scores: [120, 10] },
    Option { name: "Middling", scores: [50, 6] },
  ])

  while chooser.advice.question is some(question) {
    first = chooser.options[question.first].name
    second = chooser.options[question.second].name
    Console.print("The regret is {chooser.advice.regret}. {first} or {second}?")
    chooser.answer(question, :first)  // Ask the person here: :first, :second or :equal.
  }

  Console.print("Choose {chooser.options[chooser.advice.recommendation].name}.")
}
```
```text
The regret is 2/5. Middling or Deluxe?
The regret is 3/11. Basic or Middling?
Choose Basic.
```

Options and criteria are referred to by their positions. Scores are Ints in any unit, so give $9.99 as 999. A preference is strict, so "A over B" and then "B over A" is a contradiction, and not a tie.

To try a choice of laptops, run `stet run demo/main.stet`.

### What a regret means
Each criterion is rescaled so that the worst option scores 0 and the best scores 1. An option's worth is a weighted sum of those scores, with unknown weights that are 0 or more and add up to 1. Each answer narrows down the weights. A regret of 1/20 means that the option could trail the best by 5% of that scale. If options tie for the least regret, the order of the criteria or the answers may decide which is recommended, but the regret is the same.

One stray option can stretch the scale. Add a price of 2,100 with a quality of 0 above, and the other prices look so alike that Deluxe is recommended at once, with a regret under 5%. To prevent that, give the criterion `range: Range { low: 20, high: 120 }`, whose worse end then scores 0, and its better end 1. Its `low` has to be below its `high`, whichever direction is better. Scores outside it count in proportion, so a regret can exceed 1.

A regret is an exact `Fraction` in lowest terms, with `to_float()`, `is_zero()` and `is_at_most(other)`. Since `==` compares the terms, it never equals `Fraction(5, 100)`. The last questions often settle very little, so you may want to stop once `regret.is_at_most(Fraction(1, 20))`.

### Saying what a gain is worth
At any time, a person can weigh one gain against another, which can save many questions. A gain is an amount of 0 or more on one criterion, in its better direction, so a gain of 20 on price is 20 off. It's worth what it would add to any option, so "100 grams equals 0 dollars" says that grams don't matter. Both gains may be on one criterion.

```stet
import choice/regret { Chooser, Criterion, Gain, Option, TradeOff }

// These are positions in the list of criteria.
const price = 0
const quality = 1

fn dollars(amount: Int) -> Gain { Gain { criterion: price, amount } }

fn main() {
  criteria: List<Criterion> = [
    Criterion { name: "price", better: :lower },
    Criterion { name: "quality", better: :higher },
  ]

  var chooser = Chooser(criteria, [
    Option { name: "Basic", scores: [20, 0] },
    Option { name: "Deluxe", scores: [120, 10] },
    Option { name: "Middling", scores: [50, 6] },
  ])

  // One more point is better than 4 dollars off, but not as good as 10 dollars off.
  point = Gain { criterion: quality, amount: 1 }
  chooser.answer_trade_off(TradeOff { first: point, second: dollars(4) }, :first)
  chooser.answer_trade_off(TradeOff { first: point, second: dollars(10) }, :second)

  if chooser.rate_of(quality, unit: price) is some(rate) {
    Console.print("A point is worth at least {rate.least} dollars.")
    if rate.most is some(most) { Console.print("It's worth at most {most}.") }
  }

  name = chooser.options[chooser.advice.recommendation].name
  Console.print("{name} has a regret of {chooser.advice.regret}.")
}
```
```text
A point is worth at least 4/1 dollars.
It's worth at most 10/1.
Middling has a regret of 3/70.
```

An end of a rate may be a borderline that a strict preference excludes, as both are here.

### Skipping and resuming
When a pair is too close to call, skip it, since a guess or `:equal` would be taken as fact.

There's a question for as long as there's regret, so stopping is up to you. Once no rival is left but skipped ones, the questions are about other options, and there can be hundreds. After those, a skipped question comes back forever. So stop once no rival is left, as this loop does. With 30 options and 6 criteria, that took simulated buyers who ran out of rivals from 108 questions to 19 on average, and their worst loss from 0.019 to 0.028.

```stet
import choice/regret { Chooser, Criterion, Option }

fn main() {
  criteria: List<Criterion> = [
    Criterion { name: "price", better: :lower },
    Criterion { name: "quality", better: :higher },
  ]

  var chooser = Chooser(criteria, [
    Option { name: "Basic", scores: [20, 0] },
    Option { name: "Deluxe", scores: [120, 10] },
    Option { name: "Middling", scores: [50, 6] },
  ])

  while chooser.advice.question is some(question) {
    // No rival is left if the question is about other options, or is a skipped one.
    if question.first != chooser.advice.recommendation or chooser.has_skipped(question) { break }
    first = chooser.options[question.first].name
    second = chooser.options[question.second].name
    Console.print("The regret is {chooser.advice.regret}. {first} or {second}?")
    chooser.skip(question)  // This person can't answer any of them.
  }

  // To resume later, save both the skips and the answers.
  var resumed = Chooser(chooser.criteria, chooser.options)
  for pair in chooser.skipped { resumed.skip(pair) }
  resumed.answer_all(chooser.answers)
  Console.print("{resumed.skipped.size} pairs are still skipped.")
}
```
```text
The regret is 2/5. Middling or Deluxe?
The regret is 2/5. Middling or Basic?
2 pairs are still skipped.
```

To undo an answer, keep a copy of the Chooser from before it, or give a new one the answers that still stand.

## The calls
| Call | What it does |
|-|-|
| `Chooser(criteria, options)` | It starts a choice, or fails with the first of `:no_criteria`, `:no_options`, `:wrong_score_count(option)` and `:invalid_range(criterion)` that applies, naming the first at fault. |
| `advice` | It has the `recommendation`, its `regret` and the next `question`, which is always about two options. |
| `answer(question, choice)` | It records an answer about any two options, or fails with `:unknown_option` or `:contradiction`. |
| `answer_trade_off(trade_off, choice)` | It records which gain is better. It fails with the first of `:unknown_criterion`, `:negative_amount` and `:all_options_tie` (even with a range) that applies to either gain, or else with `:contradiction`. |
| `record(answer)` | It records an `Answer { topic, choice }`, whose topic is `:options(question)` or `:gains(trade_off)`. |
| `answer_all(list)` | It records all of the Answers, or none. Its failure is a `ListRejection { position, reason }`. |
| `skip(pair)`, `has_skipped(pair)` | They skip a pair, and test for one, in either order. A skip can only fail with `:unknown_option`. The pair may still be answered, and either option may be set against a third. |
| `regret_of(option)` | It returns any option's regret, or none if the option is unknown. |
| `rate_of(criterion, unit)` | It returns the `least` and the `most` that a gain of 1 on one criterion could be worth in units of another, if there's a rate. `most` is none if there's no upper limit. |
| `criteria`, `options`, `answers`, `skipped` | They show what the Chooser has accepted, in order. |

NOTES.md has the finer rules.

## What's slow, and how to avoid it
On random scores, bench/main.stet took 5 to 34 questions to reach a regret of 5%. With 6 criteria, its slowest answer took 9 ms for 100 options, 75 ms for 1,000 and 1.2 s for 10,000. Some things cost much more:
- **Many options and many criteria together are slow.** With 1,000 options and 12 criteria, an answer took up to 2.6 s.
- **Each answer makes the next one slower.** With 40 options and 6 criteria, 200 answers took 10 s one by one, and 300 took 0.2 s as a list. So resume with `answer_all`.
- **Resuming with the answers first is slow.** One choice took 27 s that way, and 0.4 s with the skips first. Skipping the current question takes about as long as the last answer did, or a few times that, while any other skip takes almost no time.
- **Products with optional extras need many questions.** With every combination of 8 extras, a buyer who wants them all answers 200 questions to reach 5%. One trade-off for each extra settles it, so ask for those first.
- **Near ties are slow.** Bounds on either side of each extra's price took 0.6 s with 10 extras, and 2.2 s with 11. Passing over 5,000 tied dearer copies took 70 ms, when they were listed in another order than the cheap ones.
- **A skip can cost far more than an answer** if many options nearly tie, since it doesn't break the tie, or if the skipped pairs far outnumber the options. With 300 options, the last of 44,850 skips took 12 ms, and an answer 0.3 ms.

## What's proved
These hold with or without ranges or skips, and for both kinds of answer. They're about calls that return, and don't say that a call is quick or never panics. The claims are in regret.stet, laws.stet and proved.stet.

A *possible person* is anyone whose weights would lead them to give all the answers so far, and who cares about some difference between the options, if there is one. A pair is *unsettled* if two possible people would prefer opposite options.

**The recommendation**
- For every possible person, it trails no option by more than its regret. Nothing smaller could be promised of any option, counting the borderline weights at which a preference becomes a tie. `regret_of` gives the smallest such promise for its option.
- Its regret never rises after an answer.
- No other option is as good for every possible person, and better for some.
- It's never *plainly worse*, meaning that another option is at least as good on every criterion, and better on one. So a dearer copy isn't recommended, even if price doesn't matter.
- A tie for the least regret goes to the option that's worth most at the *central weights*, and then to the first listed that isn't plainly worse. Those are the weights of a possible person who cares about every criterion that any of them could.

**Questions**
- There's a question exactly when the regret is above 0. When there's none, no possible person prefers another option to the recommendation.
- A question is always about an unsettled pair, so no answered pair is asked about, and any of the three answers is accepted.
- If a rival whose pair with the recommendation isn't skipped could beat it, the question sets it against the one of those that could lead by most. With no skips, that rival could lead by the whole regret, counting borderline weights.
- A skipped pair is only asked about if every unsettled pair is skipped.

**Answers**
- An answer has to be about known options, or about gains of 0 or more on criteria on which the options differ. It's then accepted exactly when some possible person would give it. A rejected answer changes nothing.
- A list does exactly as its answers would one by one, or else fails with the position and reason of the first that would be rejected, and changes nothing.
- A repeat is accepted, even if it's turned around or rescaled, and changes no advice, then or later.

**Rates, ranges and skips**
- A rate's ends hold the rate of every possible person who cares about the unit, and no narrower ends would. There's a rate exactly when there's such a person, and the options differ on both criteria.
- Ranges and skips never change a rate's value, whether there's a rate, or which answers are accepted. Skips also never change the answers, the recommendation or any regret's value.
- A skip fails exactly when an option is unknown. If it fails or is a repeat, it changes nothing. Otherwise the pair goes at the end of `skipped` as it was given, and no answer removes it.
- A new Chooser with the same criteria and options accepts an old one's answers and skips, each in their own order but interleaved in any way, and is then identical to it. That's within one version of this package.

It's also proved that no index in the package's own code is out of range.

## What's checked on every call
Regrets and rates come from small linear programs, in exact arithmetic. Floats only guess which one to solve next. The simplex method isn't proved, so each optimum is checked before it's used, and it's proved that only a true one passes. A call would panic if that check failed, if the method found no usable pivot, if reducing a fraction left a remainder, or if the search had only plainly worse options to try next.

## What's only tested
- Calls finish, and reach none of those panics, on tables full of ties, extreme numbers and careless answers, and with 300 options or 14 criteria.
- Calls are quick on thousands of options, on products with extras, and on long lists of answers or skips. test/waits.sh holds a built program to the limits in NOTES.md.
- The central weights are the average that NOTES.md describes.
- Few questions are needed, and a criterion's unit makes no difference.
- Fractions are in lowest terms, and are printed and turned into floats correctly.
- A bad table, range or gain gets the right failure, and each failure has the right message.
- The demo works, and rounds regrets up and rates outward.

The tests also compare the advice, the rates and every rejection with a slow model that solves no linear programs, for up to 6 criteria and 30 options, and with ranges for 3 criteria and up to 6 options. test/import.sh runs the three examples above from a separate project.
