# regret
A Stet package that helps a person choose among options without putting numbers on their priorities. You give it options that are scored on several criteria. It asks either-or questions, and after each answer it recommends the option whose worst possible shortfall, or *regret*, is smallest.

Add it to your program with `stet add PATH/TO/THIS/FOLDER choice/regret`.

```stet
import choice/regret { Chooser, Criterion, Option }

fn main() {
  criteria: List<Criterion> = [
    Criterion { name: "price", better: :lower },
    Criterion { name: "quality", better: :higher },
  ]

  var chooser = Chooser(criteria, [
    Option { name: "Basic", scores: [20, 0] },
    Option { name: "Deluxe", scores: [120, 10] },
    Option { name: "Middling", scores: [50, 6] },
  ])

  while chooser.advice.question is some(question) {
    first = chooser.options[question.first].name
    second = chooser.options[question.second].name
    Console.print("The regret is {chooser.advice.regret}. {first} or {second}?")
    chooser.answer(question, :first)  // Ask the person here: :first, :second or :equal.
  }

  Console.print("Choose {chooser.options[chooser.advice.recommendation].name}.")
}
```
```text
The regret is 2/5. Middling or Deluxe?
The regret is 3/11. Basic or Middling?
Choose Basic.
```

A person can also say what a gain is worth to them, which can save many questions, and see what their answers imply:

```stet
import choice/regret { Chooser, Criterion, Gain, Option, TradeOff }

// These are positions in the list of criteria.
const price = 0
const quality = 1

fn dollars(amount: Int) -> Gain { Gain { criterion: price, amount } }

fn main() {
  criteria: List<Criterion> = [
    Criterion { name: "price", better: :lower },
    Criterion { name: "quality", better: :higher },
  ]

  var chooser = Chooser(criteria, [
    Option { name: "Basic", scores: [20, 0] },
    Option { name: "Deluxe", scores: [120, 10] },
    Option { name: "Middling", scores: [50, 6] },
  ])

  // One more point is better than 4 dollars off, but not as good as 10 dollars off.
  point = Gain { criterion: quality, amount: 1 }
  chooser.answer_trade_off(TradeOff { first: point, second: dollars(4) }, :first)
  chooser.answer_trade_off(TradeOff { first: point, second: dollars(10) }, :second)

  if chooser.rate_of(quality, unit: price) is some(rate) {
    Console.print("A point is worth at least {rate.least} dollars.")
    if rate.most is some(most) { Console.print("It's worth at most {most}.") }
  }

  name = chooser.options[chooser.advice.recommendation].name
  Console.print("{name} has a regret of {chooser.advice.regret}.")
}
```
```text
A point is worth at least 4/1 dollars.
It's worth at most 10/1.
Middling has a regret of 3/70.
```

When a pair is too close to call, skip it. A guess or `:equal` would be taken as fact, but a skip says nothing about the person's priorities:

```stet
import choice/regret { Chooser, Criterion, Option }

fn main() {
  criteria: List<Criterion> = [
    Criterion { name: "price", better: :lower },
    Criterion { name: "quality", better: :higher },
  ]

  var chooser = Chooser(criteria, [
    Option { name: "Basic", scores: [20, 0] },
    Option { name: "Deluxe", scores: [120, 10] },
    Option { name: "Middling", scores: [50, 6] },
  ])

  // A skipped question only comes back when there's nothing else to ask, so stop there.
  while chooser.advice.question is some(question) and not chooser.has_skipped(question) {
    first = chooser.options[question.first].name
    second = chooser.options[question.second].name
    Console.print("The regret is {chooser.advice.regret}. {first} or {second}?")
    chooser.skip(question)  // This person can't answer any of them.
  }

  // To resume later, save both the skips and the answers.
  var resumed = Chooser(chooser.criteria, chooser.options)
  for pair in chooser.skipped { resumed.skip(pair) }
  resumed.answer_all(chooser.answers)
  Console.print("{resumed.skipped.size} pairs are still skipped.")
}
```
```text
The regret is 2/5. Middling or Deluxe?
The regret is 2/5. Middling or Basic?
The regret is 2/5. Basic or Deluxe?
3 pairs are still skipped.
```

There's always a question while there's regret, and never one that's settled. So once no rival but a skipped one could beat the recommendation, the question is about two other options, as the third is here. With many options there can be hundreds of those, so you may want to stop once `question.first` isn't the recommendation. Once every unsettled pair is skipped, it's the one that would be asked with no skips, and skipping it again changes nothing.

demo/main.stet asks what battery life and lightness are worth to you, and then about laptops, where `?` skips a question. It ends when no question is left that you haven't skipped. Build it with `stet build demo/main.stet -o tmp/demo`, and run `tmp/demo`.

## The calls
Options and criteria are referred to by their positions in their lists. Scores are any Ints, in any unit, so give 4.5 stars as 45 and $9.99 as 999.

| Call | What it does |
|-|-|
| `Chooser(criteria, options)` | Starts a choice. It fails with `:no_criteria`, `:no_options`, `:wrong_score_count(option)` or `:invalid_range(criterion)`, whichever comes first in that order. |
| `chooser.criteria`, `chooser.options` | Show what it was started with, ranges included. |
| `chooser.advice` | Has the `recommendation`, its `regret`, and the next `question`, which is none once the regret is 0. |
| `chooser.answer(question, choice)` | Records an answer to that question, or to any `Question { first, second }` of your own. It fails with `:contradiction` or `:unknown_option`. An answer that repeats an earlier one, with the options in either order, is recorded but changes no advice. |
| `chooser.answer_trade_off(trade_off, choice)` | Records which of the two gains in a `TradeOff { first, second }` is better, at any time. It fails with the first of `:unknown_criterion`, `:negative_amount` and `:all_options_tie` that applies to either gain, or else with `:contradiction`. It's a repeat if it says the same as an earlier one, in either order, even with both amounts scaled by one positive factor. |
| `chooser.record(answer)` | Records an `Answer { topic, choice }` of either kind, as those two calls do. Its topic is `:options(question)` or `:gains(trade_off)`. |
| `chooser.answer_all(list)` | Records a list of Answers, which may mix the kinds, as `record` would one by one, in about the time that the last would take alone. If any would be rejected, it records none, and fails with a `ListRejection`, which has the first such answer's `position` in the list, and the `reason`. |
| `chooser.skip(pair)` | Passes over a pair of options from now on. The pair is any `Question { first, second }`, in either order. It only fails with `:unknown_option`. The pair may still be answered, and either option may still be set against a third. |
| `chooser.skipped`, `chooser.has_skipped(pair)` | List the skipped pairs, in the order and form in which each was first skipped, and say whether a pair is among them, in either order. |
| `chooser.regret_of(option)` | Returns any option's regret, or none if there's no such option. |
| `chooser.rate_of(criterion, unit)` | Returns a `Rate { least, most }`: what a gain of 1 on the first criterion could be worth in units of the second, to anyone who could have given all the answers and cares at all about the second. `most` is none if there's no upper limit. The rate is none if either criterion is unknown, if all the options tie on either, or if the answers leave no weight for the second. |
| `chooser.answers` | Lists the accepted answers of both kinds, in one order. To resume later, give them to `answer_all` of a new Chooser with the same criteria and options, and give it each skipped pair too, in order. The skips may come before, after or among the answers, and before is usually quickest. To undo one, keep a copy of the Chooser from before it. |

A `Gain { criterion, amount }` is an improvement of 0 or more, in that criterion's unit. It's always in the better direction, so a gain of 20 on price is 20 off. Both gains in a trade-off may be on one criterion. A gain of 0 is worth nothing, so "100 grams equals 0 dollars" says that grams don't matter. Preferences are strict, and an end of a rate may be a borderline that one excludes, as 4 and 10 are above.

A regret, like each end of a rate, is an exact `Fraction`, which has `to_float()`, `is_zero()` and `is_at_most(other)`. It's in lowest terms, and `==` compares the terms, so a regret can equal `Fraction(1, 20)` but never `Fraction(5, 100)`. The last questions often settle very little, so you may want to stop once `regret.is_at_most(Fraction(1, 20))`.

## If your code is from before trade-offs
Code that only starts a choice, calls `answer` and reads the advice needs no change. Otherwise:
- Build an Answer as `Answer { topic: :options(question), choice }`, in place of `Answer { question, choice }`.
- In place of `answer.question`, match `answer.topic`, as in `if answer.topic is :options(question)`. To replay an answer, call `chooser.record(answer)`.
- If you saved Answers in a format that follows their fields, read the old ones into your own record with a `question` and a `choice`, and convert them as above.
- A `match` over every `Rejection` needs three more arms: `:unknown_criterion`, `:negative_amount` and `:all_options_tie`.

## How it works
Each criterion is rescaled so that the worse end of its range scores 0 and the better end scores 1. If it has no range, those ends are the worst and best options. An option's worth is a weighted sum of those scores, with unknown weights that are 0 or more and add up to 1. So a regret of 1/20 is 5% of the gap between the better and the worse end of everything. If the options differ at all, some of the weight has to be on a criterion on which they do.

Give a range wherever a stray option could stretch the scale. Adding one with a price of 2,100 and a quality of 0 to the first example makes the other prices look alike, so Deluxe is recommended with a regret under 5% before any question is asked. With `Criterion { name: "price", better: :lower, range: Range { low: 20, high: 120 } }`, it's still Middling at 2/5.

A `Range` is in the criterion's own unit, and its `low` has to be below its `high`, whichever direction is better. Scores outside it are allowed, and count in proportion, below 0 or above 1. So a regret can then exceed 1.

Each answer is a linear limit on the weights, and a linear program finds how far one option could trail another within those limits. The next question sets the recommendation against the rival that could beat it by most, among those whose pair with it isn't skipped. A rate takes two more linear programs, one for each end. Floats only guess which linear program to solve next. All of the arithmetic behind a result is exact, so there are no tolerances.

When several options tie for the least regret, the order of the criteria, or of different answers, may decide which of them is recommended. The regret is the same either way. An option is passed over if another is at least as good on every criterion, and better on one, even if the answers give that criterion no weight. That seldom takes any time, but passing over 5,000 tied copies that were listed in another order than their betters took 70 ms.

These are from one run of bench/main.stet, on random scores:

| Options | Criteria | Questions until 5% | Until 0 | Slowest answer |
|-:|-:|-:|-:|-:|
| 20 | 4 | 5 | 6 | under 1 ms |
| 100 | 6 | 15 | 20 | 9 ms |
| 1,000 | 6 | 17 | 48 | 75 ms |
| 10,000 | 6 | 14 | 116 | 1.2 s |
| 100 | 12 | 34 | 48 | 270 ms |

Other tables can need far more questions. If the options are every combination of 8 optional extras, a buyer who wants them all answers 200 questions to reach 5%, where one trade-off for each extra brings the regret to 0. So ask for trade-offs first on such a table. Bounds on either side of each extra's price can leave nearly all the options tied, and a call then took 0.6 s with 10 extras, and 2.2 s with 11.

Many options and many criteria together are slow: with 1,000 options and 12 criteria, the slowest of the first 50 answers took 2.6 s. Each answer also makes the next one slower: with 40 options and 6 criteria, 100 answers to questions of your own took 1.6 s in all, and 200 took 10 s. So resume with `answer_all`, which took 0.2 s to accept 300 such answers, and 0.1 s to reject them with a contradiction at the end. A rate is quicker than an answer: after 300 trade-offs it took 4 ms, and an answer took 110 ms.

Skipping the current question takes about as long as the last answer did, or a few times that, and skipping any other pair takes almost no time. With 1,000 options and 2 criteria, skipping 999 questions in a row took 1.5 s in all. Resume with the skips first: with 100 options and 6 criteria, 133 skips and then 141 answers took 0.4 s, and the other order took 27 s.

Skipping the question can cost far more than answering it in two cases:
- The skipped pairs far outnumber the options, since it goes through them all. With 300 options, the last of all 44,850 skips took 12 ms, and an answer then took 0.3 ms.
- The last answer was slow because many options nearly tie, as with the extras above. An answer may break that tie, but a skip has to work through it again.

## What's proved
These hold with or without ranges or skips, and for any mix of the two kinds of answer. They're about calls that return: they rely on the checks in the next section, and don't say that a call is quick or that it never panics. They don't cover what the demo prints.

A *possible person* is anyone whose weights would lead them to give all the answers so far. If the options differ at all, that person has to care about some criterion on which they do. A pair of options is *unsettled* if two possible people would prefer opposite ones.

**The recommendation**
- For every possible person, the recommendation trails no option by more than its regret. Nothing smaller could be promised of any option, counting the borderline weights at which a preference becomes a tie. `regret_of` gives the smallest such promise for its option.
- The recommendation's regret never rises after an answer.
- An option is never recommended when another is as good for every possible person, and better for some.
- An option is never recommended when it's *plainly worse*, meaning that another is at least as good on every criterion, and better on one. So a dearer copy isn't, even if the answers say that price doesn't matter.
- A tie for the least regret goes to the option that's worth most at the *central weights*, and then to the first listed of those that aren't plainly worse. Those are the weights of one possible person, who cares about every criterion that any of them could. That they're the average that NOTES.md describes is only tested.

**Questions**
- There's a question exactly when the regret is above 0. When there's none, no possible person prefers another option to the recommendation.
- A question is always about an unsettled pair. So no pair is asked about once it's been answered, and any of the three answers is accepted.
- The question sets the recommendation against the rival that could beat it by most, among those whose pair with it isn't skipped, as long as one of those could beat it. With no skips, that rival could lead by the whole regret, again counting borderline weights.
- A skipped pair is only asked about if every unsettled pair is skipped.

**Answers**
- An answer has to be about known options, or about gains of 0 or more on criteria on which the options differ. It's then accepted exactly when some possible person would give it. A rejected answer changes nothing.
- A list of answers leaves the chooser exactly as giving them one by one would. If that would reject any, the list fails with the first one's position and reason, and changes nothing.
- A repeated answer is accepted, even if it's turned around or rescaled. The advice is as if it had been given once, both then and after later answers.

**Rates and ranges**
- `rate_of(criterion, unit)` gives ends that hold the rate of every possible person who cares about `unit`. No narrower ends would. There's a rate exactly when there's such a person, and the options differ on both criteria.
- Ranges never change which answers are accepted, whether there's a rate, or the values of its ends.

**Skipping and resuming**
- A skip fails exactly when an option is unknown. If it fails, or the pair is already skipped in either order, it changes nothing. Otherwise the pair goes at the end of `skipped` as it was given, and no answer removes it.
- Skips never change the list of answers, the recommendation, the value of any regret or of a rate's ends, whether there's a rate, or which answers are accepted.
- A new Chooser with the same criteria and options accepts an old one's answers and skips, each in their own order, and is then identical to it, advice and all. The two may be interleaved in any way, and the answers may come as lists. That's within one version of this package.

It's also proved that no index in the package's own code is out of range.

## What's checked on every call
The simplex method isn't proved. Each optimum that it finds is checked against its dual before anything uses it, and it's proved that only a true optimum passes. Putting a regret in lowest terms checks that its divisions are exact. The call would panic if either check failed, if the simplex method found no pivot or a pivot of 0, or if the search for a recommendation had only plainly worse options to try next.

## What's only tested
- That calls finish, and reach none of those panics. This is tried on generated tables full of ties, on extreme scores and amounts, on careless answers, and on tables of 300 options or 14 criteria.
- That calls are quick, which is tried on tables of 6,000 options or more, of which none is plainly worse than another, on 50,000 dearer copies, on products with 9 to 11 extras, on lists of 780 answers or 10,000 skips, and on rates after 780 trade-offs. test/waits.sh holds a built program to the limits in NOTES.md.
- That each extreme counts the same in the central weights.
- That few questions are needed, and that a criterion's unit makes no difference.
- That a regret or an end of a rate is in lowest terms, and how it's printed or turned into a float.
- Which failure a bad table or range gets, which of its three reasons a trade-off with a bad gain gets, and the failures' messages.
- The demo, including that it rounds regrets up and rates outward.

The tests also compare the advice, the ties, the skips, the rates and every rejection with a slow model that solves no linear programs, for 1 to 6 criteria and up to 30 options, and with ranges for 3 criteria and up to 6 options. test/import.sh runs all three examples above from a separate project.
