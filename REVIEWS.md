# Reviews

## 2027-01-08, at ff67eaa
Two bugs were found: skips that are very slow on one shape of table, and a regret that the demo understates. The package gave no wrong answer and never panicked.

### What was tried
All of it went through the built demo, or a built caller in a separate project.
- About 15,000 random choices (230,000 steps), against an exact model written for this review. They had up to 10 options and 6 criteria, with many ties, ranges, extreme Ints, unknown positions, both kinds of answer, lists, skips and resuming. Every regret, rate and rejection matched, and every recommendation and question kept to the rules. The model didn't check which of several tied options is picked.
- Speed, on up to 10,000 options (copies, star ratings, product configurations, even trade-offs), on up to 300 criteria, on lists of up to 1,000 answers, and on long runs of skips.
- Saving a choice as JSON and resuming it, and giving a chooser its own answers again.
- The demo, with huge and fractional bounds, CR LF, bytes that aren't UTF-8, and input that ends early.

### Bugs
1. **Skipping every pair that has one option can take minutes.**
   - Input: the criteria are price (lower) and years of warranty (higher). There are n listings, and listing i costs 100 + i. The last has 2 years, and the rest have 1. For a person who can't judge that listing, call `skip(Question { first: i, second: n - 1 })` for each i in `0..n - 1`.
   - Right: seconds in all. README.md and NOTES.md say that skipping the current question takes about as long as an answer.
   - Seen: with 1,000 listings the skips took 73 s, and the last took 220 ms, where an answer then took under 1 ms. Resuming with the skips first, as README.md advises, took 48 s. With 2,000 listings the skips took 401 s, though the same skips in reverse order took 1.1 s. With 10,000 in reverse order, the last skip alone took 25 s, and an answer 9 ms.
   - It takes hundreds of skips, so a person who skips by hand is unlikely to meet it.
2. **The demo can show less regret than there is, even 0.0% for an option that isn't the best.**
   - Input: `printf '\n39\n\n25\n2\n' | tmp/demo`.
   - Right: "at most 0.1%", or more digits. The regret is 2/4067, and rule 1 in NOTES.md says that the recommendation trails by no more than the regret that I'm shown.
   - Seen: "So far: Sparrow, which trails your best choice by at most 0.0%", and after the next answer, "Nothing beats Heron". Likewise the bounds 20, 50, 10 and 40 show 13/239 (5.44%) as "at most 5.4%", which demo/main.tests expects. Both errors are under 0.05 of a percentage point.

### For the owner to decide
These follow the written rules, but could hurt a user.
- **A skipped question can come straight back.** With two options, (price 20, quality 0) and (120, 10), skip the question, and it's asked again however often it's skipped. A caller that skips in a loop and doesn't test `has_skipped` never ends. This is the open question in NOTES.md.
- **Skipping close calls can lead to many questions about other options.** With 30 options and 3 criteria, one simulated buyer got 75 questions, of which 67 were about other options. They did lower the regret, from 7% to 1%.
- **A dearer copy of an option can be recommended.** Take (price 900, quality 10), (100, 10), (20, 0) and (21, 0), and answer `:equal` to a question of your own about the last two. That's taken to mean that price doesn't matter at all, so the recommendation moves from the one at 100 to the one at 900, with a regret of 0. Preferring the one at 100 to it is then rejected. Rule 7 in NOTES.md only holds if "the options" means all of them, and not just those two. Should such a tie go to the cheaper one?
- **Resuming with the answers first is slow,** as README.md warns. With 1,000 options and 6 criteria, 117 answers and then 34 skips took 6.6 s, and the other order 0.6 s.

## 2027-01-08, second review, at 59cf15d
One new bug was found: a single answer can take minutes on a product with optional extras. The package gave no wrong answer and never panicked. The code hasn't changed since the review above, so its two bugs still stand.

### What was tried
This review looked where the first didn't, again through the built demo and a built caller in a separate project.
- Which tied option or question is picked, against an exact model of the central weights in NOTES.md. It ran 30,000 random choices of up to 9 options and 4 criteria, with ranges, trade-offs and skips. Different options tied for the least regret at 30,000 of the 108,000 steps, and every step matched.
- The same choices with each criterion shifted, reversed or scaled by up to 10^17. The advice was the same. Each regret and end of a rate became the nearest float, and each end was in lowest terms.
- How many questions it takes on curves, rankings, shared budgets and products with extras, for people who care about one criterion, about all alike, or always give the same reply.
- Speed after bounds on every criterion, and of `answer_all`, `rate_of` and `regret_of` on sorted lists of up to 1,770 answers, or with up to 30 criteria.
- Every path of `1`, `2` and `=` through the demo with no bounds, and 1,500 truthful buyers who gave bounds and skipped. Each buyer ended on their best laptop, and their own rates were always between the ends shown.
- `stet release` of the package, and of a program that imports it. Both passed.

Both findings below use one table, a product with k optional extras. The criteria are price (lower), and then extras 1 to k (higher), each scored 0 or 1. There are 2^k options, and option i has extra j if bit j - 1 of i is set. The price is 1,000, plus 100 × j for each extra j that it has.

### Bugs
1. **Saying what each extra is worth can make one call take minutes.**
   - Input: for each extra j in turn, say that it's worth more than half its price and less than twice its price. That is, a gain of 1 on it is `:first` against 50 × j dollars, and `:second` against 200 × j dollars.
   - Right: seconds at most. README.md offers such bounds as a way to save questions, and its slowest answer for 1,000 options and 12 criteria is 2.6 s.
   - Seen: with 10 extras (1,024 options, 11 criteria), the 19th `answer_trade_off` took 15 s and the 20th took 35 s. The answer after that took 0.14 s. With 11 extras (2,048 options, 12 criteria), `answer_all` of the 22 bounds took 178 s, where like bounds on a random table of that size took 0.1 s. Each further extra takes about five times as long.
   - Other bounds on the 11 extras are slow too: 62 s for 50 dollars either side of each price, and 8 s for uneven random ones.

### For the owner to decide
- **A buyer who wants every extra is asked about most of the options, one by one.** Take a buyer to whom each extra is worth 1.5 times its price. The option with everything is recommended from the start, and they answer `:first` to each suggested question. Only k questions are needed: setting each extra alone against the bare product brings the regret to 0, in under 0.1 s.

  | Extras | Options | Questions until 5% | Until 0 | Time in all |
  |-:|-:|-:|-:|-:|
  | 5 | 32 | 30 | 31 | under 0.1 s |
  | 6 | 64 | 58 | 60 | 0.4 s |
  | 8 | 256 | 200 | 207 | 42 s |
  | 9 | 512 | 338 | 351 | 417 s |

  So stopping at 5%, as README.md suggests, hardly helps, and its table (17 questions for 1,000 options) gives no hint of this. Buyers with mixed tastes do better: ten of them, with 8 extras at random prices, needed 9 to 96 questions. It isn't listed as a bug, since each question is the one that the written rule asks for. But SPEC.md promises "a useful next question". Should the rule change, or README.md warn of it?
