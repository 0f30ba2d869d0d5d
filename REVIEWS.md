# Reviews

## 2027-01-08, at ff67eaa
Two bugs were found: skips that are very slow on one shape of table, and a regret that the demo understates. The package gave no wrong answer and never panicked.

### What was tried
All of it went through the built demo, or a built caller in a separate project.
- About 15,000 random choices (230,000 steps), against an exact model written for this review. They had up to 10 options and 6 criteria, with many ties, ranges, extreme Ints, unknown positions, both kinds of answer, lists, skips and resuming. Every regret, rate and rejection matched, and every recommendation and question kept to the rules. The model didn't check which of several tied options is picked.
- Speed, on up to 10,000 options (copies, star ratings, product configurations, even trade-offs), on up to 300 criteria, on lists of up to 1,000 answers, and on long runs of skips.
- Saving a choice as JSON and resuming it, and giving a chooser its own answers again.
- The demo, with huge and fractional bounds, CR LF, bytes that aren't UTF-8, and input that ends early.

### Bugs
1. **Skipping every pair that has one option can take minutes.**
   - Input: the criteria are price (lower) and years of warranty (higher). There are n listings, and listing i costs 100 + i. The last has 2 years, and the rest have 1. For a person who can't judge that listing, call `skip(Question { first: i, second: n - 1 })` for each i in `0..n - 1`.
   - Right: seconds in all. README.md and NOTES.md say that skipping the current question takes about as long as an answer.
   - Seen: with 1,000 listings the skips took 73 s, and the last took 220 ms, where an answer then took under 1 ms. Resuming with the skips first, as README.md advises, took 48 s. With 2,000 listings the skips took 401 s, though the same skips in reverse order took 1.1 s. With 10,000 in reverse order, the last skip alone took 25 s, and an answer 9 ms.
   - It takes hundreds of skips, so a person who skips by hand is unlikely to meet it.
2. **The demo can show less regret than there is, even 0.0% for an option that isn't the best.**
   - Input: `printf '\n39\n\n25\n2\n' | tmp/demo`.
   - Right: "at most 0.1%", or more digits. The regret is 2/4067, and rule 1 in NOTES.md says that the recommendation trails by no more than the regret that I'm shown.
   - Seen: "So far: Sparrow, which trails your best choice by at most 0.0%", and after the next answer, "Nothing beats Heron". Likewise the bounds 20, 50, 10 and 40 show 13/239 (5.44%) as "at most 5.4%", which demo/main.tests expects. Both errors are under 0.05 of a percentage point.

### For the owner to decide
These follow the written rules, but could hurt a user.
- **A skipped question can come straight back.** With two options, (price 20, quality 0) and (120, 10), skip the question, and it's asked again however often it's skipped. A caller that skips in a loop and doesn't test `has_skipped` never ends. This is the open question in NOTES.md.
- **Skipping close calls can lead to many questions about other options.** With 30 options and 3 criteria, one simulated buyer got 75 questions, of which 67 were about other options. They did lower the regret, from 7% to 1%.
- **A dearer copy of an option can be recommended.** Take (price 900, quality 10), (100, 10), (20, 0) and (21, 0), and answer `:equal` to a question of your own about the last two. That's taken to mean that price doesn't matter at all, so the recommendation moves from the one at 100 to the one at 900, with a regret of 0. Preferring the one at 100 to it is then rejected. Rule 7 in NOTES.md only holds if "the options" means all of them, and not just those two. Should such a tie go to the cheaper one?
- **Resuming with the answers first is slow,** as README.md warns. With 1,000 options and 6 criteria, 117 answers and then 34 skips took 6.6 s, and the other order 0.6 s.
