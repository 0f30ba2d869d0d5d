# Notes

## Open questions about the spec
None.

## Rules that must always hold
Each holds with or without ranges or skips, and whether my answers compare options, are trade-offs, or mix the two.
1. Whatever my priorities are, if they agree with my answers, the recommendation trails the best option by no more than the regret that I'm shown, in the demo too. No other option could promise less than the exact regret.
2. The recommendation's regret never rises after I give a consistent answer.
3. I have a question to answer for as long as there's any regret left, and never one whose answer follows from my earlier ones.
4. An answer that contradicts my earlier ones is rejected and changes nothing. Every other answer about known options or valid gains is accepted.
5. I'm never recommended an option when another is sure to be as good for me, and may be better. Nor am I when another is at least as good on every criterion and better on one, even if my answers give that one no weight. Such an option is *plainly worse*.
6. If my priorities agree with my answers, and I care about the second criterion, my own rate lies between the ends that I'm shown. No narrower ends could promise that.
7. Ranges never change a rate, or which of my answers are accepted.
8. Saying the same thing twice changes no advice, then or after later answers.
9. A skip says nothing about my priorities. It never changes the recommendation, a regret, a rate, or which answers are accepted.
10. A list of answers leaves the chooser exactly as giving them one by one would, or else unchanged.
11. A new chooser that's given my answers and my skips, each in their own order, is identical to mine, however the two are interleaved.

## Other rules
- **Contradictions.** Even a first answer can be one, as when it prefers an option that's worse at everything, or prefers an option to itself. A person may care nothing for some criteria, but a tie that leaves them caring for no difference between the options is rejected, unless the options are all the same.
- **Repeats.** An answer is recorded even if it follows from the earlier ones, or repeats one. It's a repeat if it says the same of the same two options or gains, in either order, even with both amounts scaled by one positive factor, which needn't be whole. Options are the same only if their positions are, gains of 0 on different criteria are different gains, and a trade-off never repeats an answer about options.
- **Central weights.** They're the plain average of the most extreme weights that the answers allow: those that make each preference strongest, and those that give most to each criterion that can have any. If several weights are equally extreme, one of them is used. Options are *ranked* by their worth at the central weights, and then by their order in the list.
- **Questions.** A question isn't asked if one option is sure to be at least as good as the other, even when a tie is still possible. It may name a plainly worse option. If rivals could beat the recommendation by the same amount, the highest ranked is asked about.
- **Skips.** Any pair of known options can be skipped, even one that's settled or that has the same option twice. If only skipped rivals could beat the recommendation, the question is about another pair that's neither settled nor skipped. Its second option is the highest ranked that's in such a pair with one above it, and its first is the highest of those. If there's no such pair, the question is the one that would be asked with no skips.
- **Rates.** If a criterion has a rate in itself, that's 1 to 1.
- **Names** are only for the caller to show. They may be empty or repeated.
- **Time for answers.** An accepted list takes about as long as its last answer would alone. A rejected one may take several times that, but nothing like a whole replay. A rate takes no longer than about one answer does. On a product whose options are every combination of some extras, a call that bounds what the extras are worth takes at most about 2 seconds with 10 extras, or 8 with 11.
- **Time for skips.** Skipping every pair with one of 1,000 listings takes under 5 seconds in all. So does that with 10,000, if only the last skip is of the current question.
- **The demo's questions.** It first asks for a lower and an upper bound, in whole dollars, on an hour of battery and then on 100 grams. An empty line skips a bound, and a bad or rejected one is explained and asked again. The prompt for two laptops says that `?` skips them. Once every unsettled pair is skipped, the demo shows its recommendation, regret and rates, says so, and ends successfully. It also stops when its input ends.
- **The demo's numbers.** It rounds the exact regret up to a tenth of a percent. With each recommendation, it shows what an hour and 100 grams could be worth, with the lower end rounded down to the cent, and the upper end up.
