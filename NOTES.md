# Notes

## Open questions about the spec
None.

## Rules that must always hold
Each holds with or without ranges or skips, and whether my answers compare options, are trade-offs, or mix the two.
1. Whatever my priorities are, if they agree with my answers, the recommendation trails the best option by no more than the regret that I'm shown. No other option could promise less.
2. The recommendation's regret never rises after I give a consistent answer.
3. I'm never asked a question whose answer follows from my earlier ones.
4. An answer that contradicts my earlier ones is rejected and changes nothing. Every other answer about known options or valid gains is accepted.
5. I have a question to answer for as long as there's any regret left.
6. I'm never recommended an option when another is sure to be as good for me, and may be better.
7. Whatever I answer, I'm never recommended an option when another is at least as good on every criterion, and better on one. Such an option is *plainly worse*, even if my answers give that criterion no weight.
8. Ranges never change which of my answers are accepted.
9. A list of answers leaves the chooser exactly as giving them one by one would, or else unchanged.
10. Saying the same thing twice changes no advice, then or after later answers.
11. If my priorities agree with my answers, and I care about the second criterion, my own rate lies between the ends that I'm shown. No narrower ends could promise that.
12. Ranges never change a rate.
13. A skip says nothing about my priorities. It never changes the recommendation, a regret, a rate, or which answers are accepted.
14. A new chooser that's given my answers and my skips, each in their own order, is identical to mine, however the two are interleaved.
15. The regret that the demo shows me is never below the true one.

## Other rules
- An option's worth is a weighted sum of its rescaled scores. Weights are 0 or more, and add up to 1.
- A criterion's range has a low and a high score, whichever direction is better. Its worse end counts as 0, and its better end as 1. Scores outside it count in proportion, so a regret can exceed 1.
- A criterion with no range is rescaled so that the worst option's score is 0 and the best option's is 1, even if nobody would choose those options.
- Starting fails if a range's low isn't below its high, and names the first such criterion. Every other failure to start comes before that one.
- A preference is strict. "A over B" and then "B over A" is a contradiction, and not a tie. A person who likes two options equally has a third answer for that.
- A gain is an amount of 0 or more on one criterion, in its own unit and its better direction. It's worth what it would add to any option, so a gain of 0 is worth nothing.
- A trade-off sets two gains against each other, which may be on one criterion. It's an answer like any other, and may come at any time. The suggested question is always about two options.
- A trade-off is rejected for the first of these that applies to either gain: an unknown criterion, a negative amount, or a criterion on which all the options tie, even if it has a range. Otherwise its gains are valid, and it can only be rejected as a contradiction.
- A rejected list gives the position in that list of the first answer that would be rejected, and the reason.
- An accepted list takes about as long as its last answer would alone. A rejected one may take several times that, but nothing like a whole replay.
- On a product whose options are every combination of some extras, a call that bounds what the extras are worth takes at most about 2 seconds with 10 extras, or 8 with 11.
- An answer repeats an earlier one if it says the same of the same two options, in either order. It's accepted and recorded. Options are the same only if their positions are, whatever their scores.
- A trade-off repeats an earlier one if it says the same of the same gains, in either order, even with both amounts scaled by one positive factor, which needn't be whole. Gains of 0 on different criteria are different gains, and a trade-off never repeats an answer about options.
- A person can't change their mind in place. The caller keeps an earlier copy of the chooser, or gives a new one the answers that still stand.
- When options tie for the least regret, the one that's worth most at the central weights is recommended. If that ties too, it's the first listed of those that aren't plainly worse. A question may still name a plainly worse option.
- The central weights are the plain average of the most extreme weights that the answers allow: those that make each preference strongest, and those that give most to each criterion that can have any. If several weights are equally extreme, one of them is used. A preference that's given twice counts once.
- The order of the criteria, or of different answers, may decide a tie for the least regret. It doesn't change the regret.
- An answer that no weights agree with is a contradiction even if it's the first, as when it prefers an option that's worse at everything, or prefers an option to itself.
- An answer that already follows from the earlier ones is accepted and recorded.
- A question isn't asked if one option is sure to be at least as good as the other, even when a tie is still possible.
- Any pair of known options can be skipped, in either order, even one that's settled or that has the same option twice. A skip lasts through later answers, and is about that pair alone. It isn't an answer, and the pair may still be answered.
- Skipped pairs are shown in the order and form in which each was first skipped. Skipping one again changes nothing.
- The question sets the recommendation against the rival that could beat it by most, among those whose pair with it isn't skipped. If rivals tie, it's the one that's worth most at the central weights, and then the one that's listed first.
- If no such rival could beat it, the question is about two other options whose pair is neither settled nor skipped. With the options ranked at the central weights, its second is the highest that's in such a pair with one above it, and its first is the highest of those.
- A skipped pair is only asked about when there's regret left and every unsettled pair is skipped. The question is then the one that would be asked with no skips. Stopping is up to the caller.
- Skipping the current question takes about as long as the last answer did, unless the skipped pairs far outnumber the options. Skipping any other pair takes almost no time.
- Skipping every pair with one of 1,000 listings takes under 5 seconds in all. So does that with 10,000, if only the last skip is of the current question.
- A person may care nothing for some criteria, but not for all. A tie that leaves them caring for no difference between the options is rejected, with or without ranges, unless the options are all the same.
- A rate is the least and the most that a gain of 1 on one criterion could be worth in units of a second, to anyone who could have given all the answers and cares at all about the second. Its ends are exact, in lowest terms, and may be borderlines that a strict preference excludes. There may be no upper end.
- There's no rate if either criterion is unknown, if all the options tie on either, or if the answers leave no weight for the second. Otherwise a criterion's rate in itself is 1 to 1.
- A rate takes no longer than about one answer does.
- The demo first asks for a lower and an upper bound, in whole dollars, on an hour of battery and then on 100 grams. An empty line skips a bound, and a bad or rejected one is explained and asked again. It stops when its input ends.
- In the demo, `?` skips a question about two laptops, and the prompt says so. Once every open question is skipped, the demo shows its recommendation, regret and rates, says so, and ends successfully.
- The demo rounds the exact regret up to a tenth of a percent.
- With each recommendation, the demo shows what an hour and 100 grams could be worth. It rounds the lower end down and the upper end up, to the cent, so that my own rate is still between them.
- Names are only for the caller to show. They may be empty or repeated.
