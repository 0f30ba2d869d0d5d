# Notes

## Open questions about the spec
The spec is silent on these. Each has the answer that the package gives today.
- **What do the weights apply to?** An option's worth is a weighted sum of its scores, each rescaled so that the worst option's is 0 and the best option's is 1. Weights are 0 or more, and add up to 1. So an option with an extreme score can change the recommendation and shrink the regret, even if nobody would choose it. The alternative is for the caller to give each criterion's range.
- **Is a preference strict?** Yes. "A over B" and then "B over A" is a contradiction, and not a tie. A person who likes two options equally has a third answer for that.
- **Can a person care only for criteria on which all the options tie?** No, unless the options are all the same. Such a person would agree with every tie, so ties could never contradict each other, and the worst option could be recommended. The cost is that someone who really is that indifferent has a tie rejected.
- **Can a person change their mind?** Not in place. The caller keeps an earlier copy of the chooser, or gives a new one the answers that still stand. That takes as long as it did the first time. The alternative is a call that takes a list of answers, and advises once.
- **May a tie for the least regret depend on how things were entered?** It does. Repeating a preference, or listing the criteria in another order, can change which of the tied options is recommended, though not the regret. The alternative is central weights that depend only on which weights are possible, which would take more linear programs.

## Rules that must always hold
1. Whatever my priorities are, if they agree with my answers, the recommendation trails the best option by no more than the regret that I'm shown. No other option could promise less.
2. The recommendation's regret never rises after I give a consistent answer.
3. I'm never asked a question whose answer follows from my earlier ones.
4. An answer that contradicts my earlier ones is rejected and changes nothing. Every other answer is accepted.
5. I have a question to answer for as long as there's any regret left.
6. I'm never recommended an option when another is sure to be as good for me, and may be better.
7. Whatever I answer, I'm never recommended an option that another beats on every criterion on which the options differ.

## Other rules
- When options tie for the least regret, the one that's worth most at the central weights is recommended. If that ties too, it's the one that's listed first.
- The central weights are the plain average of the most extreme weights that the answers allow: those that make each preference strongest, and those that give most to each criterion that can have any. If several weights are equally extreme, one of them is used. A preference that's given twice counts twice.
- An answer that no weights agree with is a contradiction even if it's the first, as when it prefers an option that's worse at everything, or prefers an option to itself.
- An answer that already follows from the earlier ones is accepted and recorded.
- A question isn't asked if one option is sure to be at least as good as the other, even when a tie is still possible.
- A person may care nothing for some criteria, but not for all.
- Names are only for the caller to show. They may be empty or repeated.
