// Laws about any one Chooser, which follow from its claims. Nothing calls them, but README.md
// relies on them. The laws about several calls are in proved.stet.

part of regret

// Nobody who has answered every question truthfully is left with a worse option than they could
// have had.
internal proof fn finished_means_best(chooser: Chooser, weights: Weights, other: Int) {
  require chooser.advice.question is none, 0 <= other < chooser.options.size
  require fits(chooser.card, chooser.answers, weights)
  claim chooser.card.margin(chooser.advice.recommendation, other, weights) >= 0

  prove nearly_fits(chooser.card, chooser.answers, weights)
  prove covers(
    chooser.advice.regret,
    chooser.card.margin(other, chooser.advice.recommendation, weights),
    product(chooser.card.spans, weights),
  )
}

// Nobody is asked about two options that they've already compared, in either order.
pub proof fn nothing_is_asked_twice(chooser: Chooser) {
  claim if chooser.advice.question is some(next) {
    every answer in chooser.answers {
      answer.topic != :options(next)
        and answer.topic != :options(Question { first: next.second, second: next.first })
    }
  }
}
