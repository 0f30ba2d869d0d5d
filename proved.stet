// A law about several calls. This file is only here for its proof, and users can't import it.

import ./regret { Chooser }

// A new Chooser accepts all of an old one's answers, and is then the same in every way.
pub fn resume(saved: Chooser) -> Chooser {
  claim succeeds and identical(result, saved)

  var chooser = Chooser(saved.criteria, saved.options)
  for at, answer in saved.answers {
    invariant chooser.criteria == saved.criteria and chooser.options == saved.options
    invariant chooser.answers == saved.answers[..at]

    chooser.answer(answer.question, answer.choice)
  }

  chooser
}
