// Laws about several calls. This file is only here for their proofs, and users can't import it.
// The laws about any one Chooser are in laws.stet.

import ./answers
import ./lp/fraction { no_more }
import ./rates
import ./regret { Answer, Chooser, ListRejection, Rejection }

// The call for each kind of answer does just what `record` does, so the laws below cover those too.
pub fn each_call_is_like_record(before: Chooser, answer: Answer) -> ProofOnly<Bool> {
  claim result

  var recorded = copy before, answered = copy before
  var record_rejection: Rejection? = none, rejection: Rejection? = none
  recorded.record(answer) catch reason { record_rejection = reason }
  match answer.topic {
    :options(pair) => answered.answer(pair, answer.choice) catch reason { rejection = reason }
    :gains(pair) => answered.answer_trade_off(pair, answer.choice) catch reason {
      rejection = reason
    }
  }

  proof_only(rejection == record_rejection and identical(answered, recorded))
}

// A new Chooser accepts all of an old one's answers and skips, and is then the same in every way.
// They may be interleaved in any way: where there's a choice, `wants_skip` says which comes next.
pub fn resume(saved: Chooser, wants_skip: [Bool]) -> Chooser {
  claim succeeds and identical(result, saved)

  var chooser = Chooser(saved.criteria, saved.options)
  var answered: Size = 0, skipped: Size = 0
  while answered < saved.answers.size or skipped < saved.skipped.size {
    invariant chooser.criteria == saved.criteria and chooser.options == saved.options
    invariant answered <= saved.answers.size and chooser.answers == saved.answers[..answered]
    invariant skipped <= saved.skipped.size and chooser.skipped == saved.skipped[..skipped]

    is_skip_next = answered == saved.answers.size or wants_skip.get(answered + skipped) == true
    if is_skip_next and skipped < saved.skipped.size {
      chooser.skip(saved.skipped[skipped])
      skipped += 1
    } else {
      chooser.record(saved.answers[answered])
      answered += 1
    }
  }

  chooser
}

// It's the same if the answers are given as one list.
pub fn resume_at_once(saved: Chooser) -> Chooser {
  claim succeeds and identical(result, saved)

  var chooser = Chooser(saved.criteria, saved.options)
  for at, pair in saved.skipped {
    invariant chooser.answers.is_empty() and chooser.skipped == saved.skipped[..at]

    chooser.skip(pair)
  }

  chooser.answer_all(saved.answers)
  chooser
}

// A list leaves a Chooser as its answers would one by one. If one of them would be rejected, the
// list fails there for the same reason, and changes nothing.
pub fn list_is_like_one_by_one(before: Chooser, list: [Answer]) -> ProofOnly<Bool> {
  claim result

  var at_once = copy before, rejection: ListRejection? = none
  at_once.answer_all(list) catch failure { rejection = failure }

  var stepped = copy before
  for position, answer in list {
    invariant stepped.answers == before.answers + list[..position]

    stepped.record(answer) catch reason {
      proof regret.contradiction_lasts(before, list)
      return proof_only(
        rejection == ListRejection { position, reason } and identical(at_once, before),
      )
    }
  }

  proof_only(rejection is none and identical(at_once, stepped))
}

// A repeat is accepted. After any later answers, or none, the advice is as it would be without it.
pub fn repeat_changes_no_advice(before: Chooser, again: Answer, later: [Answer]) -> Bool {
  proved require answers.is_repeat(before.answers, again)
  claim succeeds and result

  proof regret.repeat_is_left_out(before, again, [])
  proof regret.repeat_is_left_out(before, again, later)
  var once = copy before, twice = copy before
  twice.record(again)
  once.answer_all(later) catch _ {}
  twice.answer_all(later) catch _ {}
  twice.advice == once.advice
}

// Two Choosers that differ only in their criteria's ranges and names accept the same answers.
pub fn ranges_change_no_rejection(take a: Chooser, take b: Chooser, answer: Answer) -> Bool {
  require a.options == b.options, a.answers == b.answers, a.criteria.size == b.criteria.size
  require every at, criterion in a.criteria { criterion.better == b.criteria[at].better }
  claim result

  proof regret.ranges_add_no_limit(a, b, a.answers + [answer])
  var a_rejection: Rejection? = none, b_rejection: Rejection? = none
  a.record(answer) catch reason { a_rejection = reason }
  b.record(answer) catch reason { b_rejection = reason }
  a_rejection == b_rejection
}

// They give the same rates too.
pub fn ranges_change_no_rate(a: Chooser, b: Chooser, criterion: Int, unit: Int) -> ProofOnly<Bool> {
  require a.options == b.options, a.answers == b.answers, a.criteria.size == b.criteria.size
  require every at, each in a.criteria { each.better == b.criteria[at].better }
  claim result

  a_rate = a.rate_of(criterion, unit)
  b_rate = b.rate_of(criterion, unit)
  proof regret.ranges_keep_rate(a, b, criterion, unit, a_rate)
  proof_only(rates.are_same(a_rate, b_rate))
}

// Two Choosers that differ only in their skips recommend the same option, at the same regret, and
// accept the same answers.
pub fn skips_change_no_verdict(take a: Chooser, take b: Chooser, answer: Answer) -> Bool {
  require a.criteria == b.criteria, a.options == b.options, a.answers == b.answers
  claim result

  is_same_advice =
    a.advice.recommendation == b.advice.recommendation and a.advice.regret == b.advice.regret
  var a_rejection: Rejection? = none, b_rejection: Rejection? = none
  a.record(answer) catch reason { a_rejection = reason }
  b.record(answer) catch reason { b_rejection = reason }
  is_same_advice and a_rejection == b_rejection
}

// They give every option the same regret.
pub fn skips_change_no_regret(a: Chooser, b: Chooser, option: Int) -> ProofOnly<Bool> {
  require a.criteria == b.criteria, a.options == b.options, a.answers == b.answers
  claim result

  a_regret = a.regret_of(option)
  b_regret = b.regret_of(option)
  proof_only(
    if a_regret is some(one) and b_regret is some(other) {
      no_more(one, other) and no_more(other, one)
    } else {
      a_regret is none and b_regret is none
    }
  )
}

// They give the same rates too.
pub fn skips_change_no_rate(a: Chooser, b: Chooser, criterion: Int, unit: Int) -> ProofOnly<Bool> {
  require a.criteria == b.criteria, a.options == b.options, a.answers == b.answers
  claim result

  a_rate = a.rate_of(criterion, unit)
  b_rate = b.rate_of(criterion, unit)
  proof_only(rates.are_same(a_rate, b_rate))
}
