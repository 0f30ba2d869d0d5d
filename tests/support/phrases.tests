// Short ways to write answers, and the results that a test expects.

import regret { Advice, Answer, Choice, Fraction, Gain, Question, Range, Rate, TradeOff }

// Every table that has a price puts it first.
pub const price = 0

pub fn versus(first: Int, second: Int) -> Question { Question { first, second } }

pub fn compared(first: Int, choice: Choice, second: Int) -> Answer {
  Answer { topic: :options(versus(first, second)), choice }
}

pub fn over(first: Int, second: Int) -> Answer { compared(first, :first, second) }

pub fn gain(amount: Int, criterion: Int) -> Gain { Gain { criterion, amount } }
pub fn dollars(amount: Int) -> Gain { gain(amount, price) }

pub fn traded(first: Gain, choice: Choice, second: Gain) -> Answer {
  Answer { topic: :gains(TradeOff { first, second }), choice }
}

pub fn advice(recommendation: Int, regret: Fraction, rival: Int?) -> Advice {
  Advice { recommendation, regret, question: rival.map(other => versus(recommendation, other)) }
}

pub fn range(low: Int, high: Int) -> Range { Range { low, high } }
pub fn whole(number: Int) -> Fraction { Fraction(number, 1) }
pub fn rate(least: Fraction, most: Fraction?) -> Rate { Rate { least, most } }
