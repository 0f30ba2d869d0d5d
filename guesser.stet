// Guesses an option's worst rival in floats, which is many times quicker than an exact search. A
// guess may be wrong, so it's only good for choosing which rival to try first.

import ./lp/region { Region }
import ./lp/rough
import ./lp/vector
import ./scorecard { Scorecard }

// There's one point for each option.
pub type Guesser { points: List<List<F64>>, tableau: rough.Tableau }
  claim every point in @points { point.size == @tableau.width() }

// Scores are measured from those of a good option, so that large ones don't drown small
// differences.
pub fn Guesser.new(card: Scorecard, region: Region, good_option: Int) -> Guesser {
  require card.has(good_option), region.spans == card.spans
  claim result.option_count() == card.merits.size

  origin = card.merits[good_option]
  Guesser {
    points: card.merits.map(
      merits => rough.rescaled(vector.difference(merits, origin), card.spans)
    ),
    tableau: rough.Tableau(card.spans, region.limits),
  }
}

pub fn Guesser.option_count(self) -> Size { @points.size }

// Returns the rival that seems able to lead the option by most.
pub fn Guesser.worst_rival(edit self, option: Size) -> Size {
  require option < @option_count()
  claim result < @option_count() and @option_count() == (old self).option_count()

  @tableau.find_farthest(@points, from: option)
}
