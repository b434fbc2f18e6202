// Which puzzle to play next.
import ./catalog { PuzzleId, Series }
import ./progress { Progress }

// The first unsolved puzzle past number `after`, going round from the last to 1.
pub fn next_unsolved(progress: Progress, series: Series, after: Int = 0) -> PuzzleId? {
  require 0 <= after <= series.size()
  claim if result is some(next) {
    next.series() == series and not progress.standing(next).is_solved
  }

  // No unsolved puzzle is passed over.
  claim every id: PuzzleId {
    id.series() != series
      or progress.standing(id).is_solved
      or (result is some(next) and comes_no_later(next.number(), id.number(), after))
  }

  for number in after + 1..=series.size() {
    invariant every id: PuzzleId {
      id.series() != series or not (after < id.number() < number) or progress.standing(id).is_solved
    }

    if not progress.standing(series.id(number)).is_solved { return series.id(number) }
  }

  for number in 1..=after {
    invariant every id: PuzzleId {
      id.series() != series or id.number() >= number or progress.standing(id).is_solved
    }

    if not progress.standing(series.id(number)).is_solved { return series.id(number) }
  }

  none
}

// Counting on from `after`, the numbers above it come first, and then the rest.
spec fn comes_no_later(number: Int, other: Int, after: Int) -> Bool {
  if (number > after) == (other > after) { number <= other } else { number > after }
}
