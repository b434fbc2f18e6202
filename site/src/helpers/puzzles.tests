// The puzzles to try, and their answers.
import ../book { PuzzleNumber }
import ../catalog { PuzzleId }
import ../chapter { Chapter }
import ../fresh { FreshNumber }
import ../progress { Progress }

pub fn book_ids() -> List<PuzzleId> { List.filled_by(32, i => PuzzleId.book(PuzzleNumber(i + 1))) }

pub fn fresh_numbers() -> List<FreshNumber> { List.filled_by(999, i => FreshNumber(i + 1)) }

pub fn fresh_ids(chapter: Chapter) -> List<PuzzleId> {
  fresh_numbers().map(number => PuzzleId.fresh(chapter, number))
}

// Each blank's circle and bend.
pub fn blanks_of(id: PuzzleId) -> List<(Int, Int)> {
  puzzle = id.puzzle()
  circles = List.filled_by(puzzle.size(), circle => circle).filter(it => not puzzle.is_given[it])
  circles.map(circle => (Int(circle), puzzle.packing.bends[circle]))
}

pub fn record_solution(edit progress: Progress, id: PuzzleId) {
  for circle, bend in id.puzzle().packing.bends { progress.record(id, circle, :right(bend)) }
}
