// How far an attempt has got with its puzzle, and whether it has earned the star.
import ./attempt { Answer, Attempt }
import ./book { PuzzleNumber, puzzle_count }
import ./catalog { PuzzleId }
import ./chapter { Chapter }
import ./fresh { FreshNumber }
import ./puzzle { Puzzle }

pub table Standing | is_solved: Bool {
  untouched        | false
  started          | false
  solved           | true
  starred          | true
}

// Each blank's answer.
fn solution_of(bends: [Int], is_given: [Bool]) -> List<Answer> {
  require is_given.size == bends.size
  claim every answer in result {
    bends.get(answer.circle) == answer.bend and not is_given[answer.circle]
  }

  claim every circle, bend in bends { is_given[circle] or result.has(Answer { circle, bend }) }

  var solution = List<Answer>()
  for circle, bend in bends {
    if not is_given[circle] { solution.push(Answer { circle, bend }) }
  }

  solution
}

// These are worked out at build time, so that the page needn't set 32 puzzles to check a save.
const solutions: List<List<Answer>> = List.filled_by(puzzle_count, i => {
  puzzle = PuzzleId.book(PuzzleNumber(i + 1)).puzzle()
  solution_of(puzzle.packing.bends, puzzle.is_given)
})

fn compare(attempt: Attempt, solution: [Answer]) -> Standing {
  if solution.all(answer => attempt.answers.has(answer)) {
    return if attempt.slips == 0 and not attempt.was_helped { :starred } else { :solved }
  }

  if solution.any(answer => attempt.answers.has(answer)) { :started } else { :untouched }
}

pub fn standing_of(attempt: Attempt, id: PuzzleId) -> Standing {
  match id {
    :book(number) => compare(attempt, solutions[number - 1])
    // Every puzzle has a blank, so there's no need to grow the thousands that have no answers.
    :fresh(_, _) if attempt.answers.is_empty() => :untouched
    :fresh(chapter, number) => {
      outline = fresh.outline_for(chapter, number)
      compare(attempt, solution_of(outline.packing.bends, outline.is_given))
    }
  }
}

// Whatever has been saved, the shelf shows a true picture just when the board has no blank left,
// and a star just when there was also no slip and no hint.
pub proof fn standing_agrees_with_the_board(attempt: Attempt, puzzle: Puzzle) {
  spec standing = compare(attempt, solution_of(puzzle.packing.bends, puzzle.is_given))
  spec has_blank = attempt.replay(puzzle).is_known.has(false)
  claim standing.is_solved == not has_blank
  claim (standing == :starred) == (not has_blank and attempt.slips == 0 and not attempt.was_helped)
}

// The shelf never makes a fresh puzzle in full, but it says what that puzzle's board would.
pub proof fn fresh_standing_agrees_with_the_board(
  attempt: Attempt,
  chapter: Chapter,
  number: FreshNumber,
) {
  spec id = PuzzleId.fresh(chapter, number)

  require id.puzzle().is_given.has(false)

  spec has_blank = attempt.replay(id.puzzle()).is_known.has(false)
  claim standing_of(attempt, id).is_solved == not has_blank
  claim (standing_of(attempt, id) == :starred)
    == (not has_blank and attempt.slips == 0 and not attempt.was_helped)

  standing_agrees_with_the_board(attempt, id.puzzle())
}
