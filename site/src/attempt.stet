// What's saved of one puzzle.
import json { Json }
import ./game { Game }
import ./puzzle { Puzzle }

pub data Answer { circle: Int, bend: Int }
pub Answer is Json

pub data Attempt { answers: List<Answer> = [], slips: u16 = 0, was_helped: Bool = false }

// Whether a puzzle is solved follows from its answers, so a save's word for it is no longer taken.
pub Attempt is Json { removed = ["is_solved"] }

// Saved answers are checked again like typed ones, so a damaged save can't put up a wrong label.
pub fn Attempt.replay(self, puzzle: Puzzle) -> Game {
  claim identical(result.puzzle, puzzle)
  claim every circle, bend in puzzle.packing.bends {
    result.is_known[circle] == (puzzle.is_given[circle] or @answers.has(Answer { circle, bend }))
  }

  var game = Game(puzzle)
  for answer in @answers { game.enter(answer.circle, answer.bend) }

  game
}

// Play only adds to an attempt, so one that has lost anything was started over.
pub fn Attempt.was_cleared_since(self, earlier: Attempt) -> Bool {
  earlier.answers.any(answer => not @answers.has(answer))
    or @slips < earlier.slips
    or (earlier.was_helped and not @was_helped)
}
