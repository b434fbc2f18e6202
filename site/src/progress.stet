// What's saved in the browser.
import json { Json }
import ./book { PuzzleNumber, puzzle_count }
import ./game { Game }
import ./puzzle { Puzzle }

pub data Answer { circle: Int, bend: Int }
pub Answer is Json

pub data Attempt {
  answers: List<Answer> = [],
  slips: u16 = 0,
  was_helped: Bool = false,
  is_solved: Bool = false,
}

pub Attempt is Json

pub fn Attempt.is_flawless(self) -> Bool { @slips == 0 and not @was_helped }

// Saved answers are checked again like typed ones, so a damaged save can't put up a wrong label.
pub fn Attempt.replay(self, puzzle: Puzzle) -> Game {
  var game = Game(puzzle)
  for answer in @answers { game.enter(answer.circle, answer.bend) }

  game
}

// Its keys are the puzzles' numbers.
pub data Progress { attempts: Map<Int, Attempt> = Map() }
pub Progress is Json

pub fn Progress.attempt(self, number: Int) -> Attempt { @attempts.get(number) else Attempt {} }

pub fn Progress.add_answer(edit self, number: Int, answer: Answer) {
  edit answers = @attempts.get_or_insert(number, Attempt {}).answers
  if not answers.has(answer) { answers.push(answer) }
}

pub fn Progress.add_slip(edit self, number: Int) {
  edit attempt = @attempts.get_or_insert(number, Attempt {})
  attempt.slips = attempt.slips.saturating_add(1)
}

pub fn Progress.note_hint(edit self, number: Int) {
  @attempts.get_or_insert(number, Attempt {}).was_helped = true
}

pub fn Progress.mark_solved(edit self, number: Int) {
  @attempts.get_or_insert(number, Attempt {}).is_solved = true
}

pub fn Progress.forget(edit self, number: Int) { _ = @attempts.swap_remove(number) }

pub fn Progress.next_unsolved(self, after: Int) -> PuzzleNumber? {
  for skipped in 0..puzzle_count {
    number = PuzzleNumber((after + skipped) % puzzle_count + 1)
    if not @attempt(number).is_solved { return number }
  }

  none
}
