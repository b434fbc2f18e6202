// What's saved in the browser.
import json { Json }
import ./book { PuzzleNumber, puzzle_count, recipe_for, save_key }
import ./game { Game }
import ./puzzle { Puzzle }
import ./setter { make_puzzle }
import ./verdict { Verdict, judge, read_number }

pub data Answer { circle: Int, bend: Int }
pub Answer is Json

pub data Attempt { answers: List<Answer> = [], slips: u16 = 0, was_helped: Bool = false }

// Whether a puzzle is solved follows from its answers, so a save's word for it is no longer taken.
pub Attempt is Json { removed = ["is_solved"] }

// Saved answers are checked again like typed ones, so a damaged save can't put up a wrong label.
pub fn Attempt.replay(self, puzzle: Puzzle) -> Game {
  claim identical(result.puzzle, puzzle)
  claim every circle, bend in puzzle.packing.bends {
    result.is_known[circle] == (puzzle.is_given[circle] or @answers.has(Answer { circle, bend }))
  }

  var game = Game(puzzle)
  for answer in @answers { game.enter(answer.circle, answer.bend) }

  game
}

// Play only adds to an attempt, so one that has lost anything was started over.
pub fn Attempt.was_cleared_since(self, earlier: Attempt) -> Bool {
  earlier.answers.any(answer => not @answers.has(answer))
    or @slips < earlier.slips
    or (earlier.was_helped and not @was_helped)
}

// Each blank's answer.
fn solution_of(puzzle: Puzzle) -> List<Answer> {
  claim every answer in result {
    puzzle.packing.bends.get(answer.circle) == answer.bend and not puzzle.is_given[answer.circle]
  }

  claim every circle, bend in puzzle.packing.bends {
    puzzle.is_given[circle] or result.has(Answer { circle, bend })
  }

  var solution = List<Answer>()
  for circle, bend in puzzle.packing.bends {
    if not puzzle.is_given[circle] { solution.push(Answer { circle, bend }) }
  }

  solution
}

// These are worked out at build time, so that the page needn't set 32 puzzles to check a save.
const solutions: List<List<Answer>> =
  List.filled_by(puzzle_count, i => solution_of(make_puzzle(recipe_for(PuzzleNumber(i + 1)))))

pub table Standing | is_solved: Bool {
  untouched        | false
  started          | false
  solved           | true
  starred          | true
}

fn Attempt.standing(self, solution: [Answer]) -> Standing {
  if solution.all(answer => @answers.has(answer)) {
    return if @slips == 0 and not @was_helped { :starred } else { :solved }
  }

  if solution.any(answer => @answers.has(answer)) { :started } else { :untouched }
}

// Whatever has been saved, the shelf shows a true picture just when the board has no blank left,
// and a star just when there was also no slip and no hint.
pub proof fn standing_agrees_with_the_board(attempt: Attempt, puzzle: Puzzle) {
  spec standing = attempt.standing(solution_of(puzzle))
  spec has_blank = attempt.replay(puzzle).is_known.has(false)
  claim standing.is_solved == not has_blank
  claim (standing == :starred) == (not has_blank and attempt.slips == 0 and not attempt.was_helped)
}

// Its keys come from `save_key`. The map is private, so that only the methods here can change it.
pub type Progress { attempts: Map<Int, Attempt> = Map() }
  // Only starting over loses an answer, a slip or a hint, even if other methods are added.
  claim every method except [forget] { loses_nothing(old self, self) }

pub Progress is Json

spec fn loses_nothing(before: Progress, after: Progress) -> Bool {
  every number: PuzzleNumber {
    (was, now) = (before.attempt(number), after.attempt(number))
    now.slips >= was.slips
      and (now.was_helped or not was.was_helped)
      and every answer in was.answers { now.answers.has(answer) }
  }
}

pub fn Progress.new() -> Progress { Progress {} }

pub fn Progress.attempt(self, number: PuzzleNumber) -> Attempt {
  @attempts.get(save_key(number)) else Attempt {}
}

pub fn Progress.standing(self, number: PuzzleNumber) -> Standing {
  @attempt(number).standing(solutions[number - 1])
}

spec fn only_differs_in(number: PuzzleNumber, before: Progress, after: Progress) -> Bool {
  every other: PuzzleNumber {
    other == number or after.attempt(other) == before.attempt(other)
  }
}

// Saves what came of an answer for `circle`.
pub fn Progress.record(edit self, number: PuzzleNumber, circle: Int, verdict: Verdict) {
  spec before = old @attempt(number)
  claim only_differs_in(number, old self, self)
  claim @attempt(number).was_helped == before.was_helped
  claim @attempt(number).slips
    == if verdict is :wrong(_) { min(before.slips + 1, 65535) } else { before.slips }
  claim every answer: Answer {
    @attempt(number).answers.has(answer)
      == (before.answers.has(answer)
        or (answer.circle == circle and verdict == :right(answer.bend)))
  }

  match verdict {
    :right(bend) => {
      edit answers = @attempts.get_or_insert(save_key(number), Attempt {}).answers
      if not answers.has(Answer { circle, bend }) { answers.push(Answer { circle, bend }) }
    }
    :wrong(_) => {
      edit attempt = @attempts.get_or_insert(save_key(number), Attempt {})
      attempt.slips = attempt.slips.saturating_add(1)
    }
    :not_a_number | :wrong_sign | :breaks_clue => {}
  }
}

// Follows an answer the whole way: it's judged, saved, and replayed onto the board.
pub proof fn only_its_bend_fills_a_circle(
  progress: Progress,
  number: PuzzleNumber,
  puzzle: Puzzle,
  circle: Size,
  typed: Str,
) {
  require circle < puzzle.size()

  spec before = progress.attempt(number).replay(puzzle)
  spec saved = recorded(progress, number, circle, judge(before, circle, typed))
  spec after = saved.attempt(number).replay(puzzle)
  claim every other, bend in puzzle.packing.bends {
    after.is_known[other]
      == (before.is_known[other] or (other == circle and read_number(typed) == bend))
  }
}

// Only the proof above uses this, since a claim can't call a method that edits.
fn recorded(progress: Progress, number: PuzzleNumber, circle: Size, verdict: Verdict) -> Progress {
  var after = progress
  after.record(number, circle, verdict)
  after
}

pub fn Progress.note_hint(edit self, number: PuzzleNumber) {
  claim only_differs_in(number, old self, self)
  claim @attempt(number) == Attempt { ..old @attempt(number), was_helped: true }

  @attempts.get_or_insert(save_key(number), Attempt {}).was_helped = true
}

pub fn Progress.forget(edit self, number: PuzzleNumber) {
  claim only_differs_in(number, old self, self)
  claim @attempt(number) == Attempt { answers: [], slips: 0, was_helped: false }

  _ = @attempts.swap_remove(save_key(number))
}

pub fn Progress.next_unsolved(self, after: Int) -> PuzzleNumber? {
  require 0 <= after <= puzzle_count
  claim match result {
    some(number) => not @standing(number).is_solved
    none => every number: PuzzleNumber { @standing(number).is_solved }
  }

  for number in after + 1..=puzzle_count {
    if not @standing(number).is_solved { return number }
  }

  for number in 1..=after {
    if not @standing(number).is_solved { return number }
  }

  none
}
