// What's saved in the browser.
import json { Json }
import ./book { PuzzleNumber, puzzle_count }
import ./catalog { PuzzleId }
import ./chapter { Chapter }
import ./fresh { FreshNumber, fresh_count }
import ./game { Game }
import ./puzzle { Puzzle }
import ./verdict { Verdict, judge, read_number }

pub data Answer { circle: Int, bend: Int }
pub Answer is Json

pub data Attempt { answers: List<Answer> = [], slips: u16 = 0, was_helped: Bool = false }

// Whether a puzzle is solved follows from its answers, so a save's word for it is no longer taken.
pub Attempt is Json { removed = ["is_solved"] }

// Saved answers are checked again like typed ones, so a damaged save can't put up a wrong label.
pub fn Attempt.replay(self, puzzle: Puzzle) -> Game {
  claim identical(result.puzzle, puzzle)
  claim every circle, bend in puzzle.packing.bends {
    result.is_known[circle] == (puzzle.is_given[circle] or @answers.has(Answer { circle, bend }))
  }

  var game = Game(puzzle)
  for answer in @answers { game.enter(answer.circle, answer.bend) }

  game
}

// Play only adds to an attempt, so one that has lost anything was started over.
pub fn Attempt.was_cleared_since(self, earlier: Attempt) -> Bool {
  earlier.answers.any(answer => not @answers.has(answer))
    or @slips < earlier.slips
    or (earlier.was_helped and not @was_helped)
}

// Each blank's answer.
fn solution_of(bends: [Int], is_given: [Bool]) -> List<Answer> {
  require is_given.size == bends.size
  claim every answer in result {
    bends.get(answer.circle) == answer.bend and not is_given[answer.circle]
  }

  claim every circle, bend in bends { is_given[circle] or result.has(Answer { circle, bend }) }

  var solution = List<Answer>()
  for circle, bend in bends {
    if not is_given[circle] { solution.push(Answer { circle, bend }) }
  }

  solution
}

// These are worked out at build time, so that the page needn't set 32 puzzles to check a save.
const solutions: List<List<Answer>> = List.filled_by(puzzle_count, i => {
  puzzle = PuzzleId.book(PuzzleNumber(i + 1)).puzzle()
  solution_of(puzzle.packing.bends, puzzle.is_given)
})

pub table Standing | is_solved: Bool {
  untouched        | false
  started          | false
  solved           | true
  starred          | true
}

fn Attempt.standing(self, solution: [Answer]) -> Standing {
  if solution.all(answer => @answers.has(answer)) {
    return if @slips == 0 and not @was_helped { :starred } else { :solved }
  }

  if solution.any(answer => @answers.has(answer)) { :started } else { :untouched }
}

// Whatever has been saved, the shelf shows a true picture just when the board has no blank left,
// and a star just when there was also no slip and no hint.
pub proof fn standing_agrees_with_the_board(attempt: Attempt, puzzle: Puzzle) {
  spec standing = attempt.standing(solution_of(puzzle.packing.bends, puzzle.is_given))
  spec has_blank = attempt.replay(puzzle).is_known.has(false)
  claim standing.is_solved == not has_blank
  claim (standing == :starred) == (not has_blank and attempt.slips == 0 and not attempt.was_helped)
}

// Its keys come from `save_key`. The map is private, so that only the methods here can change it.
pub type Progress { attempts: Map<Int, Attempt> = Map() }
  // Only starting over loses an answer, a slip or a hint, even if other methods are added.
  claim every method except [forget] { loses_nothing(old self, self) }

pub Progress is Json

spec fn loses_nothing(before: Progress, after: Progress) -> Bool {
  every id: PuzzleId {
    (was, now) = (before.attempt(id), after.attempt(id))
    now.slips >= was.slips
      and (now.was_helped or not was.was_helped)
      and every answer in was.answers { now.answers.has(answer) }
  }
}

pub fn Progress.new() -> Progress { Progress {} }

pub fn Progress.attempt(self, id: PuzzleId) -> Attempt {
  @attempts.get(id.save_key()) else Attempt {}
}

pub fn Progress.standing(self, id: PuzzleId) -> Standing {
  attempt = @attempt(id)
  match id {
    :book(number) => attempt.standing(solutions[number - 1])
    // Every puzzle has a blank, so there's no need to grow the thousands that have no answers.
    :fresh(_, _) if attempt.answers.is_empty() => :untouched
    :fresh(chapter, number) => {
      outline = fresh.outline_for(chapter, number)
      attempt.standing(solution_of(outline.packing.bends, outline.is_given))
    }
  }
}

// The shelf never makes a fresh puzzle in full, but it says what that puzzle's board would.
pub proof fn fresh_standing_agrees_with_the_board(
  progress: Progress,
  chapter: Chapter,
  number: FreshNumber,
) {
  spec id = PuzzleId.fresh(chapter, number)
  spec attempt = progress.attempt(id)

  require id.puzzle().is_given.has(false)

  spec has_blank = attempt.replay(id.puzzle()).is_known.has(false)
  claim progress.standing(id).is_solved == not has_blank
  claim (progress.standing(id) == :starred)
    == (not has_blank and attempt.slips == 0 and not attempt.was_helped)

  standing_agrees_with_the_board(attempt, id.puzzle())
}

spec fn only_differs_in(id: PuzzleId, before: Progress, after: Progress) -> Bool {
  every other: PuzzleId { other == id or after.attempt(other) == before.attempt(other) }
}

// Saves what came of an answer for `circle`.
pub fn Progress.record(edit self, id: PuzzleId, circle: Int, verdict: Verdict) {
  spec before = old @attempt(id)
  claim only_differs_in(id, old self, self)
  claim @attempt(id).was_helped == before.was_helped
  claim @attempt(id).slips
    == if verdict is :wrong(_) { min(before.slips + 1, 65535) } else { before.slips }
  claim every answer: Answer {
    @attempt(id).answers.has(answer)
      == (before.answers.has(answer)
        or (answer.circle == circle and verdict == :right(answer.bend)))
  }

  match verdict {
    :right(bend) => {
      edit answers = @attempts.get_or_insert(id.save_key(), Attempt {}).answers
      if not answers.has(Answer { circle, bend }) { answers.push(Answer { circle, bend }) }
    }
    :wrong(_) => {
      edit attempt = @attempts.get_or_insert(id.save_key(), Attempt {})
      attempt.slips = attempt.slips.saturating_add(1)
    }
    :not_a_number | :wrong_sign | :breaks_clue => {}
  }
}

// Follows an answer the whole way: it's judged, saved, and replayed onto the board.
pub proof fn only_its_bend_fills_a_circle(
  progress: Progress,
  id: PuzzleId,
  puzzle: Puzzle,
  circle: Size,
  typed: Str,
) {
  require circle < puzzle.size()

  spec before = progress.attempt(id).replay(puzzle)
  spec saved = recorded(progress, id, circle, judge(before, circle, typed))
  spec after = saved.attempt(id).replay(puzzle)
  claim every other, bend in puzzle.packing.bends {
    after.is_known[other]
      == (before.is_known[other] or (other == circle and read_number(typed) == bend))
  }
}

// Only the proof above uses this, since a claim can't call a method that edits.
fn recorded(progress: Progress, id: PuzzleId, circle: Size, verdict: Verdict) -> Progress {
  var after = progress
  after.record(id, circle, verdict)
  after
}

pub fn Progress.note_hint(edit self, id: PuzzleId) {
  claim only_differs_in(id, old self, self)
  claim @attempt(id) == Attempt { ..old @attempt(id), was_helped: true }

  @attempts.get_or_insert(id.save_key(), Attempt {}).was_helped = true
}

// Adds what a link has brought to whatever is here already.
pub fn Progress.carry_on(edit self, id: PuzzleId, carried: Attempt) {
  spec before = old @attempt(id)
  spec was_solved = old @standing(id).is_solved
  claim only_differs_in(id, old self, self)
  claim if not was_solved {
    @attempt(id).slips == max(before.slips, carried.slips)
      and @attempt(id).was_helped == (before.was_helped or carried.was_helped)
      and every answer: Answer {
        @attempt(id).answers.has(answer)
          == (before.answers.has(answer) or carried.answers.has(answer))
      }
  }

  // A link can't take a star away, or win one for a player who slipped or had a hint.
  claim if was_solved { identical(self, old self) }
  claim if not was_solved and (carried.slips > 0 or carried.was_helped) {
    @standing(id) != :starred
  }

  // A finished puzzle's score is settled.
  if @standing(id).is_solved { return }
  edit attempt = @attempts.get_or_insert(id.save_key(), Attempt {})
  for answer in carried.answers {
    if not attempt.answers.has(answer) { attempt.answers.push(answer) }
  }

  // The link's slips may be these same ones, coming back or opened twice, so they aren't added up.
  attempt.slips = max(attempt.slips, carried.slips)
  attempt.was_helped = attempt.was_helped or carried.was_helped
}

pub fn Progress.forget(edit self, id: PuzzleId) {
  claim only_differs_in(id, old self, self)
  claim @attempt(id) == Attempt { answers: [], slips: 0, was_helped: false }

  _ = @attempts.swap_remove(id.save_key())
}

pub fn Progress.fresh_standings(self, chapter: Chapter) -> List<Standing> {
  claim result.size == fresh_count
  claim every number: FreshNumber { result[number - 1] == @standing(:fresh(chapter, number)) }

  List.filled_by(fresh_count, i => @standing(:fresh(chapter, FreshNumber(i + 1))))
}

const max_fresh_tiles = 8

// What the shelf shows of a chapter's fresh puzzles.
pub data Tally { solved: Int, starred: Int, tiles: List<FreshNumber> }

pub fn Tally.new(standings: [Standing]) -> Tally {
  require standings.size == fresh_count
  claim result.solved == standings.count(it => it is :solved | :starred)
  claim result.starred == standings.count(it => it is :starred)

  // The tiles are the eight highest that are started or solved, in rising order.
  claim result.tiles.size <= 8
  claim every i in 1..result.tiles.size { result.tiles[i - 1] < result.tiles[i] }
  claim every number in result.tiles { standings[number - 1] != :untouched }
  claim every number: FreshNumber {
    standings[number - 1] == :untouched
      or result.tiles.has(number)
      or (result.tiles.size == 8 and number < result.tiles[0])
  }

  var tiles = List<FreshNumber>()
  for number in 1..=fresh_count {
    invariant tiles.size <= 8
    invariant every i in 1..tiles.size { tiles[i - 1] < tiles[i] }
    invariant every lower in 1..number {
      standings[lower - 1] == :untouched
        or tiles.has(lower)
        or (tiles.size == 8 and lower < tiles[0])
    }

    if standings[number - 1] != :untouched { tiles.push(number) }
    if tiles.size > max_fresh_tiles { _ = tiles.remove(0) }
  }

  Tally {
    solved: standings.count(it => it.is_solved),
    starred: standings.count(it => it == :starred),
    tiles,
  }
}
