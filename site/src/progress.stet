// What's saved in the browser, and the rules for changing it.
import json { Json }
import ./attempt { Answer, Attempt }
import ./catalog { PuzzleId }
import ./puzzle { Puzzle }
import ./standing { Standing, standing_of }
import ./verdict { Verdict, judge, read_number }

// Its keys come from `save_key`. The map is private, so that only the methods here can change it.
pub type Progress { attempts: Map<Int, Attempt> = Map() }
  // Only starting over loses an answer, a slip or a hint, even if other methods are added.
  claim every method except [forget] { loses_nothing(old self, self) }

pub Progress is Json

spec fn loses_nothing(before: Progress, after: Progress) -> Bool {
  every id: PuzzleId {
    (was, now) = (before.attempt(id), after.attempt(id))
    now.slips >= was.slips
      and (now.was_helped or not was.was_helped)
      and every answer in was.answers { now.answers.has(answer) }
  }
}

pub fn Progress.new() -> Progress { Progress {} }

pub fn Progress.attempt(self, id: PuzzleId) -> Attempt {
  @attempts.get(id.save_key()) else Attempt {}
}

pub fn Progress.standing(self, id: PuzzleId) -> Standing {
  // This carries what's proved in standing.stet over to a save.
  claim result == standing_of(@attempt(id), id)

  standing_of(@attempt(id), id)
}

spec fn only_differs_in(id: PuzzleId, before: Progress, after: Progress) -> Bool {
  every other: PuzzleId { other == id or after.attempt(other) == before.attempt(other) }
}

// Saves what came of an answer for `circle`.
pub fn Progress.record(edit self, id: PuzzleId, circle: Int, verdict: Verdict) {
  spec before = old @attempt(id)
  claim only_differs_in(id, old self, self)
  claim @attempt(id).was_helped == before.was_helped
  claim @attempt(id).slips
    == if verdict is :wrong(_) { min(before.slips + 1, 65535) } else { before.slips }
  claim every answer: Answer {
    @attempt(id).answers.has(answer)
      == (before.answers.has(answer)
        or (answer.circle == circle and verdict == :right(answer.bend)))
  }

  match verdict {
    :right(bend) => {
      edit answers = @attempts.get_or_insert(id.save_key(), Attempt {}).answers
      if not answers.has(Answer { circle, bend }) { answers.push(Answer { circle, bend }) }
    }
    :wrong(_) => {
      edit attempt = @attempts.get_or_insert(id.save_key(), Attempt {})
      attempt.slips = attempt.slips.saturating_add(1)
    }
    :not_a_number | :wrong_sign | :breaks_clue => {}
  }
}

pub fn Progress.note_hint(edit self, id: PuzzleId) {
  claim only_differs_in(id, old self, self)
  claim @attempt(id) == Attempt { ..old @attempt(id), was_helped: true }

  @attempts.get_or_insert(id.save_key(), Attempt {}).was_helped = true
}

// Adds what a link has brought to whatever is here already.
pub fn Progress.carry_on(edit self, id: PuzzleId, carried: Attempt) {
  spec before = old @attempt(id)
  spec was_solved = old @standing(id).is_solved
  claim only_differs_in(id, old self, self)
  claim if not was_solved {
    @attempt(id).slips == max(before.slips, carried.slips)
      and @attempt(id).was_helped == (before.was_helped or carried.was_helped)
      and every answer: Answer {
        @attempt(id).answers.has(answer)
          == (before.answers.has(answer) or carried.answers.has(answer))
      }
  }

  // A link can't take a star away, or win one for a player who slipped or had a hint.
  claim if was_solved { identical(self, old self) }
  claim if not was_solved and (carried.slips > 0 or carried.was_helped) {
    @standing(id) != :starred
  }

  // A finished puzzle's score is settled.
  if @standing(id).is_solved { return }
  edit attempt = @attempts.get_or_insert(id.save_key(), Attempt {})
  for answer in carried.answers {
    if not attempt.answers.has(answer) { attempt.answers.push(answer) }
  }

  // The link's slips may be these same ones, coming back or opened twice, so they aren't added up.
  attempt.slips = max(attempt.slips, carried.slips)
  attempt.was_helped = attempt.was_helped or carried.was_helped
}

pub fn Progress.forget(edit self, id: PuzzleId) {
  claim only_differs_in(id, old self, self)
  claim @attempt(id) == Attempt { answers: [], slips: 0, was_helped: false }

  _ = @attempts.swap_remove(id.save_key())
}

// Follows an answer the whole way: it's judged, saved, and replayed onto the board.
pub proof fn only_its_bend_fills_a_circle(
  progress: Progress,
  id: PuzzleId,
  puzzle: Puzzle,
  circle: Size,
  typed: Str,
) {
  require circle < puzzle.size()

  spec before = progress.attempt(id).replay(puzzle)
  spec saved = recorded(progress, id, circle, judge(before, circle, typed))
  spec after = saved.attempt(id).replay(puzzle)
  claim every other, bend in puzzle.packing.bends {
    after.is_known[other]
      == (before.is_known[other] or (other == circle and read_number(typed) == bend))
  }
}

// Only the proof above uses this, since a claim can't call a method that edits.
fn recorded(progress: Progress, id: PuzzleId, circle: Size, verdict: Verdict) -> Progress {
  var after = progress
  after.record(id, circle, verdict)
  after
}
