// An attempt, as the `with` of a link. That's numbers with hyphens between them: the slips, 1 or 0
// for a hint, and then each circle's bend without its sign, or 0 for a blank. Every circle has its
// place, so a link that's cut short or meant for another puzzle can't pass for a good one.
import ./attempt { Answer, Attempt }
import ./catalog { PuzzleId }
import ./progress { Progress }
import ./puzzle { Puzzle }

const blank = 0

pub fn write_attempt(attempt: Attempt, puzzle: Puzzle) -> Text {
  write_numbers(numbers_for(attempt, puzzle))
}

// It's none if any part can't be read, or isn't true of this puzzle.
pub fn read_attempt(text: Str, puzzle: Puzzle) -> Attempt? {
  claim if result is some(attempt) {
    every answer in attempt.answers { puzzle.packing.bends.get(answer.circle) == answer.bend }
  }

  attempt_from(try read_numbers(text), puzzle)
}

// Whatever has been saved, its link reads back as the same board, slips and hint.
pub proof fn a_link_reads_back(attempt: Attempt, puzzle: Puzzle) {
  claim read_attempt(write_attempt(attempt, puzzle), puzzle) is some(carried)
    and carried.replay(puzzle).is_known == attempt.replay(puzzle).is_known
    and carried.slips == attempt.slips
    and carried.was_helped == attempt.was_helped
}

// Follows a link the whole way: it's written, read, added to any save, and replayed onto the board.
pub proof fn a_link_fills_its_circles(
  sent: Attempt,
  progress: Progress,
  id: PuzzleId,
  puzzle: Puzzle,
) {
  require not progress.standing(id).is_solved

  spec before = progress.attempt(id).replay(puzzle)
  claim if read_attempt(write_attempt(sent, puzzle), puzzle) is some(carried)
      and carried_on(progress, id, carried) returns after {
    every circle, is_known in after.replay(puzzle).is_known {
      is_known == (before.is_known[circle] or sent.replay(puzzle).is_known[circle])
    }
  }

  a_link_reads_back(sent, puzzle)
}

// Only the proof above uses this, since a claim can't call a method that edits.
fn carried_on(progress: Progress, id: PuzzleId, carried: Attempt) -> Attempt {
  var after = progress
  after.carry_on(id, carried)
  after.attempt(id)
}

fn numbers_for(attempt: Attempt, puzzle: Puzzle) -> List<Int> {
  claim result.size == 2 + puzzle.size() and every number in result { number >= 0 }
  claim result[0] == attempt.slips and result[1] == if attempt.was_helped { 1 } else { 0 }
  claim every circle, bend in puzzle.packing.bends {
    result[2 + circle] == if attempt.replay(puzzle).is_known[circle] { bend.abs() } else { 0 }
  }

  game = attempt.replay(puzzle)
  var numbers: List<Int> = [attempt.slips, if attempt.was_helped { 1 } else { 0 }]
  for circle in 0..puzzle.size() { numbers.push(game.label(circle)?.abs() else blank) }

  numbers
}

fn attempt_from(numbers: [Int], puzzle: Puzzle) -> Attempt? {
  spec bends = puzzle.packing.bends
  claim (result is not none)
    == (numbers.size == 2 + bends.size
      and 0 <= numbers[0] <= 65535
      and 0 <= numbers[1] <= 1
      and every circle, bend in bends {
        numbers[2 + circle] == 0 or numbers[2 + circle] == bend.abs()
      })

  claim if result is some(attempt) {
    attempt.slips == numbers[0]
      and attempt.was_helped == (numbers[1] == 1)
      and every answer: Answer {
        attempt.answers.has(answer)
          == (bends.get(answer.circle) == answer.bend
            and not puzzle.is_given[answer.circle]
            and numbers[2 + answer.circle] != 0)
      }
  }

  if numbers.size != 2 + puzzle.size() or numbers[1] is not 0 | 1 { return none }
  var answers = List<Answer>()
  for circle, bend in puzzle.packing.bends {
    number = numbers[2 + circle]
    if number == blank { continue }
    if number != bend.abs() { return none }
    if not puzzle.is_given[circle] { answers.push(Answer { circle, bend }) }
  }

  Attempt { answers, slips: try u16.of(numbers[0]), was_helped: numbers[1] == 1 }
}

fn write_numbers(numbers: [Int]) -> Text {
  require numbers.size > 0 and every number in numbers { number >= 0 }
  claim result.parts('-').size == numbers.size
  claim every i, part in result.parts('-') { parsed_int(part) == numbers[i] }

  var text = "{numbers[0]}"
  for i in 1..numbers.size {
    invariant text.parts('-').size == i

    text.add("-{numbers[i]}")
  }

  text
}

fn read_numbers(text: Str) -> List<Int>? {
  spec parts = text.parts('-')
  claim match result {
    some(numbers) => numbers.size == parts.size
      and every i, part in parts { parsed_int(part) == numbers[i] }
    none => any part in parts {
      not (parsed_int(part) is some(n) and Int.min_value() <= n <= Int.max_value())
    }
  }

  var numbers = List<Int>()
  for part in text.split('-') { numbers.push(try part.to_int()) }

  numbers
}
