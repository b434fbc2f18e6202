// An attempt, as the `with` of a link. That's numbers with hyphens between them: the slips, 1 or 0
// for a hint, and then each circle's bend without its sign, or 0 for a blank. Every circle has its
// place, so a link that's cut short or meant for another puzzle can't pass for a good one.
import ./progress { Answer, Attempt }
import ./puzzle { Puzzle }

const blank = 0

pub fn write_attempt(attempt: Attempt, puzzle: Puzzle) -> Text {
  game = attempt.replay(puzzle)
  var numbers: List<Int> = [attempt.slips, if attempt.was_helped { 1 } else { 0 }]
  for circle in 0..puzzle.size() { numbers.push(game.label(circle)?.abs() else blank) }

  numbers.map(number => "{number}").join("-")
}

// It's none if any part can't be read, or isn't true of this puzzle.
pub fn read_attempt(text: Str, puzzle: Puzzle) -> Attempt? {
  numbers = try read_numbers(text)
  if numbers.size != 2 + puzzle.size() or numbers[1] is not 0 | 1 { return none }
  var answers = List<Answer>()
  for circle, bend in puzzle.packing.bends {
    number = numbers[2 + circle]
    if number == blank { continue }
    if number != bend.abs() { return none }
    if not puzzle.is_given[circle] { answers.push(Answer { circle, bend }) }
  }

  Attempt { answers, slips: try u16.of(numbers[0]), was_helped: numbers[1] == 1 }
}

fn read_numbers(text: Str) -> List<Int>? {
  var numbers = List<Int>()
  for part in text.split('-') { numbers.push(try part.to_int()) }

  numbers
}
