import random
import ./catalog { PuzzleId }
import ./chapter { Chapter }
import ./fresh { FreshNumber }
import ./helpers/arithmetic { circle_named, evaluate }
import ./helpers/puzzles { book_ids, fresh_ids }
import ./puzzle { Puzzle }

fn check_working(step: Step, game: Game) {
  bends = game.puzzle.packing.bends
  passages = work_out(step, game)
  lines = passages.flat_map(passage => passage.lines)
  for line in lines {
    (left, right) = line.cut_text(" = ")
    expect evaluate(left, bends) == evaluate(right else panic("not an equation"), bends)
    expect not line.starts_with("−") and not line.starts_with("-")
  }

  // The last line has only the target left to find, and perhaps a blank that clues settle.
  last = lines[lines.size - 1]
  expect last.contains(letter(step.target))
  expect last.bytes.count(byte => byte is 'A'..='Z')
    == if step.reason is :digits(_, _) { 2 } else { 1 }
  expect not passages.any(passage => passage.words.ends_with(" ."))
  if step.reason is :digits(_, _) { check_trial(passages[1].words, last, game) }
  if step.reason is :linked(_, _, _) { check_combining(passages[1].words, lines) }
}

// How many of each letter a tidied line has, and then the number on its right.
fn multiples_in(line: Str) -> List<Int> {
  (left, some(right)) = line.cut_text(" = ") else panic("not an equation")
  multiples = List.filled_by(16, circle => {
    evaluate(left, List.filled_by(16, other => if other == circle { 1 } else { 0 }))
  })

  multiples + [evaluate(right, [])]
}

// Does to the first two lines as told by "Subtract the first from the second, to get rid of B."
fn check_combining(advice: Str, lines: [Text]) {
  (operation, some(named)) = advice.cut_text(", to get rid of ") else panic("not an operation")
  [first, second, last] = lines.map(line => multiples_in(line)) else panic("not three lines")
  combined = List.filled_by(first.size, i => match operation {
    "Add the first and the second" => first[i] + second[i]
    "Subtract the second from the first" => first[i] - second[i]
    "Subtract the first from the second" => second[i] - first[i]
    "Double the first and add the second" => 2 * first[i] + second[i]
    "Double the first and subtract the second" => 2 * first[i] - second[i]
    "Double the first and subtract it from the second" => second[i] - 2 * first[i]
    else => panic("not an operation")
  })

  expect combined == last
  for circle in 0..16 {
    is_gone = last[circle] == 0 and (first[circle] != 0 or second[circle] != 0)
    expect named.contains(letter(circle)) == is_gone
  }
}

// Does as told by "Try R = −1, −2, …, −9. Only one makes B fit its clue, ?5."
fn check_trial(advice: Str, line: Str, game: Game) {
  words = advice.replace(",", "").replace(".", "").replace("−", "-").split(' ').list()
  (tried, checked) = (circle_named(words[1][0]), circle_named(words[10][0]))
  [first, second, last] = words.filter_map(word => word.to_int()) else panic("not a range")
  (left, some(right)) = line.cut_text(" = ") else panic("not an equation")
  clue = game.puzzle.clues[checked]
  expect advice.ends_with("Only one makes {letter(checked)} fit its clue, {clue.pattern()}.")

  var bends = copy game.puzzle.packing.bends, fitting = List<Int>()
  for i in 0..=(last - first) / (second - first) {
    guess = first + i * (second - first)
    bends[tried] = guess
    for other in clue.candidates() {
      bends[checked] = other
      if evaluate(left, bends) == evaluate(right, bends) { fitting.push(guess) }
    }
  }

  expect fitting == [game.puzzle.packing.bends[tried]]
}

fn check_hints_after_guesses(puzzle: Puzzle, seed: Int) {
  var rng = random.new(seed)
  for lucky_guesses in 0..4 {
    var game = Game(puzzle)
    for _ in 0..lucky_guesses {
      circle = rng.below(puzzle.size())
      game.enter(circle, puzzle.packing.bends[circle])
    }

    while game.next_step(rng.below(puzzle.size())) is some(step) {
      check_working(step, game)
      game.enter(step.target, puzzle.packing.bends[step.target])
    }

    expect game.is_solved()
  }
}

test "every line of every hint is true, even after lucky guesses out of order" {
  id = book_ids()[each(0..32)]
  check_hints_after_guesses(id.puzzle(), id.number())
}

test "every fresh puzzle's hints are true and lead to its end, even after lucky guesses" {
  set_time_limit(3m)
  for id in fresh_ids(Chapter.all[each(0..4)]) {
    check_hints_after_guesses(id.puzzle(), id.number())
  }
}

// Lucky guesses can fill the blanks in any order, so a player can reach each of these positions.
fn check_every_position(start: Game) {
  blanks = List.filled_by(start.puzzle.size(), it => it).filter(it => not start.is_known[it])
  for filled in 0..(1 << blanks.size) - 1 {
    var game = copy start
    for bit, circle in blanks {
      if (filled >> bit) & 1 == 1 { game.enter(circle, start.puzzle.packing.bends[circle]) }
    }

    for chosen in blanks {
      check_working(game.next_step(chosen) else panic("a blank is left"), game)
    }
  }
}

test "every hint is true, whichever blanks have been filled" {
  set_time_limit(2m)
  check_every_position(Game(book_ids()[each(0..32)].puzzle()))
}

test "a fresh puzzle's hints are true in every position" (chapter: Chapter, number: FreshNumber) {
  set_time_limit(3m)
  check_every_position(Game(PuzzleId.fresh(chapter, number).puzzle()))
}

test "a last-digit hint says what to try" {
  game = Game(PuzzleId.book(10).puzzle())
  step = game.next_step(0) else panic("the puzzle isn't solved")
  expect work_out(step, game) == [
    Passage { words: "Put the blanks on one side.", lines: ["R + B = 9"] },
    Passage { words: "Try R = −1, −2, …, −9. Only one makes B fit its clue, ?5." },
  ]
}
