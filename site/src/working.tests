import random
import ./book { PuzzleNumber, puzzle_count, recipe_for }
import ./setter { make_puzzle }

// Works out one side of a line as it's written, with the true bends in place of the letters.
fn evaluate(side: Str, bends: [Int]) -> Int {
  if side.strip_prefix("2 × ") is some(rest) {
    return 2 * evaluate(rest.replace("(", "").replace(")", ""), bends)
  }

  var total = 0
  terms = side.replace("+ ", "").replace("− ", "-").replace("−", "-")
  for word in terms.split(' ') {
    if word.to_int() is some(number) {
      total += number
      continue
    }

    circle = "RABCDEFGHJKLMNPQ".bytes.find(word[word.size - 1]) else panic("not a circle")
    times = match word[..word.size - 1] {
      "" => 1
      "-" => -1
      digits => digits.to_int() else panic("not a number")
    }

    total += times * bends[circle]
  }

  total
}

expect evaluate("−2A + B − 4", [-1, 2, 3]) == -5 and evaluate("2 × (R + 5)", [-1]) == 8

fn check_working(step: Step, game: Game) {
  bends = game.puzzle.packing.bends
  passages = work_out(step, game)
  lines = passages.flat_map(passage => passage.lines)
  for line in lines {
    (left, right) = line.cut_text(" = ")
    expect evaluate(left, bends) == evaluate(right else panic("not an equation"), bends)
  }

  // The last line has only the target left to find, and perhaps a blank that clues settle.
  last = lines[lines.size - 1]
  expect last.contains(letter(step.target))
  expect last.bytes.count(byte => byte is 'A'..='Z')
    == if step.reason is :digits(_, _) { 2 } else { 1 }
  expect not passages.any(passage => passage.words.ends_with(" ."))
}

test "every line of every hint is true, even after lucky guesses out of order" {
  number = PuzzleNumber(each(1..=puzzle_count))
  puzzle = make_puzzle(recipe_for(number))
  var rng = random.new(number)
  for lucky_guesses in 0..4 {
    var game = Game(puzzle)
    for _ in 0..lucky_guesses {
      circle = rng.below(puzzle.size())
      game.enter(circle, puzzle.packing.bends[circle])
    }

    while game.next_step(rng.below(puzzle.size())) is some(step) {
      check_working(step, game)
      game.enter(step.target, puzzle.packing.bends[step.target])
    }

    expect game.is_solved()
  }
}

test "a last-digit hint says what to try" {
  game = Game(make_puzzle(recipe_for(10)))
  step = game.next_step(0) else panic("the puzzle isn't solved")
  expect work_out(step, game) == [
    Passage { words: "Put the blanks on one side.", lines: ["R + B = 9"] },
    Passage { words: "Try R = −1, −2, …, −9. Only one makes B fit its clue, ?5." },
  ]
}
