import ./catalog { PuzzleId }
import ./edition { Printed, printed }
import ./helpers/geometry { expect_legible_and_not_to_scale }
import ./helpers/puzzles { book_ids }
import ./notation { letter, signed }
import ./setter { challenge_of }
import ./solver { expect_to_need_just }

test "the chapters hold every puzzle once, and no two puzzles share a packing" {
  expect Chapter.all.flat_map(chapter => numbers_in(chapter)).map(number => Int(number))
    == List.filled_by(32, i => i + 1)
  roots = recipes.map(it => it.root.bends().sorted())
  expect Set.of(roots).size == puzzle_count
}

fn as_set(number: PuzzleNumber) -> Printed {
  id = PuzzleId.book(number)
  (puzzle, pose) = (id.puzzle(), id.sketch())
  bends = puzzle.packing.bends.map(bend => signed(bend))
  labels = List.filled_by(puzzle.size(), circle => {
    if puzzle.is_given[circle] { bends[circle] } else { puzzle.clues[circle].pattern() }
  })

  trios =
    puzzle.packing.equations.map(it => it.trio.circles().map(circle => letter(circle)).join(""))
  Printed {
    save_key: "{save_key(number)}",
    labels: labels.join(" "),
    bends: bends.join(" "),
    trios: trios.join(" "),
    pose: [pose.first_corner, pose.last_corner, pose.rotation].map(it => it.to_fixed(2)).join(" "),
  }
}

// If this fails, players would lose their saved answers. The top of golden/book.txt says what to
// do.
test "every puzzle is still the one that players have" {
  number = PuzzleNumber(each(1..=puzzle_count))
  expect as_set(number) == printed(number)
}

test "each puzzle is as large and as hard as its recipe and its chapter say" {
  number = PuzzleNumber(each(1..=puzzle_count))
  puzzle = PuzzleId.book(number).puzzle()
  needed = challenge_of(puzzle.route)
  expect puzzle.size() == recipe_for(number).circles
  expect needed == recipe_for(number).challenge
  expect (needed.digit_steps > 0) == (chapter_of(number) is :last_digits | :all_together)
  expect (needed.linked_steps > 0) == (chapter_of(number) is :two_equations | :all_together)
  expect 3 <= puzzle.is_given.count(is_given => is_given) <= 5
  expect puzzle.packing.bends.all(bend => bend < 1000)
}

test "a player needs each technique that the chapter names, and no other" {
  id = book_ids()[each(0..32)]
  expect_to_need_just(id.chapter(), id.puzzle())
}

test "each sketch is legible and well packed, and is clearly not to scale" {
  id = book_ids()[each(0..32)]
  expect_legible_and_not_to_scale(id.puzzle().packing, id.sketch())
}
