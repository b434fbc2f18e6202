import ./catalog { PuzzleId }

// The givens are -2, 7, 6 and 3, and the blanks are 10, 7 and 19.
fn first_game() -> Game { Game(PuzzleId.book(1).puzzle()) }

// Circle 1 is a blank, and it's in every equation.
fn second_game() -> Game { Game(PuzzleId.book(2).puzzle()) }

test "only the right bend fills a circle" {
  var game = first_game()
  expect not game.enter(4, 20) and not game.enter(99, 10) and not game.enter(-1, 10)
  expect game.label(4) is none and game.blank_count() == 3
  expect game.enter(4, 10)
  expect game.label(4) == 10 and game.blank_count() == 2
}

test "a hint is about the chosen circle, unless another is easier" {
  expect first_game().next_step(6)?.target == 6
  expect second_game().next_step(4)?.target == 1
}

test "moving between blanks skips the known circles, and wraps round" {
  var game = first_game()
  game.enter(5, 7)
  expect game.next_blank(4) == 6 and game.next_blank(6) == 4
  expect game.next_blank(0, direction: -1) == 6
  game.enter(4, 10)
  expect game.next_blank(6) == 6
  game.enter(6, 19)
  expect game.next_blank(6) is none and game.is_solved()
}

test "a circle's equations come with the fewest blanks first, and finished ones go" {
  var game = second_game()
  expect game.open_equations(0).map(it => game.blanks_in(it).size) == [1, 2, 2, 2]
  game.enter(1, 3)
  expect game.open_equations(0).map(it => it.circle) == [4, 5, 7]
  expect game.open_equations(5).map(it => it.circle) == [5]
}
