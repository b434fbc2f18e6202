import ./packing { Root }

// Its bends are -6, 10, 15, 19, 19 and 31.
fn small_puzzle() -> Puzzle {
  var packing = Packing(Root { outer: -6, a: 10, b: 15, c: 19 })
  packing.fill(0)
  packing.fill(0)
  Puzzle(packing)
}

test "a given stays if the puzzle couldn't be solved without it" {
  var puzzle = small_puzzle()
  for circle in reverse 0..6 { puzzle.try_hiding(circle, _ => true) }
  expect puzzle.is_given == [true, true, true, false, false, false]
  expect puzzle.route.map(step => step.target).sorted() == [3, 4, 5]
  expect puzzle.route[0].reason is :digits(_, _)
}

test "a given stays if the route without it is turned down" {
  var puzzle = small_puzzle()
  for circle in reverse 0..6 {
    puzzle.try_hiding(circle, route => route.all(step => step.reason is :single(_)))
  }

  expect puzzle.is_given == [true, true, true, true, false, false]
  expect puzzle.route.map(step => step.target) == [4, 5]
}

test "no step is ready when everything is known" {
  puzzle = small_puzzle()
  expect puzzle.ready_steps(puzzle.is_given).is_empty()
}

test "a puzzle can be made straight from its givens, unless they're too few" {
  packing = small_puzzle().packing
  puzzle = Puzzle.with_givens(packing, [true, true, true, false, false, false])
  expect puzzle?.route.map(step => step.target).sorted() == [3, 4, 5]
  expect Puzzle.with_givens(packing, [true, true, false, false, false, false]) is none
}
