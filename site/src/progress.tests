fn solve(edit progress: Progress, number: PuzzleNumber) {
  for circle, bend in make_puzzle(recipe_for(number)).packing.bends {
    progress.record(number, circle, :right(bend))
  }
}

test "the next puzzle is the next that's unsolved, wrapping round, until there are none" {
  var progress = Progress {}
  for number in 1..=32 {
    if number != 5 and number != 32 { solve(edit progress, number) }
  }

  expect progress.next_unsolved(0) == 5 and progress.next_unsolved(5) == 32
  expect progress.next_unsolved(32) == 5
  solve(edit progress, 5)
  solve(edit progress, 32)
  expect progress.next_unsolved(7) is none
}

test "the star doesn't come back after more slips than can be counted" {
  var progress = Progress {}
  for _ in 0..65536 { progress.record(1, 4, :wrong(20)) }
  solve(edit progress, 1)
  solve(edit progress, 2)
  expect progress.standing(1) == :solved and progress.standing(2) == :starred
}

test "each puzzle's standing is worked out from its own solution" {
  number = PuzzleNumber(each(1..=puzzle_count))
  puzzle = make_puzzle(recipe_for(number))
  var progress = Progress {}
  for i, answer in solution_of(puzzle) {
    expect progress.standing(number) == if i == 0 { :untouched } else { :started }
    progress.record(number, answer.circle, :right(answer.bend))
  }

  expect progress.standing(number) == :starred and solutions[number - 1] == solution_of(puzzle)
}
