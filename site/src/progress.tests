fn solve(edit progress: Progress, number: PuzzleNumber) {
  for circle, bend in make_puzzle(recipe_for(number)).packing.bends {
    progress.add_answer(number, Answer { circle, bend })
  }
}

test "the next puzzle is the next that's unsolved, wrapping round, until there are none" {
  var progress = Progress {}
  for number in 1..=32 {
    if number != 5 and number != 32 { solve(edit progress, number) }
  }

  expect progress.next_unsolved(0) == 5 and progress.next_unsolved(5) == 32
  expect progress.next_unsolved(32) == 5
  solve(edit progress, 5)
  solve(edit progress, 32)
  expect progress.next_unsolved(7) is none
}
