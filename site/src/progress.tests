test "the next puzzle is the next that's unsolved, wrapping round, until there are none" {
  var progress = Progress {}
  for number in 1..=32 {
    if number != 5 and number != 32 { progress.mark_solved(number) }
  }

  expect progress.next_unsolved(0) == 5 and progress.next_unsolved(5) == 32
  expect progress.next_unsolved(32) == 5
  progress.mark_solved(5)
  progress.mark_solved(32)
  expect progress.next_unsolved(7) is none
}
