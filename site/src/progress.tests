import ./helpers/puzzles { record_solution }

test "the star doesn't come back after more slips than can be counted" {
  var progress = Progress {}
  for _ in 0..65536 { progress.record(:book(1), 4, :wrong(20)) }
  record_solution(edit progress, :book(1))
  record_solution(edit progress, :book(2))
  expect progress.standing(:book(1)) == :solved and progress.standing(:book(2)) == :starred
}
