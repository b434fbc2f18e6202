import ./helpers/puzzles { fresh_numbers }
import ./progress { Progress }

fn expect_standing_to_follow(id: PuzzleId, solution: [Answer]) {
  var progress = Progress()
  for i, answer in solution {
    expect progress.standing(id) == if i == 0 { :untouched } else { :started }
    progress.record(id, answer.circle, :right(answer.bend))
  }

  expect progress.standing(id) == :starred
}

test "each puzzle's standing is worked out from its own solution" {
  number = PuzzleNumber(each(1..=puzzle_count))
  puzzle = PuzzleId.book(number).puzzle()
  solution = solution_of(puzzle.packing.bends, puzzle.is_given)
  expect_standing_to_follow(:book(number), solution)
  expect solutions[number - 1] == solution
}

test "each fresh puzzle's standing is worked out from its own solution" {
  set_time_limit(2m)
  chapter = Chapter.all[each(0..4)]
  for number in fresh_numbers() {
    puzzle = PuzzleId.fresh(chapter, number).puzzle()
    solution = solution_of(puzzle.packing.bends, puzzle.is_given)
    expect_standing_to_follow(:fresh(chapter, number), solution)
  }
}
