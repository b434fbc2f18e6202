// A slow, plain player, who shares none of the reasoning in steps.stet. It may do more than a hint
// does, so a puzzle that it can't finish without a technique really needs that technique.
import ./chapter { Chapter }
import ./packing { Equation }
import ./puzzle { Puzzle }

// What the player may use besides an equation with one blank.
pub type Technique = clues | combining

// The puzzle needs each technique that the chapter names, and no other.
pub fn expect_to_need_just(chapter: Chapter, puzzle: Puzzle) {
  expect can_finish(puzzle, []) == (chapter is :one_equation)
  expect can_finish(puzzle, [:clues]) == (chapter is :one_equation | :last_digits)
  expect can_finish(puzzle, [:combining]) == (chapter is :one_equation | :two_equations)
  expect can_finish(puzzle, [:clues, :combining])
}

pub fn can_finish(puzzle: Puzzle, techniques: [Technique]) -> Bool {
  rows = puzzle.packing.equations.map(equation => row_of(equation, puzzle.size()))
  var known = copy puzzle.is_given
  loop {
    blanks = List.filled_by(known.size, circle => circle).filter(circle => not known[circle])
    found = blanks.first_where(target => {
      rows.any(row => isolates(row, target, blanks))
        or (techniques.has(:combining) and two_isolate(rows, target, blanks))
        or (techniques.has(:clues) and rows.any(row => clues_force(row, target, blanks, puzzle)))
    })

    circle = found else return blanks.is_empty()
    known[circle] = true
  }
}

// A multiple of each circle's bend, which together total 0.
fn row_of(equation: Equation, size: Int) -> List<Int> {
  var row = List.filled(size, 0)
  for circle in [equation.twin, equation.circle] { row[circle] = 1 }
  for circle in [equation.trio.a, equation.trio.b, equation.trio.c] { row[circle] = -2 }

  row
}

fn isolates(row: [Int], target: Int, blanks: [Int]) -> Bool {
  blanks.all(circle => (row[circle] != 0) == (circle == target))
}

// Tries any multiples of two equations that make a blank drop out.
fn two_isolate(rows: [List<Int>], target: Int, blanks: [Int]) -> Bool {
  for first in rows {
    for second in rows {
      for dropped in blanks {
        if first[dropped] == 0 or second[dropped] == 0 { continue }
        sum = List.filled_by(
          first.size,
          i => first[i] * second[dropped] - second[i] * first[dropped],
        )
        if isolates(sum, target, blanks) { return true }
      }
    }
  }

  false
}

// Tries all that the clues allow in one equation, however many blanks it has.
fn clues_force(row: [Int], target: Int, blanks: [Int], puzzle: Puzzle) -> Bool {
  if row[target] == 0 { return false }
  var totals = Set.of([0])
  for circle, bend in puzzle.packing.bends {
    if circle == target or row[circle] == 0 { continue }
    values: List<Int> = if blanks.has(circle) { puzzle.clues[circle].candidates() } else { [bend] }
    var next = Set<Int>()
    for total in totals {
      for value in values { next.add(total + row[circle] * value) }
    }

    totals = next
  }

  puzzle.clues[target].candidates().count(value => totals.has(-row[target] * value)) == 1
}
