// The book's puzzles. Each is cut from a different packing.
import ./chapter { Chapter }
import ./packing { Root }
import ./setter { Challenge, Recipe }

pub const puzzle_count = 32
const chapter_size = 8

pub type PuzzleNumber = Int where 1 <= it <= puzzle_count

pub fn numbers_in(chapter: Chapter) -> List<PuzzleNumber> {
  List.filled_by(chapter_size, i => PuzzleNumber(Int(chapter) * chapter_size + i + 1))
}

pub fn chapter_of(number: PuzzleNumber) -> Chapter { Chapter.all[(number - 1) / chapter_size] }

pub fn recipe_for(number: PuzzleNumber) -> Recipe { recipes[number - 1] }

// Where a puzzle's attempt is saved. A puzzle that's replaced gets a new key, so that it doesn't
// inherit the old one's answers, slips or hints.
pub table save_key(number: PuzzleNumber) -> Int {
  25..=32 => 100 + number
  else    => number
}

// Any seed gives a solvable puzzle. These also pass the tests of a good one, in book.tests.
const recipes: List<Recipe> = [
  // One equation
  recipe([-2, 7, 6, 3], circles: 7, seed: 186),
  recipe([-1, 3, 2, 2], circles: 8, seed: 200),
  recipe([-3, 8, 5, 8], circles: 8, seed: 300),
  recipe([-3, 12, 13, 4], circles: 9, seed: 400),
  recipe([-6, 15, 14, 11], circles: 9, seed: 500),
  recipe([-5, 7, 18, 18], circles: 10, seed: 600),
  recipe([-10, 23, 27, 18], circles: 10, seed: 702),
  recipe([-15, 32, 32, 33], circles: 11, seed: 803),
  // Last digits
  recipe([-4, 9, 8, 9], circles: 7, digit_steps: 1, seed: 901),
  recipe([-6, 19, 15, 10], circles: 8, digit_steps: 1, seed: 1001),
  recipe([-7, 17, 20, 12], circles: 9, digit_steps: 1, seed: 1101),
  recipe([-8, 12, 25, 25], circles: 9, digit_steps: 1, seed: 1200),
  recipe([-8, 24, 13, 21], circles: 10, digit_steps: 1, seed: 1357),
  recipe([-9, 27, 26, 14], circles: 11, digit_steps: 1, seed: 1400),
  recipe([-9, 18, 22, 19], circles: 11, digit_steps: 1, seed: 1501),
  recipe([-10, 39, 35, 14], circles: 12, digit_steps: 1, seed: 1600),
  // Two equations
  recipe([-11, 21, 24, 28], circles: 8, linked_steps: 1, seed: 1700),
  recipe([-12, 25, 25, 28], circles: 9, linked_steps: 1, seed: 1802),
  recipe([-12, 29, 32, 21], circles: 10, linked_steps: 2, seed: 1900),
  recipe([-14, 27, 34, 31], circles: 10, linked_steps: 2, seed: 2001),
  recipe([-15, 44, 41, 24], circles: 11, linked_steps: 3, seed: 2100),
  recipe([-16, 45, 36, 29], circles: 12, linked_steps: 3, seed: 2200),
  recipe([-17, 30, 42, 43], circles: 12, linked_steps: 4, seed: 2300),
  recipe([-18, 59, 26, 63], circles: 13, linked_steps: 4, seed: 2400),
  // All together
  recipe([-11, 16, 37, 36], circles: 11, digit_steps: 1, linked_steps: 1, seed: 251671),
  recipe([-12, 17, 41, 44], circles: 12, digit_steps: 1, linked_steps: 1, seed: 261222),
  recipe([-18, 35, 47, 38], circles: 13, digit_steps: 1, linked_steps: 2, seed: 270013),
  recipe([-18, 54, 31, 43], circles: 13, digit_steps: 1, linked_steps: 2, seed: 280000),
  recipe([-13, 23, 38, 30], circles: 14, digit_steps: 1, linked_steps: 2, seed: 290423),
  recipe([-14, 39, 43, 22], circles: 14, digit_steps: 1, linked_steps: 3, seed: 306430),
  recipe([-17, 46, 54, 27], circles: 15, digit_steps: 1, linked_steps: 3, seed: 310980),
  recipe([-15, 28, 33, 40], circles: 16, digit_steps: 1, linked_steps: 3, seed: 324097),
]

fn recipe(
  bends: [Int],
  circles: Int = 7,
  digit_steps: Int = 0,
  linked_steps: Int = 0,
  seed: Int = 0,
) -> Recipe {
  Recipe { root: Root(bends), circles, challenge: Challenge { digit_steps, linked_steps }, seed }
}
