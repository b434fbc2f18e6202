// Makes a puzzle from a recipe. It only proposes which givens to hide, and the Puzzle decides.
import random { Rng }
import ./layout { Pose, half_turn }
import ./packing { Gap, Packing, Root }
import ./puzzle { Puzzle }
import ./steps { Step }
import ./streams { Stream }

// A sketched circle is at least this large, as a share of the rim, so that its label can be read.
const least_radius = 0.066

// How far the sketch's corners may stray from even, in radians.
const max_lean = 0.17

const max_tries = 200

// How many steps of each harder kind a puzzle takes.
pub data Challenge { digit_steps: Int = 0, linked_steps: Int = 0 }

pub data Recipe { root: Root, circles: Int, challenge: Challenge, seed: Int }

pub fn challenge_of(route: [Step]) -> Challenge {
  Challenge {
    digit_steps: route.count(step => step.reason is :digits(_, _)),
    linked_steps: route.count(step => step.reason is :linked(_, _, _)),
  }
}

// It depends on the seed alone, so it can't give away any bend.
pub fn sketch_pose(seed: Int) -> Pose {
  var rng = Stream.sketch.start(seed)
  lean = max_lean * rng.float()
  toward = 2.0 * half_turn * rng.float()
  Pose {
    first_corner: half_turn / 3.0 + lean * toward.cos(),
    last_corner: half_turn / 3.0 + lean * (toward + half_turn * 2.0 / 3.0).cos(),
    rotation: 2.0 * half_turn * rng.float(),
  }
}

// If no try meets the recipe's challenge, the result is an easier puzzle.
pub fn make_puzzle(recipe: Recipe) -> Puzzle {
  var rng = Stream.growth.start(recipe.seed)
  all_given = Puzzle(grow_packing(recipe.root, recipe.circles, sketch_pose(recipe.seed), edit rng))
  var puzzle = hide_bends(all_given, recipe.challenge, edit rng)
  for _ in 1..max_tries {
    if challenge_of(puzzle.route) == recipe.challenge { break }
    puzzle = hide_bends(all_given, recipe.challenge, edit rng)
  }

  puzzle
}

// Gaps are chosen by how roomy they are in the sketch, and never by their true sizes.
pub fn grow_packing(root: Root, circles: Int, sketch: Pose, edit rng: Rng) -> Packing {
  var packing = Packing(root)
  while packing.bends.size < circles {
    discs = layout.place(packing.equations, sketch)
    chances = packing.gaps.map(gap => {
      radius = layout.across(gap.trio, gap.twin, discs).radius()
      if radius < least_radius { 0.0 } else { radius.powi(4) }
    })

    packing.fill(rng.weighted(chances) else break)
  }

  packing
}

fn hide_bends(take puzzle: Puzzle, limit: Challenge, edit rng: Rng) -> Puzzle {
  var order = List.filled_by(puzzle.size(), circle => circle)
  rng.shuffle(edit order)
  for circle in order {
    puzzle.try_hiding(circle, route => {
      needed = challenge_of(route)
      needed.digit_steps <= limit.digit_steps and needed.linked_steps <= limit.linked_steps
    })
  }

  puzzle
}
