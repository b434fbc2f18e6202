// A packing, with some of its bends given and clues to the rest.
import ./clue { Clue, has_sign_of }
import ./packing { Packing }
import ./soundness { is_consistent, is_sound, step_forces_target }
import ./steps { Step, all_steps }

pub type Puzzle {
  pub readonly packing: Packing,
  pub readonly clues: List<Clue>,
  pub readonly is_given: List<Bool>,
  // A way to solve the puzzle that always takes the easiest step.
  pub readonly route: List<Step>,
  steps: List<Step>,
}
  claim @is_given.size == @packing.bends.size
  claim is_consistent(@packing.bends, @packing, @clues)
  claim every circle, clue in @clues { has_sign_of(clue, @packing.bends[circle]) }
  claim every step in @steps { is_sound(step, @packing, @clues) }
  claim every step in @route { @steps.has(step) }
  claim finishes(@route, @is_given)

spec fn can_take(step: Step, known: [Bool]) -> Bool {
  step.target < known.size and every circle in step.needs { circle < known.size and known[circle] }
}

// Each step needs only what's known by then, and at the end everything is known.
spec fn finishes(route: [Step], known: [Bool]) -> Bool {
  step = route.first() else return every is_known in known { is_known }
  can_take(step, known) and finishes(route[1..], known.with_item_at(step.target, true))
}

pub spec fn includes(more: [Bool], fewer: [Bool]) -> Bool {
  more.size == fewer.size and every circle in 0..fewer.size { more[circle] or not fewer[circle] }
}

// Starts with every bend given. Hide them one at a time to make a puzzle of it.
pub fn Puzzle.new(take packing: Packing) -> Puzzle {
  clues = packing.bends.map(bend => Clue(bend))
  steps = all_steps(packing, clues)
  Puzzle { is_given: List.filled(clues.size, true), route: [], packing, clues, steps }
}

// It's none if those givens leave no route to the end.
pub fn Puzzle.with_givens(take packing: Packing, is_given: [Bool]) -> Puzzle? {
  require is_given.size == packing.bends.size
  claim if result is some(puzzle) {
    identical(puzzle.packing, packing) and puzzle.is_given == is_given
  }

  all_given = Puzzle(packing)
  route = try easiest_route(all_given.steps, is_given)
  Puzzle { ..all_given, is_given, route }
}

pub fn Puzzle.size(self) -> Size { @is_given.size }

// Turns a given into a blank, but only if that leaves a route to the end that `suits` accepts.
pub fn Puzzle.try_hiding(edit self, circle: Int, suits: fn([Step]) -> Bool) {
  var is_given = copy @is_given
  is_given[circle] = false
  route = easiest_route(@steps, is_given) else return
  if not suits(route) { return }
  @is_given = is_given
  @route = route
}

fn easiest_route(steps: [Step], known: [Bool]) -> List<Step>? {
  claim if result is some(route) {
    finishes(route, known) and every step in route { steps.has(step) }
  }

  if known.all(is_known => is_known) { return List<Step>() }
  step = try steps.first_where(step => step.is_ready(known))
  var known_after: List<Bool> = copy known
  known_after[step.target] = true
  var route = try easiest_route(steps, known_after)
  route.insert(0, step)
  route
}

// The steps that can be taken now, with the easiest first.
pub fn Puzzle.ready_steps(self, known: [Bool]) -> List<Step> {
  proved require includes(known, @is_given)
  claim every step in result { step.is_ready(known) and is_sound(step, @packing, @clues) }

  // Nobody is ever stuck, whichever blanks they've filled so far.
  claim if result.is_empty() {
    every is_known in known { is_known }
  }

  proof stuck_only_at_the_end(@route, @is_given, known)
  @steps.filter(step => step.is_ready(known))
}

spec fn is_stuck(route: [Step], known: [Bool]) -> Bool {
  every step in route { not can_take(step, known) or known[step.target] }
}

// Whoever knows all that a route starts from, and can take none of its steps, has finished it.
proof fn stuck_only_at_the_end(route: [Step], start: [Bool], known: [Bool]) {
  require finishes(route, start) and includes(known, start)
  claim if is_stuck(route, known) {
    every is_known in known { is_known }
  }

  if route.size > 0 and is_stuck(route, known) {
    stuck_only_at_the_end(route[1..], start.with_item_at(route[0].target, true), known)
  }
}

// Someone whose labels agree with every given, clue and equation is never told that they're wrong.
pub proof fn has_one_answer(puzzle: Puzzle, labels: [Int]) {
  require is_consistent(labels, puzzle.packing, puzzle.clues)
  require every circle, bend in puzzle.packing.bends {
    not puzzle.is_given[circle] or labels[circle] == bend
  }

  claim labels == puzzle.packing.bends

  // No step leads out of the circles that the labels have right, so that has to be all of them.
  is_right =
    range_list(0, labels.size).map(circle => labels.get(circle) == puzzle.packing.bends.get(circle))
  prove every step in puzzle.route { not can_take(step, is_right) or is_right[step.target] } by {
    if can_take(step, is_right) {
      step_forces_target(step, puzzle.packing, puzzle.clues, labels)
    }
  }

  stuck_only_at_the_end(puzzle.route, puzzle.is_given, is_right)
}
