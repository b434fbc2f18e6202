// A puzzle part of the way through being solved.
import ./layout { Pose }
import ./packing { Equation }
import ./puzzle { Puzzle, includes }
import ./soundness { is_sound }
import ./steps { Step, effort }

pub type Game { pub readonly puzzle: Puzzle, pub readonly is_known: List<Bool> }
  claim includes(@is_known, @puzzle.is_given)

pub fn Game.new(take puzzle: Puzzle) -> Game {
  claim identical(result.puzzle, puzzle) and result.is_known == puzzle.is_given

  Game { is_known: copy puzzle.is_given, puzzle }
}

// The bend that a circle shows, or none if it's blank.
pub fn Game.label(self, circle: Int) -> Int? {
  claim if @is_known[circle] { result == @puzzle.packing.bends[circle] } else { result is none }

  if @is_known[circle] { @puzzle.packing.bends[circle] } else { none }
}

pub fn Game.is_solved(self) -> Bool {
  claim result == not @is_known.has(false)

  @is_known.all(is_known => is_known)
}

pub fn Game.blank_count(self) -> Int { @is_known.count(is_known => not is_known) }

// Fills a circle in, if the guess is right.
pub fn Game.enter(edit self, circle: Int, guess: Int) -> ignorable Bool {
  claim result == (@puzzle.packing.bends.get(circle) == guess)
  claim identical(@puzzle, old @puzzle)
  claim if result { @is_known == (old @is_known).with_item_at(circle, true) }
  claim if not result { @is_known == old @is_known }

  if @puzzle.packing.bends.get(circle) != guess { return false }
  @is_known[circle] = true
  true
}

// One of the easiest steps that can be taken now. It leads to `preferred` if any of those does.
pub fn Game.next_step(self, preferred: Int) -> Step? {
  claim (result is none) == every is_known in @is_known { is_known }
  claim if result is some(step) {
    step.is_ready(@is_known) and is_sound(step, @puzzle.packing, @puzzle.clues)
  }

  ready = @puzzle.ready_steps(@is_known)
  easiest = try ready.first()
  for step in ready {
    if step.target == preferred and effort(step.reason) == effort(easiest.reason) { return step }
  }

  easiest
}

pub fn Game.blanks_in(self, equation: Equation) -> List<Size> {
  equation.circles().filter(circle => not @is_known[circle])
}

pub fn Game.is_open(self, equation: Equation) -> Bool { not @blanks_in(equation).is_empty() }

// The equations that a circle is in and that still have a blank, with the fewest blanks first.
pub fn Game.open_equations(self, circle: Int) -> List<Equation> {
  claim every equation in result { @puzzle.packing.equations.has(equation) }
  claim every equation in @puzzle.packing.equations {
    result.has(equation)
      == (equation.circles().any(it => it == circle)
        and equation.circles().any(it => not @is_known[it]))
  }

  open = @puzzle.packing.equations.filter(it => it.has(circle) and @is_open(it))
  open.sorted_by(it => @blanks_in(it).size)
}

// The nearest blank after `circle`, or before it if `direction` is -1. It wraps round at the ends.
pub fn Game.next_blank(self, circle: Int, direction: Int = 1) -> Size? {
  for distance in 1..=@is_known.size {
    other = (circle + direction * distance).floor_mod(@is_known.size)
    if not @is_known[other] { return other }
  }

  none
}

// The pose to draw, where `relaxed` runs from 0 for the sketch to 1 for the true proportions.
pub fn Game.pose(self, sketch: Pose, relaxed: F64) -> Pose {
  claim if @is_known.has(false) { identical(result, sketch) }

  if not @is_solved() { return sketch }
  sketch.toward(layout.true_pose(@puzzle.packing.bends, sketch.rotation), relaxed)
}
