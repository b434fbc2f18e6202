// The steps of reasoning that a puzzle may ask for. None uses more than two equations.
import ./clue { Clue }
import ./packing { Equation, Packing }
import ./soundness { is_sound, settles }

// How to add two equations so that a circle they share drops out. Subtracting does it if the circle
// plays the same part in both, and doubling does if it's in the first's pair and the second's trio.
pub table Combination | first_times: Int | second_times: Int {
  subtract            | 1                | -1
  double_and_add      | 2                | 1
}

pub type Reason =
  | single(Equation)
  // The equation has a second blank, but the two blanks' clues leave only one answer.
  | digits(equation: Equation, other_blank: Size)
  | linked(first: Equation, second: Equation, combination: Combination)

pub fn Reason.equations(self) -> List<Equation> {
  claim 1 <= result.size <= 2

  match self {
    :single(equation) | :digits(equation, _) => [equation]
    :linked(first, second, _) => [first, second]
  }
}

// How many times a circle counts, once the reason's equations are added into a sum that equals 0.
pub fn Reason.weight(self, circle: Int) -> Int {
  match self {
    :single(equation) | :digits(equation, _) => equation.weight(circle)
    :linked(first, second, combination) => combination.first_times * first.weight(circle)
      + combination.second_times * second.weight(circle)
  }
}

// Once the circles in `needs` are known, `reason` gives the bend of `target`.
pub data Step { target: Size, reason: Reason, needs: List<Size> }

pub fn Step.is_ready(self, known: [Bool]) -> Bool {
  // A hint is about a blank, and never leans on a bend that the player can't see.
  claim if result { @target < known.size and not known[@target] }
  claim if result {
    every circle in @needs { circle < known.size and known[circle] }
  }

  known.get(@target) == false and @needs.all(circle => known.get(circle) == true)
}

// Every step that could ever be taken in a packing, with the easiest first.
pub fn all_steps(packing: Packing, clues: [Clue]) -> List<Step> {
  claim every step in result { is_sound(step, packing, clues) }

  var steps = List<Step>()
  for reason in all_reasons(packing.equations) {
    invariant every step in steps { is_sound(step, packing, clues) }

    for target in 0..packing.bends.size {
      if step_to(target, reason, packing, clues) is some(step) { steps.push(step) }
    }
  }

  steps.sort_by(step => (effort(step.reason), step.needs.size))
  steps
}

pub fn effort(reason: Reason) -> Int {
  match reason {
    :single(_) => 1
    :digits(_, _) => 2
    :linked(_, _, _) => 3
  }
}

fn all_reasons(equations: [Equation]) -> List<Reason> {
  claim every reason in result {
    every used in reason.equations() { equations.has(used) }
  }

  var reasons = List<Reason>()
  for first in equations {
    reasons.push(:single(first))
    for circle in first.circles() { reasons.push(:digits(first, circle)) }
    for second in equations {
      for combination in Combination.all {
        if cancels(first, second, combination) { reasons.push(:linked(first, second, combination)) }
      }
    }
  }

  reasons
}

fn cancels(first: Equation, second: Equation, combination: Combination) -> Bool {
  // Subtracting gives the same result either way round, so one way is enough.
  if combination == :subtract and first.circle >= second.circle { return false }
  sum = Reason.linked(first, second, combination)
  first.circles().any(circle => sum.weight(circle) == 0)
}

fn step_to(target: Size, reason: Reason, packing: Packing, clues: [Clue]) -> Step? {
  proved require target < packing.bends.size
  proved require every used in reason.equations() { packing.equations.has(used) }
  claim if result is some(step) { is_sound(step, packing, clues) }

  if reason.weight(target) == 0 { return none }
  var blanks: List<Size> = [target]
  if reason is :digits(equation, other) {
    if other == target or equation.weight(other) == 0 { return none }
    if not clues_settle(equation, target, other, packing.bends, clues) { return none }

    blanks.push(other)
  }

  var needs = List<Size>()
  for circle in 0..packing.bends.size {
    if reason.weight(circle) != 0 and not blanks.has(circle) { needs.push(circle) }
  }

  Step { target, reason, needs }
}

// Tries each wrong bend that the target's clue allows, in case the other blank can make up for it.
fn clues_settle(
  equation: Equation,
  target: Size,
  other: Size,
  bends: [Int],
  clues: [Clue],
) -> Bool {
  proved require target < bends.size and other < bends.size
  claim if result { settles(equation, target, other, bends, clues) }

  (clue, other_clue) = (clues[target], clues[other])
  (weight, other_weight) = (equation.weight(target), equation.weight(other))
  for guess in clue.low..=clue.high {
    if guess == bends[target] or not clue.fits(guess) { continue }
    error = weight * (guess - bends[target])
    if error % other_weight == 0 and other_clue.fits(bends[other] - error / other_weight) {
      return false
    }
  }

  true
}
