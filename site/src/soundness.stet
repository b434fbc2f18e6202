// What it means for a step to be sound, and the proof that a sound step leaves only one answer.
// Nothing here runs in the page.
import ./clue { Clue, allows }
import ./packing { Equation, Packing, holds }
import ./steps { Reason, Step }

// No wrong bend for `target` fits its clue, the other blank's clue and the equation all at once.
pub spec fn settles(
  equation: Equation,
  target: Size,
  other: Size,
  bends: [Int],
  clues: [Clue],
) -> Bool {
  if max(target, other) >= min(bends.size, clues.size) { return false }
  every x in clues[target].low..=clues[target].high {
    every y in clues[other].low..=clues[other].high {
      x == bends[target]
        or not allows(clues[target], x)
        or not allows(clues[other], y)
        or equation.weight(target) * (x - bends[target])
          != equation.weight(other) * (bends[other] - y)
    }
  }
}

// The circle besides its target that a step leaves blank. If there's none, it's the target again.
pub spec fn other_blank(step: Step) -> Size {
  if step.reason is :digits(_, other) { other } else { step.target }
}

pub spec fn is_sound(step: Step, packing: Packing, clues: [Clue]) -> Bool {
  Step { target, reason, needs } = step
  target < packing.bends.size
    and reason.weight(target) != 0
    and every used in reason.equations() { packing.equations.has(used) }
    and every circle in 0..packing.bends.size {
      reason.weight(circle) == 0
        or circle == target
        or circle == other_blank(step)
        or needs.has(circle)
    }
    and if reason is :digits(equation, other) {
      settles(equation, target, other, packing.bends, clues)
    } else {
      true
    }
}

// A number for each circle that keeps the rule of sums everywhere, and fits every clue.
pub spec fn is_consistent(labels: [Int], packing: Packing, clues: [Clue]) -> Bool {
  labels.size == packing.bends.size
    and every equation in packing.equations { holds(equation, labels) }
    and labels.size == clues.size
    and every circle, clue in clues { allows(clue, labels[circle]) }
}

// The sum of the first `count` labels, each times its weight.
spec fn total(reason: Reason, labels: [Int], count: Size) -> Int {
  if count == 0 or count > labels.size { return 0 }
  total(reason, labels, count - 1) + reason.weight(count - 1) * labels[count - 1]
}

// The pair's sum less twice the trio's, counting only the first `count` circles.
spec fn imbalance(equation: Equation, labels: [Int], count: Size) -> Int {
  Equation { trio, twin, circle } = equation
  below(labels, twin, count) + below(labels, circle, count) - 2 * (
    below(labels, trio.a, count) + below(labels, trio.b, count) + below(labels, trio.c, count)
  )
}

spec fn below(labels: [Int], circle: Size, count: Size) -> Int {
  if circle < count and circle < labels.size { labels[circle] } else { 0 }
}

proof fn total_is_imbalance(reason: Reason, labels: [Int], count: Size) {
  require count <= labels.size
  claim total(reason, labels, count) == match reason {
    :single(equation) | :digits(equation, _) => imbalance(equation, labels, count)
    :linked(first, second, combination) => combination.first_times * imbalance(first, labels, count)
      + combination.second_times * imbalance(second, labels, count)
  }

  if count > 0 { total_is_imbalance(reason, labels, count - 1) }
}

proof fn total_is_zero(reason: Reason, labels: [Int]) {
  require every equation in reason.equations() { holds(equation, labels) }
  claim total(reason, labels, labels.size) == 0

  total_is_imbalance(reason, labels, labels.size)
}

// If two sets of labels differ only at circles p and q, so do their totals.
proof fn totals_differ(reason: Reason, xs: [Int], ys: [Int], p: Size, q: Size, count: Size) {
  require count <= xs.size and xs.size == ys.size
  require every c in 0..xs.size { reason.weight(c) == 0 or c == p or c == q or xs[c] == ys[c] }
  claim total(reason, xs, count) - total(reason, ys, count)
    == reason.weight(p) * (below(xs, p, count) - below(ys, p, count))
      + if p == q {
        0
      } else {
        reason.weight(q) * (below(xs, q, count) - below(ys, q, count))
      }

  if count > 0 { totals_differ(reason, xs, ys, p, q, count - 1) }
}

// If both sets keep the reason's equations, what one gains at p it has to lose at q.
proof fn errors_cancel(reason: Reason, xs: [Int], ys: [Int], p: Size, q: Size) {
  require xs.size == ys.size and p < xs.size and q < xs.size
  require every equation in reason.equations() { holds(equation, xs) and holds(equation, ys) }
  require every c in 0..xs.size { reason.weight(c) == 0 or c == p or c == q or xs[c] == ys[c] }
  claim if p == q { reason.weight(p) == 0 or xs[p] == ys[p] }
  claim if p != q {
    reason.weight(p) * (xs[p] - ys[p]) == reason.weight(q) * (ys[q] - xs[q])
  }

  total_is_zero(reason, xs)
  total_is_zero(reason, ys)
  totals_differ(reason, xs, ys, p, q, xs.size)
}

// The equations that a hint shows are enough. Any labels that keep just those, fit the clues and
// are right about what the step needs are right about its target too.
pub proof fn step_forces_target(step: Step, packing: Packing, clues: [Clue], labels: [Int]) {
  require is_sound(step, packing, clues) and labels.size == packing.bends.size
  require every equation in step.reason.equations() { holds(equation, labels) }
  require labels.size == clues.size and every circle, clue in clues { allows(clue, labels[circle]) }
  require every circle in step.needs { labels.get(circle) == packing.bends.get(circle) }
  claim labels[step.target] == packing.bends[step.target]

  // An error at the target could only be made up at a second blank, and `settles` rules that out.
  errors_cancel(step.reason, labels, packing.bends, step.target, other_blank(step))
}
