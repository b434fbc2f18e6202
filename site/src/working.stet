// Writes a step out as a person would work it, using only the labels and clues that they can see.
import ./game { Game }
import ./notation { letter, signed }
import ./packing { Equation }
import ./steps { Combination, Reason, Step }

// A sentence, and the lines of arithmetic that go under it.
pub data Passage { words: Text, lines: List<Text> = [] }

// Says what kind of step it is, without doing any of it.
pub fn introduce(step: Step) -> Text {
  name = letter(step.target)
  match step.reason {
    :single(_) => "{name} is the only blank in this equation."
    :digits(_, other) =>
      "{name} and {letter(other)} are both blank here, but their clues settle it."
    :linked(_, _, _) => "These two linked equations give {name}."
  }
}

pub fn work_out(step: Step, game: Game) -> List<Passage> {
  match step.reason {
    :single(equation) => work_single(equation, step.target, game)
    :digits(equation, other) => work_digits(equation, step.target, other, game)
    :linked(first, second, combination) =>
      work_linked(first, second, combination, step.target, game)
  }
}

fn work_single(equation: Equation, target: Int, game: Game) -> List<Passage> {
  name = letter(target)
  pair = equation.pair().filter_map(circle => game.label(circle)).sum()
  trio = equation.trio.circles().filter_map(circle => game.label(circle)).sum()
  (added, advice, solved) = if equation.trio.has(target) {
    ("{pair} = 2 × ({name} {plus(trio)})", "Halve both sides, and get", "{pair / 2} {plus(-trio)}")
  } else {
    ("{name} {plus(pair)} = 2 × {trio}", "Get", "{2 * trio} {plus(-pair)}")
  }

  [
    Passage { words: "Add up what you know.", lines: [added] },
    Passage { words: "{advice} {name} by itself.", lines: ["{name} = {solved}"] },
  ]
}

fn work_digits(equation: Equation, target: Int, other: Int, game: Game) -> List<Passage> {
  divisor = if equation.trio.has(target) and equation.trio.has(other) { -2 } else { 1 }
  line = tidy(:single(equation), game, divisor: divisor)

  // The shorter number has fewer values to try.
  clues = game.puzzle.clues
  is_other_shorter = clues[other].digit_count() < clues[target].digit_count()
  (tried, checked) = if is_other_shorter { (other, target) } else { (target, other) }
  values = clues[tried].candidates().map(bend => signed(bend))
  trial = "Try {letter(tried)} = {values[0]}, {values[1]}, …, {values[values.size - 1]}."
  [
    Passage { words: "Put the blanks on one side.", lines: [line] },
    Passage {
      words: "{trial} Only one makes {letter(checked)} fit its clue, {clues[checked].pattern()}.",
    },
  ]
}

fn work_linked(
  first: Equation,
  second: Equation,
  combination: Combination,
  target: Int,
  game: Game,
) -> List<Passage> {
  sum = Reason.linked(first, second, combination)
  dropped =
    game.blanks_in(first).filter(circle => sum.weight(circle) == 0).map(circle => letter(circle))

  // Each line is multiplied by a sign, so that it begins with a positive multiple of a blank.
  sum_sign = if sum.weight(target) < 0 { -1 } else { 1 }
  var first_sign = leading_sign(first, game), second_sign = leading_sign(second, game)
  (first_times, second_times) =
    (sum_sign * combination.first_times, sum_sign * combination.second_times)

  // Nobody subtracts both lines. Where it would take that, each has blanks of both signs, so it can
  // be written the other way round.
  if first_times * first_sign < 0 and second_times * second_sign < 0 {
    first_sign = -first_sign
    second_sign = -second_sign
  }

  operation = combining(first_times * first_sign, second_times * second_sign)
  [
    Passage {
      words: "In each, put the blanks on one side.",
      lines: [
        tidy(:single(first), game, divisor: first_sign),
        tidy(:single(second), game, divisor: second_sign),
      ],
    },
    Passage {
      words: "{operation}, to get rid of {listing(dropped)}.",
      lines: [tidy(sum, game, divisor: sum_sign)],
    },
  ]
}

// An equation's trio counts as negative, so it's turned round if all of its blanks are there.
fn leading_sign(equation: Equation, game: Game) -> Int {
  if game.blanks_in(equation).all(circle => equation.trio.has(circle)) { -1 } else { 1 }
}

table combining(first_times: Int, second_times: Int) -> Str {
  1  | 1  => "Add the first and the second"
  1  | -1 => "Subtract the second from the first"
  -1 | 1  => "Subtract the first from the second"
  2  | 1  => "Double the first and add the second"
  2  | -1 => "Double the first and subtract the second"
  -2 | 1  => "Double the first and subtract it from the second"
  _  | _  => panic("no step combines two lines in that way")
}

// An equation with its blanks on the left and one number on the right, such as "E − 2B = 60".
fn tidy(reason: Reason, game: Game, divisor: Int = 1) -> Text {
  var blanks = List<Int>(), right = 0
  for circle in 0..game.puzzle.size() {
    if game.label(circle) is some(bend) {
      right -= reason.weight(circle) * bend
    } else if reason.weight(circle) != 0 {
      blanks.push(circle)
    }
  }

  var left = ""
  for circle in blanks.sorted_by(circle => reason.weight(circle) / divisor < 0) {
    left.add(term(reason.weight(circle) / divisor, letter(circle), is_first: left.is_empty()))
  }

  "{left} = {signed(right / divisor)}"
}

fn term(weight: Int, name: Str, is_first: Bool = false) -> Text {
  size = if weight.abs() == 1 { "{name}" } else { "{weight.abs()}{name}" }
  match (is_first, weight < 0) {
    (true, false) => size
    (true, true) => "−{size}"
    (false, false) => " + {size}"
    (false, true) => " − {size}"
  }
}

fn plus(number: Int) -> Text {
  if number < 0 { "− {-number}" } else { "+ {number}" }
}

fn listing(names: [Text]) -> Text {
  if names.size <= 2 { names.join(" and ") } else { "{names[0]}, {listing(names[1..])}" }
}
