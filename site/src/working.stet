// Writes a step out as a person would work it, using only the labels and clues that they can see.
import ./game { Game }
import ./notation { letter, signed }
import ./packing { Equation }
import ./steps { Link, Reason, Step }

// A sentence, and the lines of arithmetic that go under it.
pub data Passage { words: Text, lines: List<Text> = [] }

// Says what kind of step it is, without doing any of it.
pub fn introduce(step: Step) -> Text {
  name = letter(step.target)
  match step.reason {
    :single(_) => "{name} is the only blank in this equation."
    :digits(_, other) =>
      "{name} and {letter(other)} are both blank here, but their clues settle it."
    :linked(_, _, _) => "These two linked equations give {name}."
  }
}

pub fn work_out(step: Step, game: Game) -> List<Passage> {
  match step.reason {
    :single(equation) => work_single(equation, step.target, game)
    :digits(equation, other) => work_digits(equation, step.target, other, game)
    :linked(first, second, link) => work_linked(first, second, link, game)
  }
}

fn work_single(equation: Equation, target: Int, game: Game) -> List<Passage> {
  name = letter(target)
  pair = equation.pair().filter_map(circle => game.label(circle)).sum()
  trio = equation.trio.circles().filter_map(circle => game.label(circle)).sum()
  (added, advice, solved) = if equation.trio.has(target) {
    ("{pair} = 2 × ({name} {plus(trio)})", "Halve both sides, and get", "{pair / 2} {plus(-trio)}")
  } else {
    ("{name} {plus(pair)} = 2 × {trio}", "Get", "{2 * trio} {plus(-pair)}")
  }

  [
    Passage { words: "Add up what you know.", lines: [added] },
    Passage { words: "{advice} {name} by itself.", lines: ["{name} = {solved}"] },
  ]
}

fn work_digits(equation: Equation, target: Int, other: Int, game: Game) -> List<Passage> {
  divisor = if equation.trio.has(target) and equation.trio.has(other) { -2 } else { 1 }
  line = tidy(:single(equation), game, divisor: divisor)

  // The shorter number has fewer values to try.
  clues = game.puzzle.clues
  is_other_shorter = clues[other].digit_count() < clues[target].digit_count()
  (tried, checked) = if is_other_shorter { (other, target) } else { (target, other) }
  values = clues[tried].candidates().map(bend => signed(bend))
  trial = "Try {letter(tried)} = {values[0]}, {values[1]}, …, {values[values.size - 1]}."
  [
    Passage { words: "Put the blanks on one side.", lines: [line] },
    Passage {
      words: "{trial} Only one makes {letter(checked)} fit its clue, {clues[checked].pattern()}.",
    },
  ]
}

fn work_linked(first: Equation, second: Equation, link: Link, game: Game) -> List<Passage> {
  sum = Reason.linked(first, second, link)
  dropped =
    game.blanks_in(first).filter(circle => sum.weight(circle) == 0).map(circle => letter(circle))
  operation = match link {
    :subtract => "Subtract the second from the first"
    :double_and_add => "Double the first and add the second"
  }

  [
    Passage {
      words: "In each, put the blanks on one side.",
      lines: [tidy(:single(first), game), tidy(:single(second), game)],
    },
    Passage { words: "{operation}, to get rid of {listing(dropped)}.", lines: [tidy(sum, game)] },
  ]
}

// An equation with its blanks on the left and one number on the right, such as "E − 2B = 60".
fn tidy(reason: Reason, game: Game, divisor: Int = 1) -> Text {
  var blanks = List<Int>(), right = 0
  for circle in 0..game.puzzle.size() {
    if game.label(circle) is some(bend) {
      right -= reason.weight(circle) * bend
    } else if reason.weight(circle) != 0 {
      blanks.push(circle)
    }
  }

  var left = ""
  for circle in blanks.sorted_by(circle => reason.weight(circle) < 0) {
    left.add(term(reason.weight(circle) / divisor, letter(circle), is_first: left.is_empty()))
  }

  "{left} = {signed(right / divisor)}"
}

fn term(weight: Int, name: Str, is_first: Bool = false) -> Text {
  size = if weight.abs() == 1 { "{name}" } else { "{weight.abs()}{name}" }
  match (is_first, weight < 0) {
    (true, false) => size
    (true, true) => "−{size}"
    (false, false) => " + {size}"
    (false, true) => " − {size}"
  }
}

fn plus(number: Int) -> Text {
  if number < 0 { "− {-number}" } else { "+ {number}" }
}

fn listing(names: [Text]) -> Text {
  if names.size <= 2 { names.join(" and ") } else { "{names[0]}, {listing(names[1..])}" }
}
