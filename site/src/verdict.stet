// Reads what a player typed, and says what's wrong with it.
import ./clue { Clue, allows }
import ./game { Game }
import ./notation { letter, signed }
import ./packing { rim }

// Only `wrong` counts as a slip. The other mistakes may just be typing errors.
pub type Verdict = right(bend: Int) | wrong(guess: Int) | not_a_number | wrong_sign | breaks_clue

pub fn read_number(typed: Str) -> Int? { typed.trim().replace("−", "-").to_int() }

pub fn judge(game: Game, circle: Int, typed: Str) -> Verdict {
  require 0 <= circle < game.puzzle.size()
  spec bend = game.puzzle.packing.bends[circle]

  // Only the true bend is accepted, and a slip is just a wrong number that fits the clue.
  claim match read_number(typed) {
    none => result == :not_a_number
    some(number) if number == bend => result == :right(bend)
    some(number) if allows(game.puzzle.clues[circle], number) => result == :wrong(number)
    some(number) if (number < 0) == (bend < 0) => result == :breaks_clue
    some(_) => result == :wrong_sign
  }

  guess = read_number(typed) else return :not_a_number
  if guess == game.puzzle.packing.bends[circle] { return :right(guess) }
  if (guess < 0) != (circle == rim) { return :wrong_sign }
  if game.puzzle.clues[circle].fits(guess) { :wrong(guess) } else { :breaks_clue }
}

pub fn Verdict.message(self, game: Game, circle: Int) -> Text {
  match self {
    :right(bend) => "Yes, {letter(circle)} is {signed(bend)}."
    :wrong(guess) => why_wrong(game, circle, guess)
    :not_a_number => "Type a whole number."
    :wrong_sign if circle == rim => "The rim encloses the others, so its bend is negative."
    :wrong_sign => "Only the rim has a negative bend."
    :breaks_clue => "Look at the clue: {letter(circle)} {describe(game.puzzle.clues[circle])}."
  }
}

pub fn describe(clue: Clue) -> Text {
  length = "has {clue.digit_count().with_noun("digit", "digits")}"
  if clue.last_digit is some(digit) { "{length} and ends in {digit}" } else { length }
}

// Where the guess completes an equation, this shows that its two sides differ.
fn why_wrong(game: Game, circle: Int, guess: Int) -> Text {
  refusal = "{letter(circle)} isn't {signed(guess)}."
  equation =
    game.open_equations(circle).first_where(it => game.blanks_in(it).size == 1) else return refusal
  pair = equation.pair().sum(it => game.label(it) else guess)
  trio = equation.trio.circles().sum(it => game.label(it) else guess)
  "{refusal} The pair would total {signed(pair)}, and twice the trio {signed(2 * trio)}."
}
