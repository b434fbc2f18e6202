import ./helpers/puzzles { book_ids }

test read_number {
  " 10 "                 => 10
  "+10"                  => 10
  "010"                  => 10
  "-15"                  => -15
  ""                     => none
  "−"                    => none
  "−−15"                 => none
  "15−"                  => none
  "1 0"                  => none
  "10.0"                 => none
  "1e1"                  => none
  // This is 10 more than 2 to the 64th.
  "18446744073709551626" => none
}

test "a bend that the page writes is read back as itself" (bend: i32) {
  expect read_number(signed(bend)) == Int(bend)
}

test "every blank in the book takes its bend, and counts its clue's other numbers as slips" {
  game = Game(book_ids()[each(0..32)].puzzle())
  for circle, bend in game.puzzle.packing.bends {
    if game.is_known[circle] { continue }
    expect judge(game, circle, signed(bend)) == :right(bend)
    for guess in game.puzzle.clues[circle].candidates().filter(it => it != bend) {
      verdict = judge(game, circle, signed(guess))
      expect verdict == :wrong(guess)
      expect verdict.message(game, circle).starts_with("{letter(circle)} isn't {signed(guess)}.")
    }
  }
}
