test "a clue hides every digit but the last, and hides a lone digit too" {
  patterns = [9, 10, 99, 100, 347, -6, -10, -21].map(bend => Clue(bend).pattern())
  expect patterns == ["?", "?0", "?9", "??0", "??7", "−?", "−?0", "−?1"]
}

fn fitting(clue: Clue) -> List<Int> {
  List.filled_by(4001, i => i - 2000).filter(bend => clue.fits(bend))
}

test "a clue allows just the numbers that look like it" {
  expect fitting(Clue(7)) == [1, 2, 3, 4, 5, 6, 7, 8, 9]
  expect fitting(Clue(40)) == [10, 20, 30, 40, 50, 60, 70, 80, 90]
  expect fitting(Clue(-13)) == [-93, -83, -73, -63, -53, -43, -33, -23, -13]
  expect fitting(Clue(109)).size == 90
}

// Reads a clue as a player does: each ? stands for one digit.
fn looks_like(pattern: Str, written: Str) -> Bool {
  if pattern.size != written.size { return false }
  for i, byte in pattern.bytes {
    if byte != written[i] and not (byte == '?' and written[i].is_digit()) { return false }
  }

  true
}

test "every clue of up to three digits is written as the proofs understand it" {
  // No circle's bend is 0.
  numbers = List.filled_by(2201, i => i - 1100).filter(it => it != 0).map(it => (it, "{it}"))
  for bend in -999..=999 {
    if bend == 0 { continue }
    clue = Clue(bend)
    pattern = clue.pattern().replace("−", "-")
    alike = numbers.filter(it => looks_like(pattern, it.1)).map(it => it.0)
    expect alike.has(bend) and alike.size >= 9
    expect fitting(clue) == alike and clue.candidates().sorted() == alike
  }
}
