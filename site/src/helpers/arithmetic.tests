// Reads a line of arithmetic as a player does, without any help from the code that wrote it.

pub fn circle_named(name: u8) -> Int {
  "RABCDEFGHJKLMNPQ".bytes.find(name) else panic("not a circle")
}

// Works out one side of a line as it's written, with the true bends in place of the letters.
pub fn evaluate(side: Str, bends: [Int]) -> Int {
  if side.strip_prefix("2 × ") is some(rest) {
    return 2 * evaluate(rest.replace("(", "").replace(")", ""), bends)
  }

  var total = 0
  terms = side.replace("+ ", "").replace("− ", "-").replace("−", "-")
  for word in terms.split(' ') {
    if word.to_int() is some(number) {
      total += number
      continue
    }

    circle = circle_named(word[word.size - 1])
    times = match word[..word.size - 1] {
      "" => 1
      "-" => -1
      digits => digits.to_int() else panic("not a number")
    }

    total += times * bends[circle]
  }

  total
}

expect evaluate("−2A + B − 4", [-1, 2, 3]) == -5 and evaluate("2 × (R + 5)", [-1]) == 8
