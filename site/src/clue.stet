// What a blank circle gives away: its sign, how many digits it has, and the last of them. A bend of
// one digit keeps that digit secret, or there would be nothing left to find.

pub type Clue { pub readonly low: Int, pub readonly high: Int, pub readonly last_digit: Int? }

pub fn Clue.new(bend: Int) -> Clue {
  claim bend == 0 or allows(result, bend)
  claim has_sign_of(result, bend)

  size = bend.abs()
  var least = 1
  while least * 10 <= size { least *= 10 }

  most = least * 10 - 1
  (low, high) = if bend < 0 { (-most, -least) } else { (least, most) }
  Clue { low, high, last_digit: if size < 10 { none } else { size % 10 } }
}

pub spec fn allows(clue: Clue, bend: Int) -> Bool {
  if bend < clue.low or bend > clue.high { return false }
  digit = clue.last_digit else return true
  digit == if bend < 0 { -bend % 10 } else { bend % 10 }
}

pub spec fn has_sign_of(clue: Clue, bend: Int) -> Bool {
  if bend < 0 { clue.high < 0 } else { clue.low > 0 }
}

pub fn Clue.fits(self, bend: Int) -> Bool {
  claim result == allows(self, bend)

  @low <= bend <= @high and (@last_digit is none or @last_digit == bend.abs() % 10)
}

// Every bend that fits, starting with the nearest to zero.
pub fn Clue.candidates(self) -> List<Int> {
  in_range = List.filled_by(@high - @low + 1, offset => @low + offset)
  in_range.filter(bend => @fits(bend)).sorted_by(bend => bend.abs())
}

pub fn Clue.digit_count(self) -> Int { "{@high.abs()}".size }

// The clue as a circle shows it, with a question mark for each hidden digit, as in "??7".
pub fn Clue.pattern(self) -> Text {
  sign = if @high < 0 { "−" } else { "" }
  last = @last_digit else return "{sign}?"
  "{sign}{"?".repeat(@digit_count() - 1)}{last}"
}
