// How circles and numbers are written.
import ./packing { rim }

// R is the rim. I and O are left out, since they look like digits.
const letters = "RABCDEFGHJKLMNPQ"

pub fn letter(circle: Int) -> Text { letters[circle..circle + 1] }

pub fn full_name(circle: Int) -> Text {
  if circle == rim { "Rim R" } else { "Circle {letter(circle)}" }
}

// Uses a true minus sign, which is as wide as a plus.
pub fn signed(number: Int) -> Text {
  if number < 0 { "−{-number}" } else { "{number}" }
}
