// The four kinds of puzzle, in the book and among the fresh ones, by the techniques that they need.

pub table Chapter | title: Str      | advice: Str {
  one_equation    | "One equation"  | "Look for an equation with just one blank."
  last_digits     | "Last digits"   | "With two blanks, only one answer may fit both clues."
  two_equations   | "Two equations" | "Combine two equations so that shared blanks drop out."
  all_together    | "All together"  | "It takes linked equations and last digits to break in."
}
