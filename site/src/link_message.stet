// What came of the link that opened this puzzle.

pub table Outcome | text: Str {
  carried_on      | "Carried on from your link."
  unreadable      | "That link's answers couldn't be read."
}

pub var outcome: Outcome? = none

pub fn show(latest: Outcome) { @outcome = latest }

pub fn clear() { @outcome = none }
