import ./chapter { Chapter }
import ./helpers/puzzles { blanks_of, book_ids, fresh_ids }

fn answers_to(id: PuzzleId) -> List<Answer> {
  blanks_of(id).map(((circle, bend)) => Answer { circle, bend })
}

fn read_first(text: Str) -> Attempt? { read_attempt(text, PuzzleId.book(1).puzzle()) }

// Players' links are in this form.
test "a link has the slips, the hint and then every circle" {
  attempt = Attempt { answers: [Answer { circle: 4, bend: 10 }], slips: 3, was_helped: true }
  expect write_attempt(attempt, PuzzleId.book(1).puzzle()) == "3-1-2-7-6-3-10-0-0"
  expect read_first("3-1-2-7-6-3-10-0-0") == attempt
}

test "a link with anything wrong in it isn't read at all" {
  for text in [
    "",
    "!!!",
    "0-0-2-7-6-3-10-8-0",
    "0-0-2-7-6-3-10-19-7",
    "0-0-2-7-6-4-10-0-0",
    "0-0--2-7-6-3-10-0-0",
    "0-0-2-7-6-3-10-0-0-0",
    "0-0-2-7-6-3-10-0-0-",
    "0-0-2-7-6-3-10-0-x",
    "0-0-2-7-6-3-10-0-−19",
    "0-2-2-7-6-3-10-0-0",
    "65536-0-2-7-6-3-10-0-0",
    "0-0-2-7-6-3-99999999999999999999-0-0",
  ] {
    expect read_first(text) is none
  }
}

test "a link that's cut short isn't read" {
  whole = "12-1-2-7-6-3-10-0-19"
  expect read_first(whole) is not none
  for size in 0..whole.size { expect read_first(whole[..size]) is none }
}

test "a damaged save's wrong numbers are left out, and don't spoil its link" {
  answers: List<Answer> = [
    Answer { circle: 4, bend: 20 },
    Answer { circle: 77, bend: 1 },
    Answer { circle: 5, bend: 7 },
  ]

  expect write_attempt(Attempt { answers }, PuzzleId.book(1).puzzle()) == "0-0-2-7-6-3-0-7-0"
}

test "any attempt reads back" (is_filled: [Bool; 16], slips: u16, was_helped: Bool) {
  id = PuzzleId.book(32)
  attempt = Attempt {
    answers: answers_to(id).filter(it => is_filled[it.circle]),
    slips,
    was_helped,
  }

  puzzle = id.puzzle()
  expect read_attempt(write_attempt(attempt, puzzle), puzzle) == attempt
}

test "every puzzle's longest link reads back, and is within 100 digits and hyphens" {
  set_time_limit(2m)
  for id in if each(true, false) { book_ids() } else { fresh_ids(Chapter.all[each(0..4)]) } {
    attempt = Attempt { answers: answers_to(id), slips: 65535, was_helped: true }
    puzzle = id.puzzle()
    text = write_attempt(attempt, puzzle)
    expect text.size <= 100 and text.bytes.all(byte => byte is '0'..='9' | '-')
    expect read_attempt(text, puzzle) == attempt
  }
}
