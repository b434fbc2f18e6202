import test_tabs { css, open_tab }
import ./fresh { FreshNumber }
import ./helpers/player { answer }
import ./helpers/puzzles { book_ids, fresh_ids, record_solution }
import ./helpers/saves { open_with_save, solved }

test "the next puzzle is the next that's unsolved, wrapping round, until there are none" {
  var progress = Progress()
  for number in 1..=32 {
    if number != 5 and number != 32 { record_solution(edit progress, :book(number)) }
  }

  expect next_unsolved(progress, :book) == some(:book(5))
  expect next_unsolved(progress, :book, after: 5) == some(:book(32))
  expect next_unsolved(progress, :book, after: 32) == some(:book(5))
  record_solution(edit progress, :book(5))
  record_solution(edit progress, :book(32))
  expect next_unsolved(progress, :book, after: 7) is none
}

test "the next fresh puzzle is the chapter's next that's unsolved, going round from 999 to 1" {
  var progress = Progress()
  for number in [1, 2, 4, 998, 999] {
    record_solution(edit progress, :fresh(:last_digits, FreshNumber(number)))
  }

  for (after, next) in [(0, 3), (1, 3), (3, 5), (996, 997), (997, 3), (999, 3)] {
    expect next_unsolved(progress, :fresh(:last_digits), after: after)
      == some(:fresh(:last_digits, FreshNumber(next)))
  }

  expect next_unsolved(progress, :fresh(:one_equation), after: 999)
    == some(:fresh(:one_equation, 1))
  expect next_unsolved(progress, :book) == some(:book(1))
}

test "\"Next puzzle\" goes on past an earlier unsolved one, which the plain address opens"
    with test_tabs {
  tab = open_tab("/?puzzle=2")
  for (name, bend) in [("A", "3"), ("D", "6"), ("E", "3"), ("G", "14")] { answer(tab, name, bend) }

  tab.click("Next puzzle")
  expect tab.address() == "/?puzzle=3"
  tab.visit("/")
  expect tab.address() == "/?puzzle=1"
}

test "a finished book offers the lowest unsolved fresh puzzle of the chapter on show"
    with test_tabs {
  (done, expected) = each((0, "/?fresh=3-1"), (2, "/?fresh=3-3"))
  tab = open_with_save("/?puzzle=20", solved(book_ids() + fresh_ids(:two_equations)[..done]))
  expect tab.is_visible("You've revealed every packing in the book.")
  expect not tab.is_visible("Next puzzle")
  tab.click("Fresh puzzle")
  expect tab.address() == expected
}

test "an unfinished book leads on to its own puzzles" with test_tabs {
  tab = open_with_save("/?puzzle=20", solved(book_ids()[1..]))
  expect not tab.is_visible("Fresh puzzle")
  tab.click("Next puzzle")
  expect tab.address() == "/?puzzle=1"
}

test "when a chapter has no fresh puzzle left, the page says so, and its buttons are disabled"
    with test_tabs {
  set_time_limit(2m)
  tab = open_with_save("/?fresh=2-40", solved(book_ids() + fresh_ids(:last_digits)))
  expect tab.is_visible("You've solved every fresh puzzle in this chapter.")
  expect not tab.is_visible("Next puzzle")
  tab.visit("/?puzzle=9")
  expect tab.is_disabled("Fresh puzzle")
  tab.click("Puzzles")
  for place in 1..=4 {
    expect tab.is_disabled(css(".shelf section:nth-of-type({place}) .fresh .row button"))
      == (place == 2)
  }
}
