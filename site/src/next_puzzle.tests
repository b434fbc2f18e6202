import test_tabs { open_tab }
import ./fresh { FreshNumber }
import ./helpers/player { answer }
import ./helpers/puzzles { record_solution }

test "the next puzzle is the next that's unsolved, wrapping round, until there are none" {
  var progress = Progress()
  for number in 1..=32 {
    if number != 5 and number != 32 { record_solution(edit progress, :book(number)) }
  }

  expect next_unsolved(progress, :book) == some(:book(5))
  expect next_unsolved(progress, :book, after: 5) == some(:book(32))
  expect next_unsolved(progress, :book, after: 32) == some(:book(5))
  record_solution(edit progress, :book(5))
  record_solution(edit progress, :book(32))
  expect next_unsolved(progress, :book, after: 7) is none
}

test "the next fresh puzzle is the chapter's next that's unsolved, going round from 999 to 1" {
  var progress = Progress()
  for number in [1, 2, 4, 998, 999] {
    record_solution(edit progress, :fresh(:last_digits, FreshNumber(number)))
  }

  for (after, next) in [(0, 3), (1, 3), (3, 5), (996, 997), (997, 3), (999, 3)] {
    expect next_unsolved(progress, :fresh(:last_digits), after: after)
      == some(:fresh(:last_digits, FreshNumber(next)))
  }

  expect next_unsolved(progress, :fresh(:one_equation), after: 999)
    == some(:fresh(:one_equation, 1))
  expect next_unsolved(progress, :book) == some(:book(1))
}

test "\"Next puzzle\" goes on past an earlier unsolved one, which the plain address opens"
    with test_tabs {
  tab = open_tab("/?puzzle=2")
  for (name, bend) in [("A", "3"), ("D", "6"), ("E", "3"), ("G", "14")] { answer(tab, name, bend) }

  tab.click("Next puzzle")
  expect tab.address() == "/?puzzle=3"
  tab.visit("/")
  expect tab.address() == "/?puzzle=1"
}
