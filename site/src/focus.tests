import test_tabs { BrowserTab, css, open_tab }
import ./player { answer, reply, start_over }

with test_tabs

const first_fresh = "[aria-describedby=chapter-one_equation]"

// Types wherever the focus is.
fn enter(tab: BrowserTab, typed: Str) {
  for key in typed.chars { tab.press("{key}") }

  tab.press("enter")
}

test "an answer can be typed as soon as a puzzle is picked on the shelf" {
  tab = open_tab("/?puzzle=1")
  tab.click("Puzzles")
  tab.click("Puzzle 2")
  enter(tab, "3")
  expect reply(tab) == "Yes, A is 3." and tab.count(css("dialog")) == 0
  tab.click("Puzzles")
  tab.click(css(first_fresh))
  enter(tab, "78")
  expect reply(tab) == "Yes, B is 78."
  tab.click("Puzzles")
  tab.press("escape")
  expect tab.is_focused("Puzzles")
}

test "an answer can be typed as soon as a puzzle is started over" {
  tab = open_tab("/?puzzle=1")
  answer(tab, "D", "10")
  start_over(tab)
  enter(tab, "10")
  expect reply(tab) == "Yes, D is 10." and tab.is_visible("2 to find")
}
